// The signs and colors that the panes share. Each color has a sign, for terminals with no colors.
import extra/tui { Frame, Run, Style }
import ./comparison { Mark }
import ./scene { Status }

pub const plain = Style {}
pub const muted = Style { dim: true }
pub const strong = Style { bold: true }
pub const key = Style { color: :cyan, bold: true }
pub const canceled = Style { color: :red }
pub const waiting = Style { color: :blue }
pub const crossed = Style { color: :magenta }
pub const alarm = Style { color: :yellow, bold: true }

pub fn run(text: Str, style: Style = plain) -> Run { Run { text, style } }

// What's drawn beside a step, a change or a message.
pub table Sign | symbol: Str | style: Style {
  stands       | "✓"         | plain
  canceled     | "✗"         | canceled
  waiting      | "…"         | waiting
  crossed      | "∥"         | crossed
  stray        | "!"         | alarm
  refused      | "⊘"         | canceled
  blank        | " "         | plain
  muted        | " "         | muted
}

pub fn of_status(status: Status) -> Sign {
  match status {
    :absent => :muted
    :waiting => :waiting
    :ruled(:canceled(_)) => :canceled
    :ruled(:stands | :stands_in_standoff | :prevails | :stands_by_rule) => :stands
  }
}

pub fn of_mark(mark: Mark) -> Sign {
  match mark {
    :stands => :stands
    :canceled => :canceled
    :refused => :refused
    :stray => :stray
    :unmarked => :blank
  }
}

fn fits(text: Str, columns: Int) -> Bool { tui.display_width(text) <= columns }

// The wordings go from the fullest to the shortest, which is used if none fits.
pub fn first_that_fits(wordings: [Text], columns: Int) -> Text {
  wordings.first_where(wording => fits(wording, columns)) else wordings[wordings.size - 1]
}

// The sentence, with as much of the path's end in it as fits. It's measured whole, since it may
// escape some of the path's characters.
pub fn fit_path(path: Str, columns: Int, sentence: fn(Str) -> Text) -> Text {
  if fits(sentence(path), columns) { return sentence(path) }

  var kept = 0
  while kept < path.size and fits(sentence("…{path.last_bytes(kept + 1)}"), columns) { kept += 1 }
  sentence("…{path.last_bytes(kept)}")
}

// Draws as many of a list's rows as fit, around the one at `focus`, and counts the hidden ones.
pub fn draw_rows(edit frame: Frame, count: Size, focus: Size, row_at: fn(Size) -> List<Run>) {
  shown = min(count, frame.rows)
  first = (focus - shown / 2).clamp(0, count - shown)
  hidden_below = count - first - shown
  for row in 0..shown {
    index = first + row
    runs: List<Run> = if index != focus and row == 0 and first > 0 {
      [run("↑ {first + 1} more", muted)]
    } else if index != focus and row == shown - 1 and hidden_below > 0 {
      [run("↓ {hidden_below + 1} more", muted)]
    } else {
      row_at(index)
    }

    frame.put_row(0, row, runs)
  }
}
