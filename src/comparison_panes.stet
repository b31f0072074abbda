// The comparison: a column for each rule, above a row for each step that they treat differently.
import extra/term_ui as ui
import extra/tui { Frame, Run, Style }
import ./app { App }
import ./change { Id }
import ./comparison { Column, Comparison, Mark, Row }
import ./findings { Findings, Mention }
import ./look { run }
import ./phone_pane
import ./script_file
import ./standoff { Rule }

pub fn show(state: App, compared: Comparison) {
  ui.label(
    " Step {state.step()} of {state.script.entries.size}, once all have caught up:",
    style: look.muted,
  )
  ui.row(height: :weighted(6), () => {
    for column in compared.columns { show_column(state, column) }
  })

  ui.panel("Where the rules differ", height: :weighted(5), border_style: look.muted, () => {
    if compared.picked() is some(picked) {
      ui.canvas(height: :fixed(1), (edit frame) => draw_headings(edit frame))
      ui.canvas((edit frame) => draw_rows(edit frame, state, compared.rows, picked))
    } else {
      ui.text("The rules agree so far.")
    }
  })
}

fn show_column(state: App, column: Column) {
  (pointer, border) = if column.rule == state.script.rule {
    ("▶ ", look.key)
  } else {
    ("", look.muted)
  }

  ui.panel(
    "{pointer}{column.rule.title}",
    width: :fill,
    height: :fill,
    border_style: border,
    () => {
      ui.styled_text(phone_pane.member_list(column.members))
      show_findings(column.findings)
    },
  )
}

fn show_findings(found: Findings) {
  if found.has_no_moderator { ui.text("No moderator", style: look.alarm) }
  show_finding(
    "Still in",
    found.still_in.map(mention => "{mention.person.title} ({numbers(mention.ids)})"),
  )
  show_finding("Pushed through", found.pushed_through.map(id => "#{id}"))
  show_finding("Never joined", found.never_joined.map(with_messages))
}

fn show_finding(heading: Str, items: [Text]) {
  if not items.is_empty() {
    ui.styled_text([run("{heading}: ", look.alarm), run(items.join(", "))])
  }
}

fn with_messages(mention: Mention) -> Text {
  match mention.ids.size {
    0 => mention.person.title
    1 => "{mention.person.title} (message {numbers(mention.ids)})"
    else => "{mention.person.title} (messages {numbers(mention.ids)})"
  }
}

fn numbers(ids: [Id]) -> Text { ids.map(id => "#{id}").join(", ") }

// Each mark is drawn below the middle of its rule's heading.
const headings: List<Text> = Rule.all.map(rule => "  {rule.title}")
const marks_width = headings.sum(heading => heading.size)

fn draw_headings(edit frame: Frame) {
  frame.put(frame.columns - marks_width, 0, headings.join(""), look.muted)
}

fn draw_rows(edit frame: Frame, state: App, rows: [Row], picked: Size) {
  columns = frame.columns
  look.draw_rows(
    edit frame,
    rows.size,
    picked,
    at => step_row(state, rows[at], at == picked, columns),
  )
}

fn step_row(state: App, row: Row, is_picked: Bool, columns: Size) -> List<Run> {
  number = "#{row.step}".pad_start("#{state.step()}".size)
  label = "{if is_picked { "▶" } else { " " }} {number} "
  room = max(columns - marks_width - tui.display_width(label), 0)
  words = tui.truncate(script_file.sentence(state.script.entries[row.step - 1].step), room)
  var runs: List<Run> = [run("{label}{words}{" ".repeat(room - tui.display_width(words))}")]
  for at, mark in row.marks {
    (symbol, style) = look_of(mark)
    width = headings[at].size
    runs.push(run(symbol.pad_start(width / 2 + 2).pad_end(width), style))
  }

  for edit part in runs { part.style.reverse = is_picked }
  runs
}

fn look_of(mark: Mark) -> (Str, Style) {
  match mark {
    :stands => ("✓", look.plain)
    :canceled => ("✗", look.canceled)
    :refused => ("⊘", look.canceled)
    :stray => ("!", look.alarm)
    :unmarked => (" ", look.plain)
  }
}
