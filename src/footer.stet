// The two rows at the bottom, which list the keys, or else ask a question or give a notice.
import extra/term_ui as ui
import extra/tui { Run }
import ./app { App }
import ./look { run }

const moving_keys = [
  ("Space", "next"),
  ("b", "back"),
  ("←→", "phone"),
  ("↑↓", "pick"),
  ("t", "rule"),
  ("c", "compare"),
  ("o", "open"),
  ("w", "save"),
  ("?", "help"),
  ("q", "quit"),
]

const acting_keys = [
  ("i", "invite"),
  ("m", "as mod"),
  ("r", "remove"),
  ("l", "leave"),
  ("s", "say"),
  ("e", "exchange"),
  ("a", "all"),
  ("p", "pass"),
]

const comparing_keys = [
  ("↑↓", "pick a row"),
  ("Enter", "go to its step"),
  ("PgUp PgDn", "scroll the columns"),
]

const following_keys = [
  ("Space", "next"),
  ("b", "back"),
  ("t", "rule"),
  ("c Esc", "close"),
  ("w", "save"),
  ("?", "help"),
  ("q", "quit"),
]

pub fn show(edit state: App) {
  match state.prompt {
    some(:person(question, choices)) => {
      ui.label(" {question.wording(state.phone)}", style: look.strong)
      keys = choices.flat_map(person => hint("{Int(person) + 1}", person.title))
      ui.styled_text(keys + hint("Esc", "cancel"), wraps: false)
    }
    some(:message(_)) => {
      message_input(edit state)
      ui.styled_text(hints([("Enter", "send"), ("Esc", "cancel")]), wraps: false)
    }
    some(:replace_file(name)) => {
      alert(
        columns => look.fit_path(name, columns, path => "Another script is in {path}. Replace it?")
      )
      ui.styled_text(hints([("y", "replace"), ("Esc", "cancel")]), wraps: false)
    }
    some(:unsaved(:quit)) => warn_unsaved("Quit anyway?", "quit")
    some(:unsaved(:open)) => warn_unsaved("Open another script anyway?", "open")
    none | some(:examples | :help) => if state.comparison is none {
      show_keys(
        state,
        [run(" {state.phone.title}:", look.strong)] + hints(acting_keys),
        moving_keys,
      )
    } else {
      show_keys(state, hints(comparing_keys), following_keys)
    }
  }
}

// A notice takes the place of the first row. The second closes up its gaps if it wouldn't fit.
fn show_keys(state: App, first_row: [Run], second_row: [(Str, Str)]) {
  if state.notice is some(notice) {
    alert(columns => notice.wording(columns))
  } else {
    ui.styled_text(first_row, wraps: false)
  }

  ui.with_size(height: :fixed(1), (columns, _) => {
    var runs = hints(second_row)
    if runs.sum(part => tui.display_width(part.text)) > columns {
      runs = runs.map(part => run(part.text.trim_end(), part.style))
    }

    ui.styled_text(runs, wraps: false)
  })
}

// One row, whose wording is told how many columns it has. The margin is drawn apart from it, so
// that a tab in a path is as wide as it was measured to be.
fn alert(wording: fn(Int) -> Text) {
  ui.row(height: :fixed(1), () => {
    ui.label(" ", width: :fixed(1))
    ui.with_size((columns, _) => ui.label(wording(columns), style: look.alarm))
  })
}

fn warn_unsaved(question: Str, yes: Str) {
  ui.label(" Your steps aren't saved. {question}", style: look.alarm)
  ui.styled_text(hints([("y", yes), ("w", "save"), ("Esc", "cancel")]), wraps: false)
}

fn message_input(edit state: App) {
  ui.row(() => {
    ui.label(" {state.phone.title} says: ", style: look.strong)
    ui.autofocus("message")
    if edit state.prompt is some(:message(draft)) {
      if ui.text_input("message", edit draft, placeholder: app.default_message) {
        state.send_message()
      }
    }
  })
}

fn hints(keys: [(Str, Str)]) -> List<Run> { keys.flat_map(((key, meaning)) => hint(key, meaning)) }

fn hint(key: Str, meaning: Str) -> List<Run> {
  [run(" {key}", look.key), run(" {meaning} ", look.muted)]
}
