// The two panes below the phones: the script, and an explanation of the step and the selection.
import extra/term_ui as ui
import extra/tui { Frame, Run, Style }
import ./app { App }
import ./change { Change, Id }
import ./explanation
import ./look { Sign, run }
import ./message { Message }
import ./script_file

pub fn show_script(state: App) {
  title = "Step {state.step()} of {state.script.entries.size}"
  ui.panel(title, width: :weighted(4), height: :fill, border_style: look.muted, () => {
    ui.canvas((edit frame) => draw_script(edit frame, state))
  })
}

fn draw_script(edit frame: Frame, state: App) {
  (count, columns) = (state.script.entries.size + 1, frame.columns)
  look.draw_rows(edit frame, count, state.step(), number => [script_row(state, number, columns)])
}

fn script_row(state: App, number: Id, columns: Size) -> Run {
  sentence = if number == 0 {
    explanation.headline(change.founding)
  } else {
    script_file.sentence(state.script.entries[number - 1].step)
  }

  sign: Sign = match state.ending.outcomes[number] {
    :refused(_) => :refused
    :sent(message) if message.is_highlighted() => :stray
    :sent(_) | :made(_) | :delivered(_) => :blank
  }

  pointer = if number == state.step() { "▶" } else { " " }
  padded = "{number}".pad_start("{state.script.entries.size}".size)
  run(tui.truncate("{pointer}{sign.symbol}{padded} {sentence}", columns), Style {
    ..sign.style,
    bold: number == state.step(),
    dim: number > state.step(),
  })
}

pub fn show_explanation(state: App) {
  title = "#{state.selected} on {state.phone.title}'s phone"
  ui.panel(title, width: :weighted(6), height: :fill, border_style: look.muted, () => {
    // The name makes it start at the top again for another step or selection.
    ui.scroll("{state.step()} {title}", takes_focus: false, () => {
      match state.scene.world.outcomes[state.selected] {
        :made(selected) => explain_change(state, selected)
        :sent(selected) => explain_message(state, selected)
        :delivered(_) | :refused(_) => panic("only a change or a message can be selected")
      }

      explain_step(state)
    })
  })
}

fn explain_change(state: App, selected: Change) {
  style = look.of_status(state.scene.status(state.phone, selected)).style
  status = explanation.of_status(state.scene, state.phone, selected)
  ui.styled_text([run("{explanation.headline(selected)}. ", look.strong), run(status, style)])
  if explanation.of_crossings(state.scene, state.phone, selected) is some(crossings) {
    ui.text(crossings, style: look.crossed)
  }
}

fn explain_message(state: App, selected: Message) {
  contents = explanation.of_message(state.scene, state.phone, selected)
  ui.styled_text([run("From {selected.sender.title}. ", look.strong), run(contents)])
  for exit in selected.missed {
    ui.text(explanation.of_missed_exit(state.scene, selected, exit), style: look.alarm)
  }
}

fn explain_step(state: App) {
  note = state.script.note(state.step())
  effect = explanation.of_step(state.scene)
  if note.is_empty() and effect is none { return }

  ui.separator()
  if not note.is_empty() { ui.text(note.join(" "), style: Style { italic: true }) }
  if effect is some(words) { ui.text(words, style: look.muted) }
}
