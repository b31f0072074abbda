// The layout of the screen.
import extra/term_ui as ui
import extra/tui
import ./app { App }
import ./comparison_panes
import ./dialogs
import ./footer
import ./keys
import ./look { Sign, run }
import ./phone_pane
import ./story_panes

// This runs again after every key, so change the state only inside a handler.
pub fn show(edit state: App, file: Path) {
  ui.intercept_keys(event => event is :key(key, :plain) and keys.press(edit state, key, file))
  header(state)
  if state.comparison is some(compared) {
    comparison_panes.show(state, compared)
  } else {
    panes(state)
  }

  footer.show(edit state)
  if state.prompt is some(:help) { dialogs.show_help() }
  if state.prompt is some(:examples) { dialogs.show_examples() }
}

fn panes(state: App) {
  phone_pane.show_all(state)
  eventual_members(state)
  ui.row(height: :percent(40), () => {
    story_panes.show_script(state)
    story_panes.show_explanation(state)
  })
}

fn header(state: App) {
  ui.row(gap: 2, () => {
    ui.label(" {state.script.title()}", style: look.strong, width: :fill)
    ui.styled_text(
      [run("Standoffs: ", look.muted), run("{state.script.rule.title} ", look.key)],
      wraps: false,
      width: :fit,
    )
  })
}

// The words about stray messages get only the room that the members leave.
fn eventual_members(state: App) {
  members = [run(" Once all have caught up: ", look.muted)]
    + phone_pane.member_list(state.scene.caught_up.members)
  count = state.scene.stray_count()
  gap = 2
  ui.with_size(height: :fixed(1), (columns, _) => ui.row(gap: gap, () => {
    ui.styled_text(members, wraps: false, width: :fill)
    if count > 0 {
      room = columns - tui.row_width(members) - gap
      ui.label(stray_label(count, room), style: Sign.stray.style, width: :fit)
    }
  }))
}

fn stray_label(count: Size, columns: Int) -> Text {
  in_full = "{Sign.stray.symbol} {count.with_noun("stray message", "stray messages")} "
  bare = "{Sign.stray.symbol} {count.with_commas()} "
  look.first_that_fits([in_full, "{bare}stray ", bare], columns)
}
