// The layout of the screen.
import extra/term_ui as ui
import ./app { App }
import ./comparison_panes
import ./dialogs
import ./footer
import ./keys
import ./look { run }
import ./phone_pane
import ./story_panes

// This runs again after every key, so change the state only inside a handler.
pub fn show(edit state: App, file: Path) {
  ui.intercept_keys(event => event is :key(key, :plain) and keys.press(edit state, key, file))
  header(state)
  if state.comparison is some(compared) {
    comparison_panes.show(state, compared)
  } else {
    panes(state)
  }

  footer.show(edit state)
  if state.prompt is some(:help) { dialogs.show_help() }
  if state.prompt is some(:examples) { dialogs.show_examples() }
}

fn panes(state: App) {
  phone_pane.show_all(state)
  eventual_members(state)
  ui.row(height: :percent(40), () => {
    story_panes.show_script(state)
    story_panes.show_explanation(state)
  })
}

fn header(state: App) {
  ui.row(gap: 2, () => {
    ui.label(" {state.script.title()}", style: look.strong, width: :fill)
    ui.styled_text(
      [run("Standoffs: ", look.muted), run("{state.script.rule.title} ", look.key)],
      wraps: false,
      width: :fit,
    )
  })
}

fn eventual_members(state: App) {
  ui.row(gap: 2, () => {
    members = phone_pane.member_list(state.scene.caught_up.members)
    ui.styled_text(
      [run(" Once all have caught up: ", look.muted)] + members,
      wraps: false,
      width: :fill,
    )
    count = state.scene.highlighted_messages().size
    if count > 0 {
      ui.label(
        "! {count.with_noun("stray message", "stray messages")} ",
        style: look.alarm,
        width: :fit,
      )
    }
  })
}
