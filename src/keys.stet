// What each key does.
import extra/term_ui as ui
import extra/tui { Key }
import ./app { App }

// Returns false if the key means nothing here.
pub fn press(edit state: App, key: Key) -> Bool {
  match key {
    :char(' ') | :enter => state.step_forward()
    :char('b') | :backspace => state.step_back()
    :home => state.go_to(0)
    :end => state.go_to(state.script.entries.size)
    :left => state.pick_phone(Int(state.phone) - 1)
    :right => state.pick_phone(Int(state.phone) + 1)
    :char(char) if char.to_digit(10) is some(digit) => state.pick_phone(Int(digit) - 1)
    :up => state.move_selection(-1)
    :down => state.move_selection(1)
    :char('t') => state.switch_rule()
    :char('q') => ui.quit()
    else => return false
  }

  true
}
