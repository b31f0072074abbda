// What each key does.
import extra/term_ui as ui
import extra/tui { Key }
import ./app { App }
import ./examples
import ./prompt { Question, WayOut }
import ./script { Script }
import ./storage

// Returns false to leave the key to a widget, such as the message's input.
pub fn press(edit state: App, key: Key, file: Path) -> Bool {
  state.notice = none
  prompt = state.prompt else {
    if state.comparison is not none { return compare(edit state, key, file) }
    return move_around(edit state, key)
      or edit_script(edit state, key)
      or finish(edit state, key, file)
  }

  if key is :escape {
    state.prompt = none
    return true
  }

  match prompt {
    :person(question, _) => answer(edit state, question, key)
    :examples => open_example(edit state, key)
    :help if key is :char('?' | 'q') => state.prompt = none
    :replace_file(_) => {
      state.prompt = none
      if key == :char('y') { storage.save(edit state, file, may_replace: true) }
    }
    :unsaved(way_out) => {
      state.prompt = none
      if key == :char('y') { leave_script(edit state, way_out) }
      if key == :char('w') { storage.save(edit state, file) }
    }
    :message(_) | :help => return false
  }

  true
}

fn move_around(edit state: App, key: Key) -> Bool {
  match key {
    :char(' ') | :enter => state.step_forward()
    :char('b') | :backspace => state.step_back()
    :home => state.go_to(0)
    :end => state.go_to(state.script.entries.size)
    :left => state.pick_phone(Int(state.phone) - 1)
    :right => state.pick_phone(Int(state.phone) + 1)
    _ if digit_of(key) is some(digit) => state.pick_phone(digit - 1)
    :up => state.move_selection(-1)
    :down => state.move_selection(1)
    :char('c') => state.open_comparison()
    :char('?') => state.prompt = :help
    else => return false
  }

  true
}

// The keys while the comparison is open. None of them may edit the steps, which it has played.
fn compare(edit state: App, key: Key, file: Path) -> Bool {
  claim state.script == Script { ..old state.script, rule: state.script.rule }
  claim key == :char('t') or state.script.rule == old state.script.rule

  match key {
    :char('c') | :escape => state.close_comparison()
    :enter => state.go_to_pick()
    :up => state.move_pick(-1)
    :down => state.move_pick(1)
    :char('t') => state.switch_rule()
    :char(' ' | 'b' | '?') | :backspace | :home | :end => return move_around(edit state, key)
    :char('w' | 'q') => return finish(edit state, key, file)
    else => return false
  }

  true
}

fn edit_script(edit state: App, key: Key) -> Bool {
  match key {
    :char('i') => state.ask(:invite)
    :char('m') => state.ask(:make_moderator)
    :char('r') => state.ask(:remove)
    :char('e') => state.ask(:exchange)
    :char('p') => state.ask(:pass(state.selected))
    :char('l') => state.add_step(:leave(state.phone))
    :char('a') => state.add_step(:exchange_all)
    :char('s') => state.start_message()
    :char('x') | :delete => state.delete_step()
    :char('t') => state.switch_rule()
    :char('+') => state.add_phone()
    :char('u') => state.undo()
    else => return false
  }

  true
}

fn finish(edit state: App, key: Key, file: Path) -> Bool {
  match key {
    :char('w') => storage.save(edit state, file)
    :char('o') => warn_or_leave(edit state, :open)
    :char('q') => warn_or_leave(edit state, :quit)
    else => return false
  }

  true
}

fn warn_or_leave(edit state: App, way_out: WayOut) {
  if state.has_unsaved_steps() {
    state.prompt = :unsaved(way_out)
  } else {
    leave_script(edit state, way_out)
  }
}

fn leave_script(edit state: App, way_out: WayOut) {
  match way_out {
    :quit => ui.quit()
    :open => state.prompt = :examples
  }
}

// A person is named by their phone's digit. Any other key leaves the question open.
fn answer(edit state: App, question: Question, key: Key) {
  digit = digit_of(key) else return
  other = state.scene.world.people().get(digit - 1) else return
  state.prompt = none
  state.add_step(state.step_for(question, other))
}

fn open_example(edit state: App, key: Key) {
  if key == :char('q') { return warn_or_leave(edit state, :quit) }
  digit = digit_of(key) else return
  if digit > examples.all.size { return }
  state.prompt = none
  state.open(if digit == 0 { Script {} } else { examples.all[digit - 1] })
}

fn digit_of(key: Key) -> Int? {
  :char(char) = key else return none
  Int(try char.to_digit(10))
}
