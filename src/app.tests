import random
import ./examples
import ./helpers/groups { roster }
import ./script_file

fn at_step(example: Int, step: Id) -> App {
  var state = App.new(examples.all[example - 1])
  state.go_to(step)
  state
}

test "a step that's added in the middle changes what follows, and undo puts it back" {
  var state = at_step(1, 5)
  state.add_step(:exchange(:ann, :ben))
  expect state.step() == 6 and state.phone == :ann
  expect state.notice?.wording(79) == "The script now has 2 refused steps, marked ⊘."
  state.go_to(11)
  expect roster(state.scene.caught_up.members) == "Ann* Cy* Dee"

  state.undo()
  expect state.script == examples.all[0] and state.step() == 5
  state.undo()
  expect state.notice?.wording(79) == "There's nothing to undo."
}

test "a refused step isn't added" {
  var state = at_step(1, 4)
  state.add_step(:remove(:dee, :ann))
  expect state.notice?.wording(79) == "On Dee's phone, Dee isn't a moderator."
  expect state.script == examples.all[0] and state.undo_history.is_empty()
}

test "the founding can't be deleted" {
  var state = at_step(3, 0)
  state.delete_step()
  expect state.script == examples.all[2]
}

test "phones can be added until the digits run out, and undone while one is picked" {
  var state = at_step(1, 5)
  for _ in 0..6 { state.add_phone() }
  state.pick_phone(8)
  expect state.script.phones == 9 and state.phone == :ida and state.notice is not none
  state.undo()
  expect state.script.phones == 8 and Int(state.phone) < 8
}

test "the selection moves off a change that the next rule refuses" {
  var state = at_step(1, 10)
  state.switch_rule()
  state.add_step(:leave(:ann))
  state.switch_rule()
  expect state.ending.outcomes[11] is :refused(_) and state.selected != 11
}

test "an edited script shows the same as its saved text played afresh" (seed: u64) {
  var rng = random.new(seed), state = at_step(rng.below(6) + 1, 0)
  for _ in 0..30 {
    people = state.scene.world.people()
    (by, other) = (people[rng.below(people.size)], people[rng.below(people.size)])
    match rng.below(12) {
      0 | 1 => state.go_to(rng.below(state.script.entries.size + 1))
      2 => state.add_step(:invite(by, other, :moderator))
      3 => state.add_step(:remove(by, other))
      4 => state.add_step(:exchange(by, other))
      5 => state.add_step(:pass(by, state.selected, other))
      6 => state.add_step(:say(by, "hi"))
      7 => state.delete_step()
      8 => state.switch_rule()
      9 => state.add_phone()
      10 => state.add_step(:promote(by, other))
      else => state.undo()
    }

    var afresh = App.new(script_file.read(script_file.write(state.script)))
    afresh.go_to(state.step())
    expect afresh.ending == state.ending and afresh.scene == state.scene
    expect state.scene.world.outcomes[state.selected] is :made(_) | :sent(_)
  }
}
