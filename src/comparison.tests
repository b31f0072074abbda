import ./examples
import ./helpers/random_stories { random_script }
import ./scene { Scene }

// The mark that the panes give the step, once everyone has exchanged.
fn mark_in(shown: Scene, step: Id) -> Mark {
  match shown.world.outcomes[step] {
    :made(change) => if shown.status(:ann, change) is :ruled(:canceled(_)) {
      :canceled
    } else {
      :stands
    }
    :sent(message) => if message.missed.is_empty() { :unmarked } else { :stray }
    :delivered(_) => :unmarked
    :refused(_) => :refused
  }
}

test "each column is the script so far, played afresh under its rule" (
  seed: u64,
  written_for: Rule,
) {
  script = random_script(seed, written_for)
  step = Int(seed % u64(script.entries.size + 1))
  var comparison = Comparison.new(script, script.entries.size)
  comparison.go_to(step)
  expect comparison.columns.map(column => column.rule) == [:both_go, :senior_stays, :removals_stand]

  var marks = List.filled(step + 1, List<Mark>())
  for column in comparison.columns {
    var world = Script { ..script, rule: column.rule, entries: script.entries[..step] }.played()
    world.play(:exchange_all, column.rule)
    shown = Scene.new(world, column.rule)
    expect column.members == shown.group_on(:ann).members
    expect column.findings == Findings.of(shown.group_on(:ann), world.messages())
    for number in 0..=step { marks[number].push(mark_in(shown, number)) }
  }

  var rows = List<Row>()
  for number, three in marks {
    if Set.of(three).size > 1 { rows.push(Row { step: number, marks: three }) }
  }

  expect comparison.rows == rows
}

fn Comparison.picked_number(self) -> Id? { @picked().map(at => @rows[at].step) }

test "the pick stops at both ends, and returns to its step when that has a row again" {
  var comparison = Comparison.new(examples.all[0], 10)
  comparison.move_pick(-1)
  expect comparison.picked_number() == 6
  for _ in 0..3 { comparison.move_pick(1) }
  expect comparison.picked_number() == 7

  comparison.go_to(6)
  expect comparison.picked_number() == 6
  comparison.go_to(5)
  comparison.move_pick(-1)
  expect comparison.picked_number() is none
  comparison.go_to(7)
  expect comparison.picked_number() == 7
}
