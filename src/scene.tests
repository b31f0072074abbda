import ./helpers/random_stories { played, random_story }
import ./model { Model }

test "each pane's facts agree with the plain model" (seed: u64, rule: Rule) {
  shown = Scene.new(played(random_story(seed, rule), rule), rule)
  plain = Model.of(shown.world)
  for person in shown.world.people() {
    arrivals = shown.world.arrivals_on(person)
    in_effect = plain.in_effect(arrivals)
    held = plain.changes.filter(change => arrivals.has(change.id))
    unseen = plain.changes.filter(change => not arrivals.has(change.id))
    expect shown.group_on(person) == Group.on(shown.world.phone(person), rule)
    expect shown.unseen_count(person) == unseen.size
    expect shown.waiting_count(person) == held.size - in_effect.size
    for change in plain.changes {
      status = shown.status(person, change)
      expect (status is :absent) == unseen.has(change)
      expect (status is :ruled(_)) == in_effect.has(change.id)
      expect shown.awaited(person, change) == ids(unseen, other => plain.knew(change, other))
      expect shown.crossings(person, change) == ids(held, other => plain.crossed(change, other))
      expect shown.unseen_crossings(person, change)
        == ids(unseen, other => plain.crossed(change, other))
    }
  }
}

fn ids(changes: [Change], is_wanted: fn(Change) -> Bool) -> List<Id> {
  changes.filter(is_wanted).map(change => change.id)
}

test "once everyone exchanges, each phone shows the group that was foretold" (
  seed: u64,
  rule: Rule,
) {
  var world = played(random_story(seed, rule), rule)
  foretold = Scene.new(world, rule).caught_up
  world.play(:exchange_all, rule)
  shown = Scene.new(world, rule)
  for person in world.people() {
    expect shown.group_on(person) == foretold and shown.waiting_count(person) == 0
  }
}
