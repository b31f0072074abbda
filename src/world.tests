import ./helpers/groups { roster }
import ./helpers/random_stories { random_steps, story_phones }
import ./helpers/scripts { group_of_three, script_of }

// The steps are numbered from 4. Dee has a phone, but isn't in the group.
fn after(steps: [Step]) -> World {
  var world = script_of(group_of_three, phones: 4).played()
  for step in steps { world.play(step, :both_go) }
  world
}

fn group_on(world: World, person: Person) -> Group { Group.on(world.phone(person), :both_go) }

test "a change stays on its phone until an exchange, which goes both ways" {
  var world = after([:remove(:ann, :cy), :invite(:ben, :dee, :member)])
  expect roster(group_on(world, :ann).members) == "Ann* Ben*"
    and roster(group_on(world, :ben).members) == "Ann* Ben* Cy Dee"

  world.play(:exchange(:ann, :ben), :both_go)
  expect roster(group_on(world, each(Person.ann, Person.ben)).members) == "Ann* Ben* Dee"
  expect roster(group_on(world, :cy).members) == "Ann* Ben* Cy"
  expect world.arrivals_on(:ann) == [0, 1, 2, 4, 5] and world.arrivals_on(:ben) == [0, 1, 2, 5, 4]
}

test "a change that's passed early waits, and is handed on while it waits" {
  var world = after([:invite(:ann, :dee, :member), :remove(:ann, :cy), :pass(:ann, 5, :ben)])
  world.play(:exchange(:ben, :cy), :both_go)
  expect world.arrivals_on(:cy) == [0, 1, 2, 5]
    and roster(group_on(world, :cy).members) == "Ann* Ben* Cy"

  world.play(:pass(:ann, 4, :cy), :both_go)
  expect roster(group_on(world, :cy).members) == "Ann* Ben* Dee"
}

test "an invitation can release a waiting removal, which can cancel a removal that it crossed" {
  var world = World.new(4)
  is_removal_waiting = each(true, false)
  steps: List<Step> = [
    :invite(:ann, :ben, :moderator),
    :invite(:ann, :dee, :member),
    :exchange_all,
    :remove(:ann, :dee),
    :invite(:ben, :cy, :moderator),
    :exchange(:ben, :cy),
    :remove(:cy, :ann),
  ]
  for step in steps { world.play(step, :both_go) }
  if is_removal_waiting { world.play(:pass(:cy, 7, :ann), :both_go) }
  expect roster(group_on(world, :ann).members) == "Ann* Ben*"

  world.play(:pass(:ben, 5, :ann), :both_go)
  verdict = group_on(world, :ann).ruling(4)?.verdict
  if is_removal_waiting {
    expect roster(group_on(world, :ann).members) == "Ben* Cy* Dee"
      and verdict == :canceled(:author_removed(7))
  } else {
    expect roster(group_on(world, :ann).members) == "Ann* Ben* Cy*" and verdict == :stands
  }
}

test "passing something twice delivers it once" {
  expect after([:pass(:ann, 1, :ben)]).outcomes[4] == :delivered([])
}

test "a phone refuses what it knows to be impossible, and nothing changes" {
  cases: List<(Step, Refusal)> = [
    (:invite(:cy, :dee, :member), :not_a_moderator(:cy)),
    (:remove(:cy, :ann), :not_a_moderator(:cy)),
    (:invite(:dee, :dee, :member), :not_in_group(:dee, :dee)),
    (:say(:dee, "hi"), :not_in_group(:dee, :dee)),
    (:leave(:dee), :not_in_group(:dee, :dee)),
    (:invite(:ann, :cy, :moderator), :already_in_group(:ann, :cy)),
    (:promote(:cy, :cy), :not_a_moderator(:cy)),
    (:promote(:dee, :cy), :not_in_group(:dee, :dee)),
    (:promote(:ann, :dee), :not_in_group(:ann, :dee)),
    (:promote(:ann, :ben), :already_a_moderator(:ann, :ben)),
    (:promote(:ann, :ann), :already_a_moderator(:ann, :ann)),
    (:remove(:ann, :dee), :not_in_group(:ann, :dee)),
    (:remove(:ann, :ann), :same_person),
    (:exchange(:ann, :ann), :same_person),
    (:pass(:ann, 1, :ann), :same_person),
    (:pass(:ann, 3, :ben), :not_held(:ann, 3)),
    (:pass(:ann, 99, :ben), :not_held(:ann, 99)),
  ]
  (step, refusal) = each(cases)
  world = after([step])
  expect world.outcomes[4] == :refused(refusal)
  expect world.phones == after([]).phones and world.arrivals == after([]).arrivals
}

test "a removed moderator carries on until the removal arrives" {
  var world = after([:remove(:ann, :ben), :remove(:ben, :cy)])
  expect world.outcomes[5] is :made(_)
  world.play(:exchange(:ann, :ben), :both_go)
  world.play(:remove(:ben, :ann), :both_go)
  expect world.outcomes[7] == :refused(:not_in_group(:ben, :ben))
}

// The ids of the exits that the last step's message missed.
fn missed_by_last(steps: [Step]) -> List<Id> {
  some(:sent(message)) = after(steps).outcomes.last() else panic("no message was sent")
  message.missed.map(exit => exit.id)
}

test "a message is addressed to the members on the sender's phone" {
  :sent(message) = after([:remove(:ann, :cy), :say(:ann, "hi")]).outcomes[5] else panic("refused")
  expect message.recipients == [:ben] and not message.is_highlighted()
  expect message.is_readable_by(each(Person.ann, Person.ben)) and not message.is_readable_by(:cy)
}

test "a message is highlighted if its sender missed a recipient's removal or departure" {
  expect missed_by_last([:remove(:ann, :cy), :say(:ben, "hi")]) == [4]
  expect missed_by_last([:leave(:cy), :remove(:ben, :ann), :say(:ann, "hi")]) == [4]
  expect missed_by_last([:remove(:ann, :cy), :exchange(:ann, :ben), :say(:ben, "hi")]) == []
}

test "a removal that's still waiting on the sender's phone was missed too" {
  steps: List<Step> = [:invite(:ann, :dee, :member), :remove(:ann, :cy), :pass(:ann, 5, :ben)]
  expect missed_by_last(steps + [:say(:ben, "hi")]) == [5]
}

test "a message isn't highlighted for a later removal, or for someone knowingly invited back" {
  expect after([:say(:ben, "hi"), :remove(:ann, :cy), :exchange_all]).outcomes[4] is :sent(message)
    and not message.is_highlighted()
  expect missed_by_last([:remove(:ann, :cy), :invite(:ann, :cy, :member), :say(:ann, "hi")]) == []
}

test "a message that hasn't arrived doesn't hold up a later removal" {
  world = after([:say(:ann, "hi"), :remove(:ann, :cy), :pass(:ann, 5, :ben)])
  expect roster(group_on(world, :ben).members) == "Ann* Ben*"
}

// What a step that isn't refused offers to this phone, which may have some of it already.
fn offered(step: Step, before: World, person: Person) -> List<Id> {
  match step {
    :invite(by, _, _) | :promote(by, _) | :remove(by, _) | :leave(by) | :say(by, _)
      if by == person => [before.outcomes.size]
    :exchange(a, b) if person == a or person == b => before.arrivals_on(a) + before.arrivals_on(b)
    :exchange_all => before.arrivals.join([])
    :pass(_, id, to) if to == person => [id]
    else => []
  }
}

test "each step delivers just what it should, and can be rewound" (seed: u64, rule: Rule) {
  var world = World.new(story_phones)
  for step in random_steps(seed, rule) {
    before = copy world
    world.play(step, rule)
    expect world.rewound(before.last_step()) == before

    is_refused = world.outcomes.last() is some(:refused(_))
    for person in world.people() {
      had = before.arrivals_on(person)
      offer = offered(step, before, person)
      fresh = List
        .filled_by(world.outcomes.size, id => Id(id))
        .filter(id => not is_refused and offer.has(id) and not had.has(id))
      expect world.arrivals_on(person) == had + fresh
      expect world.phone(person).held
        == world.changes().filter(change => had.has(change.id) or fresh.has(change.id))
    }
  }
}

test "rewinding gives the world as it was" {
  steps: List<Step> = [:remove(:ann, :ben), :leave(:dee), :pass(:ann, 4, :cy), :exchange_all]
  done = each(0..=4)
  expect after(steps).rewound(3 + done) == after(steps[..done])
}
