// The rules in NOTES.md, tried on random stories against a plain model. The model keeps whole sets
// of ids where the program has vector clocks, and it settles nothing in rounds.
import random
import ./change { Change, Id, Person }
import ./group { Group }
import ./helpers { played, random_story }
import ./membership { Verdict }
import ./phone { Phone }
import ./standoff { Rule }
import ./world { World }

// For each change and message, every change that had taken effect on its author's phone.
type Model { pasts: Map<Id, Set<Id>>, changes: List<Change> }

fn Model.of(world: World) -> Model {
  var model = Model { pasts: Map.of_pairs([(0, Set<Id>())]), changes: world.changes() }
  for id in 1..=world.last_step() {
    author = match world.outcomes[id] {
      :made(change) => change.author
      :sent(message) => message.sender
      :delivered(_) | :refused(_) => continue
    }

    past = model.in_effect(world.rewound(id - 1).arrivals_on(author))
    model.pasts[id] = past
  }

  model
}

fn Model.in_effect(self, held: [Id]) -> Set<Id> {
  ids = @changes.map(change => change.id)
  Set.of(ids.filter(id => held.has(id) and @pasts[id].all(earlier => held.has(earlier))))
}

fn Model.knew(self, later: Change, earlier: Change) -> Bool { @pasts[later.id].has(earlier.id) }

fn is_exit_of(change: Change, person: Person) -> Bool {
  change.action == :remove(person) or (change.action == :leave and change.author == person)
}

fn is_entry_of(change: Change, person: Person) -> Bool {
  (change.action is :invite(whom, _) and whom == person) or (change.id == 0 and person == :ann)
}

// Whether the change deserves to stand, given the others that do.
fn Model.is_justified(self, change: Change, standing: [Change]) -> Bool {
  if change.action is :found | :leave { return true }
  if change.action is :invite(whom, _) {
    exits = standing.filter(exit => is_exit_of(exit, whom))
    if exits.any(exit => not @knew(change, exit) and not @knew(exit, change)) { return false }
  }

  exits = standing.filter(exit => is_exit_of(exit, change.author))
  standing.any(entry => {
    is_entry_of(entry, change.author)
      and entry.action is :found | :invite(_, :moderator)
      and @knew(change, entry)
      and exits.all(exit => @knew(entry, exit) or @knew(exit, change))
  })
}

fn standing(group: Group) -> List<Change> {
  group.rulings.filter(ruling => ruling.stands()).map(ruling => ruling.change)
}

fn holding(changes: [Change]) -> Phone {
  var phone = Phone.new()
  for change in changes { phone.receive(change) }
  phone
}

fn is_from_standoff(verdict: Verdict) -> Bool {
  verdict is :stands_in_standoff | :canceled(:outranked) | :canceled(:invitation_in_dispute)
}

test "any order of arrival gives the same group" (seed: u64, rule: Rule) {
  world = played(random_story(seed, rule), rule)
  var rng = random.new(seed)
  for person in world.people() {
    var shuffled = copy world.phone(person).held
    rng.shuffle(edit shuffled)
    expect Group.on(holding(shuffled + shuffled), rule) == Group.on(world.phone(person), rule)
  }
}

test "a change takes effect exactly when its whole past has arrived" (seed: u64, rule: Rule) {
  world = played(random_story(seed, rule), rule)
  model = Model.of(world)
  for person in world.people() {
    applied = Group.on(world.phone(person), rule).rulings.map(ruling => ruling.change.id)
    expect Set.of(applied) == model.in_effect(world.arrivals_on(person))
  }

  for a in model.changes {
    for b in model.changes {
      expect a.knew_of(b) == model.knew(a, b)
      expect a.crossed(b) == (a.id != b.id and not model.knew(a, b) and not model.knew(b, a))
    }
  }
}

test "outside a standoff, a change stands exactly if it's justified" (seed: u64, rule: Rule) {
  model = Model.of(played(random_story(seed, rule), rule))
  group = Group.on(holding(model.changes), rule)
  for ruling in group.rulings {
    if is_from_standoff(ruling.verdict) {
      expect ruling.change.action is :remove(_)
    } else {
      expect ruling.stands() == model.is_justified(ruling.change, standing(group))
    }
  }
}

test "an arriving invitation undoes no removal that it was unaware of" (seed: u64, rule: Rule) {
  model = Model.of(played(random_story(seed, rule), rule))
  for at, invitation in model.changes {
    :invite(whom, _) = invitation.action else continue
    before = Group.on(holding(model.changes[..at]), rule)
    after = Group.on(holding(model.changes[..at + 1]), rule)
    expect standing(after).filter(change => change != invitation) == standing(before)

    is_unaware =
      standing(before).any(exit => is_exit_of(exit, whom) and not model.knew(invitation, exit))
    if is_unaware { expect after.members == before.members }
  }
}

test "the members are those invited since they last went" (seed: u64, rule: Rule) {
  model = Model.of(played(random_story(seed, rule), rule))
  group = Group.on(holding(model.changes), rule)
  for person in Person.all {
    exits = standing(group).filter(exit => is_exit_of(exit, person))
    entries = standing(group)
      .filter(entry => is_entry_of(entry, person) and exits.all(exit => model.knew(entry, exit)))
    expect (group.role_of(person) is not none) == not entries.is_empty()
    expect (group.role_of(person) == :moderator)
      == entries.any(entry => entry.action is :found | :invite(_, :moderator))
  }
}

// Gives the changes new numbers, as if the script had listed crossed changes in another order.
fn renumbered(model: Model, edit rng: random.Rng) -> (List<Change>, Map<Id, Id>) {
  var new_ids = Map<Id, Id>(), changes = List<Change>()
  while changes.size < model.changes.size {
    ready = model.changes.filter(
      change => not new_ids.has(change.id) and model.pasts[change.id].all(id => new_ids.has(id))
    )
    next = ready[rng.below(ready.size)]
    new_ids[next.id] = changes.size
    var builds_on = next.builds_on
    for edit id in builds_on { id = new_ids[id] }
    changes.push(Change { ..next, id: changes.size, builds_on })
  }

  (changes, new_ids)
}

test "which of two crossed changes was made first decides nothing" (seed: u64, rule: Rule) {
  model = Model.of(played(random_story(seed, rule), rule))
  var rng = random.new(seed)
  (changes, new_ids) = renumbered(model, edit rng)
  group = Group.on(holding(model.changes), rule)
  other = Group.on(holding(changes), rule)
  expect other.members == group.members
  expect Set.of(standing(other).map(change => change.id))
    == Set.of(standing(group).map(change => new_ids[change.id]))
}

test "a message is highlighted exactly if its sender missed an exit" (seed: u64, rule: Rule) {
  world = played(random_story(seed, rule), rule)
  model = Model.of(world)
  for id, outcome in world.outcomes {
    :sent(message) = outcome else continue
    on_phone = Group.on(world.rewound(id).phone(message.sender), rule)
    others =
      Person.all.filter(person => person != message.sender and on_phone.role_of(person) is not none)
    missed = model.changes.filter(
      exit => exit.id < id
        and not model.pasts[id].has(exit.id)
        and others.any(person => is_exit_of(exit, person))
    )
    expect message.recipients == others and message.missed == missed
    expect message.is_highlighted() == (missed.size > 0)
  }
}

test "the stories reach every kind of verdict, and changes that wait" {
  var verdicts = List<Verdict>(), has_waited = false
  for seed in 0..300 {
    rule = Rule.all[seed % 2]
    world = played(random_story(u64(seed), rule), rule)
    verdicts.append(Group.on(holding(world.changes()), rule).rulings.map(ruling => ruling.verdict))
    if world.phone(:eve).applied() != world.phone(:eve).held { has_waited = true }
  }

  expect has_waited and verdicts.has(:stands_in_standoff)
  expect verdicts.has(:canceled(:outranked)) and verdicts.has(:canceled(:invitation_in_dispute))
  expect verdicts.any(verdict => verdict is :canceled(:unaware_of_exit(_)))
  expect verdicts.any(verdict => verdict is :canceled(:author_removed(_)))
  expect verdicts.any(verdict => verdict is :canceled(:author_never_joined(_)))
  expect not verdicts.has(:canceled(:not_a_moderator))
}
