// The rules in README.md and NOTES.md, tried on random stories against the model in model.tests.
import codec
import random
import sha256
import ./change { Change, Id, Person }
import ./explanation
import ./group { Group }
import ./helpers/random_stories {
  played, random_feud, random_promotions, random_steps, random_story,
}
import ./membership { Reason, Ruling, Verdict }
import ./model as plain { Fate, Model, is_invitation_of, is_exit_of }
import ./phone { Phone }
import ./resolution
import ./scene { Scene }
import ./standoff { Rule }
import ./world { World }

// A test that calls this runs on all three kinds of story.
fn story(seed: u64, rule: Rule) -> World { played(random_steps(seed, rule), rule) }

fn standing(group: Group) -> List<Change> {
  group.rulings.filter(ruling => ruling.stands()).map(ruling => ruling.change)
}

fn holding(changes: [Change]) -> Phone {
  var phone = Phone.new()
  for change in changes { phone.receive(change) }
  phone
}

table fate_of(verdict: Verdict) -> Fate {
  :stands               => :stands
  :stands_in_standoff   => :stands_in_standoff
  :prevails             => :prevails
  :stands_by_rule       => :stands_by_rule
  :canceled(:outranked) => :outranked
  :canceled(_)          => :canceled
}

fn fates(group: Group) -> Map<Id, Fate> {
  Map.of(group.rulings, ruling => (ruling.change.id, fate_of(ruling.verdict)))
}

// The group on each phone, and on one that holds every change.
fn groups(world: World, rule: Rule) -> List<Group> {
  world.people().map(person => Group.on(world.phone(person), rule))
    + [Group.on(holding(world.changes()), rule)]
}

// What each phone says has become of each change that it holds.
fn explanations(world: World, rule: Rule) -> Text {
  shown = Scene.new(world, rule)
  var text = ""
  for person in world.people() {
    for change in world.phone(person).held {
      text.add("{person.title} #{change.id}: {explanation.of_status(shown, person, change)}\n")
    }
  }

  text
}

fn culprit(reason: Reason) -> Id? {
  match reason {
    :unaware_of_exit(id) | :author_removed(id) | :subject_removed(id) => id
    :author_grant_canceled(id) | :subject_invitation_canceled(id) => id
    :outranked | :not_a_moderator | :not_a_member => none
  }
}

// What the reason says is so, and it's enough to cancel the change.
fn has_true_reason(ruling: Ruling, group: Group, model: Model) -> Bool {
  :canceled(reason) = ruling.verdict else return true
  change = ruling.change
  if culprit(reason) is some(id)
      and group.ruling(id) is some(blamed)
      and not model.is_enough(blamed.change, change, standing(group)) {
    return false
  }

  match reason {
    :unaware_of_exit(id) => standing(group).any(exit => exit.id == id and model.bars(exit, change))
    :author_removed(id) => standing(group).any(exit => {
      exit.id == id and exit.action == :remove(change.author) and not model.knew(exit, change)
    })
    :author_grant_canceled(id) => group.ruling(id) is some(grant)
      and not grant.stands()
      and model.appointed_author(grant.change, change)
    :outranked => change.action is :remove(_)
    :subject_invitation_canceled(id) => change.action is :promote(whom)
      and group.ruling(id) is some(grant)
      and not grant.stands()
      and is_invitation_of(grant.change, whom)
      and model.knew(change, grant.change)
    :subject_removed(id) => change.action is :promote(whom) and standing(group).any(exit => {
      exit.id == id and exit.action == :remove(whom) and model.knew(change, exit)
    })
    :not_a_moderator | :not_a_member => false  // The author's phone would have refused the step.
  }
}

// Delivers the changes in a random order, and passes on the group before and after each arrival.
fn for_each_arrival(model: Model, seed: u64, rule: Rule, check: fn(Group, Group)) {
  var rng = random.new(seed), phone = Phone.new(), before = Group.on(Phone.new(), rule)

  // A full shuffle would leave nearly everything waiting until the end.
  max_delay = 1 + rng.below(2 * model.changes.size)
  due = Map.of_pairs(
    List.filled_by(model.changes.size, at => (model.changes[at].id, at + rng.below(max_delay)))
  )
  for change in model.changes.sorted_by(change => due[change.id]) {
    phone.receive(change)
    after = Group.on(phone, rule)
    expect Set.of(fates(after).keys()) == model.in_effect(phone.held.map(held => held.id))
    check(before, after)
    before = after
  }
}

// The change that arrived, unless it has to wait, and the waiting ones that it released.
fn took_effect(before: Group, after: Group) -> List<Change> {
  after.rulings.map(ruling => ruling.change).filter(change => before.ruling(change.id) is none)
}

// Order and waiting

test "any order of arrival gives the same group" (seed: u64, rule: Rule) {
  world = story(seed, rule)
  var rng = random.new(seed)
  for person in world.people() {
    var shuffled = copy world.phone(person).held
    rng.shuffle(edit shuffled)
    expect Group.on(holding(shuffled + shuffled), rule) == Group.on(world.phone(person), rule)
  }
}

test "a change takes effect exactly when its whole past has arrived" (seed: u64, rule: Rule) {
  world = story(seed, rule)
  model = Model.of(world)
  for person in world.people() {
    applied = Group.on(world.phone(person), rule).rulings.map(ruling => ruling.change.id)
    expect Set.of(applied) == model.in_effect(world.arrivals_on(person))
  }

  for a in model.changes {
    for b in model.changes {
      expect a.knew_of(b) == model.knew(a, b)
      expect a.crossed(b) == model.crossed(a, b)
    }
  }
}

// Gives the changes new numbers, as if the script had listed crossed changes in another order.
fn renumbered(model: Model, edit rng: random.Rng) -> (List<Change>, Map<Id, Id>) {
  var new_ids = Map<Id, Id>(), changes = List<Change>()
  while changes.size < model.changes.size {
    ready = model.changes.filter(
      change => not new_ids.has(change.id) and model.pasts[change.id].all(id => new_ids.has(id))
    )
    next = ready[rng.below(ready.size)]
    new_ids[next.id] = changes.size
    var builds_on = next.builds_on
    for edit id in builds_on { id = new_ids[id] }
    changes.push(Change { ..next, id: changes.size, builds_on })
  }

  (changes, new_ids)
}

test "which of two crossed changes was made first decides nothing" (seed: u64, rule: Rule) {
  model = Model.of(story(seed, rule))
  var rng = random.new(seed)
  (changes, new_ids) = renumbered(model, edit rng)
  group = Group.on(holding(model.changes), rule)
  other = Group.on(holding(changes), rule)
  expect other.members == group.members
  expect Set.of(standing(other).map(change => change.id))
    == Set.of(standing(group).map(change => new_ids[change.id]))
}

// Fates and reasons

test "outside a standoff, a change stands exactly if it's justified" (seed: u64, rule: Rule) {
  model = Model.of(story(seed, rule))
  group = Group.on(holding(model.changes), rule)
  for ruling in group.rulings {
    if rule == :removals_stand and ruling.change.action is :remove(_) {
      expect ruling.stands()
    } else if fate_of(ruling.verdict) is :stands_in_standoff | :prevails | :outranked {
      expect ruling.change.action is :remove(_)
    } else {
      expect ruling.stands() == model.is_justified(ruling.change, standing(group), standing(group))
    }
  }
}

test "every change meets the model's fate, in a standoff too" (seed: u64, rule: Rule) {
  world = story(seed, rule)
  model = Model.of(world)
  for group in groups(world, rule) {
    expect fates(group) == model.fates(group.rulings.map(ruling => ruling.change), rule)
  }
}

test "the reason given for canceling a change is true" (seed: u64, rule: Rule) {
  world = story(seed, rule)
  model = Model.of(world)
  for group in groups(world, rule) {
    for ruling in group.rulings { expect has_true_reason(ruling, group, model) }
  }
}

test "there's a true objection to exactly the changes that aren't justified" (
  seed: u64,
  rule: Rule,
) {
  world = story(seed, rule)
  model = Model.of(world)
  for group in groups(world, rule) {
    stand = standing(group)
    for ruling in group.rulings {
      objection = resolution.objection(group.rulings, ruling.change)
      expect (objection is none) == model.is_justified(ruling.change, stand, stand)
      if objection is some(reason) {
        expect has_true_reason(Ruling { ..ruling, verdict: :canceled(reason) }, group, model)
      }
    }
  }
}

// What an invitation can't undo

test "an invitation or a promotion undoes no removal that it was unaware of" (
  seed: u64,
  rule: Rule,
) {
  model = Model.of(story(seed, rule))
  for at, invitation in model.changes {
    :invite(whom, _) | :promote(whom) = invitation.action else continue
    before = Group.on(holding(model.changes[..at]), rule)
    after = Group.on(holding(model.changes[..at + 1]), rule)
    expect standing(after).filter(change => change != invitation) == standing(before)

    is_unaware =
      standing(before).any(exit => is_exit_of(exit, whom) and not model.knew(invitation, exit))
    if is_unaware { expect after.members == before.members }
  }
}

fn check_invitations_alter_nothing(seed: u64, rule: Rule) {
  model = Model.of(story(seed, rule))
  for_each_arrival(model, seed, rule, (before, after) => {
    // The arrival does what its changes do one at a time, and each invitation or promotion only
    // adds itself.
    var group = before, changes = before.rulings.map(ruling => ruling.change)
    for change in took_effect(before, after) {
      changes.push(change)
      next = Group.on(holding(changes), rule)
      if change.action is :invite(_, _) | :promote(_) {
        expect group.rulings.all(was => {
          now = next.ruling(was.change.id) else return false
          fate_of(now.verdict) == fate_of(was.verdict) and has_true_reason(now, next, model)
        })
      }

      group = next
    }

    expect group == after
  })
}

test "in any order, only an exit that takes effect alters a fate" (seed: u64, rule: Rule) {
  check_invitations_alter_nothing(seed, rule)
}

test "a change that's canceled for two reasons may be given either, and stays canceled" {
  check_invitations_alter_nothing(11242275358295804131, :both_go)
}

test "in any order, unaware invitations alone bring nobody back" (seed: u64, rule: Rule) {
  model = Model.of(story(seed, rule))
  for_each_arrival(model, seed, rule, (before, after) => {
    arrived = took_effect(before, after)
    has_new_exit = arrived.any(change => change.action is :remove(_) | :leave)
    for person in Person.all {
      if before.role_of(person) is not none or after.role_of(person) is none { continue }
      for exit in standing(before).filter(change => is_exit_of(change, person)) {
        if standing(after).has(exit) {
          expect standing(after).any(
            grant => grant.action is :invite(whom, _) and whom == person and model.knew(grant, exit)
          )
        } else {
          expect has_new_exit and exit.action is :remove(_)
        }
      }
    }
  })
}

test "under \"removals stand\", only an invitation that knew of a removal undoes it" (seed: u64) {
  model = Model.of(story(seed, :removals_stand))
  var removals = List<Change>()
  for_each_arrival(model, seed, :removals_stand, (before, after) => {
    removals.append(took_effect(before, after).filter(change => change.action is :remove(_)))
    for removal in removals {
      :remove(removed) = removal.action else panic("these are removals")
      expect after.role_of(removed) is none
        or standing(after).any(
          grant => grant.action is :invite(whom, _)
            and whom == removed
            and model.knew(grant, removal)
        )
    }
  })
}

// Members, promotions and messages

test "the members are those invited since they last went" (seed: u64, rule: Rule) {
  world = story(seed, rule)
  model = Model.of(world)
  for group in groups(world, rule) {
    for person in Person.all {
      expect group.role_of(person) == model.role_of(person, standing(group))
    }
  }
}

test "a phone promotes exactly when it shows a moderator and a plain member" (
  seed: u64,
  rule: Rule,
) {
  world = played(random_promotions(seed, rule), rule)
  model = Model.of(world)
  for by in world.people() {
    stand = standing(Group.on(world.phone(by), rule))
    for whom in world.people() {
      expect (world.refusal(:promote(by, whom), rule) is none)
        == (model.role_of(by, stand) == :moderator and model.role_of(whom, stand) == :member)
    }
  }
}

test "a promotion that stands makes a moderator until they next go" (seed: u64, rule: Rule) {
  world = played(random_promotions(seed, rule), rule)
  model = Model.of(world)
  for group in groups(world, rule) {
    for change in standing(group) {
      :promote(whom) = change.action else continue
      has_gone = standing(group).any(exit => is_exit_of(exit, whom) and model.knew(exit, change))
      expect has_gone or group.role_of(whom) == :moderator
    }
  }
}

test "a message is highlighted exactly if its sender missed an exit" (seed: u64, rule: Rule) {
  world = story(seed, rule)
  model = Model.of(world)
  for id, outcome in world.outcomes {
    :sent(message) = outcome else continue
    on_phone = Group.on(world.rewound(id).phone(message.sender), rule)
    others =
      Person.all.filter(person => person != message.sender and on_phone.role_of(person) is not none)
    missed = model.changes.filter(
      exit => exit.id < id
        and not model.pasts[id].has(exit.id)
        and others.any(person => is_exit_of(exit, person))
    )
    expect message.recipients == others and message.missed == missed
    expect message.is_highlighted() == (missed.size > 0)
  }
}

// What the stories reach

test "the stories reach every kind of verdict, and changes that wait" {
  var verdicts = List<Verdict>(), has_waited = false
  for seed in 0..300 {
    rule = Rule.all[seed % 2]
    world = played(random_story(u64(seed), rule), rule)
    verdicts.append(Group.on(holding(world.changes()), rule).rulings.map(ruling => ruling.verdict))
    if world.phone(:eve).applied() != world.phone(:eve).held { has_waited = true }
  }

  expect has_waited and verdicts.has(:stands_in_standoff)
  expect verdicts.has(:canceled(:outranked)) and verdicts.has(:prevails)
  expect verdicts.any(verdict => verdict is :canceled(:unaware_of_exit(_)))
  expect verdicts.any(verdict => verdict is :canceled(:author_removed(_)))
  expect verdicts.any(verdict => verdict is :canceled(:author_grant_canceled(_)))
  expect not verdicts.has(:canceled(:not_a_moderator))
}

test "the feuds often reach each end of a standoff, and the model agrees on them all" {
  set_time_limit(120s)
  var counts = Map<Fate, Int>()
  for seed in 0..350 {
    rule: Rule = if seed >= 300 {
      :removals_stand
    } else if seed % 3 == 0 {
      :both_go
    } else {
      :senior_stays
    }

    model = Model.of(played(random_feud(u64(seed), rule), rule))
    found = fates(Group.on(holding(model.changes), rule))
    expect found == model.fates(model.changes, rule)
    for _, fate in found { counts.increment(fate) }
  }

  expect Fate.all.all(fate => counts[fate] >= 100)
}

// About one story in 5,000 promotes someone whose canceled removal stands after all. These do.
const rare_seeds: List<Int> = [14278, 14839, 17274]

test "the promotions meet every fate, and the model agrees on them all" {
  set_time_limit(120s)
  var verdicts = List<Verdict>()
  for seed in List.filled_by(600, seed => Int(seed)) + rare_seeds {
    rule = Rule.all[seed % 3]
    model = Model.of(played(random_promotions(u64(seed), rule), rule))
    group = Group.on(holding(model.changes), rule)
    expect fates(group) == model.fates(model.changes, rule)
    for ruling in group.rulings {
      expect has_true_reason(ruling, group, model)
      if ruling.change.action is :promote(_) { verdicts.push(ruling.verdict) }
    }
  }

  expect verdicts.has(:stands)
  expect verdicts.any(verdict => verdict is :canceled(:unaware_of_exit(_)))
  expect verdicts.any(verdict => verdict is :canceled(:author_removed(_)))
  expect verdicts.any(verdict => verdict is :canceled(:author_grant_canceled(_)))
  expect verdicts.any(verdict => verdict is :canceled(:subject_invitation_canceled(_)))
  expect verdicts.any(verdict => verdict is :canceled(:subject_removed(_)))
}

// Recorded stories
//
// Each digest stands for answers that the program has given. If one fails after an edit that wasn't
// meant to change them, mend the edit. To see what differs, `trace(record)` before and after it. If
// the rules, an explanation's wording or the random stories were meant to change, check that those
// are the only differences, paste in the digest that the failure prints, and say why in the commit.

test "the recorded stories keep their refusals, messages, fates and members" {
  set_time_limit(120s)
  var record = ""
  for seed in 0..90 {
    rule = Rule.all[seed % 3]
    for steps in [random_story(u64(seed), rule), random_feud(u64(seed), rule)] {
      world = played(steps, rule)
      results = groups(world, rule).map(group => (fates(group), group.members))
      record.add("{world.outcomes} {results}\n")
    }
  }

  expect codec.hex(sha256.sha256(record))
    == "e832555789addfac24fda19f1cc5b317a6f9fd42a47d7a9f86310c09aafe5a61"
}

// A change may have several true reasons, and the claims and the model accept any of them. This
// records which one is shown. It goes by the words, so that renaming a case doesn't disturb it.
test "the recorded stories keep their reasons" {
  set_time_limit(120s)
  var record = ""
  for seed in List.filled_by(90, seed => Int(seed)) + rare_seeds {
    rule = Rule.all[seed % 3]
    for steps in [
      random_story(u64(seed), rule),
      random_feud(u64(seed), rule),
      random_promotions(u64(seed), rule),
    ] {
      var world = played(steps, rule)
      record.add(explanations(world, rule))
      world.play(:exchange_all, rule)
      record.add(explanations(world, rule))
    }
  }

  expect codec.hex(sha256.sha256(record))
    == "80453839c216780b544de4e67209025c449cbde55cc73683c7f806679fcee5d8"
}
