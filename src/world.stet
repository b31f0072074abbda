// All the simulated phones, and what a step of the script does to them.
part timeline, proofs/world

import ./change { Action, Change, Id, Person, founding, max_phones }
import ./group { Group }
import ./history
import ./membership { Ruling, is_admitted, is_moderator }
import ./message { Message, missed_exits }
import ./phone { Phone }
import ./standoff { Rule }
import ./step { Step }

pub type PhoneCount = Size where 2 <= it <= max_phones

// Why a phone wouldn't take a step. It goes only by what that phone knows.
pub type Refusal =
  | not_in_group(on: Person, whom: Person)
  | already_in_group(on: Person, whom: Person)
  | not_a_moderator(Person)
  | already_a_moderator(on: Person, whom: Person)
  | not_held(on: Person, id: Id)
  | same_person

pub data Delivery { id: Id, to: Person }

pub type Outcome = made(Change) | sent(Message) | delivered(List<Delivery>) | refused(Refusal)

pub type World {
  phones: List<Phone>,
  // For each phone, the ids of what it holds, in the order that it got them.
  arrivals: List<List<Id>>,
  // What each step did, by its number. The founding is step 0.
  pub readonly outcomes: List<Outcome>,
}
  // Each change knew of exactly the changes that had taken effect on its author's phone.
  claim is_timeline(@outcomes)
  // Each phone holds exactly the changes that were made on it or delivered to it.
  claim every person: Person {
    if Int(person) < @phones.size {
      holds_what_reached_it(@phones[Int(person)], @outcomes, person)
    }
  }

// On every phone of every world, a change waits until its whole past has arrived, and no longer.
pub proof fn changes_wait_for_their_whole_past(world: World, person: Person) {
  require Int(person) < world.phones.size

  claim every change in changes_in(world.outcomes) {
    world.phone(person).applied().has(change) == is_in_effect(world.outcomes, change, person)
  }

  timeline_is_coherent(world.outcomes)
  phone.waits_for_whole_past(world.phone(person), changes_in(world.outcomes))
}

pub fn World.new(count: PhoneCount) -> World {
  claim result.phones.size == count and result.outcomes.size == 1

  World {
    phones: List.filled(count, Phone.new()),
    arrivals: List.filled_by(count, _ => [founding.id]),
    outcomes: [:made(founding)],
  }
}

pub fn World.people(self) -> List<Person> { copy Person.all[..@phones.size] }

pub fn World.last_step(self) -> Id { @outcomes.size - 1 }

pub fn World.phone(self, person: Person) -> read Phone { @phones[Int(person)] }

pub fn World.arrivals_on(self, person: Person) -> [Id] { @arrivals[Int(person)] }

// Every change that's been made, on any phone.
pub fn World.changes(self) -> List<Change> {
  @outcomes.filter_map(outcome => if outcome is :made(change) { change } else { none })
}

pub fn World.messages(self) -> List<Message> {
  @outcomes.filter_map(outcome => if outcome is :sent(message) { message } else { none })
}

// What every phone would show if they all exchanged histories now.
pub fn World.caught_up(self, rule: Rule) -> Group {
  var all_knowing = Phone.new()
  for change in @changes() { all_knowing.receive(change) }
  Group.on(all_knowing, rule)
}

// The world as it was after that step.
pub fn World.rewound(self, last_step: Id) -> World {
  claim result.phones.size == @phones.size
  claim last_step < @outcomes.size and result.outcomes == @outcomes[..last_step + 1]

  var earlier = World.new(@phones.size)
  for at, outcome in @outcomes[1..last_step + 1] {
    invariant earlier.phones.size == @phones.size and earlier.outcomes == @outcomes[..at + 1]

    earlier.record(outcome)
  }

  earlier
}

// Rewinding a world that was played on gives each phone exactly what it had then.
pub proof fn rewinding_restores_each_phone(earlier: World, later: World, person: Person) {
  require Int(person) < earlier.phones.size == later.phones.size
  require earlier.outcomes.is_prefix_of(later.outcomes)

  claim if later.rewound(earlier.last_step()) returns back {
    back.outcomes == earlier.outcomes and back.phone(person) == earlier.phone(person)
  }

  if later.rewound(earlier.last_step()) returns back {
    prove back.outcomes == earlier.outcomes
    phone.arrival_order_is_forgotten(back.phone(person), earlier.phone(person))
  }
}

// A refused step changes no phone, but it still takes up its number.
pub fn World.play(edit self, step: Step, rule: Rule) {
  // It records the step's outcome, and leaves the earlier ones as they were.
  claim @phones.size == old @phones.size and @outcomes.size == old @outcomes.size + 1
  claim @outcomes[..old @outcomes.size] == old @outcomes
  claim if (old self).outcome_of(step, rule) returns planned {
    @outcomes[old @outcomes.size] == planned
  } else {
    @outcomes[old @outcomes.size] is :refused(_)
  }

  outcome = @outcome_of(step, rule) catch refusal { Outcome.refused(refusal) }
  @record(outcome)
}

pub fn World.refusal(self, step: Step, rule: Rule) -> Refusal? {
  _ = @outcome_of(step, rule) catch refusal { return refusal }
  none
}

fn World.outcome_of(self, step: Step, rule: Rule) -> Outcome {
  claim if succeeds { is_truthful(result, @outcomes) }

  // A phone acts exactly when the group that it shows allows that, and does what the step says.
  claim if step is :invite(by, _, _) | :promote(by, _) | :remove(by, _) | :leave(by) | :say(by, _)
      and Int(by) < @phones.size {
    succeeds == is_allowed(step, Group.on(@phone(by), rule).rulings)
  }

  claim if succeeds {
    match step {
      :invite(by, whom, role) => is_change(result, by, :invite(whom, role))
      :promote(by, whom) => is_change(result, by, :promote(whom))
      :remove(by, whom) => is_change(result, by, :remove(whom))
      :leave(by) => is_change(result, by, :leave)
      :say(by, text) => result is :sent(message) and message == @compose(by, text, rule)
      :exchange(_, _) | :exchange_all | :pass(_, _, _) => result is :delivered(_)
    }
  }

  match step {
    :invite(by, whom, role) => {
      seen = @moderated_by(by, rule)
      if seen.role_of(whom) is not none { fail Refusal.already_in_group(by, whom) }
      @make(by, :invite(whom, role))
    }
    :promote(by, whom) => {
      seen = @moderated_by(by, rule)
      role = seen.role_of(whom) else fail Refusal.not_in_group(by, whom)
      if role == :moderator { fail Refusal.already_a_moderator(by, whom) }
      @make(by, :promote(whom))
    }
    :remove(by, whom) => {
      if by == whom { fail Refusal.same_person }
      seen = @moderated_by(by, rule)
      if seen.role_of(whom) is none { fail Refusal.not_in_group(by, whom) }
      @make(by, :remove(whom))
    }
    :leave(by) => {
      _ = @joined_by(by, rule)
      @make(by, :leave)
    }
    :say(by, text) => :sent(@compose(by, text, rule))
    :exchange(by, other) => {
      if by == other { fail Refusal.same_person }
      @share([by, other])
    }
    :exchange_all => @share(@people())
    :pass(by, id, to) => {
      if by == to { fail Refusal.same_person }
      if not @arrivals_on(by).has(id) { fail Refusal.not_held(by, id) }
      :delivered(@deliveries([id], to))
    }
  }
}

spec fn is_allowed(step: Step, seen: [Ruling]) -> Bool {
  match step {
    :invite(by, whom, _) => is_moderator(seen, by) and not is_admitted(seen, whom)
    :promote(by, whom) =>
      is_moderator(seen, by) and is_admitted(seen, whom) and not is_moderator(seen, whom)
    :remove(by, whom) => is_moderator(seen, by) and is_admitted(seen, whom) and whom != by
    :leave(by) | :say(by, _) => is_admitted(seen, by)
    :exchange(_, _) | :exchange_all | :pass(_, _, _) => true
  }
}

spec fn is_change(outcome: Outcome, author: Person, action: Action) -> Bool {
  outcome is :made(change) and change.author == author and change.action == action
}

// The group on this person's phone, which has to show them as a member.
fn World.joined_by(self, person: Person, rule: Rule) -> Group {
  seen = Group.on(@phone(person), rule)
  if seen.role_of(person) is none { fail Refusal.not_in_group(person, person) }
  seen
}

fn World.moderated_by(self, person: Person, rule: Rule) -> Group {
  seen = @joined_by(person, rule)
  if seen.role_of(person) != :moderator { fail Refusal.not_a_moderator(person) }
  seen
}

fn World.make(self, author: Person, action: Action) -> Outcome {
  claim is_change(result, author, action) and is_truthful(result, @outcomes)

  draft = @phone(author).draft(@outcomes.size, author, action)
  proof timeline_is_coherent(@outcomes)
  proof phone.draft_knows_what_was_applied(@phone(author), changes_in(@outcomes), draft)
  :made(draft)
}

fn World.compose(self, sender: Person, text: Str, rule: Rule) -> Message {
  // A message goes to everyone else who's in the group on the sender's phone, and to nobody else.
  claim if succeeds {
    every person: Person {
      result.recipients.has(person)
        == (person != sender and is_admitted(Group.on(@phone(sender), rule).rulings, person))
    }
  }

  claim if succeeds {
    result.id == @outcomes.size and result.sender == sender and result.text == text
  }

  claim if succeeds {
    result.is_highlighted() == any outcome in @outcomes {
      outcome is :made(exit)
        and not @phone(sender).applied().has(exit)
        and any person in result.recipients { exit.takes_out(person) }
    }
  }

  seen = @joined_by(sender, rule)
  recipients = seen.members.map(member => member.person).filter(person => person != sender)
  missed = missed_exits(recipients, @changes(), @phone(sender).applied())
  Message { id: @outcomes.size, sender, text, recipients, missed }
}

fn World.share(self, among: [Person]) -> Outcome {
  pooled = Set.of(among.flat_map(person => copy @arrivals_on(person))).keys().sorted()
  :delivered(among.flat_map(person => @deliveries(pooled, person)))
}

fn World.deliveries(self, ids: [Id], to: Person) -> List<Delivery> {
  held = Set.of(@arrivals_on(to))
  ids.filter(id => not held.has(id)).map(id => Delivery { id, to })
}

fn World.record(edit self, take outcome: Outcome) {
  proved require is_truthful(outcome, @outcomes)
  claim @outcomes == old @outcomes + [old outcome] and @phones.size == old @phones.size

  deliveries: List<Delivery> = match outcome {
    :made(change) => [Delivery { id: change.id, to: change.author }]
    :sent(message) => [Delivery { id: message.id, to: message.sender }]
    :delivered(deliveries) => deliveries
    :refused(_) => []
  }

  prove is_numbered(@outcomes)
  @outcomes.push(outcome)
  prove is_numbered(@outcomes)

  for at, delivery in deliveries {
    invariant every person: Person {
      if Int(person) < @phones.size {
        has_gained(
          @phones[Int(person)],
          (old @phones)[Int(person)],
          deliveries[..at],
          @outcomes,
          person,
        )
      }
    }

    @arrivals[Int(delivery.to)].push(delivery.id)
    if @outcomes[delivery.id] is :made(change) { @phones[Int(delivery.to)].receive(change) }
  }

  prove every person: Person {
    if Int(person) < @phones.size {
      holds_what_reached_it(@phones[Int(person)], @outcomes, person)
    }
  } by {
    still_holds_what_reached_it(
      @phones[Int(person)],
      (old @phones)[Int(person)],
      deliveries,
      old @outcomes,
      old outcome,
      person,
    )
  }
}
