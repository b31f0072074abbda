// For claims: what each phone had received, worked out from the steps' outcomes alone.
part of world

spec fn changes_in(outcomes: [Outcome]) -> [Change] {
  claim every change: Change {
    result.has(change) == any outcome in outcomes { outcome is :made(made) and made == change }
  }

  last = outcomes.last() else return []
  earlier = changes_in(outcomes[..outcomes.size - 1])
  if last is :made(change) { earlier + [change] } else { earlier }
}

spec fn delivers(outcome: Outcome, id: Id, person: Person) -> Bool {
  outcome is :delivered(deliveries)
    and any delivery in deliveries { delivery.id == id and delivery.to == person }
}

spec fn has_reached(outcomes: [Outcome], change: Change, person: Person) -> Bool {
  change == founding
    or change.author == person
    or any later in change.id + 1..outcomes.size { delivers(outcomes[later], change.id, person) }
}

// The change has reached the person's phone, and so has every change that it knew of.
spec fn is_in_effect(outcomes: [Outcome], change: Change, person: Person) -> Bool {
  has_reached(outcomes, change, person) and every earlier in changes_in(outcomes) {
    if change.knew_of(earlier) { has_reached(outcomes, earlier, person) }
  }
}

// The next step's change knows of exactly those that were in effect on its author's phone.
spec fn is_truthful(outcome: Outcome, before: [Outcome]) -> Bool {
  opaque
  if outcome is :sent(message) { return message.id == before.size }
  :made(change) = outcome else return true
  change.id == before.size
    and history.names_earlier_changes(change, changes_in(before))
    and every other in changes_in(before) {
      change.knew_of(other) == is_in_effect(before, other, change.author)
    }
}

spec fn is_timeline(outcomes: [Outcome]) -> Bool {
  outcomes.size > 0
    and outcomes[0] == :made(founding)
    and every step in 1..outcomes.size { is_truthful(outcomes[step], outcomes[..step]) }
}

spec fn holds_what_reached_it(phone: Phone, outcomes: [Outcome], person: Person) -> Bool {
  every change: Change {
    phone.held.has(change)
      == (changes_in(outcomes).has(change) and has_reached(outcomes, change, person))
  }
}
