// Why the changes that a world's phones make are always a true history.
part of world

spec fn is_numbered(outcomes: [Outcome]) -> Bool {
  every step, outcome in outcomes {
    if outcome is :made(change) { change.id == step }
  }
}

spec fn is_coherent(outcomes: [Outcome]) -> Bool {
  is_numbered(outcomes)
    and history.is_history(changes_in(outcomes))
    and every change in changes_in(outcomes) { is_in_effect(outcomes, change, change.author) }
}

proof fn nothing_is_lost(before: [Outcome], after: [Outcome], person: Person) {
  require before.size < after.size and before == after[..before.size]

  claim every change in changes_in(before) {
    if has_reached(before, change, person) { has_reached(after, change, person) }
  }
}

proof fn history_grows(before: [Outcome], change: Change) {
  require is_coherent(before) and is_truthful(:made(change), before)

  claim history.is_history(changes_in(before) + [change])
  claim every other in changes_in(before) { not other.knew_of(change) }

  history.grows(changes_in(before), change)
}

proof fn timeline_is_coherent(outcomes: [Outcome]) {
  require is_timeline(outcomes)

  claim is_coherent(outcomes)

  before = outcomes[..outcomes.size - 1]
  if outcomes.size == 1 { return }

  timeline_is_coherent(before)
  if outcomes[before.size] is :made(change) { history_grows(before, change) }
  prove every change in changes_in(outcomes) { is_in_effect(outcomes, change, change.author) } by {
    nothing_is_lost(before, outcomes, change.author)
  }
}

spec fn is_handed(
  deliveries: [Delivery],
  outcomes: [Outcome],
  change: Change,
  person: Person,
) -> Bool {
  any delivery in deliveries {
    delivery.to == person and outcomes.get(delivery.id) is some(:made(made)) and made == change
  }
}

spec fn has_gained(
  now: Phone,
  was: Phone,
  deliveries: [Delivery],
  outcomes: [Outcome],
  person: Person,
) -> Bool {
  every change: Change {
    now.held.has(change)
      == (was.held.has(change) or is_handed(deliveries, outcomes, change, person))
  }
}

spec fn are_deliveries_of(deliveries: [Delivery], outcome: Outcome) -> Bool {
  match outcome {
    :made(change) => deliveries == [Delivery { id: change.id, to: change.author }]
    :sent(message) => deliveries == [Delivery { id: message.id, to: message.sender }]
    :delivered(listed) => deliveries == listed
    :refused(_) => deliveries.is_empty()
  }
}

proof fn still_holds_what_reached_it(
  now: Phone,
  was: Phone,
  deliveries: [Delivery],
  before: [Outcome],
  outcome: Outcome,
  person: Person,
) {
  require is_numbered(before)
    and is_truthful(outcome, before)
    and before.size > 0
    and are_deliveries_of(deliveries, outcome)
  require holds_what_reached_it(was, before, person)
  require has_gained(now, was, deliveries, before + [outcome], person)

  claim holds_what_reached_it(now, before + [outcome], person)
}
