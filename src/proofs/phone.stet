// Why waiting for the changes that one names is the same as waiting for its whole past.
part of phone

spec fn are_applied(applied: [Change], held: [Change]) -> Bool {
  (every change in applied { held.has(change) and is_ready(change, applied) })
    and every change in held {
      if is_ready(change, applied) { applied.has(change) }
    }
}

spec fn agree_below(bound: Int, applied: [Change], held: [Change], made: [Change]) -> Bool {
  every change in made {
    if change.id < bound { applied.has(change) == has_whole_past(held, made, change) }
  }
}

proof fn applied_has_past(phone: Phone, made: [Change], applied: [Change], change: Change) {
  require phone.draws_on(made) and are_applied(applied, phone.held) and applied.has(change)
  require agree_below(change.id, applied, phone.held, made)

  claim has_whole_past(phone.held, made, change)

  prove every earlier in made {
    if change.knew_of(earlier) { phone.held.has(earlier) }
  } by {
    history.known_by_name(made, change, earlier)
  }
}

proof fn past_makes_ready(phone: Phone, made: [Change], applied: [Change], change: Change) {
  require phone.draws_on(made) and has_whole_past(phone.held, made, change)
  require agree_below(change.id, applied, phone.held, made)

  claim is_ready(change, applied)
}

proof fn waits_for_past_below(phone: Phone, made: [Change], applied: [Change], bound: Int) {
  require phone.draws_on(made) and are_applied(applied, phone.held) and bound >= 0

  claim agree_below(bound, applied, phone.held, made)

  if bound > 0 {
    waits_for_past_below(phone, made, applied, bound - 1)
    prove every change in made {
      if change.id == bound - 1 {
        applied.has(change) == has_whole_past(phone.held, made, change)
      }
    } by {
      if applied.has(change) { applied_has_past(phone, made, applied, change) }
      if has_whole_past(phone.held, made, change) { past_makes_ready(phone, made, applied, change) }
    }
  }
}

// A phone has applied all of an author's changes up to the latest, so that one id sums them up.
proof fn clock_is_exact(
  phone: Phone,
  made: [Change],
  applied: [Change],
  latest: Knowledge,
  other: Change,
) {
  require phone.draws_on(made) and made.has(other) and sums_up(latest, applied)
  require every change: Change {
    applied.has(change) == has_whole_past(phone.held, made, change)
  }

  claim (other.id <= latest[Int(other.author)]) == applied.has(other)

  // Whatever an applied change knew of has been applied too.
  prove every named in applied {
    if named.knew_of(other) { applied.has(other) }
  } by {
    // Its whole past has arrived, and that includes the past of the other.
    history.past_has_its_past(phone.held, made, named, other)
  }
}
