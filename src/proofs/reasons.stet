// Why the reason for canceling a change is enough to cancel it. A reason is chosen while other
// changes are still open, so it has to be enough whatever becomes of them.
part of resolution

spec fn could_end_as(changes: [Change], states: [State], rulings: [Ruling]) -> Bool {
  is_founded_once(rulings)
    and rulings.size == changes.size == states.size
    and every at in 0..rulings.size {
      rulings[at].change == changes[at]
        and if states[at] is :settled(verdict) { rulings[at].verdict == verdict }
    }
}

spec fn is_explained(changes: [Change], states: [State], change: Change, state: State) -> Bool {
  :settled(:canceled(reason)) = state else return true
  reason is :outranked or stays_enough(changes, states, reason, change)
}

spec fn stays_enough(changes: [Change], states: [State], reason: Reason, change: Change) -> Bool {
  opaque
  every rulings: List<Ruling> {
    if could_end_as(changes, states, rulings) { is_enough(rulings, reason, change) }
  }
}

spec fn are_explained(changes: [Change], states: [State]) -> Bool {
  states.size == changes.size
    and every at in 0..changes.size { is_explained(changes, states, changes[at], states[at]) }
}

proof fn stay_explained(changes: [Change], before: [State], after: [State]) {
  require before.size == changes.size and keeps_verdicts(before, after)
  require every at in 0..changes.size {
    if before[at] is :open(_) { is_explained(changes, before, changes[at], after[at]) }
  }

  claim if are_explained(changes, before) { are_explained(changes, after) }
}

// No exit before `count` that's known to stand bars the change.
spec fn is_unbarred(changes: [Change], states: [State], count: Int, change: Change) -> Bool {
  opaque
  count <= changes.size == states.size and every exit in 0..count {
    not (is_upheld(states[exit]) and bars(changes[exit], change))
  }
}

// A round goes in order, so it leaves no change open that an earlier exit has barred.
spec fn heed_exits(changes: [Change], states: [State], count: Int) -> Bool {
  count <= changes.size and every at in 0..count {
    if is_open(states, at) { is_unbarred(changes, states, at, changes[at]) }
  }
}

proof fn one_more_heeds(changes: [Change], before: [State], after: [State], at: Int) {
  require 0 <= at < changes.size and changes.size == before.size == after.size
  require heed_exits(changes, before, at)
  require every i in 0..at { identical(after[i], before[i]) }
  require is_canceled(after[at]) or is_unbarred(changes, before, changes.size, changes[at])

  claim heed_exits(changes, after, at + 1)
}

// Of the changes that this one knew of, any that an earlier exit has barred is already canceled.
spec fn has_judged_past(changes: [Change], states: [State], change: Change) -> Bool {
  opaque
  is_by_id(changes)
    and is_in_causal_order(changes)
    and states.size == changes.size
    and every at in 0..changes.size {
      if change.knew_of(changes[at]) {
        is_canceled(states[at]) or is_unbarred(changes, states, at, changes[at])
      }
    }
}

proof fn past_is_judged(changes: [Change], states: [State], at: Int) {
  require is_by_id(changes) and is_in_causal_order(changes) and is_sound(changes, states)
  require 0 <= at < changes.size and heed_exits(changes, states, at)

  claim has_judged_past(changes, states, changes[at])
}

// The rulings are such as `resolve` gives for a script's changes.
spec fn are_resolved(rulings: [Ruling]) -> Bool {
  changes = rulings.map(ruling => ruling.change)
  is_by_id(changes)
    and is_in_causal_order(changes)
    and is_founded_once(rulings)
    and every ruling in rulings { obeys_rules(rulings, ruling) }
}

proof fn all_is_judged(rulings: [Ruling], changes: [Change], states: [State], change: Change) {
  require are_rulings_of(rulings, changes, states)

  claim if are_resolved(rulings) {
    has_judged_past(changes, states, change) and could_end_as(changes, states, rulings)
  }
}

// That exit is known to stand, and ends that grant for the change.
spec fn ends(changes: [Change], states: [State], exit: Int, grant: Int, change: Change) -> Bool {
  0 <= grant < changes.size
    and 0 <= exit < changes.size == states.size
    and is_upheld(states[exit])
    and ousts(changes[exit], changes[grant], change)
}

// The reason names the grant if it's canceled, and otherwise an exit that ends it.
spec fn ends_grant(
  changes: [Change],
  states: [State],
  grant: Int,
  need: Need,
  change: Change,
  reason: Reason,
) -> Bool {
  opaque
  0 <= grant < changes.size == states.size and match (need, reason) {
    (:author_is_moderator, :author_grant_canceled(id))
      | (:subject_is_member, :subject_invitation_canceled(id)) =>
        is_canceled(states[grant]) and changes[grant].id == id
    (:author_is_moderator, :author_removed(id))
      | (:subject_is_member, :subject_removed(id)) => not is_canceled(states[grant])
        and any exit in 0..changes.size {
          changes[exit].id == id and ends(changes, states, exit, grant, change)
        }
    else => false
  }
}

// The later grant knew of an exit that ends the earlier one.
spec fn succeeds_grant(
  changes: [Change],
  states: [State],
  later: Int,
  earlier: Int,
  change: Change,
) -> Bool {
  opaque
  0 <= later < changes.size and any exit in 0..changes.size {
    ends(changes, states, exit, earlier, change) and changes[later].knew_of(changes[exit])
  }
}

// Either all the known grants are canceled, or there's a last one that isn't. `lost` then succeeds
// that one, or is that one if none does.
spec fn is_to_blame(
  changes: [Change],
  states: [State],
  grants: [Size],
  lost: Size,
  change: Change,
) -> Bool {
  opaque
  if any at in grants { not (at < changes.size == states.size) } { return false }
  if every at in grants { is_canceled(states[at]) or not change.knew_of(changes[at]) } {
    return true
  }

  any ended in grants {
    change.knew_of(changes[ended])
      and not is_canceled(states[ended])
      and (every at in grants {
        if at > ended and change.knew_of(changes[at]) { is_canceled(states[at]) }
      })
      and (succeeds_grant(changes, states, lost, ended, change)
        or (lost == ended and every at in grants {
          not (change.knew_of(changes[at]) and succeeds_grant(changes, states, at, ended, change))
        }))
  }
}

// Of these positions, the ones that the change knew of are exactly the grants that meet its need.
spec fn lists_grants_for(grants: [Size], changes: [Change], need: Need, change: Change) -> Bool {
  (every at in grants {
    at < changes.size and change.knew_of(changes[at]) == meets(changes[at], need, change)
  })
    and every at in 0..changes.size {
      if meets(changes[at], need, change) { grants.has(at) }
    }
}

// An exit that ends the last grant that isn't canceled comes after it, and so ends all the earlier
// ones too.
proof fn blame_is_enough(
  changes: [Change],
  states: [State],
  grants: [Size],
  lost: Size,
  need: Need,
  change: Change,
  reason: Reason,
) {
  require states.size == changes.size and lists_grants_for(grants, changes, need, change)
  require grants.has(lost) and change.knew_of(changes[lost])
  require is_to_blame(changes, states, grants, lost, change)
  require ends_grant(changes, states, lost, need, change, reason)

  claim if has_judged_past(changes, states, change) {
    stays_enough(changes, states, reason, change)
  }
}
