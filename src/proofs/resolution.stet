// Why the resolver's verdicts obey the rules. Each verdict follows from those that were settled
// before it, and none is ever taken back.
part of resolution

// A verdict follows from those that are settled, or else the rules were deadlocked or set aside.
spec fn is_earned(changes: [Change], states: [State], change: Change, state: State) -> Bool {
  match state {
    :open(_) => true
    :settled(verdict) if is_from_standoff(verdict) =>
      change.action is :remove(_) and hangs_on_deadlock(changes, states, change)
    :settled(:stands_by_rule) => change.action is :remove(_)
    :settled(:canceled(_)) => settled_only(changes, states).can_cancel(change)
    :settled(_) => settled_only(changes, states).can_uphold(change)
  }
}

spec fn is_sound(changes: [Change], states: [State]) -> Bool {
  states.size == changes.size
    and every at in 0..changes.size { is_earned(changes, states, changes[at], states[at]) }
}

spec fn are_given_by(states: [State], rule: Rule) -> Bool {
  every state in states {
    if state is :settled(verdict) { rule.can_give(verdict) }
  }
}

spec fn removals_stand_by_rule(changes: [Change], states: [State]) -> Bool {
  states.size == changes.size and every at in 0..changes.size {
    if changes[at].action is :remove(_) { states[at] is :settled(:stands_by_rule) }
  }
}

spec fn keeps_verdicts(before: [State], after: [State]) -> Bool {
  after.size == before.size and every at in 0..before.size {
    if before[at] is :settled(verdict) { after[at] is :settled(kept) and kept == verdict }
  }
}

proof fn conclusions_last(before: Outlook, after: Outlook, change: Change) {
  require after.changes == before.changes and after.free == before.free
  require keeps_verdicts(before.states, after.states)

  claim if before.can_uphold(change) { after.can_uphold(change) }
  claim if before.can_cancel(change) { after.can_cancel(change) }
}

proof fn deadlock_lasts(before: Outlook, after: Outlook, change: Change) {
  require after.changes == before.changes and after.free == before.free
  require keeps_verdicts(before.states, after.states)
  require before.is_deadlock() and before.leaves_open(change)

  claim after.is_deadlock() and after.leaves_open(change)

  prove every at in after.free { after.leaves_open(after.changes[at]) } by {
    conclusions_last(before, after, after.changes[at])
  }
}

proof fn still_hangs(changes: [Change], before: [State], after: [State], change: Change) {
  require keeps_verdicts(before, after)

  claim if hangs_on_deadlock(changes, before, change) { hangs_on_deadlock(changes, after, change) }

  prove every free: List<Int> {
    if outlook(changes, before, free).is_deadlock()
        and outlook(changes, before, free).leaves_open(change) {
      hangs_on_deadlock(changes, after, change)
    }
  } by {
    deadlock_lasts(outlook(changes, before, free), outlook(changes, after, free), change)
  }
}

proof fn stays_sound(changes: [Change], before: [State], after: [State]) {
  require is_sound(changes, before) and keeps_verdicts(before, after)
  require every at in 0..changes.size {
    if before[at] is :open(_) { is_earned(changes, before, changes[at], after[at]) }
  }

  claim is_sound(changes, after)

  prove every at in 0..changes.size { is_earned(changes, after, changes[at], after[at]) } by {
    conclusions_last(settled_only(changes, before), settled_only(changes, after), changes[at])
    still_hangs(changes, before, after, changes[at])
  }
}

spec fn are_rulings_of(rulings: [Ruling], changes: [Change], states: [State]) -> Bool {
  rulings.size == changes.size == states.size and every at in 0..rulings.size {
    rulings[at].change == changes[at]
      and states[at] is :settled(verdict)
      and rulings[at].verdict == verdict
  }
}

proof fn conclusions_are_the_rules(
  rulings: [Ruling],
  changes: [Change],
  states: [State],
  change: Change,
) {
  require are_rulings_of(rulings, changes, states)

  claim if settled_only(changes, states).can_uphold(change) { is_justified(rulings, change) }
  claim if settled_only(changes, states).can_cancel(change) { not is_justified(rulings, change) }
}

spec fn lists_moderator_grants(lists: [List<Size>], changes: [Change]) -> Bool {
  lists.size == max_phones and every person: Person {
    (every at in lists[Int(person)] { at < changes.size and changes[at].makes_moderator(person) })
      and every at in 0..changes.size {
        if changes[at].makes_moderator(person) { lists[Int(person)].has(at) }
      }
  }
}

spec fn lists_invitations(lists: [List<Size>], changes: [Change]) -> Bool {
  lists.size == max_phones and every person: Person {
    (every at in lists[Int(person)] { at < changes.size and changes[at].admits(person) })
      and every at in 0..changes.size {
        if changes[at].admits(person) { lists[Int(person)].has(at) }
      }
  }
}

spec fn lists_exits(lists: [List<Size>], changes: [Change]) -> Bool {
  lists.size == max_phones and every person: Person {
    (every at in lists[Int(person)] { at < changes.size and changes[at].takes_out(person) })
      and every at in 0..changes.size {
        if changes[at].takes_out(person) { lists[Int(person)].has(at) }
      }
  }
}

spec fn is_ordinary(state: State) -> Bool {
  state is :open(_) | :settled(:stands | :canceled(_))
    and state is not :settled(:canceled(:outranked))
}

// The state is open, and `free` has its threats and the open changes that this one built on.
spec fn frees_doubts(
  changes: [Change],
  states: [State],
  free: [Int],
  change: Change,
  state: State,
) -> Bool {
  state is :open(threats)
    and (every threat in threats { free.has(threat) or not is_open(states, threat) })
    and every at in 0..changes.size {
      if change.knew_of(changes[at]) and is_open(states, at) { free.has(at) }
    }
}

spec fn is_open(states: [State], at: Int) -> Bool {
  0 <= at < states.size and states[at] is :open(_)
}

spec fn frees_up_to(states: [State], last: Int, free: [Int]) -> Bool {
  every at in 0..=last {
    if is_open(states, at) { free.has(at) }
  }
}

// The change's fate hangs on the open changes up to `last`, whatever becomes of the later ones.
spec fn is_stuck(changes: [Change], states: [State], last: Int, change: Change) -> Bool {
  opaque
  every free: List<Int> {
    if frees_up_to(states, last, free) { outlook(changes, states, free).leaves_open(change) }
  }
}

spec fn are_stuck(changes: [Change], states: [State], last: Int, count: Int) -> Bool {
  count <= changes.size and every at in 0..count {
    if is_open(states, at) { is_stuck(changes, states, last, changes[at]) }
  }
}

proof fn still_stuck(
  changes: [Change],
  before: [State],
  after: [State],
  last: Int,
  later: Int,
  change: Change,
) {
  require keeps_verdicts(before, after) and keeps_verdicts(after, before) and last <= later
  require is_stuck(changes, before, last, change)

  claim is_stuck(changes, after, later, change)

  prove every free: List<Int> {
    if frees_up_to(after, later, free) { outlook(changes, after, free).leaves_open(change) }
  } by {
    conclusions_last(outlook(changes, before, free), outlook(changes, after, free), change)
  }
}

// An open state names all the removals that the change's fate hangs on.
spec fn names_doubts(changes: [Change], states: [State], change: Change, state: State) -> Bool {
  every free: List<Int> {
    if frees_doubts(changes, states, free, change, state) {
      outlook(changes, states, free).leaves_open(change)
    }
  }
}

proof fn one_more_is_stuck(
  changes: [Change],
  before: [State],
  after: [State],
  at: Int,
  last: Int,
  later: Int,
) {
  require is_in_causal_order(changes)
    and before.size == changes.size
    and is_open(before, at)
    and at <= last <= later
  require keeps_verdicts(before, after) and keeps_verdicts(after, before)
  require are_stuck(changes, before, last, at)
    and names_doubts(changes, before, changes[at], after[at])
  require after[at] is :open(threats) and every threat in threats { threat <= later }

  claim are_stuck(changes, after, later, at + 1)

  still_stuck(changes, before, after, later, later, changes[at])
  prove every i in 0..at {
    if is_open(after, i) { is_stuck(changes, after, later, changes[i]) }
  } by {
    still_stuck(changes, before, after, last, later, changes[i])
  }
}

// If a round settles nothing, the open changes that it judged are a deadlock.
proof fn stuck_round_is_deadlock(changes: List<Change>, states: List<State>, last: Size) {
  require are_stuck(changes, states, last, last + 1) and states.size == changes.size <= 1 << 48

  claim every at in 0..=last {
    if is_open(states, at) { hangs_on_deadlock(changes, states, changes[at]) }
  }

  free = range_list(0, last + 1).filter(at => is_open(states, at))
  prove frees_up_to(states, last, free)
}

// An unchallenged change can't be part of a deadlock, since its author's grant isn't.
proof fn unchallenged_is_safe(rulings: [Ruling], now: Outlook, count: Int) {
  require are_rulings_of(rulings, now.changes, now.states)
    and now.is_deadlock()
    and 0 <= count <= rulings.size
  require every at in 0..count - 1 {
    if is_unchallenged(rulings, at) { rulings[at].verdict is :stands | :stands_by_rule }
  }

  claim every at in 0..count {
    if is_unchallenged(rulings, at) { not now.can_cancel(now.changes[at]) }
  }

  if count > 0 { unchallenged_is_safe(rulings, now, count - 1) }
}

proof fn unchallenged_changes_stand(rulings: [Ruling], count: Int) {
  require 0 <= count <= rulings.size
  require every ruling in rulings { obeys_rules(rulings, ruling) }
  require every ruling in rulings {
    if is_from_standoff(ruling.verdict) { is_deadlocked(rulings, ruling.change) }
  }

  claim every at in 0..count {
    if is_unchallenged(rulings, at) { rulings[at].verdict is :stands | :stands_by_rule }
  }

  if count > 0 {
    unchallenged_changes_stand(rulings, count - 1)
    if is_unchallenged(rulings, count - 1) {
      changes = rulings.map(ruling => ruling.change)
      states = rulings.map(ruling => State.settled(ruling.verdict))
      prove every free: List<Int> {
        if outlook(changes, states, free).is_deadlock() {
          not outlook(changes, states, free).can_cancel(changes[count - 1])
        }
      } by {
        unchallenged_is_safe(rulings, outlook(changes, states, free), count)
      }
    }
  }
}
