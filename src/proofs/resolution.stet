// Why the resolver's verdicts obey the rules. Each verdict follows from those that were settled
// before it, and none is ever taken back.
part of resolution

spec fn is_upheld(state: State) -> Bool { state is :settled(:stands | :stands_in_standoff) }

spec fn is_canceled(state: State) -> Bool { state is :settled(:canceled(_)) }

// The changes and their states, with the positions of some `free` ones that may go either way.
spec data Outlook { changes: List<Change>, states: List<State>, free: List<Int> }

spec fn Outlook.may_stand(self, at: Int) -> Bool {
  @free.has(at) or (0 <= at < @states.size and is_upheld(@states[at]))
}

spec fn Outlook.may_fall(self, at: Int) -> Bool {
  @free.has(at) or (0 <= at < @states.size and is_canceled(@states[at]))
}

spec fn Outlook.can_hold(self, entry: Int, change: Change) -> Bool {
  0 <= entry < @changes.size and @may_stand(entry) and every exit in 0..@changes.size {
    if ousts(@changes[exit], @changes[entry], change) { @may_fall(exit) }
  }
}

spec fn Outlook.can_lapse(self, entry: Int, change: Change) -> Bool {
  0 <= entry < @changes.size
    and (@may_fall(entry) or any exit in 0..@changes.size {
      ousts(@changes[exit], @changes[entry], change) and @may_stand(exit)
    })
}

spec fn Outlook.can_authorize(self, change: Change) -> Bool {
  any entry in 0..@changes.size {
    appoints(@changes[entry], change) and @can_hold(entry, change)
  }
}

spec fn Outlook.can_forbid(self, change: Change) -> Bool {
  every entry in 0..@changes.size {
    if appoints(@changes[entry], change) { @can_lapse(entry, change) }
  }
}

// The rules uphold the change if the free ones go its way, whatever becomes of other open ones.
spec fn Outlook.can_uphold(self, change: Change) -> Bool {
  opaque
  change.action is :found | :leave
    or (@can_authorize(change) and every exit in 0..@changes.size {
      if bars(@changes[exit], change) { @may_fall(exit) }
    })
}

// The rules cancel it if the free ones go against it.
spec fn Outlook.can_cancel(self, change: Change) -> Bool {
  opaque
  change.action is :invite(_, _) | :remove(_)
    and (@can_forbid(change)
      or any exit in 0..@changes.size { bars(@changes[exit], change) and @may_stand(exit) })
}

spec fn settled_only(changes: [Change], states: [State]) -> Outlook {
  Outlook { changes, states, free: [] }
}

// A verdict that no standoff gave follows from those that are settled.
spec fn is_earned(changes: [Change], states: [State], change: Change, state: State) -> Bool {
  match state {
    :open(_) => true
    :settled(verdict) if is_from_standoff(verdict) => change.action is :remove(_)
    :settled(:canceled(_)) => settled_only(changes, states).can_cancel(change)
    :settled(_) => settled_only(changes, states).can_uphold(change)
  }
}

spec fn is_sound(changes: [Change], states: [State]) -> Bool {
  states.size == changes.size
    and every at in 0..changes.size { is_earned(changes, states, changes[at], states[at]) }
}

spec fn keeps_verdicts(before: [State], after: [State]) -> Bool {
  after.size == before.size and every at in 0..before.size {
    if before[at] is :settled(verdict) { after[at] is :settled(kept) and kept == verdict }
  }
}

proof fn conclusions_last(before: Outlook, after: Outlook, change: Change) {
  require after.changes == before.changes and after.free == before.free
  require keeps_verdicts(before.states, after.states)

  claim if before.can_uphold(change) { after.can_uphold(change) }
  claim if before.can_cancel(change) { after.can_cancel(change) }
}

proof fn stays_sound(changes: [Change], before: [State], after: [State]) {
  require is_sound(changes, before) and keeps_verdicts(before, after)
  require every at in 0..changes.size {
    if before[at] is :open(_) { is_earned(changes, before, changes[at], after[at]) }
  }

  claim is_sound(changes, after)

  prove every at in 0..changes.size { is_earned(changes, after, changes[at], after[at]) } by {
    conclusions_last(settled_only(changes, before), settled_only(changes, after), changes[at])
  }
}

spec fn are_rulings_of(rulings: [Ruling], changes: [Change], states: [State]) -> Bool {
  rulings.size == changes.size == states.size and every at in 0..rulings.size {
    rulings[at].change == changes[at]
      and states[at] is :settled(verdict)
      and rulings[at].verdict == verdict
  }
}

proof fn conclusions_are_the_rules(
  rulings: [Ruling],
  changes: [Change],
  states: [State],
  change: Change,
) {
  require are_rulings_of(rulings, changes, states)

  claim if settled_only(changes, states).can_uphold(change) { is_justified(rulings, change) }
  claim if settled_only(changes, states).can_cancel(change) { not is_justified(rulings, change) }
}

spec fn lists_appointments(lists: [List<Size>], changes: [Change], count: Int) -> Bool {
  lists.size == max_phones and count <= changes.size and every person: Person {
    (every at in lists[Int(person)] { at < count and changes[at].makes_moderator(person) })
      and every at in 0..count {
        if changes[at].makes_moderator(person) { lists[Int(person)].has(at) }
      }
  }
}

spec fn lists_exits(lists: [List<Size>], changes: [Change], count: Int) -> Bool {
  lists.size == max_phones and count <= changes.size and every person: Person {
    (every at in lists[Int(person)] { at < count and changes[at].takes_out(person) })
      and every at in 0..count {
        if changes[at].takes_out(person) { lists[Int(person)].has(at) }
      }
  }
}

spec fn is_ordinary(state: State) -> Bool {
  not (state is :settled(verdict) and is_from_standoff(verdict))
}
