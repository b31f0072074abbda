// For claims: what the rules can say of a change while other changes are undecided.
part of resolution

spec fn is_upheld(state: State) -> Bool {
  state is :settled(:stands | :stands_in_standoff | :prevails | :stands_by_rule)
}

spec fn is_canceled(state: State) -> Bool { state is :settled(:canceled(_)) }

// The changes and their states, with the positions of some `free` ones that may go either way.
spec data Outlook { changes: List<Change>, states: List<State>, free: List<Int> }

spec fn Outlook.may_stand(self, at: Int) -> Bool {
  @free.has(at) or (0 <= at < @states.size and is_upheld(@states[at]))
}

spec fn Outlook.may_fall(self, at: Int) -> Bool {
  @free.has(at) or (0 <= at < @states.size and is_canceled(@states[at]))
}

spec fn Outlook.can_hold(self, grant: Int, change: Change) -> Bool {
  0 <= grant < @changes.size and @may_stand(grant) and every exit in 0..@changes.size {
    if ousts(@changes[exit], @changes[grant], change) { @may_fall(exit) }
  }
}

spec fn Outlook.can_lapse(self, grant: Int, change: Change) -> Bool {
  0 <= grant < @changes.size
    and (@may_fall(grant) or any exit in 0..@changes.size {
      ousts(@changes[exit], @changes[grant], change) and @may_stand(exit)
    })
}

spec fn Outlook.can_meet(self, need: Need, change: Change) -> Bool {
  any grant in 0..@changes.size {
    meets(@changes[grant], need, change) and @can_hold(grant, change)
  }
}

spec fn Outlook.can_lack(self, need: Need, change: Change) -> Bool {
  every grant in 0..@changes.size {
    if meets(@changes[grant], need, change) { @can_lapse(grant, change) }
  }
}

// The rules uphold the change if the free ones go its way, whatever becomes of other open ones.
spec fn Outlook.can_uphold(self, change: Change) -> Bool {
  opaque
  change.action is :found | :leave
    or (@can_meet(:author_is_moderator, change)
      and (change.action is not :promote(_) or @can_meet(:subject_is_member, change))
      and every exit in 0..@changes.size {
        if bars(@changes[exit], change) { @may_fall(exit) }
      })
}

// The rules cancel it if the free ones go against it.
spec fn Outlook.can_cancel(self, change: Change) -> Bool {
  opaque
  change.action is :invite(_, _) | :promote(_) | :remove(_)
    and (@can_lack(:author_is_moderator, change)
      or (change.action is :promote(_) and @can_lack(:subject_is_member, change))
      or any exit in 0..@changes.size { bars(@changes[exit], change) and @may_stand(exit) })
}

spec fn outlook(changes: [Change], states: [State], free: [Int]) -> Outlook {
  Outlook { changes, states, free }
}

spec fn settled_only(changes: [Change], states: [State]) -> Outlook {
  Outlook { changes, states, free: [] }
}

spec fn Outlook.leaves_open(self, change: Change) -> Bool {
  @can_uphold(change) and @can_cancel(change)
}

// The rules can't decide any of the free changes without deciding another of them first.
spec fn Outlook.is_deadlock(self) -> Bool {
  every at in @free { 0 <= at < @changes.size and @leaves_open(@changes[at]) }
}

spec fn hangs_on_deadlock(changes: [Change], states: [State], change: Change) -> Bool {
  opaque
  any free: List<Int> {
    outlook(changes, states, free).is_deadlock()
      and outlook(changes, states, free).leaves_open(change)
  }
}
