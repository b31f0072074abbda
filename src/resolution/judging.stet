// Judges one change by rules 1 to 3, given what is settled so far. blame.stet supplies the reasons.
part of resolution

// Whether something that a change relies on holds. If that isn't known yet, it has the positions of
// the open removals that could end it.
type Support = holds | in_doubt(threats: Set<Size>) | lost

fn Resolver.judge(self, change: Change) -> State {
  claim is_ordinary(result)
  claim if is_upheld(result) { settled_only(@changes, @states).can_uphold(change) }
  claim if is_canceled(result) { settled_only(@changes, @states).can_cancel(change) }
  claim names_doubts(@changes, @states, change, result)
  claim is_canceled(result) or is_unbarred(@changes, @states, @changes.size, change)
  claim if has_judged_past(@changes, @states, change) {
    is_explained(@changes, @states, change, result)
  }

  match change.action {
    :found | :leave => :settled(:stands)
    :remove(_) => @judge_need(:author_is_moderator, change)
    :invite(_, _) => both(@judge_crossings(change), @judge_need(:author_is_moderator, change))
    :promote(_) => both(
      @judge_crossings(change),
      both(@judge_need(:author_is_moderator, change), @judge_need(:subject_is_member, change)),
    )
  }
}

// The state of a change that has to pass both tests. If it fails both, the first gives the reason.
fn both(a: State, b: State) -> State {
  match (a, b) {
    (:settled(:canceled(_)), _) => a
    (_, :settled(:canceled(_))) => b
    (:open(first), :open(second)) => :open(first.union(second))
    (:settled(_), _) => b
    (_, :settled(_)) => a
  }
}

// Rule 2: a grant is canceled if it crossed an exit of its subject.
fn Resolver.judge_crossings(self, grant: Change) -> State {
  match @outlasts(grant.subject(), exit => grant.crossed(exit)) {
    :holds => :settled(:stands)
    :in_doubt(threats) => :open(threats)
    :lost => :settled(:canceled(@blame_crossing(grant)))
  }
}

// Rules 1 and 3: a need is met if any one grant that the change knew of holds for it.
fn Resolver.judge_need(self, need: Need, change: Change) -> State {
  proved require need is :author_is_moderator or change.action is :promote(_)
  claim is_ordinary(result)
  claim if is_upheld(result) { settled_only(@changes, @states).can_meet(need, change) }
  claim if is_canceled(result) { settled_only(@changes, @states).can_lack(need, change) }
  claim every free: List<Int> {
    if frees_doubts(@changes, @states, free, change, result) {
      outlook(@changes, @states, free).can_meet(need, change)
        and outlook(@changes, @states, free).can_lack(need, change)
    }
  }

  claim if has_judged_past(@changes, @states, change) {
    is_explained(@changes, @states, change, result)
  }

  grants = match need {
    :author_is_moderator => @moderator_grants[Int(change.author)]
    :subject_is_member => @invitations[Int(change.subject())]
  }

  var threats: Set<Size>? = none  // It's none while every grant so far is lost.
  for i, at in reverse grants {
    invariant threats is not none or every done in grants[i..] {
      if change.knew_of(@changes[done]) { settled_only(@changes, @states).can_lapse(done, change) }
    }

    invariant every free: List<Int> {
      if threats is some(so_far) and frees_doubts(@changes, @states, free, change, :open(so_far)) {
        outlook(@changes, @states, free).can_meet(need, change) and every done in grants[i..] {
          if change.knew_of(@changes[done]) {
            outlook(@changes, @states, free).can_lapse(done, change)
          }
        }
      }
    }

    if not change.knew_of(@changes[at]) { continue }
    match @support(at, change) {
      :holds => return :settled(:stands)
      :in_doubt(more) => threats = if threats is some(so_far) { so_far.union(more) } else { more }
      :lost => {}
    }
  }

  if threats is some(open) { return :open(open) }
  :settled(:canceled(@blame_need(grants, need, change)))
}

// A grant holds for a change if it stands, and no exit that stands cuts it short.
fn Resolver.support(self, grant_at: Size, change: Change) -> Support {
  claim if result is :holds { settled_only(@changes, @states).can_hold(grant_at, change) }
  claim (result is :lost) == settled_only(@changes, @states).can_lapse(grant_at, change)
  claim every free: List<Int> {
    if change.knew_of(@changes[grant_at])
        and result is :in_doubt(threats)
        and frees_doubts(@changes, @states, free, change, :open(threats)) {
      outlook(@changes, @states, free).can_hold(grant_at, change)
        and outlook(@changes, @states, free).can_lapse(grant_at, change)
    }
  }

  if @states[grant_at] is :settled(:canceled(_)) { return :lost }

  grant = @changes[grant_at]
  against_exits = @outlasts(grant.subject(), exit => cuts_short(exit, grant, change))
  :open(own_threats) = @states[grant_at] else return against_exits
  match against_exits {
    :holds => :in_doubt(own_threats)
    :in_doubt(threats) => :in_doubt(own_threats.union(threats))
    :lost => :lost
  }
}

// This exit of the grant's subject isn't known to have come before the grant, or after the change.
fn cuts_short(exit: Change, grant: Change, change: Change) -> Bool {
  not grant.knew_of(exit) and not exit.knew_of(change)
}

// The support for something that's lost if any matching exit of `person` stands.
fn Resolver.outlasts(self, person: Person, matches: fn(Change) -> Bool) -> Support {
  claim if result is :lost {
    any at in 0..@changes.size {
      @changes[at].takes_out(person) and matches(@changes[at]) and is_upheld(@states[at])
    }
  }

  claim if result is not :lost {
    every at in 0..@changes.size {
      if @changes[at].takes_out(person) and matches(@changes[at]) {
        is_canceled(@states[at])
          or (@states[at] is :open(_) and result is :in_doubt(open) and open.has(at))
      }
    }
  }

  claim if result is :in_doubt(open) {
    any at in 0..@changes.size {
      @changes[at].takes_out(person)
        and matches(@changes[at])
        and open.has(at)
        and is_open(@states, at)
    }
  }

  var threats = Set<Size>()
  for i, at in reverse @exits[Int(person)] {
    invariant every done in @exits[Int(person)][i..] {
      if matches(@changes[done]) {
        is_canceled(@states[done]) or (@states[done] is :open(_) and threats.has(done))
      }
    }

    invariant threats.is_empty() or any done in @exits[Int(person)] {
      matches(@changes[done]) and threats.has(done) and is_open(@states, done)
    }

    if not matches(@changes[at]) { continue }
    match @states[at] {
      :settled(:canceled(_)) => {}
      :settled(_) => return :lost
      :open(_) => threats.add(at)
    }
  }

  if threats.is_empty() { :holds } else { :in_doubt(threats) }
}
