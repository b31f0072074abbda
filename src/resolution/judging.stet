// Judges one change by rules 1 to 3, given what is settled so far.
part of resolution

fn Resolver.judge(self, change: Change) -> State {
  claim is_ordinary(result)
  claim if is_upheld(result) { settled_only(@changes, @states).can_uphold(change) }
  claim if is_canceled(result) { settled_only(@changes, @states).can_cancel(change) }
  claim names_doubts(@changes, @states, change, result)
  claim is_canceled(result) or is_unbarred(@changes, @states, @changes.size, change)
  claim if has_judged_past(@changes, @states, change) {
    is_explained(@changes, @states, change, result)
  }

  match change.action {
    :found | :leave => :settled(:stands)
    :remove(_) => @footing(:author_is_moderator, change)
    :invite(person, _) | :promote(person) => {
      as_invitation = both(
        @survives(person, exit => change.crossed(exit), exit => :unaware_of_exit(exit.id)),
        @footing(:author_is_moderator, change),
      )

      if change.action is :invite(_, _) { return as_invitation }
      both(as_invitation, @footing(:subject_is_member, change))
    }
  }
}

// The state of something that's canceled if any matching removal or departure of `person` stands.
fn Resolver.survives(
  self,
  person: Person,
  cancels: fn(Change) -> Bool,
  reason: fn(Change) -> Reason,
) -> State {
  claim result is :open(_) | :settled(:stands) or any at in 0..@changes.size {
    @changes[at].takes_out(person)
      and cancels(@changes[at])
      and is_upheld(@states[at])
      and result is :settled(:canceled(given))
      and given == reason(@changes[at])
  }

  claim if not is_canceled(result) {
    every at in 0..@changes.size {
      if @changes[at].takes_out(person) and cancels(@changes[at]) {
        is_canceled(@states[at])
          or (@states[at] is :open(_) and result is :open(open) and open.has(at))
      }
    }
  }

  claim if result is :open(open) {
    any at in 0..@changes.size {
      @changes[at].takes_out(person)
        and cancels(@changes[at])
        and open.has(at)
        and is_open(@states, at)
    }
  }

  var threats = Set<Size>()
  for i, at in reverse @exits[Int(person)] {
    invariant every done in @exits[Int(person)][i..] {
      if cancels(@changes[done]) {
        is_canceled(@states[done]) or (@states[done] is :open(_) and threats.has(done))
      }
    }

    invariant threats.is_empty() or any done in @exits[Int(person)] {
      cancels(@changes[done]) and threats.has(done) and is_open(@states, done)
    }

    if not cancels(@changes[at]) { continue }
    match @states[at] {
      :settled(:canceled(_)) => {}
      :settled(_) => return :settled(:canceled(reason(@changes[at])))
      :open(_) => threats.add(at)
    }
  }

  if threats.is_empty() { :settled(:stands) } else { :open(threats) }
}

// A need is met by just one invitation or promotion that holds.
fn Resolver.footing(self, need: Need, change: Change) -> State {
  proved require need is :author_is_moderator or change.action is :promote(_)
  claim is_ordinary(result)
  claim if is_upheld(result) { settled_only(@changes, @states).can_meet(need, change) }
  claim if is_canceled(result) { settled_only(@changes, @states).can_lack(need, change) }
  claim every free: List<Int> {
    if frees_doubts(@changes, @states, free, change, result) {
      outlook(@changes, @states, free).can_meet(need, change)
        and outlook(@changes, @states, free).can_lack(need, change)
    }
  }

  claim if has_judged_past(@changes, @states, change) {
    is_explained(@changes, @states, change, result)
  }

  grants = match need {
    :author_is_moderator => @moderator_grants[Int(change.author)]
    :subject_is_member => @invitations[Int(change.subject())]
  }

  var state: State? = none
  for i, at in reverse grants {
    invariant if state is some(so_far) { is_ordinary(so_far) and not is_upheld(so_far) }
    invariant state is some(:open(_)) or every done in grants[i..] {
      if change.knew_of(@changes[done]) { settled_only(@changes, @states).can_lapse(done, change) }
    }

    invariant every free: List<Int> {
      if state is some(so_far) and frees_doubts(@changes, @states, free, change, so_far) {
        outlook(@changes, @states, free).can_meet(need, change) and every done in grants[i..] {
          if change.knew_of(@changes[done]) {
            outlook(@changes, @states, free).can_lapse(done, change)
          }
        }
      }
    }

    if not change.knew_of(@changes[at]) { continue }
    by_this = @footing_by(at, need, change)
    if by_this is :settled(:stands) { return by_this }
    state = if state is some(by_later) { either(by_later, by_this) } else { by_this }
  }

  if state is some(:open(threats)) { return :open(threats) }

  lost = @grant_to_blame(grants, change) else return :settled(
    :canceled(if need is :author_is_moderator { :not_a_moderator } else { :not_a_member })
  )
  lapsed = @footing_by(lost, need, change)
  proof blame_is_enough(@changes, @states, grants, lost, need, change, lapsed)
  lapsed
}

// An invitation or a promotion holds for a change if it stands, and each removal of its subject is
// known to have come before it or after the change.
fn Resolver.footing_by(self, grant_at: Size, need: Need, change: Change) -> State {
  claim is_ordinary(result)
  claim if is_upheld(result) { settled_only(@changes, @states).can_hold(grant_at, change) }

  claim is_canceled(result) == settled_only(@changes, @states).can_lapse(grant_at, change)

  claim every free: List<Int> {
    if change.knew_of(@changes[grant_at])
        and frees_doubts(@changes, @states, free, change, result) {
      outlook(@changes, @states, free).can_hold(grant_at, change)
        and outlook(@changes, @states, free).can_lapse(grant_at, change)
    }
  }

  claim if result is :settled(:canceled(reason)) {
    ends_grant(@changes, @states, grant_at, need, change, reason)
  }

  grant = @changes[grant_at]
  if @states[grant_at] is :settled(:canceled(_)) {
    return :settled(:canceled(match need {
      :author_is_moderator => :author_never_joined(grant.id)
      :subject_is_member => :subject_never_joined(grant.id)
    }))
  }

  still_in = @survives(
    grant.subject(),
    exit => not grant.knew_of(exit) and not exit.knew_of(change),
    exit => match need {
      :author_is_moderator => :author_removed(exit.id)
      :subject_is_member => :subject_removed(exit.id)
    },
  )
  both(@states[grant_at], still_in)
}

// The state of something that needs both to stand.
fn both(a: State, b: State) -> State {
  match (a, b) {
    (:settled(:canceled(_)), _) => a
    (_, :settled(:canceled(_))) => b
    (:open(first), :open(second)) => :open(first.union(second))
    (:settled(_), _) => b
    (_, :settled(_)) => a
  }
}

// The state of something that needs one of them to stand.
fn either(a: State, b: State) -> State {
  match (a, b) {
    (_, :settled(:canceled(_))) => a
    (:settled(:canceled(_)), _) => b
    (:open(first), :open(second)) => :open(first.union(second))
    (:settled(_), _) => a
    (_, :settled(_)) => b
  }
}
