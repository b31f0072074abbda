// Picks the reason that a canceled change shows. Where several are true, it has to be one that's
// enough to cancel the change by itself.
part of resolution

// For a grant that's canceled by rule 2, this names the latest exit that it crossed.
fn Resolver.blame_crossing(self, grant: Change) -> Reason {
  claim result is :unaware_of_exit(id) and any at in 0..@changes.size {
    @changes[at].id == id
      and @changes[at].takes_out(grant.subject())
      and grant.crossed(@changes[at])
      and is_upheld(@states[at])
  }

  exit = @exits[Int(grant.subject())].last_where(at => grant.crossed(@changes[at]) and @stands(at))
    else panic("the grant crossed an exit that stands")
  :unaware_of_exit(@changes[exit].id)
}

// For a need that isn't met. `grants` has all that could meet it, and those that the change knew of
// have to be lost.
fn Resolver.blame_need(self, grants: [Size], need: Need, change: Change) -> Reason {
  proved require need is :author_is_moderator or change.action is :promote(_)
  proved require lists_grants_for(grants, @changes, need, change)
  claim result is not :outranked
  claim if has_judged_past(@changes, @states, change) {
    stays_enough(@changes, @states, result, change)
  }

  lost = @grant_to_blame(grants, change) else return match need {
    :author_is_moderator => :not_a_moderator
    :subject_is_member => :not_a_member
  }

  reason = @why_lost(lost, need, change)
  proof blame_is_enough(@changes, @states, grants, lost, need, change, reason)
  reason
}

// A grant is lost because it was canceled, or else by the latest exit that cut it short.
fn Resolver.why_lost(self, grant_at: Size, need: Need, change: Change) -> Reason {
  claim result is not :outranked and ends_grant(@changes, @states, grant_at, need, change, result)

  if @states[grant_at] is :settled(:canceled(_)) {
    return match need {
      :author_is_moderator => :author_grant_canceled(@changes[grant_at].id)
      :subject_is_member => :subject_invitation_canceled(@changes[grant_at].id)
    }
  }

  exit = @endings(grant_at, change).last() else panic("the grant is lost")
  match need {
    :author_is_moderator => :author_removed(@changes[exit].id)
    :subject_is_member => :subject_removed(@changes[exit].id)
  }
}

// When none of the grants holds for the change, this is the one whose loss explains that. A
// canceled one made no difference, unless all that aren't canceled had been ended before it was
// made.
fn Resolver.grant_to_blame(self, grants: [Size], change: Change) -> Size? {
  proved require every at in grants { at < @changes.size }
  claim (result is none) == every at in grants { not change.knew_of(@changes[at]) }
  claim if result is some(lost) { grants.has(lost) and change.knew_of(@changes[lost]) }
  claim if result is some(lost) { is_to_blame(@changes, @states, grants, lost, change) }

  known = grants.filter(at => change.knew_of(@changes[at]))
  ended =
    known.filter(at => @states[at] is not :settled(:canceled(_))).max() else return known.last()
  prove every at in grants {
    if at > ended and change.knew_of(@changes[at]) { is_canceled(@states[at]) }
  }

  @successor(known, ended, change) else ended
}

// The latest of the grants that knew of a removal or a departure which ends the earlier one.
fn Resolver.successor(self, grants: [Size], earlier: Size, change: Change) -> Size? {
  claim match result {
    some(later) => grants.has(later) and succeeds_grant(@changes, @states, later, earlier, change)
    none => every at in grants { not succeeds_grant(@changes, @states, at, earlier, change) }
  }

  endings = @endings(earlier, change)
  grants.last_where(at => endings.any(exit => @changes[at].knew_of(@changes[exit])))
}

// The exits that stand and that cut the grant short for this change.
fn Resolver.endings(self, grant_at: Size, change: Change) -> List<Size> {
  claim every exit in result { ends(@changes, @states, exit, grant_at, change) }
  claim every exit in 0..@changes.size {
    if ends(@changes, @states, exit, grant_at, change) { result.has(exit) }
  }

  grant = @changes[grant_at]
  @exits[Int(grant.subject())].filter(at => @stands(at) and cuts_short(@changes[at], grant, change))
}

fn Resolver.stands(self, at: Size) -> Bool { @states[at] is not :open(_) | :settled(:canceled(_)) }
