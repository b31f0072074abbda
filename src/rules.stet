// Rules 1 to 3 of README.md, as claims state them. The resolver mustn't use these definitions.
// change.stet says what a grant and an exit are.
import ./change { Change, Id, founding }
import ./membership { Need, Reason, Ruling, Verdict }

// The grant made the change's author a moderator, and they knew it.
pub spec fn appoints(grant: Change, change: Change) -> Bool {
  grant.makes_moderator(change.author) and change.knew_of(grant)
}

// The grant gave the change what it needs, and its author knew it.
pub spec fn meets(grant: Change, need: Need, change: Change) -> Bool {
  match need {
    :author_is_moderator => appoints(grant, change)
    :subject_is_member =>
      change.action is :promote(whom) and grant.admits(whom) and change.knew_of(grant)
  }
}

// The exit ends what the grant gave, and was made without having seen the change.
pub spec fn ousts(exit: Change, grant: Change, change: Change) -> Bool {
  exit.takes_out(grant.subject()) and not grant.knew_of(exit) and not exit.knew_of(change)
}

// The change is an invitation or a promotion that crossed this exit of the person it's for.
pub spec fn bars(exit: Change, change: Change) -> Bool {
  change.action is :invite(whom, _) | :promote(whom)
    and exit.takes_out(whom)
    and exit.id != change.id
    and not change.knew_of(exit)
    and not exit.knew_of(change)
}

// Whether the change deserves to stand, given the others that do.
pub spec fn is_justified(rulings: [Ruling], change: Change) -> Bool {
  if change.action is :found | :leave { return true }
  if any exit in rulings { exit.stands() and bars(exit.change, change) } { return false }
  if change.action is :promote(_) and not is_met(rulings, :subject_is_member, change) {
    return false
  }

  is_met(rulings, :author_is_moderator, change)
}

spec fn is_met(rulings: [Ruling], need: Need, change: Change) -> Bool {
  any grant in rulings {
    grant.stands() and meets(grant.change, need, change) and every exit in rulings {
      not (exit.stands() and ousts(exit.change, grant.change, change))
    }
  }
}

// Whether the reason is true, and enough to cancel the change.
pub spec fn is_enough(rulings: [Ruling], reason: Reason, change: Change) -> Bool {
  match reason {
    :unaware_of_exit(id) => any exit in rulings {
      exit.change.id == id and exit.stands() and bars(exit.change, change)
    }
    :author_removed(id) => ends_every_grant(rulings, id, :author_is_moderator, change)
    :subject_removed(id) => ends_every_grant(rulings, id, :subject_is_member, change)
    :author_grant_canceled(id) => leaves_no_grant(rulings, id, :author_is_moderator, change)
    :subject_invitation_canceled(id) => leaves_no_grant(rulings, id, :subject_is_member, change)
    :not_a_moderator => not has_grant(rulings, :author_is_moderator, change)
    :not_a_member =>
      change.action is :promote(_) and not has_grant(rulings, :subject_is_member, change)
    :outranked => false  // That takes rule 4.
  }
}

spec fn has_grant(rulings: [Ruling], need: Need, change: Change) -> Bool {
  any grant in rulings { meets(grant.change, need, change) }
}

// That exit stands, and would leave the need unmet even if no grant had been canceled.
spec fn ends_every_grant(rulings: [Ruling], id: Id, need: Need, change: Change) -> Bool {
  has_grant(rulings, need, change) and any exit in rulings {
    exit.change.id == id and exit.stands() and every grant in rulings {
      if meets(grant.change, need, change) { ousts(exit.change, grant.change, change) }
    }
  }
}

// That grant is canceled, and any that stands had been ended before it was made.
spec fn leaves_no_grant(rulings: [Ruling], id: Id, need: Need, change: Change) -> Bool {
  any lost in rulings {
    lost.change.id == id
      and not lost.stands()
      and meets(lost.change, need, change)
      and every grant in rulings {
        if grant.stands() and meets(grant.change, need, change) {
          any exit in rulings {
            exit.stands()
              and ousts(exit.change, grant.change, change)
              and lost.change.knew_of(exit.change)
          }
        }
      }
  }
}

// No step of a script can start the group again.
pub spec fn is_founded_once(rulings: [Ruling]) -> Bool {
  every ruling in rulings {
    ruling.change.action is not :found or ruling.change == founding
  }
}

pub spec fn is_from_standoff(verdict: Verdict) -> Bool {
  verdict is :stands_in_standoff | :prevails | :canceled(:outranked)
}

pub spec fn obeys_rules(rulings: [Ruling], ruling: Ruling) -> Bool {
  if is_from_standoff(ruling.verdict) or ruling.verdict is :stands_by_rule {
    return ruling.change.action is :remove(_)
  }

  ruling.stands() == is_justified(rulings, ruling.change)
}

// No removal or departure, whether it stands or not, conflicts with this change or with a chain of
// grants that leads to it from the founding. For a promotion, the same goes for an invitation
// of the person promoted.
pub spec fn is_unchallenged(rulings: [Ruling], at: Int) -> Bool {
  decreases max(at, 0)

  if not (0 <= at < rulings.size) { return false }
  change = rulings[at].change
  if change.action is :found | :leave { return true }
  if any exit in rulings { bars(exit.change, change) } { return false }
  every need: Need {
    (need is :subject_is_member and change.action is not :promote(_)) or any grant in 0..at {
      meets(rulings[grant].change, need, change)
        and is_unchallenged(rulings, grant)
        and every exit in rulings { not ousts(exit.change, rulings[grant].change, change) }
    }
  }
}
