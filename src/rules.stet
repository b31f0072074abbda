// Rules 1 to 3 of README.md, as claims state them. The resolver mustn't use these definitions.
import ./change { Change }
import ./membership { Need, Ruling, Verdict }

// The entry made the change's author a moderator, and they knew it.
pub spec fn appoints(entry: Change, change: Change) -> Bool {
  entry.makes_moderator(change.author) and change.knew_of(entry)
}

// The entry gave the change what it needs, and its author knew it.
pub spec fn meets(entry: Change, need: Need, change: Change) -> Bool {
  match need {
    :author_is_moderator => appoints(entry, change)
    :subject_is_member =>
      change.action is :promote(whom) and entry.admits(whom) and change.knew_of(entry)
  }
}

// The exit ends what the entry gave, and was made without having seen the change.
pub spec fn ousts(exit: Change, entry: Change, change: Change) -> Bool {
  exit.takes_out(entry.subject()) and not entry.knew_of(exit) and not exit.knew_of(change)
}

// The change is an invitation or a promotion that crossed this exit of the person it's for.
pub spec fn bars(exit: Change, change: Change) -> Bool {
  change.action is :invite(whom, _) | :promote(whom)
    and exit.takes_out(whom)
    and exit.id != change.id
    and not change.knew_of(exit)
    and not exit.knew_of(change)
}

// Whether the change deserves to stand, given the others that do.
pub spec fn is_justified(rulings: [Ruling], change: Change) -> Bool {
  if change.action is :found | :leave { return true }
  if any exit in rulings { exit.stands() and bars(exit.change, change) } { return false }
  if change.action is :promote(_) and not is_met(rulings, :subject_is_member, change) {
    return false
  }

  is_met(rulings, :author_is_moderator, change)
}

spec fn is_met(rulings: [Ruling], need: Need, change: Change) -> Bool {
  any entry in rulings {
    entry.stands() and meets(entry.change, need, change) and every exit in rulings {
      not (exit.stands() and ousts(exit.change, entry.change, change))
    }
  }
}

pub spec fn is_from_standoff(verdict: Verdict) -> Bool {
  verdict is :stands_in_standoff | :prevails | :canceled(:outranked)
}

pub spec fn obeys_rules(rulings: [Ruling], ruling: Ruling) -> Bool {
  if is_from_standoff(ruling.verdict) or ruling.verdict is :stands_by_rule {
    return ruling.change.action is :remove(_)
  }

  ruling.stands() == is_justified(rulings, ruling.change)
}

// No removal or departure, whether it stands or not, conflicts with this change or with a chain of
// appointments that leads to it from the founding. For a promotion, the same goes for an invitation
// of the person promoted.
pub spec fn is_unchallenged(rulings: [Ruling], at: Int) -> Bool {
  decreases max(at, 0)

  if not (0 <= at < rulings.size) { return false }
  change = rulings[at].change
  if change.action is :found | :leave { return true }
  if any exit in rulings { bars(exit.change, change) } { return false }
  every need: Need {
    (need is :subject_is_member and change.action is not :promote(_)) or any entry in 0..at {
      meets(rulings[entry].change, need, change)
        and is_unchallenged(rulings, entry)
        and every exit in rulings { not ousts(exit.change, rulings[entry].change, change) }
    }
  }
}
