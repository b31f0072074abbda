// Rules 1 to 3 of README.md, as claims state them. The resolver mustn't use these definitions.
import ./change { Change }
import ./membership { Ruling, Verdict }

// The entry made the change's author a moderator, and they knew it.
pub spec fn appoints(entry: Change, change: Change) -> Bool {
  entry.makes_moderator(change.author) and change.knew_of(entry)
}

// The exit ends that appointment, and was made without having seen the change.
pub spec fn ousts(exit: Change, entry: Change, change: Change) -> Bool {
  exit.takes_out(change.author) and not entry.knew_of(exit) and not exit.knew_of(change)
}

// The change is an invitation that crossed this exit of the person invited.
pub spec fn bars(exit: Change, change: Change) -> Bool {
  change.action is :invite(whom, _)
    and exit.takes_out(whom)
    and exit.id != change.id
    and not change.knew_of(exit)
    and not exit.knew_of(change)
}

// Whether the change deserves to stand, given the others that do.
pub spec fn is_justified(rulings: [Ruling], change: Change) -> Bool {
  if change.action is :found | :leave { return true }
  if any exit in rulings { exit.stands() and bars(exit.change, change) } { return false }
  any entry in rulings {
    entry.stands() and appoints(entry.change, change) and every exit in rulings {
      not (exit.stands() and ousts(exit.change, entry.change, change))
    }
  }
}

pub spec fn is_from_standoff(verdict: Verdict) -> Bool {
  verdict is :stands_in_standoff | :prevails | :canceled(:outranked)
}

pub spec fn obeys_rules(rulings: [Ruling], ruling: Ruling) -> Bool {
  if is_from_standoff(ruling.verdict) or ruling.verdict is :stands_by_rule {
    return ruling.change.action is :remove(_)
  }

  ruling.stands() == is_justified(rulings, ruling.change)
}

// No removal or departure, whether it stands or not, conflicts with this change or with a chain of
// appointments that leads to it from the founding.
pub spec fn is_unchallenged(rulings: [Ruling], at: Int) -> Bool {
  decreases max(at, 0)

  if not (0 <= at < rulings.size) { return false }
  change = rulings[at].change
  if change.action is :found | :leave { return true }
  if any exit in rulings { bars(exit.change, change) } { return false }
  any entry in 0..at {
    appoints(rulings[entry].change, change)
      and is_unchallenged(rulings, entry)
      and every exit in rulings { not ousts(exit.change, rulings[entry].change, change) }
  }
}
