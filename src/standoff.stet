// What happens when removals would cancel each other, as when two moderators remove each other.
import ./change { Change, Id }
import ./membership { Verdict }
import ./rules

pub table Rule | title: Str {
  both_go      | "both go"
  senior_stays | "senior stays"
}

pub fn Rule.other(self) -> Rule {
  match self {
    :both_go => :senior_stays
    :senior_stays => :both_go
  }
}

// A removal in a standoff. `joined_after` is how many changes its author's invitation built on, so
// the lowest is the most senior. It's none if that invitation itself hangs on the standoff.
pub data Party { removal: Change, joined_after: Size? }

// Rules on one or more of the removals. Ordinary rules then settle the rest, or they form a smaller
// standoff.
pub fn decide(parties: [Party], rule: Rule) -> Map<Id, Verdict> {
  claim every id: Id {
    if result.get(id) is some(verdict) { rules.is_from_standoff(verdict) }
  }

  claim if have_different_ids(parties) {
    every party in parties {
      result.get(party.removal.id) == due_verdict(parties, rule, party)
    }
  }

  // These count for nothing against an established moderator's removal. Otherwise someone who's
  // being removed could undo that by inviting an ally. If there are only allies, the removals win.
  allies = parties.filter(party => party.joined_after is none)
  if allies.size == parties.size { return rule_on(parties, :stands_in_standoff) }
  if not allies.is_empty() { return rule_on(allies, :canceled(:invitation_in_dispute)) }

  match rule {
    :both_go => rule_on(parties, :stands_in_standoff)
    :senior_stays => {
      senior = parties.min_by(
        party => (
          party.joined_after else panic("allies were handled above"),
          Int(party.removal.author),
        )
      ) else panic("a standoff isn't empty")
      against = parties.filter(party => party.removal.takes_out(senior.removal.author))
      rule_on(against, :canceled(:outranked))
    }
  }
}

spec fn have_different_ids(parties: [Party]) -> Bool {
  every a in parties {
    every b in parties { a == b or a.removal.id != b.removal.id }
  }
}

// Rule 4 of README.md. It's none for a removal that's left to the ordinary rules.
spec fn due_verdict(parties: [Party], rule: Rule, party: Party) -> Verdict? {
  if every other in parties { other.joined_after is none } { return :stands_in_standoff }
  if party.joined_after is none { return :canceled(:invitation_in_dispute) }
  if any other in parties { other.joined_after is none } { return none }
  if rule is :both_go { return :stands_in_standoff }

  is_against_senior = any senior in parties {
    party.removal.takes_out(senior.removal.author)
      and every other in parties { not outranks(other, senior) }
  }

  if is_against_senior { :canceled(:outranked) } else { none }
}

spec fn outranks(a: Party, b: Party) -> Bool {
  a.joined_after is some(first)
    and b.joined_after is some(second)
    and (first < second or (first == second and Int(a.removal.author) < Int(b.removal.author)))
}

fn rule_on(parties: [Party], verdict: Verdict) -> Map<Id, Verdict> {
  claim every id: Id {
    result.get(id) == if any party in parties { party.removal.id == id } { verdict } else { none }
  }

  Map.of(parties, party => (party.removal.id, verdict))
}
