// What happens when removals would cancel each other, as when two moderators remove each other.
import graph { Graph }
import ./change { Change, Id }
import ./membership { Verdict }
import ./rules

pub table Rule   | title: Str {
  both_go        | "both go"
  senior_stays   | "senior stays"
  removals_stand | "removals stand"
}

pub fn Rule.next(self) -> Rule {
  match self {
    :both_go => :senior_stays
    :senior_stays => :removals_stand
    :removals_stand => :both_go
  }
}

pub spec fn Rule.can_give(self, verdict: Verdict) -> Bool {
  (self is :senior_stays or verdict is not :canceled(:outranked))
    and (self is :removals_stand or verdict is not :stands_by_rule)
}

// This goes by the invitation or promotion that made someone a moderator.
pub type Seniority =
  // It stands, and built on this many changes. The one with the fewest is the most senior.
  | established(past_size: Size)
  // It hangs on the standoff itself.
  | in_dispute

// A removal in a standoff.
pub data Party {
  removal: Change,
  seniority: Seniority,  // of its author
  // The removals that would end an invitation or a promotion of its author's that isn't in dispute.
  rivals: List<Id>,
}

// Rules on one or more of the removals. Ordinary rules then settle the rest, or they form a smaller
// standoff.
pub fn settle(parties: [Party], rule: Rule) -> Map<Id, Verdict> {
  claim every id: Id {
    if result.get(id) is some(verdict) {
      rules.is_from_standoff(verdict) and rule.can_give(verdict)
    }
  }

  // Rule 5: while there's a removal by an established moderator, only those get verdicts.
  claim every id: Id {
    if result.has(id) and has_established(parties) { is_established(parties, id) }
  }

  var verdicts = Map<Id, Verdict>()
  for ring in first_to_settle(parties) {
    for id, verdict in decide(ring, rule) { verdicts[id] = verdict }
  }

  verdicts
}

spec fn has_established(parties: [Party]) -> Bool {
  any party in parties { party.seniority is :established(_) }
}

spec fn is_established(parties: [Party], id: Id) -> Bool {
  any party in parties {
    party.removal.id == id and party.seniority is :established(_)
  }
}

// The parts of a standoff to rule on. Removals by people whose invitations or promotions are in
// dispute have to wait, or someone who's being removed could undo that by inviting or promoting an
// ally. Without them, the others fall into rings and lone removals, and those that no other one
// threatens go first.
fn first_to_settle(parties: [Party]) -> List<List<Party>> {
  claim every ring in result {
    every party in ring {
      if has_established(parties) { is_established(parties, party.removal.id) }
    }
  }

  established = parties.filter(party => party.seniority is :established(_))
  if established.is_empty() { return [parties] }

  nodes = Map.of_pairs(List.filled_by(established.size, at => (established[at].removal.id, at)))
  threatened_by =
    Graph.of_lists(established.map(party => party.rivals.filter_map(id => nodes.get(id))))
  rings = threatened_by.strongly_connected_components()
  threats_from_outside =
    threatened_by.filter_edges((at, rival) => rings.labels[at] != rings.labels[rival.target])
  rings.to_lists()
    .filter(ring => ring.all(at => threats_from_outside.successors(at).is_empty()))
    .map(ring => ring.map(at => established[at]))
}

// Rules on one such part.
fn decide(parties: [Party], rule: Rule) -> Map<Id, Verdict> {
  claim every id: Id {
    if result.has(id) {
      any party in parties { party.removal.id == id }
    }
  }

  claim if have_different_ids(parties) {
    every party in parties {
      result.get(party.removal.id) == due_verdict(parties, rule, party)
    }
  }

  if parties.any(party => party.seniority is :in_dispute) {
    return rule_on(parties, :stands_in_standoff)
  }

  if parties.size == 1 { return rule_on(parties, :prevails) }

  match rule {
    :both_go => rule_on(parties, :stands_in_standoff)
    :senior_stays => {
      senior = parties.min_by(party => {
        :established(past_size) = party.seniority else panic("disputes were handled above")
        (past_size, Int(party.removal.author))
      }) else panic("a standoff isn't empty")

      against = parties.filter(party => party.removal.takes_out(senior.removal.author))
      rule_on(against, :canceled(:outranked))
    }
    :removals_stand => panic("removals that can't be canceled are never in a standoff")
  }
}

spec fn have_different_ids(parties: [Party]) -> Bool {
  every a in parties {
    every b in parties { a == b or a.removal.id != b.removal.id }
  }
}

// Rules 4 and 5 of README.md. It's none for a removal that's left to the ordinary rules.
spec fn due_verdict(parties: [Party], rule: Rule, party: Party) -> Verdict? {
  if any other in parties { other.seniority is :in_dispute } { return :stands_in_standoff }
  if parties.size == 1 { return :prevails }
  if rule is :both_go { return :stands_in_standoff }

  is_against_senior = any senior in parties {
    party.removal.takes_out(senior.removal.author)
      and every other in parties { not outranks(other, senior) }
  }

  if is_against_senior { :canceled(:outranked) } else { none }
}

spec fn outranks(a: Party, b: Party) -> Bool {
  a.seniority is :established(first)
    and b.seniority is :established(second)
    and (first < second or (first == second and Int(a.removal.author) < Int(b.removal.author)))
}

fn rule_on(parties: [Party], verdict: Verdict) -> Map<Id, Verdict> {
  claim every id: Id {
    result.get(id) == if any party in parties { party.removal.id == id } { verdict } else { none }
  }

  Map.of(parties, party => (party.removal.id, verdict))
}
