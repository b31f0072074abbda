// The resolution rules, which decide whether each change stands or is canceled. Here a grant is an
// invitation, a promotion or the founding, and an exit is a removal or a departure.
//
// A removal cancels what its target did unseen by the remover, and that may be another removal. So
// changes are settled in rounds. One stays open while a removal that would cancel it is open, and
// when a round settles nothing, the open removals are in a standoff. Under "removals stand" no
// removal is ever open, so there's only the invitations and promotions to judge.
//
// This file runs the rounds. The parts in resolution/ judge a change, pick the reason for canceling
// it, and end standoffs.
part resolution/blame, resolution/judging, resolution/standoffs
part outlook, proofs/reasons, proofs/resolution

import graph { Graph }
import ./change { Change, Id, Person, is_by_id, is_in_causal_order, max_phones }
import ./membership { Need, Reason, Ruling, Verdict }
import ./rules {
  appoints, bars, is_enough, is_founded_once, is_from_standoff, is_justified, is_unchallenged,
  meets, obeys_rules, ousts,
}
import ./standoff { Party, Rule, Seniority }

// An open change has the positions of the open removals that could cancel it.
type State = settled(Verdict) | open(threats: Set<Size>)

// All the lists of numbers here are positions in `changes`.
type Resolver {
  changes: [Change],
  states: List<State>,
  // For each person, the changes that bring them in, make them a moderator, and take them out.
  invitations: List<List<Size>>,
  moderator_grants: List<List<Size>>,
  exits: List<List<Size>>,
}
  claim @states.size == @changes.size
  claim lists_invitations(@invitations, @changes)
  claim lists_moderator_grants(@moderator_grants, @changes)
  claim lists_exits(@exits, @changes)

pub fn resolve(changes: [Change], rule: Rule) -> List<Ruling> {
  proved require is_by_id(changes) and is_in_causal_order(changes)
  claim result.size == changes.size
  claim every i in 0..changes.size { result[i].change == changes[i] }

  // Under "removals stand" every removal stands by that rule, and otherwise nothing does.
  claim every ruling in result {
    (ruling.verdict is :stands_by_rule)
      == (rule is :removals_stand and ruling.change.action is :remove(_))
  }

  // Outside a standoff, any other change stands exactly if the rules say so. Only removals are in
  // one.
  claim every ruling in result { obeys_rules(result, ruling) }
  claim every ruling in result { rule.can_give(ruling.verdict) }

  // Unless it lost by seniority, a canceled change has a reason that's enough to cancel it.
  claim every ruling in result {
    if ruling.verdict is :canceled(reason) and is_founded_once(result) {
      reason is :outranked or is_enough(result, reason, ruling.change)
    }
  }

  // A standoff is declared only where those rules can't decide.
  claim every ruling in result {
    if is_from_standoff(ruling.verdict) { is_deadlocked(result, ruling.change) }
  }

  claim every at in 0..result.size {
    if is_unchallenged(result, at) { result[at].verdict is :stands | :stands_by_rule }
  }

  states = settle_all(changes, rule)
  rulings = List.filled_by(changes.size, at => {
    :settled(verdict) = states[at] else panic("every change has been settled")
    Ruling { change: changes[at], verdict }
  })

  // With nothing left open, what followed from the settled verdicts is what the rules say.
  prove every at in 0..changes.size { obeys_rules(rulings, rulings[at]) } by {
    conclusions_are_the_rules(rulings, changes, states, changes[at])
  }

  proof unchallenged_changes_stand(rulings, rulings.size)
  rulings
}

// Why rules 1 to 3 would cancel the change, given the others that stand. It's none if they
// wouldn't.
pub fn objection(rulings: [Ruling], change: Change) -> Reason? {
  claim (result is none) == is_justified(rulings, change)
  claim if result is some(reason) and are_resolved(rulings) { is_enough(rulings, reason, change) }

  changes = rulings.map(ruling => ruling.change)
  resolver = Resolver.new(changes, rulings.map(ruling => State.settled(ruling.verdict)))
  :settled(verdict) = resolver.judge(change) else panic("nothing that it hangs on is open")
  proof all_is_judged(rulings, changes, resolver.states, change)
  if verdict is :canceled(reason) { reason } else { none }
}

// The change's fate hangs on a set of changes, none of which the ordinary rules can decide, even
// given the verdicts on all the others.
pub spec fn is_deadlocked(rulings: [Ruling], change: Change) -> Bool {
  states = rulings.map(ruling => State.settled(ruling.verdict))
  hangs_on_deadlock(rulings.map(ruling => ruling.change), states, change)
}

fn settle_all(changes: [Change], rule: Rule) -> List<State> {
  proved require is_by_id(changes) and is_in_causal_order(changes)
  claim is_sound(changes, result) and are_given_by(result, rule)
  claim are_explained(changes, result)
  claim if rule is :removals_stand { removals_stand_by_rule(changes, result) }

  var resolver = Resolver.new(changes, changes.map(change => first_state(change, rule)))
  for at in 0..changes.size {
    while resolver.states[at] is :open(_) { resolver.run_round(at, rule) }
  }

  resolver.states
}

fn first_state(change: Change, rule: Rule) -> State {
  if rule is :removals_stand and change.action is :remove(_) {
    :settled(:stands_by_rule)
  } else {
    :open(Set())
  }
}

fn Resolver.new(changes: [Change], take states: List<State>) -> Resolver {
  proved require states.size == changes.size
  claim result.changes == changes and identical(result.states, old states)

  var invitations = List.filled(max_phones, List<Size>())
  var moderator_grants = List.filled(max_phones, List<Size>())
  var exits = List.filled(max_phones, List<Size>())
  for at, change in changes {
    if change.admits(change.subject()) { invitations[Int(change.subject())].push(at) }
    if change.role() == :moderator { moderator_grants[Int(change.subject())].push(at) }
    if change.role() is none { exits[Int(change.subject())].push(at) }
  }

  Resolver { changes, states, invitations, moderator_grants, exits }
}

// Judges the earliest open change, and goes on only as far as the threats to it lead. The rest of
// a long history can wait until the conflicts before it are settled, which keeps threats few.
fn Resolver.run_round(edit self, first: Size, rule: Rule) {
  proved require is_by_id(@changes) and is_in_causal_order(@changes) and is_sound(@changes, @states)
  proved require first < @changes.size and every done in 0..first { not is_open(@states, done) }
  proved require are_explained(@changes, @states)
  claim @changes == old @changes and is_sound(@changes, @states)
  claim are_explained(@changes, @states)
  claim keeps_verdicts(old @states, @states)
  claim if are_given_by(old @states, rule) { are_given_by(@states, rule) }

  var at = first, last = first, has_settled_any = false
  while at <= last {
    invariant at <= last + 1 and (has_settled_any or are_stuck(@changes, @states, last, at))

    // Blaming the right grant relies on the earlier changes having been judged first.
    invariant are_explained(@changes, @states) and heed_exits(@changes, @states, at)

    if @states[at] is :open(_) {
      spec before = @states
      spec last_before = last
      @states[at] = @judge(@changes[at])
      proof stays_sound(@changes, before, @states)
      proof past_is_judged(@changes, before, at)
      proof stay_explained(@changes, before, @states)
      proof one_more_heeds(@changes, before, @states, at)
      match @states[at] {
        :settled(_) => has_settled_any = true
        :open(threats) => for threat in threats { last = max(last, threat) }
      }

      prove if not has_settled_any { are_stuck(@changes, @states, last, at + 1) } by {
        one_more_is_stuck(@changes, before, @states, at, last_before, last)
      }
    }

    at += 1
  }

  if not has_settled_any {
    proof stuck_round_is_deadlock(@changes, @states, last)
    @end_standoff(@find_standoff(first, last), rule)
  }
}
