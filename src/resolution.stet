// The resolution rules, which decide whether each change stands or is canceled.
//
// A removal cancels what its target did unseen by the remover, and that may be another removal. So
// changes are settled in rounds. One stays open while a removal that would cancel it is open, and
// when a round settles nothing, the open removals are in a standoff. Under "removals stand" no
// removal is ever open, so there's only the invitations and promotions to judge.
part outlook, proofs/reasons, proofs/resolution

import graph { Graph }
import ./change { Change, Id, Person, is_by_id, is_in_causal_order, max_phones }
import ./membership { Need, Reason, Ruling, Verdict }
import ./rules {
  appoints, bars, is_enough, is_founded_once, is_from_standoff, is_justified, is_unchallenged,
  meets, obeys_rules, ousts,
}
import ./standoff { Party, Rule }

// An open change has the positions of the open removals that could cancel it.
type State = settled(Verdict) | open(threats: Set<Size>)

// All the lists of numbers here are positions in `changes`.
type Resolver {
  changes: [Change],
  states: List<State>,
  // For each person, the changes that bring them in, make them a moderator, and take them out.
  admissions: List<List<Size>>,
  appointments: List<List<Size>>,
  exits: List<List<Size>>,
}
  claim @states.size == @changes.size
  claim lists_admissions(@admissions, @changes)
  claim lists_appointments(@appointments, @changes)
  claim lists_exits(@exits, @changes)

pub fn resolve(changes: [Change], rule: Rule) -> List<Ruling> {
  proved require is_by_id(changes) and is_in_causal_order(changes)
  claim result.size == changes.size
  claim every i in 0..changes.size { result[i].change == changes[i] }

  // Under "removals stand" every removal stands by that rule, and otherwise nothing does.
  claim every ruling in result {
    (ruling.verdict is :stands_by_rule)
      == (rule is :removals_stand and ruling.change.action is :remove(_))
  }

  // Outside a standoff, any other change stands exactly if the rules say so. Only removals are in
  // one.
  claim every ruling in result { obeys_rules(result, ruling) }
  claim every ruling in result { rule.can_give(ruling.verdict) }

  // Unless it lost by seniority, a canceled change has a reason that's enough to cancel it.
  claim every ruling in result {
    if ruling.verdict is :canceled(reason) and is_founded_once(result) {
      reason is :outranked or is_enough(result, reason, ruling.change)
    }
  }

  // A standoff is declared only where those rules can't decide.
  claim every ruling in result {
    if is_from_standoff(ruling.verdict) { is_deadlocked(result, ruling.change) }
  }

  claim every at in 0..result.size {
    if is_unchallenged(result, at) { result[at].verdict is :stands | :stands_by_rule }
  }

  states = settle_all(changes, rule)
  rulings = List.filled_by(changes.size, at => {
    :settled(verdict) = states[at] else panic("every change has been settled")
    Ruling { change: changes[at], verdict }
  })

  // With nothing left open, what followed from the settled verdicts is what the rules say.
  prove every at in 0..changes.size { obeys_rules(rulings, rulings[at]) } by {
    conclusions_are_the_rules(rulings, changes, states, changes[at])
  }

  proof unchallenged_changes_stand(rulings, rulings.size)
  rulings
}

// Why rules 1 to 3 would cancel the change, given the others that stand. It's none if they
// wouldn't.
pub fn objection(rulings: [Ruling], change: Change) -> Reason? {
  claim (result is none) == is_justified(rulings, change)
  claim if result is some(reason) and are_resolved(rulings) { is_enough(rulings, reason, change) }

  changes = rulings.map(ruling => ruling.change)
  resolver = Resolver.new(changes, rulings.map(ruling => State.settled(ruling.verdict)))
  :settled(verdict) = resolver.judge(change) else panic("nothing that it hangs on is open")
  proof all_is_judged(rulings, changes, resolver.states, change)
  if verdict is :canceled(reason) { reason } else { none }
}

// The change's fate hangs on a set of changes, none of which the ordinary rules can decide, even
// given the verdicts on all the others.
pub spec fn is_deadlocked(rulings: [Ruling], change: Change) -> Bool {
  states = rulings.map(ruling => State.settled(ruling.verdict))
  hangs_on_deadlock(rulings.map(ruling => ruling.change), states, change)
}

fn settle_all(changes: [Change], rule: Rule) -> List<State> {
  proved require is_by_id(changes) and is_in_causal_order(changes)
  claim is_sound(changes, result) and are_given_by(result, rule)
  claim are_explained(changes, result)
  claim if rule is :removals_stand { removals_stand_by_rule(changes, result) }

  var resolver = Resolver.new(changes, changes.map(change => first_state(change, rule)))
  for at in 0..changes.size {
    while resolver.states[at] is :open(_) { resolver.run_round(at, rule) }
  }

  resolver.states
}

fn first_state(change: Change, rule: Rule) -> State {
  if rule is :removals_stand and change.action is :remove(_) {
    :settled(:stands_by_rule)
  } else {
    :open(Set())
  }
}

fn Resolver.new(changes: [Change], take states: List<State>) -> Resolver {
  proved require states.size == changes.size
  claim result.changes == changes and identical(result.states, old states)

  var admissions = List.filled(max_phones, List<Size>())
  var appointments = List.filled(max_phones, List<Size>())
  var exits = List.filled(max_phones, List<Size>())
  for at, change in changes {
    if change.admits(change.subject()) { admissions[Int(change.subject())].push(at) }
    if change.role() == :moderator { appointments[Int(change.subject())].push(at) }
    if change.role() is none { exits[Int(change.subject())].push(at) }
  }

  Resolver { changes, states, admissions, appointments, exits }
}

// Judges the earliest open change, and goes on only as far as the threats to it lead. The rest of
// a long history can wait until the conflicts before it are settled, which keeps threats few.
fn Resolver.run_round(edit self, first: Size, rule: Rule) {
  proved require is_by_id(@changes) and is_in_causal_order(@changes) and is_sound(@changes, @states)
  proved require first < @changes.size and every done in 0..first { not is_open(@states, done) }
  proved require are_explained(@changes, @states)
  claim @changes == old @changes and is_sound(@changes, @states)
  claim are_explained(@changes, @states)
  claim keeps_verdicts(old @states, @states)
  claim if are_given_by(old @states, rule) { are_given_by(@states, rule) }

  var at = first, last = first, has_settled_any = false
  while at <= last {
    invariant at <= last + 1 and (has_settled_any or are_stuck(@changes, @states, last, at))

    // Blaming the right entry relies on the earlier changes having been judged first.
    invariant are_explained(@changes, @states) and heed_exits(@changes, @states, at)

    if @states[at] is :open(_) {
      spec before = @states
      spec last_before = last
      @states[at] = @judge(@changes[at])
      proof stays_sound(@changes, before, @states)
      proof past_is_judged(@changes, before, at)
      proof stay_explained(@changes, before, @states)
      proof one_more_heeds(@changes, before, @states, at)
      match @states[at] {
        :settled(_) => has_settled_any = true
        :open(threats) => for threat in threats { last = max(last, threat) }
      }

      prove if not has_settled_any { are_stuck(@changes, @states, last, at + 1) } by {
        one_more_is_stuck(@changes, before, @states, at, last_before, last)
      }
    }

    at += 1
  }

  if not has_settled_any {
    proof stuck_round_is_deadlock(@changes, @states, last)
    @end_standoff(@find_standoff(first, last), rule)
  }
}

fn Resolver.judge(self, change: Change) -> State {
  claim is_ordinary(result)
  claim if is_upheld(result) { settled_only(@changes, @states).can_uphold(change) }
  claim if is_canceled(result) { settled_only(@changes, @states).can_cancel(change) }
  claim names_doubts(@changes, @states, change, result)
  claim is_canceled(result) or is_unbarred(@changes, @states, @changes.size, change)
  claim if has_judged_past(@changes, @states, change) {
    is_explained(@changes, @states, change, result)
  }

  match change.action {
    :found | :leave => :settled(:stands)
    :remove(_) => @footing(:author_is_moderator, change)
    :invite(person, _) | :promote(person) => {
      as_invitation = both(
        @survives(person, exit => change.crossed(exit), exit => :unaware_of_exit(exit.id)),
        @footing(:author_is_moderator, change),
      )

      if change.action is :invite(_, _) { return as_invitation }
      both(as_invitation, @footing(:subject_is_member, change))
    }
  }
}

// The state of something that's canceled if any matching removal or departure of `person` stands.
fn Resolver.survives(
  self,
  person: Person,
  cancels: fn(Change) -> Bool,
  reason: fn(Change) -> Reason,
) -> State {
  claim result is :open(_) | :settled(:stands) or any at in 0..@changes.size {
    @changes[at].takes_out(person)
      and cancels(@changes[at])
      and is_upheld(@states[at])
      and result is :settled(:canceled(given))
      and given == reason(@changes[at])
  }

  claim if not is_canceled(result) {
    every at in 0..@changes.size {
      if @changes[at].takes_out(person) and cancels(@changes[at]) {
        is_canceled(@states[at])
          or (@states[at] is :open(_) and result is :open(open) and open.has(at))
      }
    }
  }

  claim if result is :open(open) {
    any at in 0..@changes.size {
      @changes[at].takes_out(person)
        and cancels(@changes[at])
        and open.has(at)
        and is_open(@states, at)
    }
  }

  var threats = Set<Size>()
  for i, at in reverse @exits[Int(person)] {
    invariant every done in @exits[Int(person)][i..] {
      if cancels(@changes[done]) {
        is_canceled(@states[done]) or (@states[done] is :open(_) and threats.has(done))
      }
    }

    invariant threats.is_empty() or any done in @exits[Int(person)] {
      cancels(@changes[done]) and threats.has(done) and is_open(@states, done)
    }

    if not cancels(@changes[at]) { continue }
    match @states[at] {
      :settled(:canceled(_)) => {}
      :settled(_) => return :settled(:canceled(reason(@changes[at])))
      :open(_) => threats.add(at)
    }
  }

  if threats.is_empty() { :settled(:stands) } else { :open(threats) }
}

// A need is met by just one invitation or promotion that holds.
fn Resolver.footing(self, need: Need, change: Change) -> State {
  proved require need is :author_is_moderator or change.action is :promote(_)
  claim is_ordinary(result)
  claim if is_upheld(result) { settled_only(@changes, @states).can_meet(need, change) }
  claim if is_canceled(result) { settled_only(@changes, @states).can_lack(need, change) }
  claim every free: List<Int> {
    if frees_doubts(@changes, @states, free, change, result) {
      outlook(@changes, @states, free).can_meet(need, change)
        and outlook(@changes, @states, free).can_lack(need, change)
    }
  }

  claim if has_judged_past(@changes, @states, change) {
    is_explained(@changes, @states, change, result)
  }

  entries = match need {
    :author_is_moderator => @appointments[Int(change.author)]
    :subject_is_member => @admissions[Int(change.subject())]
  }

  var state: State? = none
  for i, at in reverse entries {
    invariant if state is some(so_far) { is_ordinary(so_far) and not is_upheld(so_far) }
    invariant state is some(:open(_)) or every done in entries[i..] {
      if change.knew_of(@changes[done]) { settled_only(@changes, @states).can_lapse(done, change) }
    }

    invariant every free: List<Int> {
      if state is some(so_far) and frees_doubts(@changes, @states, free, change, so_far) {
        outlook(@changes, @states, free).can_meet(need, change) and every done in entries[i..] {
          if change.knew_of(@changes[done]) {
            outlook(@changes, @states, free).can_lapse(done, change)
          }
        }
      }
    }

    if not change.knew_of(@changes[at]) { continue }
    by_this = @footing_by(at, need, change)
    if by_this is :settled(:stands) { return by_this }
    state = if state is some(by_later) { either(by_later, by_this) } else { by_this }
  }

  if state is some(:open(threats)) { return :open(threats) }

  lost = @entry_to_blame(entries, change) else return :settled(
    :canceled(if need is :author_is_moderator { :not_a_moderator } else { :not_a_member })
  )
  lapsed = @footing_by(lost, need, change)
  proof blame_is_enough(@changes, @states, entries, lost, need, change, lapsed)
  lapsed
}

// When none of the entries holds for the change, this is the one whose loss explains that. A
// canceled one made no difference, unless all that aren't canceled had been ended before it was
// made.
fn Resolver.entry_to_blame(self, entries: [Size], change: Change) -> Size? {
  proved require every at in entries { at < @changes.size }
  claim (result is none) == every at in entries { not change.knew_of(@changes[at]) }
  claim if result is some(lost) { entries.has(lost) and change.knew_of(@changes[lost]) }
  claim if result is some(lost) { is_to_blame(@changes, @states, entries, lost, change) }

  known = entries.filter(at => change.knew_of(@changes[at]))
  ended =
    known.filter(at => @states[at] is not :settled(:canceled(_))).max() else return known.last()
  prove every at in entries {
    if at > ended and change.knew_of(@changes[at]) { is_canceled(@states[at]) }
  }

  @successor(known, ended, change) else ended
}

// The latest of the entries that knew of a removal or a departure which ends the earlier one.
fn Resolver.successor(self, entries: [Size], earlier: Size, change: Change) -> Size? {
  claim match result {
    some(later) => entries.has(later) and succeeds_entry(@changes, @states, later, earlier, change)
    none => every at in entries { not succeeds_entry(@changes, @states, at, earlier, change) }
  }

  endings = @exits[Int(@changes[earlier].subject())].filter(exit => {
    @states[exit] is not :open(_) | :settled(:canceled(_))
      and not @changes[earlier].knew_of(@changes[exit])
      and not @changes[exit].knew_of(change)
  })

  prove every exit in 0..@changes.size {
    endings.has(exit) == ends(@changes, @states, exit, earlier, change)
  }

  entries.last_where(at => endings.any(exit => @changes[at].knew_of(@changes[exit])))
}

// An invitation or a promotion holds for a change if it stands, and each removal of its subject is
// known to have come before it or after the change.
fn Resolver.footing_by(self, entry_at: Size, need: Need, change: Change) -> State {
  claim is_ordinary(result)
  claim if is_upheld(result) { settled_only(@changes, @states).can_hold(entry_at, change) }

  claim is_canceled(result) == settled_only(@changes, @states).can_lapse(entry_at, change)

  claim every free: List<Int> {
    if change.knew_of(@changes[entry_at])
        and frees_doubts(@changes, @states, free, change, result) {
      outlook(@changes, @states, free).can_hold(entry_at, change)
        and outlook(@changes, @states, free).can_lapse(entry_at, change)
    }
  }

  claim if result is :settled(:canceled(reason)) {
    ends_entry(@changes, @states, entry_at, need, change, reason)
  }

  entry = @changes[entry_at]
  if @states[entry_at] is :settled(:canceled(_)) {
    return :settled(:canceled(match need {
      :author_is_moderator => :author_never_joined(entry.id)
      :subject_is_member => :subject_never_joined(entry.id)
    }))
  }

  still_in = @survives(
    entry.subject(),
    exit => not entry.knew_of(exit) and not exit.knew_of(change),
    exit => match need {
      :author_is_moderator => :author_removed(exit.id)
      :subject_is_member => :subject_removed(exit.id)
    },
  )
  both(@states[entry_at], still_in)
}

// The state of something that needs both to stand.
fn both(a: State, b: State) -> State {
  match (a, b) {
    (:settled(:canceled(_)), _) => a
    (_, :settled(:canceled(_))) => b
    (:open(first), :open(second)) => :open(first.union(second))
    (:settled(_), _) => b
    (_, :settled(_)) => a
  }
}

// The state of something that needs one of them to stand.
fn either(a: State, b: State) -> State {
  match (a, b) {
    (_, :settled(:canceled(_))) => a
    (:settled(:canceled(_)), _) => b
    (:open(first), :open(second)) => :open(first.union(second))
    (:settled(_), _) => a
    (_, :settled(_)) => b
  }
}

fn Resolver.end_standoff(edit self, removals: [Size], rule: Rule) {
  proved require is_by_id(@changes) and is_sound(@changes, @states)
  proved require every at in removals {
    is_open(@states, at)
      and @changes[at].action is :remove(_)
      and hangs_on_deadlock(@changes, @states, @changes[at])
  }

  claim @changes == old @changes and is_sound(@changes, @states)
  claim keeps_verdicts(old @states, @states)
  claim if are_given_by(old @states, rule) { are_given_by(@states, rule) }
  claim if are_explained(@changes, old @states) { are_explained(@changes, @states) }

  // Rule 5: a removal by someone whose invitation is in dispute gets no verdict, so long as the
  // standoff holds a removal by a moderator whose invitation isn't.
  claim if any at in removals { not (old self).is_in_dispute(@changes[at]) } {
    every at in removals {
      if (old self).is_in_dispute(@changes[at]) { is_open(@states, at) }
    }
  }

  verdicts = standoff.settle(removals.map(at => @party(@changes[at])), rule)
  if verdicts.is_empty() {
    panic("every moderator in a standoff is the target of a removal in it")
  }

  for at in removals {
    if verdicts.get(@changes[at].id) is some(verdict) { @states[at] = :settled(verdict) }
  }

  proof stays_sound(@changes, old @states, @states)
  proof stay_explained(@changes, old @states, @states)
}

// Seniority dates from the earliest appointment that stands and that the removal can still rest on.
fn Resolver.party(self, removal: Change) -> Party {
  claim result.removal == removal
  claim every at in 0..@changes.size {
    if @can_rest_on(at, removal) {
      result.joined_after is some(count) and count <= @past_size(at)
    }
  }

  claim if result.joined_after is some(count) {
    any at in 0..@changes.size { @can_rest_on(at, removal) and count == @past_size(at) }
  }

  appointments = @appointments[Int(removal.author)].filter(at => {
    removal.knew_of(@changes[at])
      and @states[at] is :settled(:stands)
      and @footing_by(at, :author_is_moderator, removal) is not :settled(:canceled(_))
  })

  earlier_counts = appointments.map(at => @changes.count(other => @changes[at].knew_of(other)))
  prove every at in appointments { @can_rest_on(at, removal) }
  prove every at in @appointments[Int(removal.author)] {
    if @can_rest_on(at, removal) { appointments.has(at) }
  }

  prove every i in 0..appointments.size { earlier_counts[i] == @past_size(appointments[i]) }

  prove every at in 0..@changes.size {
    if @can_rest_on(at, removal) { appointments.has(at) }
  }

  Party { removal, joined_after: earlier_counts.min(), rivals: @rivals(removal, appointments) }
}

// The open removals that would end one of those appointments before this removal.
fn Resolver.rivals(self, removal: Change, appointments: [Size]) -> List<Id> {
  appointments.flat_map(at => {
    :open(threats) =
      @footing_by(at, :author_is_moderator, removal) else panic("the removal is open")
    threats.map(threat => @changes[threat].id)
  })
}

// The appointment stands, and nothing that's settled so far has ended it for this change.
spec fn Resolver.can_rest_on(self, at: Int, change: Change) -> Bool {
  0 <= at < @changes.size
    and appoints(@changes[at], change)
    and @states[at] is :settled(:stands)
    and not settled_only(@changes, @states).can_lapse(at, change)
}

// No invitation that's known to stand allows the open removal, so its author's hangs on the
// standoff.
spec fn Resolver.is_in_dispute(self, removal: Change) -> Bool {
  every at in 0..@changes.size { not @can_rest_on(at, removal) }
}

spec fn Resolver.past_size(self, at: Int) -> Int {
  if 0 <= at < @changes.size { @changes.count(other => @changes[at].knew_of(other)) } else { 0 }
}

// Returns open removals that all threaten each other, and that no other removal threatens. Every
// open change in the range has to have been judged since anything was last settled.
fn Resolver.find_standoff(self, first: Size, last: Size) -> List<Size> {
  claim every at in result {
    at <= last
      and at < @changes.size
      and @states[at] is :open(_)
      and @changes[at].action is :remove(_)
  }

  removals = List
    .filled_by(last + 1 - first, i => first + i)
    .filter(at => @states[at] is :open(_) and @changes[at].action is :remove(_))
  nodes = Map.of_pairs(List.filled_by(removals.size, node => (removals[node], node)))
  threatened_by = Graph.of(removals, (edit edges, at) => {
    :open(threats) = @states[at] else panic("these removals are open")
    for threat in threats { edges.add(nodes[threat]) }
  })

  // No edge leaves the first component.
  components = threatened_by.strongly_connected_components()
  components.members(0).map(node => removals[Int(node)])
}
