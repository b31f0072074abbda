// The resolution rules, which decide whether each change stands or is canceled.
//
// A removal cancels what its target did unseen by the remover, and that may be another removal. So
// changes are settled in rounds. One stays open while a removal that would cancel it is open, and
// when a round settles nothing, the open removals are in a standoff.
import ./change { Change, Person, max_phones }
import ./membership { Reason, Ruling, Verdict }
import ./standoff { Party, Rule }

// An open change has the positions of the open removals that could cancel it.
type State = settled(Verdict) | open(threats: Set<Size>)

// All the lists of numbers here are positions in `changes`.
type Resolver {
  changes: [Change],
  states: List<State>,
  // For each person, the changes that make them a moderator, and those that take them out.
  appointments: List<List<Size>>,
  exits: List<List<Size>>,
}

// `changes` has to have each change after those it builds on.
pub fn resolve(changes: [Change], rule: Rule) -> List<Ruling> {
  claim result.size == changes.size
  claim every i in 0..changes.size { result[i].change == changes[i] }

  states = settle_all(changes, rule)
  List.filled_by(changes.size, at => {
    :settled(verdict) = states[at] else panic("every change has been settled")
    Ruling { change: changes[at], verdict }
  })
}

fn settle_all(changes: [Change], rule: Rule) -> List<State> {
  var resolver = Resolver.new(changes)
  while resolver.states.any(state => state is :open(_)) {
    if not resolver.run_round() { resolver.end_standoff(rule) }
  }

  resolver.states
}

fn Resolver.new(changes: [Change]) -> Resolver {
  var appointments = List.filled(max_phones, List<Size>())
  var exits = List.filled(max_phones, List<Size>())
  for at, change in changes {
    if change.role() == :moderator { appointments[Int(change.subject())].push(at) }
    if change.role() is none { exits[Int(change.subject())].push(at) }
  }

  Resolver { changes, states: List.filled(changes.size, State.open(Set())), appointments, exits }
}

// Returns true if any change was settled.
fn Resolver.run_round(edit self) -> Bool {
  var has_settled_any = false
  for at in 0..@changes.size {
    if @states[at] is :settled(_) { continue }
    @states[at] = @judge(@changes[at])
    if @states[at] is :settled(_) { has_settled_any = true }
  }

  has_settled_any
}

fn Resolver.judge(self, change: Change) -> State {
  match change.action {
    :found | :leave => :settled(:stands)
    :remove(_) => @authority(change)
    :invite(person, _) => both(
      @survives(person, exit => change.crossed(exit), exit => :unaware_of_exit(exit.id)),
      @authority(change),
    )
  }
}

// The state of something that's canceled if any matching removal or departure of `person` stands.
fn Resolver.survives(
  self,
  person: Person,
  cancels: fn(Change) -> Bool,
  reason: fn(Change) -> Reason,
) -> State {
  var threats = Set<Size>()
  for _, at in reverse @exits[Int(person)] {
    if not cancels(@changes[at]) { continue }
    match @states[at] {
      :settled(:canceled(_)) => {}
      :settled(_) => return :settled(:canceled(reason(@changes[at])))
      :open(_) => threats.add(at)
    }
  }

  if threats.is_empty() { :settled(:stands) } else { :open(threats) }
}

// The author needs just one appointment that holds. If none does, the latest gives the reason.
fn Resolver.authority(self, change: Change) -> State {
  var state: State? = none
  for _, at in reverse @appointments[Int(change.author)] {
    if not change.knew_of(@changes[at]) { continue }
    by_this = @authority_by(at, change)
    if by_this is :settled(:stands) { return by_this }
    state = if state is some(by_later) { either(by_later, by_this) } else { by_this }
  }

  state else :settled(:canceled(:not_a_moderator))
}

// An appointment holds for a change if it stands, and each removal of the author is known to have
// come before the appointment or after the change.
fn Resolver.authority_by(self, appointment_at: Size, change: Change) -> State {
  appointment = @changes[appointment_at]
  if @states[appointment_at] is :settled(:canceled(_)) {
    return :settled(:canceled(:author_never_joined(appointment.id)))
  }

  in_office = @survives(
    change.author,
    exit => not appointment.knew_of(exit) and not exit.knew_of(change),
    exit => :author_removed(exit.id),
  )
  both(@states[appointment_at], in_office)
}

// The state of something that needs both to stand.
fn both(a: State, b: State) -> State {
  match (a, b) {
    (:settled(:canceled(_)), _) => a
    (_, :settled(:canceled(_))) => b
    (:open(first), :open(second)) => :open(first.union(second))
    (:settled(_), _) => b
    (_, :settled(_)) => a
  }
}

// The state of something that needs one of them to stand.
fn either(a: State, b: State) -> State {
  match (a, b) {
    (_, :settled(:canceled(_))) => a
    (:settled(:canceled(_)), _) => b
    (:open(first), :open(second)) => :open(first.union(second))
    (:settled(_), _) => a
    (_, :settled(_)) => b
  }
}

fn Resolver.end_standoff(edit self, rule: Rule) {
  removals = @find_standoff()
  verdicts = standoff.decide(removals.map(at => @party(@changes[at])), rule)
  if verdicts.is_empty() {
    panic("every moderator in a standoff is the target of a removal in it")
  }

  for at in removals {
    if verdicts.get(@changes[at].id) is some(verdict) { @states[at] = :settled(verdict) }
  }
}

// Seniority dates from the earliest appointment that stands and that the removal can still rest on.
fn Resolver.party(self, removal: Change) -> Party {
  appointments = @appointments[Int(removal.author)].filter(at => {
    removal.knew_of(@changes[at])
      and @states[at] is :settled(:stands)
      and @authority_by(at, removal) is not :settled(:canceled(_))
  })

  earlier_counts = appointments.map(at => @changes.count(other => @changes[at].knew_of(other)))
  Party { removal, joined_after: earlier_counts.min() }
}

// Returns open removals that all threaten each other, and that no other removal threatens. The
// smallest set of direct and indirect threats is always such a set.
fn Resolver.find_standoff(self) -> List<Size> {
  removals = @exits.flat_map(exits => exits.filter(at => @states[at] is :open(_)))
  smallest = removals.map(at => @all_threats(at)).min_by(threats => threats.size)
    else panic("a change is only left open by an open removal")
  smallest.sorted()
}

fn Resolver.all_threats(self, start: Size) -> List<Size> {
  var found = Set<Size>(), to_visit: List<Size> = [start]
  while to_visit.pop() is some(at) {
    :open(threats) = @states[at] else panic("after an idle round, every threat is open")
    for threat in threats {
      if not found.has(threat) { to_visit.push(threat) }
      found.add(threat)
    }
  }

  found.keys()
}
