// A plain model of the rules in README.md, which must share no logic with the code that it checks.
// It keeps whole sets of ids where the program has vector clocks, and starts again from all the
// changes where the program keeps track of threats.
import ./change { Change, Id, Person, Role }
import ./standoff { Rule }
import ./world { World }

// For each change and message, every change that had taken effect on its author's phone.
pub data Model { pasts: Map<Id, Set<Id>>, changes: List<Change> }

pub fn Model.of(world: World) -> Model {
  var model = Model { pasts: Map.of_pairs([(0, Set<Id>())]), changes: world.changes() }
  for id in 1..=world.last_step() {
    author = match world.outcomes[id] {
      :made(change) => change.author
      :sent(message) => message.sender
      :delivered(_) | :refused(_) => continue
    }

    past = model.in_effect(world.rewound(id - 1).arrivals_on(author))
    model.pasts[id] = past
  }

  model
}

pub fn Model.in_effect(self, held: [Id]) -> Set<Id> {
  ids = @changes.map(change => change.id)
  Set.of(ids.filter(id => held.has(id) and @pasts[id].all(earlier => held.has(earlier))))
}

pub fn Model.knew(self, later: Change, earlier: Change) -> Bool { @pasts[later.id].has(earlier.id) }

pub fn Model.crossed(self, a: Change, b: Change) -> Bool {
  a.id != b.id and not @knew(a, b) and not @knew(b, a)
}

pub fn is_exit_of(change: Change, person: Person) -> Bool {
  change.action == :remove(person) or (change.action == :leave and change.author == person)
}

pub fn is_invitation_of(change: Change, person: Person) -> Bool {
  (change.action is :invite(whom, _) and whom == person) or (change.id == 0 and person == :ann)
}

pub fn Model.role_of(self, person: Person, standing: [Change]) -> Role? {
  exits = standing.filter(exit => is_exit_of(exit, person))
  grants = standing.filter(
    grant => is_invitation_of(grant, person) and exits.all(exit => @knew(grant, exit))
  )
  if grants.is_empty() { return none }
  if standing.any(
    change => change.action == :promote(person) and exits.all(exit => @knew(change, exit))
  ) {
    return :moderator
  }

  if grants.all(grant => grant.action is :invite(_, :member)) { :member } else { :moderator }
}

fn is_moderator_grant_of(change: Change, person: Person) -> Bool {
  change.action == :promote(person)
    or (is_invitation_of(change, person) and change.action is not :invite(_, :member))
}

pub fn Model.appointed_author(self, grant: Change, change: Change) -> Bool {
  is_moderator_grant_of(grant, change.author) and @knew(change, grant)
}

// Whether the exit took away what the grant allowed the change's author to do.
fn Model.ousts(self, exit: Change, grant: Change, change: Change) -> Bool {
  is_exit_of(exit, change.author) and not @knew(grant, exit) and not @knew(exit, change)
}

pub fn Model.bars(self, exit: Change, change: Change) -> Bool {
  change.action is :invite(whom, _) | :promote(whom)
    and is_exit_of(exit, whom)
    and @crossed(exit, change)
}

// The grants that the change can rest on, despite those exits.
fn Model.grounds(self, change: Change, grants: [Change], exits: [Change]) -> List<Change> {
  grants.filter(grant => {
    @appointed_author(grant, change) and not exits.any(exit => @ousts(exit, grant, change))
  })
}

// Whether the exit undid that invitation of the person whom the change promotes.
fn Model.unseats(self, exit: Change, grant: Change, change: Change) -> Bool {
  change.action is :promote(whom)
    and is_exit_of(exit, whom)
    and not @knew(grant, exit)
    and not @knew(exit, change)
}

// The grants that made the person promoted a member, despite those exits.
fn Model.seats(self, change: Change, grants: [Change], exits: [Change]) -> List<Change> {
  :promote(whom) = change.action else return []
  grants.filter(grant => {
    is_invitation_of(grant, whom)
      and @knew(change, grant)
      and not exits.any(exit => @unseats(exit, grant, change))
  })
}

// Whether the change deserves to stand, if those grants and those exits do.
pub fn Model.is_justified(self, change: Change, grants: [Change], exits: [Change]) -> Bool {
  if change.action is :found | :leave { return true }
  if change.action is :promote(_) and @seats(change, grants, exits).is_empty() { return false }
  not exits.any(exit => @bars(exit, change)) and not @grounds(change, grants, exits).is_empty()
}

// Whether the culprit is enough to cancel the change. An exit has to do that alone, even if every
// invitation and promotion stood. A canceled grant has to leave the change without what that grant
// gave it, even if nobody had been taken out since.
pub fn Model.is_enough(self, culprit: Change, change: Change, standing: [Change]) -> Bool {
  if culprit.action is :remove(_) | :leave { return not @is_justified(change, @changes, [culprit]) }

  earlier = standing.filter(exit => @knew(culprit, exit))
  if @appointed_author(culprit, change) {
    @grounds(change, standing, earlier).is_empty()
  } else {
    @seats(change, standing, earlier).is_empty()
  }
}

pub type Fate = stands | canceled | stands_in_standoff | prevails | outranked | stands_by_rule

pub fn Fate.is_standing(self) -> Bool { self is not :canceled | :outranked }

// The changes that are known to stand, those that aren't decided yet, and both together.
type Progress { sure: List<Change>, undecided: List<Change>, possible: List<Change> }

// What becomes of each of the changes, on a phone where just those have taken effect.
pub fn Model.fates(self, changes: [Change], rule: Rule) -> Map<Id, Fate> {
  beyond_doubt = changes.filter(change => rule == :removals_stand and change.action is :remove(_))
  var fates = all_get(beyond_doubt, :stands_by_rule)
  while fates.size < changes.size {
    sure = changes.filter(change => fates.get(change.id)?.is_standing() == true)
    undecided = changes.filter(change => not fates.has(change.id))
    decided = @next_fates(Progress { sure, undecided, possible: sure + undecided }, rule)
    if decided.is_empty() { panic("the rules decide nothing") }
    for id, fate in decided { fates[id] = fate }
  }

  fates
}

// Decides what doesn't depend on anything undecided, or failing that, a standoff.
fn Model.next_fates(self, now: Progress, rule: Rule) -> Map<Id, Fate> {
  safe = now.undecided.filter(change => @is_justified(change, now.sure, now.possible))
  if not safe.is_empty() { return all_get(safe, :stands) }

  lost = now.undecided.filter(change => not @is_justified(change, now.possible, now.sure))
  if not lost.is_empty() { return all_get(lost, :canceled) }

  removals = @standoff(now)
  established = removals.filter(removal => not @grounds(removal, now.sure, now.sure).is_empty())
  if established.is_empty() { return all_get(removals, :stands_in_standoff) }

  var fates = Map<Id, Fate>()
  for removal in established {
    ring = @with_rivals(removal, established, now)
    if ring.all(other => @with_rivals(other, established, now).has(removal)) {
      for id, fate in @ring_fates(ring, now, rule) { fates[id] = fate }
    }
  }

  fates
}

// The removal, those of the others that would oust its author, those that would oust theirs, and so
// on.
fn Model.with_rivals(self, start: Change, others: [Change], now: Progress) -> List<Change> {
  var found: List<Change> = [start]
  loop {
    rival = others.first_where(
      other => not found.has(other) and found.any(removal => {
        @grounds(removal, now.sure, now.sure).any(grant => @ousts(other, grant, removal))
      })
    ) else return found
    found.push(rival)
  }
}

fn Model.ring_fates(self, removals: [Change], now: Progress, rule: Rule) -> Map<Id, Fate> {
  if removals.size == 1 { return all_get(removals, :prevails) }
  if rule == :both_go { return all_get(removals, :stands_in_standoff) }

  grants = removals.flat_map(removal => @grounds(removal, now.sure, now.sure))
  senior = @senior(grants)
  all_get(removals.filter(removal => is_exit_of(removal, senior)), :outranked)
}

fn all_get(changes: [Change], fate: Fate) -> Map<Id, Fate> {
  Map.of(changes, change => (change.id, fate))
}

// Whose grant built on the fewest changes. A tie goes by name.
fn Model.senior(self, grants: [Change]) -> Person {
  fewest = grants.map(grant => @pasts[grant.id].size).min()
  earliest = grants.filter(grant => @pasts[grant.id].size == fewest)
  tied = Person.all.filter(person => earliest.any(grant => is_moderator_grant_of(grant, person)))
  tied.sorted_by(person => person.title)[0]
}

// Removals that each hang on all of them, and on no other. It takes the latest standoff, where the
// program takes an early one, since that mustn't matter.
fn Model.standoff(self, now: Progress) -> List<Change> {
  removals = now.undecided.filter(change => change.action is :remove(_))
  hangs_on = Map.of(removals, removal => (removal.id, @removals_behind(removal, now)))
  one = removals.last_where(removal => {
    hangs_on[removal.id].has(removal)
      and hangs_on[removal.id].all(other => hangs_on[other.id].has(removal))
  }) else panic("only a standoff leaves changes undecided")

  hangs_on[one.id]
}

// The undecided removals that this change's fate hangs on, however indirectly.
fn Model.removals_behind(self, start: Change, now: Progress) -> List<Change> {
  var reached = Set<Id>(), to_visit: List<Change> = [start]
  while to_visit.pop() is some(change) {
    // Where one grant is sure to hold, the others don't matter.
    grants = if @grounds(change, now.sure, now.possible).is_empty() {
      @grounds(change, now.possible, now.sure)
    } else {
      []
    }

    seats = if @seats(change, now.sure, now.possible).is_empty() {
      @seats(change, now.possible, now.sure)
    } else {
      []
    }

    for other in now.undecided {
      matters = @bars(other, change)
        or grants.any(grant => other == grant or @ousts(other, grant, change))
        or seats.any(grant => other == grant or @unseats(other, grant, change))
      if matters and not reached.has(other.id) {
        reached.add(other.id)
        to_visit.push(other)
      }
    }
  }

  now.undecided.filter(change => reached.has(change.id) and change.action is :remove(_))
}
