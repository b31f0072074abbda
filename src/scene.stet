// One moment of a script, with the group worked out on every phone.
import ./change { Change, Id, Person }
import ./group { Group }
import ./membership { Verdict }
import ./standoff { Rule }
import ./world { World }

pub type Scene {
  pub readonly world: World,
  groups: List<Group>,
  // What every phone would show if they all exchanged histories now.
  pub readonly caught_up: Group,
}

// Where a change stands on one phone.
pub type Status = absent | waiting | ruled(Verdict)

pub fn Scene.new(take world: World, rule: Rule) -> Scene {
  // Each pane has the group on its own phone.
  claim every person in result.world.people() {
    result.group_on(person) == Group.on(result.world.phone(person), rule)
  }

  groups = world.people().map(person => Group.on(world.phone(person), rule))
  Scene { caught_up: world.caught_up(rule), world, groups }
}

pub fn Scene.step(self) -> Id { @world.last_step() }

pub fn Scene.group_on(self, person: Person) -> read Group { @groups[Int(person)] }

pub fn Scene.status(self, person: Person, change: Change) -> Status {
  if @group_on(person).ruling(change.id) is some(ruling) { return :ruled(ruling.verdict) }
  if @world.arrivals_on(person).has(change.id) { :waiting } else { :absent }
}

// How many changes, made anywhere, this phone hasn't received.
pub fn Scene.unseen_count(self, person: Person) -> Size {
  @caught_up.rulings.size - @world.phone(person).held.size
}

pub fn Scene.waiting_count(self, person: Person) -> Size {
  @world.phone(person).held.size - @group_on(person).rulings.size
}

// The changes that this one builds on, and that the phone hasn't received.
pub fn Scene.awaited(self, person: Person, change: Change) -> List<Id> {
  held = Set.of(@world.arrivals_on(person))
  @world.changes()
    .filter(other => change.knew_of(other) and not held.has(other.id))
    .map(other => other.id)
}

// The changes on this phone that were made unaware of this one, and it of them.
pub fn Scene.crossings(self, person: Person, change: Change) -> List<Id> {
  @world.phone(person).held.filter(other => change.crossed(other)).map(other => other.id)
}

// The same, for the changes that haven't reached the phone.
pub fn Scene.unseen_crossings(self, person: Person, change: Change) -> List<Id> {
  held = Set.of(@world.arrivals_on(person))
  @world.changes()
    .filter(other => change.crossed(other) and not held.has(other.id))
    .map(other => other.id)
}

// Every frame shows this, so it counts in place where `World.messages` would copy each message.
pub fn Scene.stray_count(self) -> Size {
  @world.outcomes.count(outcome => outcome is :sent(message) and message.is_highlighted())
}
