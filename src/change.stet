// The people in the simulation, and the changes to the group that their phones make.
//
// Throughout the code, a *grant* is a change that gives someone a role: an invitation, a promotion
// or the founding, which counts as Ann's invitation. An *exit* is one that takes someone out: a
// removal or a departure.

// Each person has one phone, which a digit key picks.
pub table Person | title: Str {
  ann            | "Ann"
  ben            | "Ben"
  cy             | "Cy"
  dee            | "Dee"
  eve            | "Eve"
  fay            | "Fay"
  gus            | "Gus"
  hal            | "Hal"
  ida            | "Ida"
}

pub const max_phones = 9

pub type Role = member | moderator

pub type Action = found | invite(Person, Role) | promote(Person) | remove(Person) | leave

// The number of the script's step that made something. It's a name, and never decides a conflict,
// since real phones share no clock.
pub type Id = Size

// A vector clock. For each person, it has the latest change of theirs that a phone has applied.
// Zero stands for the founding, which every phone knows from the start.
pub type Knowledge = [Id; max_phones]

// A change builds on everything that its author's phone had applied, which `builds_on` sums up.
pub data Change { id: Id, author: Person, action: Action, builds_on: Knowledge }

pub const founding = Change { id: 0, author: :ann, action: :found, builds_on: [0; max_phones] }

pub fn covers(knowledge: Knowledge, change: Change) -> Bool {
  change.id <= knowledge[Int(change.author)]
}

pub fn Change.knew_of(self, other: Change) -> Bool { other.id != @id and covers(@builds_on, other) }

// Returns true if the two changes were made unaware of each other.
pub fn Change.crossed(self, other: Change) -> Bool {
  other.id != @id and not @knew_of(other) and not other.knew_of(self)
}

// The person whom the change brings in, promotes or takes out.
pub fn Change.subject(self) -> Person {
  match @action {
    :invite(person, _) | :promote(person) | :remove(person) => person
    :found | :leave => @author
  }
}

// The role that the change gives to its subject, or none if it takes them out of the group.
pub fn Change.role(self) -> Role? {
  match @action {
    :found | :promote(_) => :moderator
    :invite(_, role) => role
    :remove(_) | :leave => none
  }
}

// A promotion brings nobody in.
pub fn Change.admits(self, person: Person) -> Bool {
  claim result
    == ((@action is :invite(whom, _) and whom == person)
      or (@action is :found and @author == person))

  @subject() == person and @action is :found | :invite(_, _)
}

pub fn Change.takes_out(self, person: Person) -> Bool {
  claim result == (@action == :remove(person) or (@action is :leave and @author == person))

  @subject() == person and @role() is none
}

pub spec fn Change.makes_moderator(self, person: Person) -> Bool {
  @action == :invite(person, :moderator)
    or @action == :promote(person)
    or (@action is :found and @author == person)
}

// Each change comes after those it builds on.
pub spec fn is_in_causal_order(changes: [Change]) -> Bool {
  every i in 0..changes.size {
    every j in i..changes.size { not changes[i].knew_of(changes[j]) }
  }
}

pub spec fn is_by_id(changes: [Change]) -> Bool {
  every i in 0..changes.size {
    every j in 0..i { changes[j].id < changes[i].id }
  }
}
