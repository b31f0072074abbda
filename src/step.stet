// The things that a script can make the phones do.
import ./change { Change, Id, Person, Role }

pub type Step =
  | invite(by: Person, whom: Person, role: Role)
  | promote(by: Person, whom: Person)
  | remove(by: Person, whom: Person)
  | leave(by: Person)
  | say(by: Person, text: Text)
  // Two phones give each other all that they hold.
  | exchange(by: Person, other: Person)
  | exchange_all
  // One phone hands over a single change or message, which may arrive before those it builds on.
  | pass(by: Person, id: Id, to: Person)

// The person whose phone takes the step, or none if they all do.
pub fn Step.actor(self) -> Person? {
  match self {
    :invite(by, _, _) | :promote(by, _) | :remove(by, _) | :leave(by) | :say(by, _) => by
    :exchange(by, _) | :pass(by, _, _) => by
    :exchange_all => none
  }
}

// The step that makes this change, or none for the founding.
pub fn Step.making(change: Change) -> Step? {
  match change.action {
    :found => none
    :invite(whom, role) => :invite(change.author, whom, role)
    :promote(whom) => :promote(change.author, whom)
    :remove(whom) => :remove(change.author, whom)
    :leave => :leave(change.author)
  }
}
