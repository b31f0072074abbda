// For tests of who is in a group.
import ../change { Action, Change, Id, Person }
import ../phone { Phone }

// Makes a change on the phone, without asking whether its author may.
pub fn make(edit phone: Phone, id: Id, author: Person, action: Action) -> Change {
  change = phone.draft(id, author, action)
  phone.receive(change)
  change
}
