// Chat messages. No change builds on a message, so one that's lost never holds up a removal.
import ./change { Change, Id, Person }

pub data Message {
  id: Id,
  sender: Person,
  text: Text,
  // Everyone else who was in the group on the sender's phone.
  recipients: List<Person>,
  // The recipients' removals and departures that the sender had missed. No phone knows this when
  // the message is sent. Only the simulation does.
  missed: List<Change>,
}

// `made` has every change that's been made on any phone, and `applied` has those that have taken
// effect on the sender's.
pub fn missed_exits(recipients: [Person], made: [Change], applied: [Change]) -> List<Change> {
  claim every exit: Change {
    result.has(exit)
      == (made.has(exit)
        and not applied.has(exit)
        and any person in recipients { exit.takes_out(person) })
  }

  made.filter(
    change => recipients.any(person => change.takes_out(person)) and not applied.has(change)
  )
}

pub fn Message.is_highlighted(self) -> Bool { not @missed.is_empty() }

// Any phone may carry a message, but only these can read it.
pub fn Message.is_readable_by(self, person: Person) -> Bool {
  person == @sender or @recipients.has(person)
}
