// For tests of who is in a group.
import ../change { Action, Change, Id, Person }
import ../membership { Member }
import ../phone { Phone }
import ../scene { Scene }

// The members as a pane should list them, such as "Ann* Cy". Tests of the panes compare with this,
// so it mustn't call the code that draws them.
pub fn roster(members: [Member]) -> Text {
  if members.is_empty() { return "nobody" }
  members
    .map(member => "{member.person.title}{if member.role == :moderator { "*" } else { "" }}")
    .join(" ")
}

// The roster that every phone shows. The test fails if they differ.
pub fn agreed_roster(scene: Scene) -> Text {
  rosters = scene.world.people().map(person => roster(scene.group_on(person).members))
  for other in rosters { expect other == rosters[0] }
  rosters[0]
}

// Makes a change on the phone, without asking whether its author may.
pub fn make(edit phone: Phone, id: Id, author: Person, action: Action) -> Change {
  change = phone.draft(id, author, action)
  phone.receive(change)
  change
}
