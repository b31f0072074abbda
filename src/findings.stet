// What a volunteer might hold against a rule, going by the group that it leads to.
import ./change { Id, Person }
import ./group { Group }
import ./membership { Ruling }
import ./message { Message }
import ./resolution

// A person, with the numbers of the removals or messages that a finding is about.
pub data Mention { person: Person, ids: List<Id> }

pub data Findings {
  has_no_moderator: Bool,
  // Members, with their canceled removals that none of their standing invitations knew of.
  still_in: List<Mention>,
  // Removals that stand, although rules 1 to 3 would cancel them.
  pushed_through: List<Id>,
  // People who were invited but have no invitation that stands, with the messages to them.
  never_joined: List<Mention>,
}

pub fn Findings.of(group: Group, messages: [Message]) -> Findings {
  Findings {
    has_no_moderator: not group.members.is_empty()
      and group.members.all(member => member.role != :moderator),
    still_in: group.members
      .map(member => Mention {
        person: member.person,
        ids: escaped_removals(group.rulings, member.person),
      })
      .filter(mention => not mention.ids.is_empty()),
    pushed_through: pushed_through(group.rulings),
    never_joined: Person.all
      .filter(person => never_joined(group.rulings, person))
      .map(person => Mention { person, ids: messages_to(person, messages) }),
  }
}

// The founding counts as Ann's invitation.
fn invitations(rulings: [Ruling], person: Person) -> List<Ruling> {
  rulings.filter(ruling => ruling.change.admits(person))
}

fn escaped_removals(rulings: [Ruling], person: Person) -> List<Id> {
  standing = invitations(rulings, person).filter(entry => entry.stands())
  rulings
    .filter(ruling => {
      ruling.change.action == :remove(person)
        and not ruling.stands()
        and not standing.any(entry => entry.change.knew_of(ruling.change))
    })
    .map(ruling => ruling.change.id)
}

fn pushed_through(rulings: [Ruling]) -> List<Id> {
  rulings
    .filter(ruling => {
      ruling.change.action is :remove(_)
        and ruling.stands()
        and resolution.objection(rulings, ruling.change) is not none
    })
    .map(ruling => ruling.change.id)
}

fn never_joined(rulings: [Ruling], person: Person) -> Bool {
  entries = invitations(rulings, person)
  not entries.is_empty() and not entries.any(entry => entry.stands())
}

fn messages_to(person: Person, messages: [Message]) -> List<Id> {
  messages.filter(message => message.recipients.has(person)).map(message => message.id)
}
