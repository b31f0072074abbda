// What a volunteer might hold against a rule, going by the group that it leads to.
import ./change { Id, Person }
import ./group { Group }
import ./membership { Ruling }
import ./message { Message }
import ./resolution
import ./rules

// A person, with the numbers of the removals or messages that a finding is about.
pub data Mention { person: Person, ids: List<Id> }

pub data Findings {
  has_no_moderator: Bool,
  // Members, with their canceled removals that none of their standing invitations knew of.
  still_in: List<Mention>,
  // Removals that stand, although rules 1 to 3 would cancel them.
  pushed_through: List<Id>,
  // People who were invited but have no invitation that stands, with the messages to them.
  never_joined: List<Mention>,
}

pub fn Findings.of(group: Group, messages: [Message]) -> Findings {
  claim result.has_no_moderator
    == (group.members.size > 0 and not any member in group.members { member.role is :moderator })

  claim every person: Person {
    every id: Id {
      mentions(result.still_in, person, id)
        == ((any member in group.members { member.person == person })
          and has_escaped(group.rulings, person, id))
    }
  }

  claim every mention in result.still_in { not mention.ids.is_empty() }

  claim every id: Id {
    result.pushed_through.has(id) == is_pushed_through(group.rulings, id)
  }

  claim every person: Person {
    (any mention in result.never_joined { mention.person == person })
      == has_never_joined(group.rulings, person)
  }

  claim every mention in result.never_joined {
    every id: Id {
      mention.ids.has(id) == is_sent_to(messages, mention.person, id)
    }
  }

  Findings {
    has_no_moderator: not group.members.is_empty()
      and group.members.all(member => member.role != :moderator),
    still_in: group.members
      .map(member => Mention {
        person: member.person,
        ids: escaped_removals(group.rulings, member.person),
      })
      .filter(mention => not mention.ids.is_empty()),
    pushed_through: pushed_through(group.rulings),
    never_joined: Person.all.filter_map(person => {
      if never_joined(group.rulings, person) {
        Mention { person, ids: messages_to(person, messages) }
      } else {
        none
      }
    }),
  }
}

spec fn mentions(list: [Mention], person: Person, id: Id) -> Bool {
  any mention in list { mention.person == person and mention.ids.has(id) }
}

// That removal of the person is canceled, and none of their standing invitations knew of it.
spec fn has_escaped(rulings: [Ruling], person: Person, id: Id) -> Bool {
  any removal in rulings {
    removal.change.id == id
      and removal.change.action == :remove(person)
      and removal.verdict is :canceled(_)
      and every grant in rulings {
        if grant.stands() and grant.change.admits(person) {
          not grant.change.knew_of(removal.change)
        }
      }
  }
}

spec fn is_pushed_through(rulings: [Ruling], id: Id) -> Bool {
  any removal in rulings {
    removal.change.id == id
      and removal.change.action is :remove(_)
      and removal.stands()
      and not rules.is_justified(rulings, removal.change)
  }
}

spec fn has_never_joined(rulings: [Ruling], person: Person) -> Bool {
  (any grant in rulings { grant.change.admits(person) }) and every grant in rulings {
    if grant.change.admits(person) { grant.verdict is :canceled(_) }
  }
}

spec fn is_sent_to(messages: [Message], person: Person, id: Id) -> Bool {
  any message in messages { message.id == id and message.recipients.has(person) }
}

// The founding counts as Ann's invitation.
fn invitations(rulings: [Ruling], person: Person) -> List<Ruling> {
  rulings.filter(ruling => ruling.change.admits(person))
}

fn escaped_removals(rulings: [Ruling], person: Person) -> List<Id> {
  claim every id: Id { result.has(id) == has_escaped(rulings, person, id) }

  standing = invitations(rulings, person).filter(grant => grant.stands())
  rulings
    .filter(ruling => {
      ruling.change.action == :remove(person)
        and not ruling.stands()
        and not standing.any(grant => grant.change.knew_of(ruling.change))
    })
    .map(ruling => ruling.change.id)
}

fn pushed_through(rulings: [Ruling]) -> List<Id> {
  claim every id: Id { result.has(id) == is_pushed_through(rulings, id) }

  rulings
    .filter(ruling => {
      ruling.change.action is :remove(_)
        and ruling.stands()
        and resolution.objection(rulings, ruling.change) is not none
    })
    .map(ruling => ruling.change.id)
}

fn never_joined(rulings: [Ruling], person: Person) -> Bool {
  claim result == has_never_joined(rulings, person)

  grants = invitations(rulings, person)
  not grants.is_empty() and not grants.any(grant => grant.stands())
}

fn messages_to(person: Person, messages: [Message]) -> List<Id> {
  claim every id: Id { result.has(id) == is_sent_to(messages, person, id) }

  messages.filter(message => message.recipients.has(person)).map(message => message.id)
}
