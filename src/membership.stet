// Who is in the group, once each change has been ruled on.
import ./change { Change, Id, Person, Role }

// Why a change was canceled. Each id is that of the change which is to blame.
pub type Reason =
  // An invitation or a promotion was made unaware of this removal or departure of its subject.
  | unaware_of_exit(Id)
  // The author was removed by someone who hadn't seen the change.
  | author_removed(Id)
  // The invitation or promotion that made the author a moderator was canceled.
  | author_grant_canceled(Id)
  // The invitation of the person promoted was canceled.
  | subject_invitation_canceled(Id)
  // The person promoted was out by this removal, which the author had seen canceled.
  | subject_removed(Id)
  // A removal in a standoff was aimed at the most senior moderator there.
  | outranked
  // Nothing that the change builds on made its author a moderator.
  | not_a_moderator
  // Nothing that a promotion builds on brought its subject in.
  | not_a_member

// What a change may rest on. Only a promotion needs its subject to be a member.
pub type Need = author_is_moderator | subject_is_member

pub type Verdict =
  | stands
  | stands_in_standoff
  // In a standoff, this removal was threatened only by people whose own invitations or promotions
  // were in dispute.
  | prevails
  // Under "removals stand", every removal has this verdict, whatever rules 1 to 3 would say.
  | stands_by_rule
  | canceled(Reason)

pub data Ruling { change: Change, verdict: Verdict }

pub fn Ruling.stands(self) -> Bool { @verdict is not :canceled(_) }

pub data Member { person: Person, role: Role }

// An invitation or a promotion counts only if it was made knowing of every removal and departure of
// that person.
fn still_counts(rulings: [Ruling], grant: Ruling, person: Person) -> Bool {
  grant.stands() and rulings.all(exit => {
    grant.change.knew_of(exit.change) or not (exit.stands() and exit.change.takes_out(person))
  })
}

// Returns none for someone who isn't in the group. If crossed invitations give different roles,
// they're a moderator.
pub fn role_of(rulings: [Ruling], person: Person) -> Role? {
  claim (result is not none) == is_admitted(rulings, person)
  claim (result == :moderator) == is_moderator(rulings, person)

  is_in = rulings.any(grant => grant.change.admits(person) and still_counts(rulings, grant, person))
  if not is_in { return none }

  is_appointed = rulings.any(grant => {
    grant.change.subject() == person
      and grant.change.role() == :moderator
      and still_counts(rulings, grant, person)
  })

  if is_appointed { :moderator } else { :member }
}

pub spec fn is_admitted(rulings: [Ruling], person: Person) -> Bool {
  any grant in rulings {
    grant.change.admits(person) and is_current(rulings, grant, person)
  }
}

pub spec fn is_moderator(rulings: [Ruling], person: Person) -> Bool {
  is_admitted(rulings, person) and any grant in rulings {
    grant.change.makes_moderator(person) and is_current(rulings, grant, person)
  }
}

spec fn is_current(rulings: [Ruling], grant: Ruling, person: Person) -> Bool {
  grant.stands() and every exit in rulings {
    if exit.stands() and exit.change.takes_out(person) { grant.change.knew_of(exit.change) }
  }
}

pub fn members(rulings: [Ruling]) -> List<Member> {
  claim every person: Person {
    (any member in result { member.person == person }) == is_admitted(rulings, person)
  }

  claim every member in result {
    (member.role == :moderator) == is_moderator(rulings, member.person)
  }

  Person.all.filter_map(person => role_of(rulings, person).map(role => Member { person, role }))
}
