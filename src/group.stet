// The group as one phone sees it.
import ./change { Id, Person, Role }
import ./membership { Member, Ruling }
import ./phone { Phone }
import ./resolution

pub data Group { rulings: List<Ruling>, members: List<Member> }

pub fn Group.on(phone: Phone) -> Group {
  rulings = resolution.resolve(phone.applied())
  Group { members: membership.members(rulings), rulings }
}

// Returns none for someone who isn't in the group.
pub fn Group.role_of(self, person: Person) -> Role? {
  @members.first_where(member => member.person == person)?.role
}

// Returns none for a change that's waiting, or that hasn't arrived.
pub fn Group.ruling(self, id: Id) -> Ruling? {
  @rulings.first_where(ruling => ruling.change.id == id)
}
