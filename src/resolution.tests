import ./change { Action, Id }
import ./group { Group }
import ./helpers/groups { make, roster }
import ./phone { Phone }

// Phones that are offline until `sync` is called.
type Offline { all: List<Phone>, made: List<Change> = [], rule: Rule = :both_go }

// Ann has made Ben, Cy and Dee moderators, in that order, as changes 1 to 3. Everyone knows.
fn Offline.new() -> Offline {
  var phones = Offline { all: List.filled(max_phones, Phone.new()) }
  for person in [Person.ben, :cy, :dee] { _ = phones.act(:ann, :invite(person, :moderator)) }
  phones.sync(Person.all)
  phones
}

fn Offline.act(edit self, author: Person, action: Action) -> Id {
  @made.push(make(edit @all[Int(author)], @made.size + 1, author, action))
  @made.size
}

fn Offline.sync(edit self, people: [Person]) {
  held = people.flat_map(person => @all[Int(person)].held)
  for person in people {
    for change in held { @all[Int(person)].receive(change) }
  }
}

fn Offline.group(self) -> Group {
  var phone = Phone.new()
  for change in @made { phone.receive(change) }
  Group.on(phone, @rule)
}

fn Offline.verdict(self, id: Id) -> Verdict? { @group().ruling(id)?.verdict }

test "a removal cancels what its target did unseen, but not what the remover had seen" {
  var phones = Offline.new()
  seen = phones.act(:ben, :invite(:eve, :member))
  phones.sync([:ann, :ben])
  unseen = phones.act(:ben, :invite(:fay, :member))
  removal = phones.act(:ann, :remove(:ben))
  purge = phones.act(:ben, :remove(:cy))
  expect phones.verdict(seen) == :stands and phones.verdict(removal) == :stands
  expect phones.verdict(each(unseen, purge)) == :canceled(:author_removed(removal))
  expect roster(phones.group().members) == "Ann* Cy* Dee* Eve"
}

test "an invitation that crosses a removal or a departure is canceled" {
  var phones = Offline.new()
  _ = phones.act(:ann, :invite(:eve, :member))
  phones.sync([:ann, :eve])
  exit = if each(true, false) { phones.act(:ann, :remove(:eve)) } else { phones.act(:eve, :leave) }
  unaware = phones.act(:ben, :invite(:eve, :member))
  expect phones.verdict(unaware) == :canceled(:unaware_of_exit(exit))
  expect roster(phones.group().members) == "Ann* Ben* Cy* Dee*"

  phones.sync([:ann, :ben, :eve])
  expect phones.verdict(phones.act(:ben, :invite(:eve, :member))) == :stands
  expect roster(phones.group().members) == "Ann* Ben* Cy* Dee* Eve"
}

test "knowing of one removal isn't enough if there's another" {
  var phones = Offline.new()
  unknown = phones.act(:ann, :remove(:dee))
  _ = phones.act(:ben, :remove(:dee))
  invited_back = phones.act(:ben, :invite(:dee, :member))
  expect phones.verdict(invited_back) == :canceled(:unaware_of_exit(unknown))
}

test "canceling an invitation cancels what was done with it, unless there's another" {
  var phones = Offline.new()
  _ = phones.act(:ann, :remove(:ben))
  invited = phones.act(:ben, :invite(:eve, :moderator))
  phones.sync([:ben, :eve])
  by_eve = phones.act(:eve, :invite(:fay, :member))
  expect phones.verdict(by_eve) == :canceled(:author_grant_canceled(invited))

  _ = phones.act(:cy, :invite(:eve, :moderator))
  phones.sync([:cy, :eve])
  expect phones.verdict(phones.act(:eve, :invite(:gus, :member))) == :stands
  expect roster(phones.group().members) == "Ann* Cy* Dee* Eve* Gus"
}

test "a canceled removal cancels nothing" {
  var phones = Offline.new()
  _ = phones.act(:cy, :remove(:dee))
  _ = phones.act(:ben, :remove(:cy))
  _ = phones.act(:ann, :remove(:ben))
  expect roster(phones.group().members) == "Ann* Cy*"
}

test "a moderator who's invited back doesn't revive what was canceled" {
  var phones = Offline.new()
  unseen = phones.act(:ben, :invite(:eve, :member))
  removal = phones.act(:ann, :remove(:ben))
  phones.sync([:ann, :ben])
  _ = phones.act(:ann, :invite(:ben, :moderator))
  expect phones.verdict(unseen) == :canceled(:author_removed(removal))
  expect roster(phones.group().members) == "Ann* Ben* Cy* Dee*"
}

test "only a moderator can invite or remove" {
  var phones = Offline.new()
  _ = phones.act(:ann, :invite(:eve, :member))
  phones.sync([:ann, :eve])
  forged = phones.act(:eve, each(Action.remove(:ann), Action.invite(:eve, :moderator)))
  expect phones.verdict(forged) == :canceled(:not_a_moderator)
}

test "two moderators who remove each other both go, and take nobody else along" {
  var phones = Offline.new()
  by_ann = phones.act(:ann, :remove(:ben))
  bystander = phones.act(:ben, :remove(:cy))
  by_ben = phones.act(:ben, :remove(:ann))
  expect phones.verdict(each(by_ann, by_ben)) == :stands_in_standoff
  expect phones.verdict(bystander) == :canceled(:author_removed(by_ann))
  expect roster(phones.group().members) == "Cy* Dee*"
}

test "a third moderator's removal decides a standoff" {
  var phones = Offline.new()
  _ = phones.act(:ann, :remove(:ben))
  _ = phones.act(:ben, :remove(:ann))
  _ = phones.act(:cy, :remove(:ann))
  expect roster(phones.group().members) == "Ben* Cy* Dee*"
}

test "a standoff that hangs on another is settled after it" {
  var phones = Offline.new()
  _ = phones.act(:cy, :remove(:dee))
  _ = phones.act(:dee, :remove(:cy))
  _ = phones.act(:ann, :remove(:ben))
  _ = phones.act(:ben, :remove(:ann))
  _ = phones.act(:ben, :remove(:cy))
  expect roster(phones.group().members) == "nobody"
}

test "under \"senior stays\" the senior moderator stays, whoever acted first" {
  var phones = Offline { ..Offline.new(), rule: :senior_stays }
  (first, second) = each((Person.ben, Person.cy), (Person.cy, Person.ben))
  ids = [phones.act(first, :remove(second)), phones.act(second, :remove(first))]
  expect phones.verdict(ids[if first == :cy { 0 } else { 1 }]) == :canceled(:outranked)
  expect roster(phones.group().members) == "Ann* Ben* Dee*"
}

test "the most senior moderator survives a ring of removals, whichever way it runs" {
  var phones = Offline { ..Offline.new(), rule: :senior_stays }
  (next, last) = each((Person.ben, Person.cy), (Person.cy, Person.ben))
  _ = phones.act(:ann, :remove(next))
  _ = phones.act(next, :remove(last))
  _ = phones.act(last, :remove(:ann))
  expect roster(phones.group().members) == "Ann* {last.title}* Dee*"
  phones.rule = :both_go
  expect roster(phones.group().members) == "Dee*"
}

test "leaving and coming back loses seniority" {
  var phones = Offline { ..Offline.new(), rule: :senior_stays }
  _ = phones.act(:ann, :leave)
  phones.sync(Person.all)
  _ = phones.act(:ben, :invite(:ann, :moderator))
  phones.sync(Person.all)
  _ = phones.act(:ann, :remove(:dee))
  _ = phones.act(:dee, :remove(:ann))
  expect roster(phones.group().members) == "Ben* Cy* Dee*"
}

test "a tie in seniority goes by name" {
  var phones = Offline { ..Offline.new(), rule: :senior_stays }
  (by_ann, by_ben) = each((Person.eve, Person.fay), (Person.fay, Person.eve))
  _ = phones.act(:ann, :invite(by_ann, :moderator))
  _ = phones.act(:ben, :invite(by_ben, :moderator))
  phones.sync(Person.all)
  _ = phones.act(:fay, :remove(:eve))
  _ = phones.act(:eve, :remove(:fay))
  expect roster(phones.group().members) == "Ann* Ben* Cy* Dee* Eve*"
}

test "someone who was invited twice is as senior as the earlier invitation makes them" {
  var phones = Offline { ..Offline.new(), rule: :senior_stays }
  _ = phones.act(:ann, :invite(:gus, :member))
  _ = phones.act(:ann, :invite(:eve, :moderator))
  _ = phones.act(:ann, :invite(:fay, :moderator))
  _ = phones.act(:ben, :invite(:fay, :moderator))  // This builds on the fewest changes.
  phones.sync(Person.all)
  _ = phones.act(:eve, :remove(:fay))
  _ = phones.act(:fay, :remove(:eve))
  expect roster(phones.group().members) == "Ann* Ben* Cy* Dee* Fay* Gus"
}

test "inviting an ally to remove the remover doesn't undo a removal" {
  var phones = Offline { ..Offline.new(), rule: each(Rule.both_go, Rule.senior_stays) }
  removal = phones.act(:dee, :remove(:ann))
  invited = phones.act(:ann, :invite(:eve, :moderator))
  phones.sync([:ann, :eve])
  by_ally = phones.act(:eve, :remove(:dee))
  expect phones.verdict(removal) == :prevails
  expect phones.verdict(by_ally) == :canceled(:author_grant_canceled(invited))
  expect roster(phones.group().members) == "Ben* Cy* Dee*"
}

test "when each side sends an ally, both removals stand and neither ally joins" {
  var phones = Offline { ..Offline.new(), rule: each(Rule.all) }
  for (host, ally, target) in [(Person.ann, Person.eve, Person.ben), (:ben, :fay, :ann)] {
    _ = phones.act(host, :invite(ally, :moderator))
    phones.sync([host, ally])
    _ = phones.act(ally, :remove(target))
  }

  expect roster(phones.group().members) == "Cy* Dee*"
}

test "someone who's removed can't get back in by using an invitation that was unaware of that" {
  var phones = Offline { ..Offline.new(), rule: each(Rule.both_go, Rule.senior_stays) }
  _ = phones.act(:ann, :invite(:eve, :moderator))
  _ = phones.act(:ann, :invite(:fay, :member))
  phones.sync([:ann, :eve])
  _ = phones.act(:eve, :remove(:fay))
  _ = phones.act(:ann, :remove(:ben))
  expect roster(phones.group().members) == "Ann* Cy* Dee* Eve*"

  _ = phones.act(:ben, :invite(:fay, :moderator))
  phones.sync([:ben, :fay])
  _ = phones.act(:fay, :remove(:ann))
  expect roster(phones.group().members) == "Ann* Cy* Dee* Eve*"
}

test "two established moderators' standoff is settled before an ally's removal" {
  (rule, members) = each((Rule.both_go, "Cy* Dee*"), (Rule.senior_stays, "Ann* Cy* Dee*"))
  var phones = Offline { ..Offline.new(), rule }
  _ = phones.act(:ann, :remove(:ben))
  _ = phones.act(:ben, :invite(:eve, :moderator))
  phones.sync([:ben, :eve])
  _ = phones.act(:ben, :remove(:ann))
  _ = phones.act(:eve, :remove(:ann))
  expect roster(phones.group().members) == members
}

test "an ally's removal counts if their invitation turns out to stand" {
  var phones = Offline { ..Offline.new(), rule: each(Rule.both_go, Rule.senior_stays) }
  by_ann = phones.act(:ann, :remove(:ben))
  by_dee = phones.act(:dee, :remove(:ann))
  _ = phones.act(:ben, :invite(:eve, :moderator))
  phones.sync([:ben, :eve])
  by_ally = phones.act(:eve, :remove(:dee))
  expect phones.verdict(by_dee) == :prevails and phones.verdict(by_ally) == :stands
  expect phones.verdict(by_ann) == :canceled(:author_removed(by_dee))
  expect roster(phones.group().members) == "Ben* Cy* Eve*"
}

test "under \"removals stand\" a removed moderator's removals count, but not their invitations" {
  var phones = Offline { ..Offline.new(), rule: :removals_stand }
  removal = phones.act(:ann, :remove(:ben))
  purge = phones.act(:ben, :remove(:cy))
  by_ben = phones.act(:ben, :invite(:eve, :member))
  by_cy = phones.act(:cy, :invite(:fay, :member))
  expect phones.verdict(each(removal, purge)) == :stands_by_rule
  expect phones.verdict(by_ben) == :canceled(:author_removed(removal))
  expect phones.verdict(by_cy) == :canceled(:author_removed(purge))
  expect roster(phones.group().members) == "Ann* Dee*"
}

test "someone who never joins can tip a standoff, but undoes no removal under \"removals stand\"" {
  (rule, before, after) = each(
    (Rule.both_go, "Ben* Cy* Dee*", "Ann* Cy* Dee*"),
    (Rule.removals_stand, "Cy* Dee*", "Cy* Dee*"),
  )
  var phones = Offline { ..Offline.new(), rule }
  _ = phones.act(:ann, :invite(:eve, :moderator))
  phones.sync([:ann, :eve])
  _ = phones.act(:ann, :remove(:ben))
  _ = phones.act(:ann, :remove(:eve))
  _ = phones.act(:eve, :remove(:ann))
  expect roster(phones.group().members) == before

  _ = phones.act(:ben, :invite(:fay, :moderator))
  phones.sync([:ben, :fay])
  _ = phones.act(:fay, :remove(:ann))
  expect roster(phones.group().members) == after
}
