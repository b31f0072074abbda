import ./helpers/groups { make }

fn applied_ids(phone: Phone) -> List<Id> { phone.applied().map(change => change.id) }

// Ann invites Ben, who invites Cy, who leaves.
fn chain() -> List<Change> {
  var phone = Phone.new()
  [
    make(edit phone, 1, :ann, :invite(:ben, :moderator)),
    make(edit phone, 2, :ben, :invite(:cy, :member)),
    make(edit phone, 3, :cy, :leave),
  ]
}

test "a change waits until all that it builds on has arrived" {
  changes = chain()
  var phone = Phone.new()
  phone.receive(changes[2])
  phone.receive(changes[1])
  expect phone.held.size == 3 and applied_ids(phone) == [0]
  phone.receive(changes[0])
  expect applied_ids(phone) == [0, 1, 2, 3]
}

test "a change that arrives twice is kept once" {
  var phone = Phone.new()
  for change in chain() + chain() { phone.receive(change) }
  expect applied_ids(phone) == [0, 1, 2, 3]
}

test "a new change doesn't build on one that's waiting" {
  changes = chain()
  var phone = Phone.new()
  phone.receive(changes[0])
  phone.receive(changes[2])
  made = make(edit phone, 4, :ann, :remove(:ben))
  expect applied_ids(phone) == [0, 1, 4]
  expect made.knew_of(founding) and made.knew_of(changes[0]) and not made.crossed(changes[0])
  expect made.crossed(changes[1]) and changes[2].crossed(made) and not made.crossed(made)
}
