import ./change { founding }
import ./phone { Phone }

fn standing(changes: [Change]) -> List<Ruling> {
  ([founding] + changes).map(change => Ruling { change, verdict: :stands })
}

test "the founder is the first moderator" {
  expect members(standing([])) == [Member { person: :ann, role: :moderator }]
}

test "someone who was removed can be invited back, in another role" {
  var ann = Phone.new()
  invited = ann.make(1, :ann, :invite(:ben, :moderator))
  removed = ann.make(2, :ann, :remove(:ben))
  invited_back = ann.make(3, :ann, :invite(:ben, :member))
  expect role_of(standing([invited]), :ben) == :moderator
  expect role_of(standing([invited, removed]), :ben) is none
  expect role_of(standing([invited, removed, invited_back]), :ben) == :member
}

test "an invitation that's unaware of a removal or a departure doesn't count" {
  var ann = Phone.new(), cy = Phone.new()
  invited = ann.make(1, :ann, :invite(:ben, :member))
  exit = if each(true, false) {
    ann.make(2, :ann, :remove(:ben))
  } else {
    ann.make(2, :ben, :leave)
  }

  unaware = cy.make(3, :cy, :invite(:ben, :member))
  expect role_of(standing([invited, exit, unaware]), :ben) is none
}

test "canceled changes don't count" {
  var ann = Phone.new()
  invited = ann.make(1, :ann, :invite(:ben, :member))
  removed = ann.make(2, :ann, :remove(:ben))
  canceled = Verdict.canceled(:not_a_moderator)
  expect role_of([Ruling { change: invited, verdict: canceled }], :ben) is none
  expect role_of(standing([invited]) + [Ruling { change: removed, verdict: canceled }], :ben)
    == :member
}

test "crossed invitations give the higher role" {
  var ann = Phone.new(), cy = Phone.new()
  (first, second) = each((Role.member, Role.moderator), (Role.moderator, Role.member))
  crossed = [ann.make(1, :ann, :invite(:ben, first)), cy.make(2, :cy, :invite(:ben, second))]
  expect role_of(standing(crossed), :ben) == :moderator
}
