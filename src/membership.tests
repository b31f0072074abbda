import ./change { founding }
import ./helpers/groups { make }
import ./phone { Phone }

fn standing(changes: [Change]) -> List<Ruling> {
  ([founding] + changes).map(change => Ruling { change, verdict: :stands })
}

test "the founder is the first moderator" {
  expect members(standing([])) == [Member { person: :ann, role: :moderator }]
}

test "someone who was removed can be invited back, in another role" {
  var ann = Phone.new()
  invited = make(edit ann, 1, :ann, :invite(:ben, :moderator))
  removed = make(edit ann, 2, :ann, :remove(:ben))
  invited_back = make(edit ann, 3, :ann, :invite(:ben, :member))
  expect role_of(standing([invited]), :ben) == :moderator
  expect role_of(standing([invited, removed]), :ben) is none
  expect role_of(standing([invited, removed, invited_back]), :ben) == :member
}

test "an invitation that's unaware of a removal or a departure doesn't count" {
  var ann = Phone.new(), cy = Phone.new()
  invited = make(edit ann, 1, :ann, :invite(:ben, :member))
  exit = if each(true, false) {
    make(edit ann, 2, :ann, :remove(:ben))
  } else {
    make(edit ann, 2, :ben, :leave)
  }

  unaware = make(edit cy, 3, :cy, :invite(:ben, :member))
  expect role_of(standing([invited, exit, unaware]), :ben) is none
}

test "a promotion makes a moderator only of someone who's been invited" {
  var ann = Phone.new()
  invited = make(edit ann, 1, :ann, :invite(:ben, :member))
  promoted = make(edit ann, 2, :ann, :promote(:ben))
  expect role_of(standing([invited, promoted]), :ben) == :moderator
  expect role_of(standing([promoted]), :ben) is none
}

test "canceled changes don't count" {
  var ann = Phone.new()
  invited = make(edit ann, 1, :ann, :invite(:ben, :member))
  removed = make(edit ann, 2, :ann, :remove(:ben))
  canceled = Verdict.canceled(:not_a_moderator)
  expect role_of([Ruling { change: invited, verdict: canceled }], :ben) is none
  expect role_of(standing([invited]) + [Ruling { change: removed, verdict: canceled }], :ben)
    == :member
}

test "crossed invitations give the higher role" {
  var ann = Phone.new(), cy = Phone.new()
  (first, second) = each((Role.member, Role.moderator), (Role.moderator, Role.member))
  crossed = [
    make(edit ann, 1, :ann, :invite(:ben, first)),
    make(edit cy, 2, :cy, :invite(:ben, second)),
  ]
  expect role_of(standing(crossed), :ben) == :moderator
}
