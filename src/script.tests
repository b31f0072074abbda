fn with_steps(steps: [Step]) -> Script { Script { entries: steps.map(step => Entry { step }) } }

const invite_ben = Step.invite(:ann, :ben, :moderator)
const invite_cy = Step.invite(:ann, :cy, :member)

test "after an insertion, each pass still hands over the same change" {
  var script = with_steps([invite_ben, invite_cy, :pass(:ann, 1, :ben), :pass(:ann, 2, :cy)])
  script.insert_after(1, :exchange_all)
  expect script
    == with_steps([invite_ben, :exchange_all, invite_cy, :pass(:ann, 1, :ben), :pass(:ann, 3, :cy)])
}

test "deleting a change deletes its passes, and renumbers the others" {
  var script = with_steps([
    invite_ben,
    :pass(:ann, 1, :ben),
    invite_cy,
    :pass(:ann, 3, :cy),
    :pass(:ben, 1, :cy),
    :pass(:ben, 0, :cy),
  ])
  expect script.delete(1) == Deleted { passes: 2 }
  expect script == with_steps([invite_cy, :pass(:ann, 1, :cy), :pass(:ben, 0, :cy)])
}

test "a step that one rule allows may be refused under another" {
  var script = with_steps([
    invite_ben,
    :exchange_all,
    :remove(:ann, :ben),
    :remove(:ben, :ann),
    :exchange_all,
    invite_cy,
  ])
  expect script.played().outcomes[6] == :refused(:not_in_group(:ann, :ann))
  script.rule = :senior_stays
  expect script.played().outcomes[6] is :made(_)
}
