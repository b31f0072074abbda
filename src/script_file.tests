import ./helpers/random_stories { random_steps, story_phones }

const every_step = """
  # A title
  #
  # More words.
  phones 5
  rule senior stays

  1. Ann invites Ben as moderator
     # A note
     # on two lines.
  2. Ann invites Eve
  3. Ann passes #2 to Ben
  4. Ben exchanges with Ann
  5. Ben says "Meet at 5. Say "hi" to #2"
  6. Ben removes Eve
  7. Everyone exchanges
  8. Ben leaves
  9. Ann promotes Eve

  """

test "every kind of step is read, and written back the same" {
  script = read(every_step)
  expect script.phones == 5 and script.rule == :senior_stays
  expect script.entries[0].note == ["A note", "on two lines."]
  expect script.entries[1..].map(entry => entry.step) == [
    :invite(:ann, :eve, :member),
    :pass(:ann, 2, :ben),
    :exchange(:ben, :ann),
    :say(:ben, "Meet at 5. Say \"hi\" to #2"),
    :remove(:ben, :eve),
    :exchange_all,
    :leave(:ben),
    :promote(:ann, :eve),
  ]
  expect write(script) == every_step
}

test "numbers are optional labels, and case and spacing don't matter" {
  script =
    read("\u{feff}ann  INVITES ben as member\r\n70. Ann invites Cy\r\n\tAnn passes #70 to Cy")
  expect script.phones == 4 and script.rule == :both_go
  expect script.entries.map(entry => entry.step)
    == [:invite(:ann, :ben, :member), :invite(:ann, :cy, :member), :pass(:ann, 2, :cy)]
}

test "a mistake is reported with its line" {
  (line, words) = each(
    ("phones 1", "2 to 9"),
    ("phones 10", "2 to 9"),
    ("phones", "2 to 9"),
    ("rule coin toss", "either"),
    ("Ann invites Eve", "`eve` isn't one of the 4 phones (Ann, Ben, Cy, Dee)"),
    ("Zed leaves", "`zed` isn't"),
    ("Ann says \"hi", "closing quote"),
    ("Ann leaves \"hi\"", "expected a step"),
    ("3.", "expected a step"),
    ("0. Ann leaves", "already in use"),
    ("1. Ann passes #1 to Ben", "no earlier step is numbered #1"),
  )
  _ = read("# Title\n{line}") catch bad {
    expect bad.number == 2 and bad.problem.contains(words)
    return
  }

  expect false
}

expect read("Ann leaves\nphones 5") fails BadLine { number: 2, .. }
expect read("1. Ann leaves\n1. Ben leaves") fails BadLine { number: 2, .. }

test "a saved script reads back the same" (seed: u64, rule: Rule) {
  entries = random_steps(seed, rule).map(step => Entry { step })
  script = Script { phones: story_phones, rule, entries }
  expect read(write(script)) == script
}

test "a damaged file is refused, or it plays and saves" (at: u16, cut: u8, inserted: Text) {
  start = Int(at) % every_step.size
  end = min(start + cut % 8, every_step.size)
  script = read(every_step[..start] + inserted + every_step[end..]) catch _ { return }
  expect script.played().last_step() == script.entries.size
  expect read(write(script)) == script
}
