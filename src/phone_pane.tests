import system { FakeDisk }
import ./helpers/groups { roster }
import ./helpers/program { Program, end, up }
import ./helpers/random_stories { random_script }
import ./model { Model }
import ./standoff { Rule }

with Fs, Disk, FileInfo, FileControl = FakeDisk.new()

test "before they exchange histories, each moderator's phone shows its owner as the winner" {
  program = Program.example(1, "      ")
  expect program.pane(1)[..2] == ["Ann* Cy* Dee", "1 unseen"]
  expect program.pane(2)[..2] == ["Ben* Cy* Dee", "1 unseen"]
  expect program.screen.contains("Once all have caught up: Cy* Dee")
}

test "a pane lists changes as they arrived, with those that crossed and those that were canceled" {
  program = Program.example(1, end)
  expect program.pane(3).last_items(3)
    == ["✓  6 Ben -Ann ∥5", "✗  7 Ben -Dee ∥5", "✓  5 Ann -Ben ∥6,7"]
  expect program.pane(4).last_items(3)
    == ["✓  5 Ann -Ben ∥6,7", "✓  6 Ben -Ann ∥5", "✗  7 Ben -Dee ∥5"]
  expect program.pane(each(1..=4))[..2] == ["Cy* Dee", "has every change"]
  expect program.screen.contains("1 Ann (not in)") and not program.screen.contains("3 Cy (not in)")
}

test "changes that arrive early are shown waiting" {
  expect Program.example(3, "      ").pane(3) == [
    "Ann*",
    "1 unseen 2 waiting",
    "✓ 0 Ann starts group",
    "… 4 Ben removes Ann",
    "… 3 Ben invites Cy",
  ]
  expect Program.example(3, "       ").pane(3)[..2] == ["Ben* Cy", "has every change"]
}

test "a stray message is marked and colored, and the other is sealed on the removed phone" {
  program = Program.example(4, "{end}{up}")  // This moves the selection, which has its own style.
  expect program.pane(4).last_items(3)
    == ["!  8 Cy \"Let's me…", "✓  5 Ann -Dee", "   7 Ben (sealed)"]
  expect program.screen.contains("! 1 stray message")
  expect program.frame.runs()
    .any(row => row.any(part => part.text.starts_with("!  8") and part.style == look.alarm))
}

test "a narrow screen shows the page of phones that has the picked one" {
  program = Program.example(1, "4", (60, 24))
  expect program.screen.contains("phones 2-4 of 4") and not program.screen.contains("╭ 1 Ann")
}

// The row lists all of those numbers, or else the first few and a plus.
fn check_crossings(row: Str, numbers: [Text]) {
  (_, listed) = row.cut_text(" ∥")
  expect (listed is none) == numbers.is_empty()
  if listed is some(list) and list != numbers.join(",") {
    expect List.filled_by(numbers.size, count => "{numbers[..count].join(",")}+").has(list)
  }
}

test "each pane draws the members and the marks that the plain model gives" (
  seed: u64,
  rule: Rule,
) {
  program = Program(random_script(seed, rule), end, (240, 160))
  ending = program.state.ending
  (people, plain) = (ending.people(), Model.of(ending))
  for at, person in people {
    arrivals = ending.arrivals_on(person)
    in_effect = plain.in_effect(arrivals)
    fates = plain.fates(plain.changes.filter(change => in_effect.has(change.id)), rule)
    standing = plain.changes.filter(change => fates.get(change.id)?.is_standing() == true)
    members = people.filter_map(other => {
      Member { person: other, role: try plain.role_of(other, standing) }
    })

    rows = program.pane(at + 1)
    expect rows[0] == roster(members)
    expect rows.size == 2 + arrivals.size
    for row, id in arrivals {
      mark = match (ending.outcomes[id], fates.get(id)) {
        (:sent(message), _) => if message.missed.is_empty() { " " } else { "!" }
        (_, none) => "…"
        (_, some(fate)) => if fate.is_standing() { "✓" } else { "✗" }
      }

      expect rows[2 + row].starts_with(mark)

      :made(change) = ending.outcomes[id] else continue
      crossed =
        plain.changes.filter(other => arrivals.has(other.id) and plain.crossed(change, other))
      check_crossings(rows[2 + row], crossed.map(other => "{other.id}"))
    }
  }
}
