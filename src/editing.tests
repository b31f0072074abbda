// The keys that edit a script. app.tests has the same edits without a screen, and notice.tests has
// what they report.
import system { FakeDisk }
import ./helpers/program { Program, backspace, delete, end, enter, escape }
import ./helpers/scripts { group_of_four, script_of }
import ./script { Script }
import ./standoff { Rule }

with Fs, Disk, FileInfo, FileControl = FakeDisk.new()

test "every kind of step can be scripted with single keys" {
  var program = Program(Script {})
  for typed in ["m2i3a", "2r3p1e3", "1sq is for quit{enter}", "s{enter}", "l"] {
    program.press(typed)
  }

  expect program.steps().split_text("; ").list() == [
    "Ann invites Ben as moderator",
    "Ann invites Cy",
    "Everyone exchanges",
    "Ben removes Cy",
    "Ben passes #4 to Ann",
    "Ben exchanges with Cy",
    "Ann says \"q is for quit\"",
    "Ann says \"Hello, everyone\"",
    "Ann leaves",
  ]
}

test "a question offers only the people who make sense, and Esc cancels it" {
  expect Program(Script {}, "i2i").screen.contains("Ann invites whom?\n 3 Cy  4 Dee  Esc cancel")
  expect Program(Script {}, "i9x{escape}3").steps() == ""
  expect Program(Script {}, "sdraft{escape}l").steps() == "Ann leaves"
}

test "r offers the other members, and e and p offer every other phone" {
  var program = Program(script_of(group_of_four), "{end}1")
  for (key, question, choices) in [
    ("r", "Ann removes whom?", "2 Ben  3 Cy  4 Dee"),
    ("e", "Ann exchanges histories with whom?", "2 Ben  3 Cy  4 Dee  5 Eve"),
    ("p", "Ann passes only #3 to whom?", "2 Ben  3 Cy  4 Dee  5 Eve"),
  ] {
    program.press(key)
    expect program.screen.lines().last_items(2) == [" {question}", " {choices}  Esc cancel"]
    program.press(escape)
  }
}

test "m promotes a member, which is shown and saved, and still invites anyone else" {
  size = (each(100, 160), 30)
  var program = Program.saved(script_of(group_of_four, each(Rule.all)), "{end}1m", size)
  expect program.screen.contains(
    "Ann promotes whom, or invites whom as moderator?\n 3 Cy  4 Dee  5 Eve  Esc cancel"
  )

  program.press("3")
  expect program.screen.contains("▶ 5 Ann promotes Cy")
    and program.explanation().trim() == "Ann promotes Cy. It stands."
  expect program.pane(1)[0] == "Ann* Ben* Cy* Dee" and program.pane(1).last() == "✓ 5 Ann ^Cy"
  for number in 2..=5 { expect program.pane(number)[0] == "Ann* Ben* Cy Dee" }

  before_saving = program.screen
  program.press("w")
  expect Fs.files["story.txt"].utf8_lossy().lines().has("5. Ann promotes Cy")
  var reopened = Program.load("story.txt", end, size)
  expect reopened.screen == before_saving
  reopened.press("1m5")
  expect reopened.screen.contains("▶ 6 Ann invites Eve as moderator")
}

test "m goes by what the picked phone knows at the step being shown" {
  expect Program(Script {}, "m2a1i32m3")
    .steps()
    .ends_with("Ann invites Cy; Ben invites Cy as moderator")
  expect Program(Script {}, "m2i3a1r32m3").steps().ends_with("Ann removes Cy; Ben promotes Cy")
  expect Program(Script {}, "i2r2bm2").steps()
    == "Ann invites Ben; Ann promotes Ben; Ann removes Ben"
}

test "a pasted message stays on one line" {
  expect Program(Script {}, "s\x1b[200~one\r\ntwo\x1b[201~{enter}").steps()
    == "Ann says \"one two\""
}

test "adding an exchange that brings nothing new leaves the same phone picked" {
  expect Program(Script {}, "i2a2al").steps().ends_with("Ben leaves")
}

test "x deletes the current step, and u brings it back" {
  expect Program(Script {}, "i2i3bx").steps() == "Ann invites Cy"
  expect Program(Script {}, "i2i3bxu").steps() == "Ann invites Ben; Ann invites Cy"
}

test "Enter, Backspace and Delete do as Space, b and x" {
  var program = Program(script_of(group_of_four), "{enter}{enter}{enter}{backspace}")
  expect program.screen.contains("Step 2 of 4")

  program.press(delete)
  expect program.screen.contains("Step 1 of 3")
  expect program.steps() == "Ann invites Ben as moderator; Ann invites Dee; Everyone exchanges"
}

test "t switches the rule" {
  program = Program.example(1, "{end}t")
  expect program.screen.contains("Standoffs: senior stays") and program.pane(2)[0] == "Ann* Cy* Dee"
  expect Program.example(1, "{end}tt").screen.contains("Standoffs: removals stand")
  expect Program.example(1, "{end}ttt").screen == Program.example(1, end).screen
}
