import system { FakeDisk }
import ./helpers/program { Program, end, page_down, page_up, up }
import ./helpers/scripts { group_of_four, script_of }

with Fs, Disk, FileInfo, FileControl = FakeDisk.new()

test "the script points at the current step, and the introduction is shown first" {
  expect Program.example(1)
    .explanation()
    .contains("Ann and Ben fall out while they're both offline.")
  program = Program.example(1, "     ")
  expect program.screen.contains("Step 5 of 10") and program.screen.contains("▶  5 Ann removes Ben")
}

test "the script marks refused and stray steps, and a refused one reaches no phone" {
  var program =
    Program(script_of("{group_of_four}; Cy removes Dee; Ann removes Dee; Ben says \"hi\""))
  expect program.screen.contains("│ ⊘5 Cy removes Dee ")

  program.press(end)
  expect program.screen.contains("│ ⊘5 Cy removes Dee ")
  expect program.screen.contains("│▶!7 Ben says \"hi\" ")
  expect program.pane(2).last() == "! 7 Ben \"hi\""

  program.press(each("1", "5"))  // Four of the five panes fit at a time.
  for number in 1..=4 {
    expect not program.pane(number).any(row => row.contains(" 5 "))
  }
}

test "an exchange selects a change that was canceled, and says why" {
  program = Program.example(1, end)
  expect program.screen.contains("#7 on Dee's phone")
  expect program.explanation().starts_with(
    "Ben removes Dee. Canceled: Ann removed Ben in #5, without having seen this. Made unaware of #5,"
  )
}

test "the selection can be compared across phones" {
  expect Program.example(3, "     ")
    .explanation()
    .contains("It waits for #1 and #3, which it builds on.")
  expect Program.example(3, "     2").explanation().contains("Ben removes Ann. It stands.")
  expect Program.example(3, "     1").explanation().contains("It hasn't reached Ann.")
}

test "a stray message says which removal its sender missed" {
  program = Program.example(4, "        ")
  expect program.screen.contains("▶! 8 Cy says")
  expect program.explanation().contains("Cy sent it unaware that Ann removed Dee in #5.")
}

test "a removal that prevails mentions promotions only on a phone that has applied one" {
  ally = "Ann removes Ben; Ben invites Eve as moderator; Ben exchanges with Eve; Eve removes Ann"
  script = script_of("{group_of_four}; {ally}; Everyone exchanges; Ann promotes Cy")
  var program = Program(script, "{end}{up}{up}{up}")
  expect program.screen.contains("#5 on Ann's phone")
  expect program.explanation().contains("someone whose own invitation or promotion was in dispute.")

  program.press("2")
  expect program.screen.contains("#5 on Ben's phone")
  expect program.explanation().contains("someone whose own invitation was in dispute.")
}

test "PgDn and PgUp scroll a long explanation" {
  promotions = "Ann removes Ben; Ann promotes Cy; Ben promotes Cy; Everyone exchanges"
  removals = "Ann removes Cy; Cy removes Dee; Everyone exchanges"
  var program =
    Program(script_of("{group_of_four}; {promotions}; {removals}", :removals_stand), end)
  first = program.screen
  expect program.explanation().starts_with("Cy removes Dee.")
  expect not program.explanation().contains("Eve gets #9 and #10.")

  program.press(page_down)
  expect program.explanation().contains("Eve gets #9 and #10.")
  program.press(page_up)
  expect program.screen == first
}
