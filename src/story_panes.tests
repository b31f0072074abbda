import system { FakeDisk }
import ./helpers/program { Program, end }

with Fs, Disk, FileInfo, FileControl = FakeDisk.new()

test "the script points at the current step, and the introduction is shown first" {
  expect Program.example(1)
    .explanation()
    .contains("Ann and Ben fall out while they're both offline.")
  program = Program.example(1, "     ")
  expect program.screen.contains("Step 5 of 10") and program.screen.contains("▶  5 Ann removes Ben")
}

test "an exchange selects a change that was canceled, and says why" {
  program = Program.example(1, end)
  expect program.screen.contains("#7 on Dee's phone")
  expect program.explanation().starts_with(
    "Ben removes Dee. Canceled: Ann removed Ben in #5, without having seen this. Made unaware of #5,"
  )
}

test "the selection can be compared across phones" {
  expect Program.example(3, "     ")
    .explanation()
    .contains("It waits for #1 and #3, which it builds on.")
  expect Program.example(3, "     2").explanation().contains("Ben removes Ann. It stands.")
  expect Program.example(3, "     1").explanation().contains("It hasn't reached Ann.")
}

test "a stray message says which removal its sender missed" {
  program = Program.example(4, "        ")
  expect program.screen.contains("▶! 8 Cy says")
  expect program.explanation().contains("Cy sent it unaware that Ann removed Dee in #5.")
}
