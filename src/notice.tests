// What an edit reports. storage.tests has the notices about saving.
import random
import system { FakeDisk }
import ./helpers/program { Program }
import ./helpers/random_stories { random_script }
import ./helpers/scripts { group_of_four, script_of }
import ./script { Script }
import ./script_file
import ./standoff { Rule }

with Fs, Disk, FileInfo, FileControl = FakeDisk.new()

test "a step that can't be taken gives a notice, until the next key" {
  (typed, notice) = each(
    ("r", "On Ann's phone, nobody else is in the group."),
    ("i2i3i4i", "On Ann's phone, everyone is already in the group."),
    ("m2m3i4m4m", "On Ann's phone, everyone is already a moderator."),
    ("m2m2", "On Ann's phone, Ben is already a moderator."),
    ("m1", "On Ann's phone, Ann is already a moderator."),
    ("i2i3a2m", "On Ben's phone, Ben isn't a moderator."),
    ("i2i2", "On Ann's phone, Ben is already in the group."),
    ("i2a2i", "On Ben's phone, Ben isn't a moderator."),
    ("2s", "On Ben's phone, Ben isn't in the group."),
    ("i22p", "Ben's phone doesn't have #1."),
    ("e1", "That takes two different people."),
  )
  var program = Program(Script {}, typed)
  expect program.notice() == notice
  program.press("1")
  expect not program.screen.contains(notice)
}

test "x at the start and + with nine phones say why they do nothing" {
  var program = Program(script_of(group_of_four), "x")
  expect program.notice() == "The start of the group can't be deleted."
  for _ in 0..4 {
    program.press("+")
    expect program.notice().starts_with("Ann: i invite")
  }

  program.press("+")
  expect program.notice() == "Each of the 9 digit keys already has a phone."
}

test "deleting a step says what else went" {
  program = Program.example(3, "    x")
  expect program.screen.contains("Step 3 of 6")
  expect program.notice() == "Also deleted 1 step that passed it on and 1 comment line."
}

test "x says that a comment went with its step, and u brings it back" {
  var program = Program.saved(script_of("{group_of_four}; # Part two; Ann removes Ben"), "    x")
  expect program.notice() == "Also deleted 1 comment line."

  program.press("uw")
  expect Fs.files["story.txt"].ends_with(
    "4. Everyone exchanges\n   # Part two\n5. Ann removes Ben\n"
  )
  program.press("bx")
  expect program.notice().starts_with("Ann: i invite")
}

test "x reports the passes, the comments and the refused steps on one row" {
  steps = "5. Ann removes Ben; # One; # Two; Ann passes #5 to Cy; # Three; Ann invites Ben"
  expect Program.saved(script_of("{group_of_four}; {steps}"), "     x").notice()
    == "Also deleted 1 step that passed it on and 3 comment lines. 1 step now refused."
}

test "x says \"passes\" where the full words wouldn't fit" {
  removal = "5. Ann removes Ben; # One; # Two; Ann passes #5 to Cy; Ann passes #5 to Dee"
  script = script_of("{group_of_four}; {removal}; Ann invites Ben; Ann promotes Ben")
  expect Program(script, "     x").notice()
    == "Also deleted 2 passes and 2 comment lines. 2 steps now refused."
}

// The number that the notice gives before one of those phrases, or 0 if it has none of them.
fn reported(notice: Str, phrases: [Str]) -> Int? {
  phrase = phrases.first_where(words => notice.contains(words)) else return 0
  (try notice.cut_text(phrase).0.words().last()).replace(",", "").to_int()
}

fn comment_lines(script: Script) -> Size {
  script_file.write(script).lines().count(line => line.trim().starts_with("#"))
}

fn refused_steps(script: Script) -> Size {
  script.played().outcomes.count(outcome => outcome is :refused(_))
}

// The bottom of the screen accounts for all that the key did, beyond the one step it was meant for.
fn check_report(edit program: Program, key: Str) {
  before = program.state.script
  program.press(key)
  (after, notice) = (program.state.script, program.notice())
  refused = refused_steps(after)
  expect not notice.contains("…")
  expect reported(notice, ["comment line"]) == comment_lines(before) - comment_lines(after)
  expect reported(notice, ["step that passed", "steps that passed", "pass and", "passes"])
    == max(before.entries.size - 1 - after.entries.size, 0)
  expect reported(notice, ["refused step", "step now refused", "steps now refused"])
    == if refused > refused_steps(before) { refused } else { 0 }
}

test "no edit loses a comment or another step without saying so" (seed: u64, rule: Rule) {
  var rng = random.new(seed), script = random_script(seed, rule)
  for edit entry in script.entries {
    entry.note = List.filled_by(rng.below(3), at => "z".repeat(at))
  }

  var program = Program(script)
  for key in ["x", "a", "x", "t", "x", "+", "x"] {
    program.state.go_to(rng.below(program.state.script.entries.size + 1))
    check_report(edit program, key)
  }
}

test "what x reports fits, however much there is of each kind" {
  passes = "Ann passes #5 to Cy; ".repeat(each(0, 1, 120))
  comments = "# Why?; ".repeat(each(0, 1, 1200))
  invitations = "Ann invites Ben; ".repeat(each(0, 1, 120))
  var program =
    Program.saved(script_of("{group_of_four}; 5. Ann removes Ben; {passes}{comments}{invitations}"))
  program.state.go_to(5)
  check_report(edit program, "x")
}
