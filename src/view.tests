// A Session runs the view with no terminal.
import random
import system { FakeDisk, FsError }
import ./change { Person }
import ./examples
import ./helpers/groups { roster }
import ./helpers/program { Program, down, end, escape, home, left, right, up }
import ./helpers/random_stories { random_script }
import ./helpers/scripts { group_of_four, script_of }
import ./membership { Member }
import ./script { Entry, Script }
import ./script_file
import ./standoff { Rule }

with Fs, Disk, FileInfo, FileControl = FakeDisk.new()

test "\"removals stand\" is saved with the script, and gives the same panes when that's opened" {
  program = Program.saved(examples.all[0], "{end}ttw")
  expect Fs.files["story.txt"].utf8_lossy().lines().has("rule removals stand")

  var reopened = Program.load("story.txt", end)
  for number in 1..=4 {
    expect program.pane(number)[0] == "Cy*" and program.pane(number).has("✓  7 Ben -Dee ∥5")
    expect reopened.pane(number) == program.pane(number)
  }

  reopened.press("t")
  expect reopened.screen.contains("Standoffs: both go")
}

test "a screen of any size can be drawn" (columns: u8, rows: u8) {
  expect Program.example(4, end, (Int(columns), Int(rows))).frame.rows == rows
}

test "a step that can't be taken gives a notice, until the next key" {
  (typed, notice) = each(
    ("r", "On Ann's phone, nobody else is in the group."),
    ("i2i3i4i", "On Ann's phone, everyone is already in the group."),
    ("m2m3i4m4m", "On Ann's phone, everyone is already a moderator."),
    ("m2m2", "On Ann's phone, Ben is already a moderator."),
    ("m1", "On Ann's phone, Ann is already a moderator."),
    ("i2i3a2m", "On Ben's phone, Ben isn't a moderator."),
    ("i2i2", "On Ann's phone, Ben is already in the group."),
    ("i2a2i", "On Ben's phone, Ben isn't a moderator."),
    ("2s", "On Ben's phone, Ben isn't in the group."),
    ("i22p", "Ben's phone doesn't have #1."),
    ("e1", "That takes two different people."),
  )
  var program = Program(Script {}, typed)
  expect program.notice() == notice
  program.press("1")
  expect not program.screen.contains(notice)
}

test "x says that a comment went with its step, and u brings it back" {
  var program = Program.saved(script_of("{group_of_four}; # Part two; Ann removes Ben"), "    x")
  expect program.notice() == "Also deleted 1 comment line."

  program.press("uw")
  expect Fs.files["story.txt"].ends_with(
    "4. Everyone exchanges\n   # Part two\n5. Ann removes Ben\n"
  )
  program.press("bx")
  expect program.notice().starts_with("Ann: i invite")
}

test "x reports the passes, the comments and the refused steps on one row" {
  steps = "5. Ann removes Ben; # One; # Two; Ann passes #5 to Cy; # Three; Ann invites Ben"
  expect Program.saved(script_of("{group_of_four}; {steps}"), "     x").notice()
    == "Also deleted 1 step that passed it on and 3 comment lines. 1 step now refused."
}

// The number that the notice gives before one of those phrases, or 0 if it has none of them.
fn reported(notice: Str, phrases: [Str]) -> Int? {
  phrase = phrases.first_where(words => notice.contains(words)) else return 0
  (try notice.cut_text(phrase).0.words().last()).replace(",", "").to_int()
}

fn comment_lines(script: Script) -> Size {
  script_file.write(script).lines().count(line => line.trim().starts_with("#"))
}

fn refused_steps(script: Script) -> Size {
  script.played().outcomes.count(outcome => outcome is :refused(_))
}

// The bottom of the screen accounts for all that the key did, beyond the one step it was meant for.
fn check_report(edit program: Program, key: Str) {
  before = program.state.script
  program.press(key)
  (after, notice) = (program.state.script, program.notice())
  refused = refused_steps(after)
  expect not notice.contains("…")
  expect reported(notice, ["comment line"]) == comment_lines(before) - comment_lines(after)
  expect reported(notice, ["step that passed", "steps that passed", "pass and", "passes"])
    == max(before.entries.size - 1 - after.entries.size, 0)
  expect reported(notice, ["refused step", "step now refused", "steps now refused"])
    == if refused > refused_steps(before) { refused } else { 0 }
}

test "no edit loses a comment or another step without saying so" (seed: u64, rule: Rule) {
  var rng = random.new(seed), script = random_script(seed, rule)
  for edit entry in script.entries {
    entry.note = List.filled_by(rng.below(3), at => "z".repeat(at))
  }

  var program = Program(script)
  for key in ["x", "a", "x", "t", "x", "+", "x"] {
    program.state.go_to(rng.below(program.state.script.entries.size + 1))
    check_report(edit program, key)
  }
}

test "what x reports fits, however much there is of each kind" {
  passes = "Ann passes #5 to Cy; ".repeat(each(0, 1, 120))
  comments = "# Why?; ".repeat(each(0, 1, 1200))
  invitations = "Ann invites Ben; ".repeat(each(0, 1, 120))
  var program =
    Program.saved(script_of("{group_of_four}; 5. Ann removes Ben; {passes}{comments}{invitations}"))
  program.state.go_to(5)
  check_report(edit program, "x")
}

const long_path = "{"a".repeat(80)}/x.txt"

test "a long path doesn't hide why a save failed, and a short one is shown whole" {
  expect Program.load(system.any_path(long_path), "1w").notice()
    == "Not saved: \"…{"a".repeat(35)}/x.txt\": no such file or folder"
  expect Program.load("no/x.txt", "1w").notice()
    == "Not saved: \"no/x.txt\": no such file or folder"
}

test "a long path doesn't hide the question whether to replace the file" {
  Fs.files[long_path] = copy "Ann invites Ben".bytes
  expect Program.load(system.any_path(long_path), "o1w").notice()
    == "Another script is in …{"a".repeat(38)}/x.txt. Replace it?"
}

// A test that calls this runs on paths with letters that are plain, wide or have to be escaped.
fn path_with(folders: Size) -> Text {
  "{"{each("a", "日本", "\"", "\t\n")}/".repeat(folders)}x.txt"
}

test "whatever stops a save, the reason and the end of the path are shown" {
  (path, reason) = (path_with(each(1, 18, 19, 500)), each(FsError.all))
  var program = Program.load(system.any_path(path), "0")
  Fs.read.answer_next(:failed(reason))
  program.press("w")
  notice = program.notice()
  expect notice.starts_with("Not saved: \"") and notice.ends_with("x.txt\": {reason}")
}

test "whatever the path, the question and the news of a save are shown to their ends" {
  path = path_with(each(0..40))
  Fs.files[path] = copy "Ann invites Ben".bytes
  for (typed, before, after) in [
    ("o1w", "Another script is in ", ". Replace it?"),
    ("o1wy", "Saved to ", "."),
  ] {
    shown = Program.load(system.any_path(path), typed).notice()
    expect shown.starts_with(before) and shown.ends_with("x.txt{after}")
    if tui.display_width("{before}{path}{after}") < 80 { expect not shown.contains("…") }
  }
}

test "a tab in the path doesn't push the question off the screen" {
  path = "{"a".repeat(26)}\tbbbbbb/x.txt"
  Fs.files[path] = copy "Ann invites Ben".bytes
  expect Program.load(system.any_path(path), "o1w").notice().ends_with("Replace it?")
}

fn Program.caught_up_line(self) -> Text {
  @screen.lines().first_where(line => line.starts_with(" Once all")) else panic("it isn't shown")
}

// Ann invites the others, of whom the first few are moderators, and everyone exchanges. Ben is then
// removed, gets Cy's stray messages, and is invited back.
fn crowd(members: Size, moderators: Size, strays: Size) -> Script {
  invitations = Person.all[1..members].map(whom => {
    "Ann invites {whom.title}{if Int(whom) < moderators { " as moderator" } else { "" }}"
  })

  messages = "Cy says \"hi\"; ".repeat(strays)
  script_of(
    "{invitations.join("; ")}; Everyone exchanges; Ann removes Ben; {messages}{invitations[0]}",
    phones: 9,
  )
}

test "a stray message doesn't push a member off the caught-up line" {
  var program = Program(crowd(9, 9, 1))
  program.state.go_to(9)
  for line in [
    " Once all have caught up: Ann* Cy* Dee* Eve* Fay* Gus* Hal* Ida*",
    " Once all have caught up: Ann* Cy* Dee* Eve* Fay* Gus* Hal* Ida*      ! 1 stray",
    " Once all have caught up: Ann* Ben* Cy* Dee* Eve* Fay* Gus* Hal* Ida*       ! 1",
  ] {
    program.press(" ")
    expect program.caught_up_line() == line
  }
}

test "a caught-up group of any size is shown whole, and words are dropped only to make it fit" {
  (members, strays) = (each(3..=9), each(0, 1, 10))
  moderators = each(1..=members)
  var program = Program(crowd(members, moderators, strays), end)
  names = roster(Person.all[..members].map(person => Member {
    person,
    role: if Int(person) < moderators { :moderator } else { :member },
  }))

  group = " Once all have caught up: {names}"
  line = program.caught_up_line()
  expect line.starts_with(group)

  count = line.trim_prefix(group).trim()
  in_full = "! {strays.with_noun("stray message", "stray messages")}"
  if strays == 0 {
    expect count == ""
  } else if "{group}  {in_full} ".size <= 80 {
    expect count == in_full
  } else {
    expect count == "! {strays} stray" or count == "! {strays}"
  }

  // The comparison has the same group in each of its three columns.
  program.press("c")
  compared = program.screen.replace("│", " ")
  for name in names.words() {
    expect compared.words().filter(word => word == name).size == 3
  }
}

test "no run of keys breaks the screen, or makes a script that can't be read back" (seed: u64) {
  keys = [up, down, left, right, home, end, escape]
    + "   bb112233445immrreeplasxtccu+o?wy\r".char_list().map(char => "{char}")
  var rng = random.new(seed)
  var program = Program.example(1 + rng.below(6))
  for _ in 0..60 { program.press(keys[rng.below(keys.size)]) }
  expect script_file.read(script_file.write(program.state.script)) == program.state.script
}

test "o opens an example or an empty script, and u goes back" {
  expect Program.example(1, "o").screen.contains("3        Changes arrive out of order")
  expect Program.example(1, "{end}o93").screen == Program.example(3).screen
  expect Program.example(1, "o0").screen.contains("Step 0 of 0")
  expect Program.example(1, "{end}o3u").screen == Program.example(1, end).screen
}

test "with unsaved steps, o opens another script only after y" {
  expect Program(Script {}, "i2o").screen
    .contains("Your steps aren't saved. Open another script anyway?")
  expect Program(Script {}, "i2o0").steps() == "Ann invites Ben"
  expect Program(Script {}, "i2oy0").steps() == ""
    and Program(Script {}, "i2oy0u").steps() == "Ann invites Ben"
}

test "every key hint fits in 80 columns" {
  expect Program.example(1).screen.lines().last()
    == " Space next b back ←→ phone ↑↓ pick t rule c compare o open w save ? help q quit"
  expect Program.example(1, size: (100, 24)).screen.contains("t rule  c compare  o open")
  expect Program.example(1, "c").screen.lines().last_items(2) == [
    " ↑↓ pick a row  Enter go to its step  PgUp PgDn scroll the columns",
    " Space next  b back  t rule  c Esc close  w save  ? help  q quit",
  ]
}

test "the help covers the comparison and the third rule, and opens over the comparison too" {
  expect Program.example(1, "?").screen.contains("Compare the rules side by side")
  expect Program.example(1, "c?{end}").screen.contains("Pushed through")
  expect Program.example(1, "c?{end}").screen.contains("no removal is ever canceled")
  expect Program.example(1, "c? t{escape}").screen == Program.example(1, "c").screen
}

test "the help covers promotions" {
  expect Program.example(1, "?").screen.contains("Promote a member")
  expect Program.example(1, "?").screen.contains("+ ^ - *  Invites, promotes, removes")
}

test "the help says how seniority is measured, and what happens if every role is in dispute" {
  program = Program.example(1, "?{end}")
  expect program.screen.contains("built on the fewest changes. A tie goes by name.")
  expect program.screen.contains("When every author's role is in dispute, all the removals stand.")
}

test "the help scrolls to its end, and no key reaches the script while it's open" {
  expect Program.example(1, "?").screen.contains("Pick a phone")
  expect Program.example(1, "?{end}").screen.contains("are canceled.")
  expect Program.example(1, "? l?").screen == Program.example(1).screen
}

test "the user's unsaved steps are left behind only after a warning" (seed: u64) {
  keys = ["a", "a", "x", "u", "o", "o", "0", "1", "w", "y", "y", "q", escape]
  var rng = random.new(seed), program = Program(Script {}), has_agreed = false
  for _ in 0..40 {
    (key, steps) = (keys[rng.below(keys.size)], program.state.script.entries)
    if not program.screen.contains("Open a script (") {
      has_agreed = program.screen.contains("Your steps aren't saved.") and key == "y"
    }

    program.press(key)
    is_edit = ["a", "x", "u"].has(key)
    if program.session.has_quit() or (program.state.script.entries != steps and not is_edit) {
      expect can_be_opened_again(steps) or has_agreed
    }

    if program.session.has_quit() { return }
  }
}

fn can_be_opened_again(steps: [Entry]) -> Bool {
  steps.is_empty()
    or examples.all.any(example => example.entries == steps)
    or (Fs.files.get("story.txt") is some(saved)
      and script_file.read(saved.utf8_lossy()).entries == steps)
}
