// A Session runs the view with no terminal.
import random
import system { FakeDisk, FsError }
import extra/tui { Frame }
import ./examples
import ./helpers/groups { roster }
import ./helpers/program { down, end, escape, home, left, right, up }
import ./helpers/random_stories { random_script }
import ./helpers/scripts { group_of_four, script_of }
import ./membership { Member }
import ./model { Model }
import ./script { Entry, Script }
import ./script_file
import ./standoff { Rule }
import ./storage
import ./change { Person }

with Fs, Disk, FileInfo, FileControl = FakeDisk.new()

fn render(edit session: ui.Session, edit state: App, file: Path = "story.txt") -> Frame {
  session.render((edit provider) => with ui.View = edit provider { show(edit state, file) })
}

fn frame_after(example: Int, typed: Str, size: (Int, Int) = (80, 24)) -> Frame {
  var state = App.new(examples.all[example - 1]), session = ui.Session.new(size)
  session.send_keys(typed, uses_alt: false)
  render(edit session, edit state)
}

fn screen_after(example: Int, typed: Str) -> Text { frame_after(example, typed).text() }

// The rows of one phone's pane, counted from 1, without its borders or its blank rows.
fn pane(screen: Str, number: Int) -> List<Text> {
  var rows = List<Text>()
  for line in screen.lines()[2..] {
    if not line.starts_with("│") { break }
    row = line.split_text("│").list()[2 * number - 1].trim_end()
    if not row.is_empty() { rows.push(row) }
  }

  rows
}

test "before they exchange histories, each moderator's phone shows its owner as the winner" {
  screen = screen_after(1, "      ")
  expect pane(screen, 1)[..2] == ["Ann* Cy* Dee", "1 unseen"]
  expect pane(screen, 2)[..2] == ["Ben* Cy* Dee", "1 unseen"]
  expect screen.contains("Once all have caught up: Cy* Dee")
}

test "a pane lists changes as they arrived, with those that crossed and those that were canceled" {
  screen = screen_after(1, end)
  expect pane(screen, 3).last_items(3)
    == ["✓  6 Ben -Ann ∥5", "✗  7 Ben -Dee ∥5", "✓  5 Ann -Ben ∥6,7"]
  expect pane(screen, 4).last_items(3)
    == ["✓  5 Ann -Ben ∥6,7", "✓  6 Ben -Ann ∥5", "✗  7 Ben -Dee ∥5"]
  expect pane(screen, each(1..=4))[..2] == ["Cy* Dee", "has every change"]
  expect screen.contains("1 Ann (not in)") and not screen.contains("3 Cy (not in)")
}

test "t switches the rule" {
  screen = screen_after(1, "{end}t")
  expect screen.contains("Standoffs: senior stays") and pane(screen, 2)[0] == "Ann* Cy* Dee"
  expect screen_after(1, "{end}tt").contains("Standoffs: removals stand")
  expect screen_after(1, "{end}ttt") == screen_after(1, end)
}

test "\"removals stand\" is saved with the script, and gives the same panes when that's opened" {
  Fs.files["story.txt"] = copy script_file.write(examples.all[0]).bytes
  var state = storage.load("story.txt"), session = ui.Session.new((80, 24))
  screen = type_keys(edit session, edit state, "{end}ttw")
  expect Fs.files["story.txt"].utf8_lossy().lines().has("rule removals stand")

  state = storage.load("story.txt")
  reopened = type_keys(edit session, edit state, end)
  for number in 1..=4 {
    expect pane(screen, number)[0] == "Cy*" and pane(screen, number).has("✓  7 Ben -Dee ∥5")
    expect pane(reopened, number) == pane(screen, number)
  }

  expect type_keys(edit session, edit state, "t").contains("Standoffs: both go")
}

test "changes that arrive early are shown waiting" {
  expect pane(screen_after(3, "      "), 3) == [
    "Ann*",
    "1 unseen 2 waiting",
    "✓ 0 Ann starts group",
    "… 4 Ben removes Ann",
    "… 3 Ben invites Cy",
  ]
  expect pane(screen_after(3, "       "), 3)[..2] == ["Ben* Cy", "has every change"]
}

test "a stray message is marked and colored, and the other is sealed on the removed phone" {
  frame = frame_after(4, "{end}{up}")  // This moves the selection, which has its own style.
  expect pane(frame.text(), 4).last_items(3)
    == ["!  8 Cy \"Let's me…", "✓  5 Ann -Dee", "   7 Ben (sealed)"]
  expect frame.text().contains("! 1 stray message")
  expect frame.runs()
    .any(row => row.any(part => part.text.starts_with("!  8") and part.style == look.alarm))
}

test "stepping back shows exactly what was shown before" {
  (example, steps) = (each(1..=6), " ".repeat(each(0..8)))
  expect screen_after(example, "{steps} b") == screen_after(example, steps)
}

test "stepping stops at both ends" {
  expect screen_after(1, "b") == screen_after(1, "")
    and screen_after(1, "{end}{home}") == screen_after(1, "")
  expect screen_after(1, "{end} ") == screen_after(1, end)
}

test "the arrows and digits pick a phone, and a change on it" {
  expect ui.highlighted_text(frame_after(1, "{end}1{up}{up}{down}")).contains("6 Ben -Ann")
  expect screen_after(1, "3{left}").contains("▶ 2 Ben")
  expect screen_after(1, "4{right}90").contains("▶ 4 Dee")
}

test "a narrow screen shows the page of phones that has the picked one" {
  screen = frame_after(1, "4", (60, 24)).text()
  expect screen.contains("phones 2-4 of 4") and not screen.contains("╭ 1 Ann")
}

test "a screen of any size can be drawn" (columns: u8, rows: u8) {
  expect frame_after(4, end, (Int(columns), Int(rows))).rows == rows
}

// The explanation pane's words, without its line breaks or its scrollbar.
fn explained(screen: Str) -> Text {
  lines = screen.lines()
  top = lines.find_where(line => line.contains("'s phone ─")) else panic("there's no explanation")
  rows = lines[top + 1..].filter(line => line.starts_with("│"))
  rows.map(line => line.split_text("│").list()[3].trim_suffix("┃").trim()).join(" ")
}

test "the script points at the current step, and the introduction is shown first" {
  expect explained(screen_after(1, "")).contains("Ann and Ben fall out while they're both offline.")
  screen = screen_after(1, "     ")
  expect screen.contains("Step 5 of 10") and screen.contains("▶  5 Ann removes Ben")
}

test "an exchange selects a change that was canceled, and says why" {
  screen = screen_after(1, end)
  expect screen.contains("#7 on Dee's phone")
  expect explained(screen).starts_with(
    "Ben removes Dee. Canceled: Ann removed Ben in #5, without having seen this. Made unaware of #5,"
  )
}

test "the selection can be compared across phones" {
  expect explained(screen_after(3, "     ")).contains("It waits for #1 and #3, which it builds on.")
  expect explained(screen_after(3, "     2")).contains("Ben removes Ann. It stands.")
  expect explained(screen_after(3, "     1")).contains("It hasn't reached Ann.")
}

test "a stray message says which removal its sender missed" {
  screen = screen_after(4, "        ")
  expect screen.contains("▶! 8 Cy says")
  expect explained(screen).contains("Cy sent it unaware that Ann removed Dee in #5.")
}

// Types into an empty script, and returns its steps as they'd be saved, and the screen.
fn scripted(groups: [Str]) -> (Text, Text) {
  var state = App.new(Script {}), session = ui.Session.new((80, 24)), screen = ""
  for typed in groups {
    session.send_keys(typed, uses_alt: false)
    screen = render(edit session, edit state).text()
  }

  (state.script.entries.map(entry => script_file.sentence(entry.step)).join("; "), screen)
}

test "every kind of step can be scripted with single keys" {
  (steps, _) = scripted(["m2i3a", "2r3p1e3", "1sq is for quit\r", "s\r", "l"])
  expect steps.split_text("; ").list() == [
    "Ann invites Ben as moderator",
    "Ann invites Cy",
    "Everyone exchanges",
    "Ben removes Cy",
    "Ben passes #4 to Ann",
    "Ben exchanges with Cy",
    "Ann says \"q is for quit\"",
    "Ann says \"Hello, everyone\"",
    "Ann leaves",
  ]
}

test "m promotes a member, which is shown and saved, and still invites anyone else" {
  var state = loaded(script_of(group_of_four, each(Rule.all)))
  var session = ui.Session.new((each(100, 160), 30))
  expect type_keys(edit session, edit state, "{end}1m")
    .contains("Ann promotes whom, or invites whom as moderator?\n 3 Cy  4 Dee  5 Eve  Esc cancel")

  screen = type_keys(edit session, edit state, "3")
  expect screen.contains("▶ 5 Ann promotes Cy")
    and explained(screen).trim() == "Ann promotes Cy. It stands."
  expect pane(screen, 1)[0] == "Ann* Ben* Cy* Dee" and pane(screen, 1).last() == "✓ 5 Ann ^Cy"
  for number in 2..=5 { expect pane(screen, number)[0] == "Ann* Ben* Cy Dee" }

  _ = type_keys(edit session, edit state, "w")
  expect Fs.files["story.txt"].utf8_lossy().lines().has("5. Ann promotes Cy")
  state = storage.load("story.txt")
  expect type_keys(edit session, edit state, end) == screen
  expect type_keys(edit session, edit state, "1m5").contains("▶ 6 Ann invites Eve as moderator")
}

test "m goes by what the picked phone knows at the step being shown" {
  expect scripted(["m2a1i3", "2m3"]).0.ends_with("Ann invites Cy; Ben invites Cy as moderator")
  expect scripted(["m2i3a1r3", "2m3"]).0.ends_with("Ann removes Cy; Ben promotes Cy")
  expect scripted(["i2r2b", "m2"]).0 == "Ann invites Ben; Ann promotes Ben; Ann removes Ben"
}

test "a question offers only the people who make sense, and Esc cancels it" {
  expect scripted(["i2i"]).1.contains("Ann invites whom?\n 3 Cy  4 Dee  Esc cancel")
  expect scripted(["i", "9x", escape, "3"]).0 == ""
  expect scripted(["sdraft", escape, "l"]).0 == "Ann leaves"
}

test "a step that can't be taken gives a notice, until the next key" {
  (typed, notice) = each(
    ("r", "On Ann's phone, nobody else is in the group."),
    ("i2i3i4i", "On Ann's phone, everyone is already in the group."),
    ("m2m3i4m4m", "On Ann's phone, everyone is already a moderator."),
    ("m2m2", "On Ann's phone, Ben is already a moderator."),
    ("m1", "On Ann's phone, Ann is already a moderator."),
    ("i2i3a2m", "On Ben's phone, Ben isn't a moderator."),
    ("i2i2", "On Ann's phone, Ben is already in the group."),
    ("i2a2i", "On Ben's phone, Ben isn't a moderator."),
    ("2s", "On Ben's phone, Ben isn't in the group."),
    ("i22p", "Ben's phone doesn't have #1."),
    ("e1", "That takes two different people."),
  )
  expect scripted([typed]).1.contains(notice) and not scripted([typed, "1"]).1.contains(notice)
}

test "a pasted message stays on one line" {
  expect scripted(["s", "\x1b[200~one\r\ntwo\x1b[201~", "\r"]).0 == "Ann says \"one two\""
}

test "x deletes the current step, and u brings it back" {
  expect scripted(["i2i3bx"]).0 == "Ann invites Cy"
  expect scripted(["i2i3bxu"]).0 == "Ann invites Ben; Ann invites Cy"
}

fn loaded(script: Script) -> App {
  Fs.files["story.txt"] = script_file.write(script).into_bytes()
  storage.load("story.txt")
}

// The first of the two rows at the bottom, which has any notice or question.
fn remark(screen: Str) -> Text { screen.lines().last_items(2)[0].trim() }

test "x says that a comment went with its step, and u brings it back" {
  var state = loaded(script_of("{group_of_four}; # Part two; Ann removes Ben"))
  var session = ui.Session.new((80, 24))
  expect remark(type_keys(edit session, edit state, "    x")) == "Also deleted 1 comment line."

  _ = type_keys(edit session, edit state, "uw")
  expect Fs.files["story.txt"].ends_with(
    "4. Everyone exchanges\n   # Part two\n5. Ann removes Ben\n"
  )
  expect remark(type_keys(edit session, edit state, "bx")).starts_with("Ann: i invite")
}

test "x reports the passes, the comments and the refused steps on one row" {
  var state = loaded(
    script_of(
      "{group_of_four}; 5. Ann removes Ben; # One; # Two; Ann passes #5 to Cy; # Three; Ann invites Ben"
    )
  )
  var session = ui.Session.new((80, 24))
  expect remark(type_keys(edit session, edit state, "     x"))
    == "Also deleted 1 step that passed it on and 3 comment lines. 1 step now refused."
}

// The number that the notice gives before one of those phrases, or 0 if it has none of them.
fn reported(notice: Str, phrases: [Str]) -> Int? {
  phrase = phrases.first_where(words => notice.contains(words)) else return 0
  (try notice.cut_text(phrase).0.words().last()).replace(",", "").to_int()
}

fn comment_lines(script: Script) -> Size {
  script_file.write(script).lines().count(line => line.trim().starts_with("#"))
}

fn refused_steps(script: Script) -> Size {
  script.played().outcomes.count(outcome => outcome is :refused(_))
}

// The bottom of the screen accounts for all that the key did, beyond the one step it was meant for.
fn check_report(edit state: App, key: Str) {
  var session = ui.Session.new((80, 24))
  before = state.script
  notice = remark(type_keys(edit session, edit state, key))
  refused = refused_steps(state.script)
  expect not notice.contains("…")
  expect reported(notice, ["comment line"]) == comment_lines(before) - comment_lines(state.script)
  expect reported(notice, ["step that passed", "steps that passed", "pass and", "passes"])
    == max(before.entries.size - 1 - state.script.entries.size, 0)
  expect reported(notice, ["refused step", "step now refused", "steps now refused"])
    == if refused > refused_steps(before) { refused } else { 0 }
}

test "no edit loses a comment or another step without saying so" (seed: u64, rule: Rule) {
  var rng = random.new(seed), script = random_script(seed, rule)
  for edit entry in script.entries {
    entry.note = List.filled_by(rng.below(3), at => "z".repeat(at))
  }

  var state = App.new(script)
  for key in ["x", "a", "x", "t", "x", "+", "x"] {
    state.go_to(rng.below(state.script.entries.size + 1))
    check_report(edit state, key)
  }
}

test "what x reports fits, however much there is of each kind" {
  passes = "Ann passes #5 to Cy; ".repeat(each(0, 1, 120))
  comments = "# Why?; ".repeat(each(0, 1, 1200))
  invitations = "Ann invites Ben; ".repeat(each(0, 1, 120))
  var state =
    loaded(script_of("{group_of_four}; 5. Ann removes Ben; {passes}{comments}{invitations}"))
  state.go_to(5)
  check_report(edit state, "x")
}

const long_path = "{"a".repeat(80)}/x.txt"

// Starts on that file, and types the keys.
fn remark_after(file: Path, typed: Str) -> Text {
  var state = storage.load(file), session = ui.Session.new((80, 24))
  session.send_keys(typed, uses_alt: false)
  remark(render(edit session, edit state, file).text())
}

test "a long path doesn't hide why a save failed, and a short one is shown whole" {
  expect remark_after(system.any_path(long_path), "1w")
    == "Not saved: \"…{"a".repeat(35)}/x.txt\": no such file or folder"
  expect remark_after("no/x.txt", "1w") == "Not saved: \"no/x.txt\": no such file or folder"
}

test "a long path doesn't hide the question whether to replace the file" {
  Fs.files[long_path] = copy "Ann invites Ben".bytes
  expect remark_after(system.any_path(long_path), "o1w")
    == "Another script is in …{"a".repeat(38)}/x.txt. Replace it?"
}

// A test that calls this runs on paths with letters that are plain, wide or have to be escaped.
fn path_with(folders: Size) -> Text {
  "{"{each("a", "日本", "\"", "\t\n")}/".repeat(folders)}x.txt"
}

test "whatever stops a save, the reason and the end of the path are shown" {
  (path, reason) = (path_with(each(1, 18, 19, 500)), each(FsError.all))
  var state = App.new(Script {}), session = ui.Session.new((80, 24))
  Fs.read.answer_next(:failed(reason))
  session.send_keys("w", uses_alt: false)
  notice = remark(render(edit session, edit state, system.any_path(path)).text())
  expect notice.starts_with("Not saved: \"") and notice.ends_with("x.txt\": {reason}")
}

test "whatever the path, the question and the news of a save are shown to their ends" {
  path = path_with(each(0..40))
  Fs.files[path] = copy "Ann invites Ben".bytes
  for (typed, before, after) in [
    ("o1w", "Another script is in ", ". Replace it?"),
    ("o1wy", "Saved to ", "."),
  ] {
    shown = remark_after(system.any_path(path), typed)
    expect shown.starts_with(before) and shown.ends_with("x.txt{after}")
    if tui.display_width("{before}{path}{after}") < 80 { expect not shown.contains("…") }
  }
}

test "a tab in the path doesn't push the question off the screen" {
  path = "{"a".repeat(26)}\tbbbbbb/x.txt"
  Fs.files[path] = copy "Ann invites Ben".bytes
  expect remark_after(system.any_path(path), "o1w").ends_with("Replace it?")
}

fn caught_up_line(screen: Str) -> Text {
  screen.lines().first_where(line => line.starts_with(" Once all")) else panic("it isn't shown")
}

// Ann invites the others, of whom the first few are moderators, and everyone exchanges. Ben is then
// removed, gets Cy's stray messages, and is invited back.
fn crowd(members: Size, moderators: Size, strays: Size) -> App {
  invitations = Person.all[1..members].map(whom => {
    "Ann invites {whom.title}{if Int(whom) < moderators { " as moderator" } else { "" }}"
  })

  messages = "Cy says \"hi\"; ".repeat(strays)
  loaded(
    script_of(
      "{invitations.join("; ")}; Everyone exchanges; Ann removes Ben; {messages}{invitations[0]}",
      phones: 9,
    )
  )
}

test "a stray message doesn't push a member off the caught-up line" {
  var state = crowd(9, 9, 1), session = ui.Session.new((80, 24))
  state.go_to(9)
  for line in [
    " Once all have caught up: Ann* Cy* Dee* Eve* Fay* Gus* Hal* Ida*",
    " Once all have caught up: Ann* Cy* Dee* Eve* Fay* Gus* Hal* Ida*      ! 1 stray",
    " Once all have caught up: Ann* Ben* Cy* Dee* Eve* Fay* Gus* Hal* Ida*       ! 1",
  ] {
    expect caught_up_line(type_keys(edit session, edit state, " ")) == line
  }
}

test "a caught-up group of any size is shown whole, and words are dropped only to make it fit" {
  (members, strays) = (each(3..=9), each(0, 1, 10))
  moderators = each(1..=members)
  var state = crowd(members, moderators, strays), session = ui.Session.new((80, 24))
  names = roster(Person.all[..members].map(person => Member {
    person,
    role: if Int(person) < moderators { :moderator } else { :member },
  }))

  group = " Once all have caught up: {names}"
  line = caught_up_line(type_keys(edit session, edit state, end))
  expect line.starts_with(group)

  count = line.trim_prefix(group).trim()
  in_full = "! {strays.with_noun("stray message", "stray messages")}"
  if strays == 0 {
    expect count == ""
  } else if "{group}  {in_full} ".size <= 80 {
    expect count == in_full
  } else {
    expect count == "! {strays} stray" or count == "! {strays}"
  }

  // The comparison has the same group in each of its three columns.
  compared = type_keys(edit session, edit state, "c").replace("│", " ")
  for name in names.words() {
    expect compared.words().filter(word => word == name).size == 3
  }
}

test "no run of keys breaks the screen, or makes a script that can't be read back" (seed: u64) {
  keys = [up, down, left, right, home, end, escape]
    + "   bb112233445immrreeplasxtccu+o?wy\r".char_list().map(char => "{char}")
  var rng = random.new(seed)
  var state = App.new(examples.all[rng.below(6)])
  var session = ui.Session.new((80, 24))
  for _ in 0..60 {
    session.send_keys(keys[rng.below(keys.size)], uses_alt: false)
    _ = render(edit session, edit state)
  }

  expect script_file.read(script_file.write(state.script)) == state.script
}

test "o opens an example or an empty script, and u goes back" {
  expect screen_after(1, "o").contains("3        Changes arrive out of order")
  expect screen_after(1, "{end}o93") == screen_after(3, "")
  expect screen_after(1, "o0").contains("Step 0 of 0")
  expect screen_after(1, "{end}o3u") == screen_after(1, end)
}

test "with unsaved steps, o opens another script only after y" {
  expect scripted(["i2o"]).1.contains("Your steps aren't saved. Open another script anyway?")
  expect scripted(["i2o0"]).0 == "Ann invites Ben"
  expect scripted(["i2oy0"]).0 == "" and scripted(["i2oy0u"]).0 == "Ann invites Ben"
}

test "every key hint fits in 80 columns" {
  expect screen_after(1, "").lines().last()
    == " Space next b back ←→ phone ↑↓ pick t rule c compare o open w save ? help q quit"
  expect frame_after(1, "", (100, 24)).text().contains("t rule  c compare  o open")
  expect screen_after(1, "c").lines().last_items(2) == [
    " ↑↓ pick a row  Enter go to its step  PgUp PgDn scroll the columns",
    " Space next  b back  t rule  c Esc close  w save  ? help  q quit",
  ]
}

test "the help covers the comparison and the third rule, and opens over the comparison too" {
  expect screen_after(1, "?").contains("Compare the rules side by side")
  expect screen_after(1, "c?{end}").contains("Pushed through")
  expect screen_after(1, "c?{end}").contains("no removal is ever canceled")
  expect screen_after(1, "c? t{escape}") == screen_after(1, "c")
}

test "the help covers promotions" {
  expect screen_after(1, "?").contains("Promote a member")
  expect screen_after(1, "?").contains("+ ^ - *  Invites, promotes, removes")
}

test "the help says how seniority is measured, and what happens if every role is in dispute" {
  screen = screen_after(1, "?{end}")
  expect screen.contains("built on the fewest changes. A tie goes by name.")
  expect screen.contains("When every author's role is in dispute, all the removals stand.")
}

test "the help scrolls to its end, and no key reaches the script while it's open" {
  expect screen_after(1, "?").contains("Pick a phone")
  expect screen_after(1, "?{end}").contains("are canceled.")
  expect screen_after(1, "? l?") == screen_after(1, "")
}

fn type_keys(edit session: ui.Session, edit state: App, typed: Str) -> Text {
  session.send_keys(typed, uses_alt: false)
  render(edit session, edit state).text()
}

test "each pane draws the members and the marks that the plain model gives" (
  seed: u64,
  rule: Rule,
) {
  var state = App.new(random_script(seed, rule)), session = ui.Session.new((240, 160))
  screen = type_keys(edit session, edit state, end)
  (people, plain) = (state.ending.people(), Model.of(state.ending))
  for at, person in people {
    arrivals = state.ending.arrivals_on(person)
    in_effect = plain.in_effect(arrivals)
    fates = plain.fates(plain.changes.filter(change => in_effect.has(change.id)), rule)
    standing = plain.changes.filter(change => fates.get(change.id)?.is_standing() == true)
    members = people.filter_map(other => {
      Member { person: other, role: try plain.role_of(other, standing) }
    })

    rows = pane(screen, at + 1)
    expect rows[0] == roster(members)
    expect rows.size == 2 + arrivals.size
    for row, id in arrivals {
      mark = match (state.ending.outcomes[id], fates.get(id)) {
        (:sent(message), _) => if message.missed.is_empty() { " " } else { "!" }
        (_, none) => "…"
        (_, some(fate)) => if fate.is_standing() { "✓" } else { "✗" }
      }

      expect rows[2 + row].starts_with(mark)

      :made(change) = state.ending.outcomes[id] else continue
      crossed =
        plain.changes.filter(other => arrivals.has(other.id) and plain.crossed(change, other))
      check_crossings(rows[2 + row], crossed.map(other => "{other.id}"))
    }
  }
}

// The row lists all of those numbers, or else the first few and a plus.
fn check_crossings(row: Str, numbers: [Text]) {
  (_, listed) = row.cut_text(" ∥")
  expect (listed is none) == numbers.is_empty()
  if listed is some(list) and list != numbers.join(",") {
    expect List.filled_by(numbers.size, count => "{numbers[..count].join(",")}+").has(list)
  }
}

fn check_stepping_back(script: Script) {
  var state = App.new(script), session = ui.Session.new((80, 24))
  var screens: List<Text> = [type_keys(edit session, edit state, "")]
  for _ in script.entries { screens.push(type_keys(edit session, edit state, " ")) }
  for step in reverse 0..script.entries.size {
    expect type_keys(edit session, edit state, "b") == screens[step]
  }
}

test "stepping back to a step that did nothing shows what it showed before" {
  idle = each("Cy leaves", "Ann exchanges with Cy", "Ann passes #1 to Cy", "Everyone exchanges")
  check_stepping_back(
    script_of("1. Ann invites Ben; Everyone exchanges; {idle}; Ben leaves", phones: 4)
  )
}

test "stepping back through any script shows each screen again" (seed: u64, rule: Rule) {
  set_time_limit(120s)
  check_stepping_back(random_script(seed, rule))
}

test "adding an exchange that brings nothing new leaves the same phone picked" {
  expect scripted(["i2a2al"]).0.ends_with("Ben leaves")
}

test "the user's unsaved steps are left behind only after a warning" (seed: u64) {
  keys = ["a", "a", "x", "u", "o", "o", "0", "1", "w", "y", "y", "q", escape]
  var rng = random.new(seed), state = App.new(Script {}), session = ui.Session.new((80, 24))
  var screen = "", has_agreed = false
  for _ in 0..40 {
    (key, steps) = (keys[rng.below(keys.size)], state.script.entries)
    if not screen.contains("Open a script (") {
      has_agreed = screen.contains("Your steps aren't saved.") and key == "y"
    }

    screen = type_keys(edit session, edit state, key)
    is_edit = ["a", "x", "u"].has(key)
    if session.has_quit() or (state.script.entries != steps and not is_edit) {
      expect can_be_opened_again(steps) or has_agreed
    }

    if session.has_quit() { return }
  }
}

fn can_be_opened_again(steps: [Entry]) -> Bool {
  steps.is_empty()
    or examples.all.any(example => example.entries == steps)
    or (Fs.files.get("story.txt") is some(saved)
      and script_file.read(saved.utf8_lossy()).entries == steps)
}
