import random
import system { FakeDisk }
import ./helpers/program {
  Program, backspace, delete, down, end, enter, escape, home, left, page_down, page_up, right, up,
}
import ./helpers/random_stories { random_script }
import ./helpers/scripts { group_of_three, script_of }
import ./script { Script }

with Fs, Disk, FileInfo, FileControl = FakeDisk.new()

fn Program.is_comparing(self) -> Bool { @screen.contains("Where the rules differ") }

// The lines inside the panels whose top border has that text.
fn Program.lines_below(self, title: Str) -> List<Text> {
  lines = @screen.lines()
  top = lines.find_where(line => line.starts_with("╭") and line.contains(title))
    else panic("there's no {title} in\n{@screen}")
  count = lines[top + 1..].find_where(line => line.starts_with("╰")) else panic("it has no bottom")
  lines[top + 1..top + 1 + count].map(line => "{line}")
}

fn Program.column_lines(self, at: Int) -> List<Text> {
  @lines_below("both go")
    .map(line => "{line.split_text("│").list()[2 * at + 1].trim_suffix("┃").trim()}")
}

// Each column's words, without its line breaks.
fn Program.columns(self) -> List<Text> {
  List.filled_by(3, at => "{@column_lines(at).join(" ").trim()}")
}

// Each row's number and words, and then what's below each rule's heading.
fn Program.rows(self) -> List<Text> {
  lines =
    @lines_below("Where the rules differ").map(line => line.replace("│", "").replace("▶", " "))
  if lines[0].starts_with("The rules agree so far.") { return [] }

  starts =
    Rule.all.map(rule => lines[0].find_bytes(rule.title) else panic("each rule has a heading"))
  lines[1..].filter(line => line.contains("#")).map(line => {
    marks = Rule.all.map(rule => {
      mark = between(line, starts[Int(rule)], starts[Int(rule)] + rule.title.size)
      if mark.is_empty() { "none" } else { mark }
    })

    "{between(line, 0, starts[0])} {marks.join(" ")}"
  })
}

fn between(line: Str, first: Int, end_column: Int) -> Text {
  line.char_list()[first..end_column].map(char => "{char}").join("").trim()
}

const ben_removed = "{group_of_three}; Ann removes Ben"

test "two moderators remove each other" {
  program = Program.example(1, "{end}c")
  expect program.columns() == [
    "Cy* Dee Still in: Dee (#7) Pushed through: #5, #6",
    "Ann* Cy* Dee Still in: Ann (#6), Dee (#7)",
    "Cy* Pushed through: #5, #6, #7",
  ]
  expect program.rows() == ["#6 Ben removes Ann ✓ ✗ ✓", "#7 Ben removes Dee ✗ ✗ ✓"]
}

test "the comparison follows the steps, and Enter goes to the picked row's" {
  var program = Program.example(1, "{end}cbbbbb")
  expect program.columns() == ["Ann* Cy* Dee", "Ann* Cy* Dee", "Ann* Cy* Dee"]
  expect program.screen.contains("Step 5 of 10")
    and program.screen.contains("The rules agree so far.")

  program.press(" ")
  expect List.filled_by(3, at => program.column_lines(at)[0])
    == ["Cy* Dee", "Ann* Cy* Dee", "Cy* Dee"]
  expect program.rows() == ["#6 Ben removes Ann ✓ ✗ ✓"]

  program.press("{end}{down}{up}{down}")
  expect program.screen.contains("▶  #7 Ben removes Dee")
  program.press(enter)
  expect program.screen == Program.example(1, " ".repeat(7)).screen
  program.press("q")
  expect program.session.has_quit()
}

test "a removed moderator brings in an ally" {
  program = Program.example(5, "{end}c")
  expect program.columns() == [
    "Ann* Still in: Ann (#7) Never joined: Cy, Dee",
    "Ann* Still in: Ann (#7) Never joined: Cy, Dee",
    "nobody Pushed through: #3, #7 Never joined: Cy, Dee",
  ]
  expect program.rows() == ["#7 Cy removes Ann ✗ ✗ ✓"]
}

test "steps are refused in some columns only, whichever rule the script names" {
  steps = "{ben_removed}; Ben removes Ann; Everyone exchanges; Ann invites Dee; Ann says \"Hi\""
  program = Program(Script { ..script_of(steps), rule: each(Rule.all) }, "{end}c")
  expect program.columns() == [
    "Cy No moderator Pushed through: #4, #5",
    "Ann* Cy Dee Still in: Ann (#5)",
    "Cy No moderator Pushed through: #4, #5",
  ]
  expect program.rows()
    == ["#5 Ben removes Ann ✓ ✗ ✓", "#7 Ann invites Dee ⊘ ✓ ⊘", "#8 Ann says \"Hi\" ⊘ none ⊘"]
}

const welcome = "{ben_removed}; Ben invites Dee as moderator; Ben says \"Welcome\"; Ben exchanges with Dee; Dee removes Cy; Everyone exchanges"

test "someone who never joined gets a message, and removes a member" {
  program = Program(script_of(welcome), "{end}c")
  expect program.columns() == [
    "Ann* Cy Still in: Cy (#8) Never joined: Dee (message #6)",
    "Ann* Cy Still in: Cy (#8) Never joined: Dee (message #6)",
    "Ann* Pushed through: #8 Never joined: Dee (message #6)",
  ]
  expect program.rows() == ["#8 Dee removes Cy ✗ ✗ ✓"]
}

test "an invitation that knew of the canceled removal accounts for being in" {
  program = Program(script_of("{welcome}; Ann removes Cy; Ann invites Cy"), "{end}c")
  expect program.columns() == [
    "Ann* Cy Never joined: Dee (message #6)",
    "Ann* Cy Never joined: Dee (message #6)",
    "Ann* Cy Pushed through: #8 Never joined: Dee (message #6)",
  ]
  expect program.rows() == ["#8 Dee removes Cy ✗ ✗ ✓", "#10 Ann removes Cy ✓ ✓ ⊘"]
}

test "a message can be stray under some rules only" {
  steps = "{ben_removed}; Ben removes Cy; Ann exchanges with Ben; Cy leaves; Ann says \"Hi\""
  expect Program(script_of(steps), "{end}c").rows().last() == "#8 Ann says \"Hi\" ! ! none"
}

test "c and Esc close it and leave the panes as they were, and so does Enter if there's no row" {
  (before, closing) = each(("{end}2{up}", "c"), ("{end}2{up}", escape), ("  3", enter))
  expect Program.example(1, "{before}c").is_comparing()
  expect Program.example(1, "{before}c{down}1{closing}").screen == Program.example(1, before).screen
}

test "t moves the mark to the next rule, and changes no column" {
  var program = Program.example(1, "{end}c")
  (columns, rows) = (program.columns(), program.rows())
  for rule in [Rule.senior_stays, :removals_stand, :both_go] {
    program.press("t")
    expect program.state.script.rule == rule
    expect Rule.all.filter(marked => program.screen.contains("▶ {marked.title}")) == [rule]
    expect program.columns() == columns and program.rows() == rows
  }
}

test "keys that edit do nothing" {
  var program = Program.example(1, "{end}3ac")
  (script, screen) = (program.state.script, program.screen)
  program.press(each("i", "m", "r", "l", "s", "e", "a", "p", "x", delete, "u", "+", "o"))
  expect program.state.script == script and program.screen == screen
}

test "q asks about unsaved steps, and Esc goes back to the comparison" {
  var program = Program(Script {}, "i2cq")
  expect program.screen.contains("Quit anyway?") and not program.session.has_quit()
  program.press(escape)
  expect program.screen == Program(Script {}, "i2c").screen
  program.press("w{home}q")
  expect program.session.has_quit() and Fs.files.has("story.txt")
}

// 300 steps on nine phones. Ben, who's been removed, invites the others, talks to them, and removes
// Cy and invites her back, over and over.
fn long_script() -> Script {
  guests = ["Dee", "Eve", "Fay", "Gus", "Hal", "Ida"].map(name => "Ben invites {name}; ").join("")
  rounds = "Ben removes Cy; Ben says \"Hi\"; Ben invites Cy; ".repeat(96)
  script_of("{ben_removed}; {guests}{rounds}Ben removes Cy; Everyone exchanges", phones: 9)
}

test "a name stays on the line of its first number" {
  expect Program.example(1, "{end}c").column_lines(1)[1..3] == ["Still in: Ann (#6),", "Dee (#7)"]
}

test "paging reaches every line of the longest columns, at 80 by 24" {
  set_time_limit(120s)
  whole = Program(long_script(), "{end}c", (80, 400))
  var program = Program(long_script(), "{end}c")
  top = program.screen
  expect whole.columns()
    .all(column => column.contains("Ida (messages #12, #15,") and column.ends_with("#297)"))
  expect top.count("┃") >= 3

  var seen = List.filled(3, List<Text>())
  for _ in 0..30 {
    for at in 0..3 { seen[at].append(program.column_lines(at)) }
    program.press(page_down)
  }

  for at in 0..3 {
    lines = whole.column_lines(at).filter(line => not line.is_empty())
    expect lines.size > 100 and Set.of(seen[at]) == Set.of(lines)
  }

  program.press(page_up.repeat(30))
  expect program.screen == top
}

test "every row can be picked, and those out of sight are counted" {
  set_time_limit(120s)
  var program = Program(long_script(), "{end}c")
  expect program.screen.contains("↓ 91 more")
  for step in 11..300 by 3 {
    expect program.screen.contains("▶ {"#{step}".pad_start(4)} Ben removes Cy")
    program.press(down)
  }

  expect program.screen.contains("↑ 91 more")
    and program.rows().last() == "#299 Ben removes Cy ✗ ✗ ✓"
}

test "words that don't fit in their row can be read to the end, and don't push the marks aside" {
  text = each(
    "Is there anybody there? ".repeat(40) + "Bye",
    "x".repeat(100),
    "会议".repeat(30),
    "a\tb\t".repeat(9) + "c",
  )
  steps = "{ben_removed}; Ben removes Ann; Everyone exchanges; Ann says \"{text}\""
  var program = Program(script_of(steps), "{end}c{down}"), parts = List<Text>()
  first = program.screen
  expect first.contains("←→ read the rest of #7")
  loop {
    line = program.lines_below("Where the rules differ")[2]
    (words, marks) = line.trim_prefix("│▶ #7").cut_text("⊘")
    expect tui.display_width(words) == 40 and marks?.contains("⊘") == true
    parts.push(words.trim())
    program.press(right)
    if not words.trim().ends_with("…") { break }
  }

  expect parts.join("").replace("…", "").replace(" ", "")
    == "Annsays\"{text.words().list().join("")}\""
  program.press(left.repeat(parts.size - 1))
  expect program.screen == first
}

test "it can be drawn on a screen of any size" (columns: u8, rows: u8) {
  typed = "{end}c{down}{right}{page_down}"
  expect Program(
    script_of("{welcome}; Ann removes Cy"),
    typed,
    (Int(columns), Int(rows)),
  ).state.comparison is not none
}

test "after any keys, the script is as it was, and each column agrees with its rule's panes" (
  seed: u64,
  rule: Rule,
) {
  set_time_limit(120s)
  keys = [up, down, left, right, home, end, end, page_down, delete, backspace]
    + "    bbbttimrlseapxu+o12y".char_list().map(char => "{char}")
  script = random_script(seed, rule)
  var rng = random.new(seed), program = Program(script, "c", (240, 40)), chosen = rule
  for _ in 0..20 {
    key = keys[rng.below(keys.size)]
    if key == "t" { chosen = Rule.all[(Int(chosen) + 1) % 3] }
    program.press(key)
    expect program.state.script == Script { ..script, rule: chosen }
  }

  members = List.filled_by(3, at => program.column_lines(at)[0])
  program.press("c")
  for _ in 0..3 {
    program.press("t")
    (_, shown) = program.screen.cut_text("Once all have caught up: ")
    (names, _) = (shown else panic("the panes are back")).lines()[0].cut('!')
    expect names.trim() == members[Int(program.state.script.rule)]
  }
}
