// The screen as a whole. Each pane has its own tests.
import random
import system { FakeDisk }
import ./change { Person }
import ./helpers/groups { roster }
import ./helpers/program { Program, down, end, escape, home, left, right, up }
import ./helpers/scripts { script_of }
import ./membership { Member }
import ./script { Script }
import ./script_file

with Fs, Disk, FileInfo, FileControl = FakeDisk.new()

test "a screen of any size can be drawn" (columns: u8, rows: u8) {
  expect Program.example(4, end, (Int(columns), Int(rows))).frame.rows == rows
}

test "no run of keys breaks the screen, or makes a script that can't be read back" (seed: u64) {
  keys = [up, down, left, right, home, end, escape]
    + "   bb112233445immrreeplasxtccu+o?wy\r".char_list().map(char => "{char}")
  var rng = random.new(seed)
  var program = Program.example(1 + rng.below(6))
  for _ in 0..60 { program.press(keys[rng.below(keys.size)]) }
  expect script_file.read(script_file.write(program.state.script)) == program.state.script
}

test "every key hint fits in 80 columns" {
  expect Program.example(1).screen.lines().last()
    == " Space next b back ←→ phone ↑↓ pick t rule c compare o open w save ? help q quit"
  expect Program.example(1, size: (100, 24)).screen.contains("t rule  c compare  o open")
  expect Program.example(1, "c").screen.lines().last_items(2) == [
    " ↑↓ pick a row  Enter go to its step  PgUp PgDn scroll the columns",
    " Space next  b back  t rule  c Esc close  w save  ? help  q quit",
  ]
}

// The line "Once all have caught up"

fn Program.caught_up_line(self) -> Text {
  @screen.lines().first_where(line => line.starts_with(" Once all")) else panic("it isn't shown")
}

// Ann invites the others, of whom the first few are moderators, and everyone exchanges. Ben is then
// removed, gets Cy's stray messages, and is invited back.
fn crowd(members: Size, moderators: Size, strays: Size) -> Script {
  invitations = Person.all[1..members].map(whom => {
    "Ann invites {whom.title}{if Int(whom) < moderators { " as moderator" } else { "" }}"
  })

  messages = "Cy says \"hi\"; ".repeat(strays)
  script_of(
    "{invitations.join("; ")}; Everyone exchanges; Ann removes Ben; {messages}{invitations[0]}",
    phones: 9,
  )
}

test "a stray message doesn't push a member off the caught-up line" {
  var program = Program(crowd(9, 9, 1))
  program.state.go_to(9)
  for line in [
    " Once all have caught up: Ann* Cy* Dee* Eve* Fay* Gus* Hal* Ida*",
    " Once all have caught up: Ann* Cy* Dee* Eve* Fay* Gus* Hal* Ida*      ! 1 stray",
    " Once all have caught up: Ann* Ben* Cy* Dee* Eve* Fay* Gus* Hal* Ida*       ! 1",
  ] {
    program.press(" ")
    expect program.caught_up_line() == line
  }
}

test "a caught-up group of any size is shown whole, and words are dropped only to make it fit" {
  (members, strays) = (each(3..=9), each(0, 1, 10))
  moderators = each(1..=members)
  var program = Program(crowd(members, moderators, strays), end)
  names = roster(Person.all[..members].map(person => Member {
    person,
    role: if Int(person) < moderators { :moderator } else { :member },
  }))

  group = " Once all have caught up: {names}"
  line = program.caught_up_line()
  expect line.starts_with(group)

  count = line.trim_prefix(group).trim()
  in_full = "! {strays.with_noun("stray message", "stray messages")}"
  if strays == 0 {
    expect count == ""
  } else if "{group}  {in_full} ".size <= 80 {
    expect count == in_full
  } else {
    expect count == "! {strays} stray" or count == "! {strays}"
  }

  // The comparison has the same group in each of its three columns.
  program.press("c")
  compared = program.screen.replace("│", " ")
  for name in names.words() {
    expect compared.words().filter(word => word == name).size == 3
  }
}
