// Types into the built program, PROGRAM, on a terminal of its own, and checks what it draws.
//
// Keep this to starting, a few keys and quitting. Test whole screens with src/helpers/program.
import exec
import io
import net
import settings
import tasks
import extra/tui

// Plays the program's output on `screen`, which is a terminal emulator, until that shows `text`.
fn wait_for(terminal: net.Conn, edit screen: tui.Pane, text: Str) {
  while not screen.frame(0).text().contains(text) {
    output = tasks.limit_waits(60s, () => terminal.next()) catch _ { none }
    _ = screen.push(output else panic("it didn't show {text}, but {screen.frame(0).text()}"))
  }
}

// Waits for each text in turn, and then types the keys beside it. The last keys have to quit.
fn converse(turns: [(Str, Str)]) {
  program = settings.program("PROGRAM") else panic("PROGRAM isn't set")
  options = exec.Start {
    input: :terminal,
    output: :terminal,
    rows: 24,
    columns: 80,
    input_permit: exec.any_input(),
  }

  :started(child) = exec.start(program, options) else panic("it didn't start")
  terminal = Exec.stream(child, :input) else panic("it has no terminal")
  var screen = tui.Pane.new(80, 24, 0)
  for (text, keys) in turns {
    wait_for(terminal, edit screen, text)
    terminal.add(keys.bytes)
  }

  // Read to the end, since it can't end while the terminal's buffer is full.
  while tasks.limit_waits(10s, () => terminal.next()) is not none {}
  if not exec.wait_for_end(child) is :exited(0) { panic("it didn't end cleanly") }
}

// In each round, Ann makes all eight of the others moderators by the steps that `recruit` gives,
// and then wins a standoff against them.
fn long_script(rounds: Size, recruit: fn(Str) -> Text) -> Text {
  others = ["Ben", "Cy", "Dee", "Eve", "Fay", "Gus", "Hal", "Ida"]
  var round = ""
  for name in others { round.add("{recruit(name)}\n") }
  round.add("Everyone exchanges\n")
  for name in others { round.add("Ann removes {name}\n{name} removes Ann\n") }
  round.add("Ben says \"hi\"\nEveryone exchanges\n")
  "phones 9\nrule senior stays\n{round.repeat(rounds)}"
}

fn main() {
  converse([("Open a script", "1"), ("Step 0 of 10", " "), ("1 Ann +Ben*", "q")])

  io.save("group-script.txt", long_script(40, name => "Ann invites {name} as moderator"))
  converse([
    ("Step 0 of 1080", "\x1b[F"),
    ("! 40 stray messages", "c"),
    ("Still in: Ann (#11,", "bbb"),
    ("Step 1077 of 1080", "\x1b[Fc1i2"),
    ("caught up: Ann* Ben ", "w"),
    ("Saved to group-script.txt", "q"),
  ])
  if not io.read_text("group-script.txt").ends_with("\n1081. Ann invites Ben\n") {
    panic("the new step wasn't saved")
  }

  io.save("group-script.txt", long_script(30, name => "Ann invites {name}\nAnn promotes {name}"))
  converse([
    ("Step 0 of 1050", "\x1b[Fc"),
    ("Still in: Ann (#19,", "c1i2m2"),
    ("1052 Ann ^Ben", "w"),
    ("Saved to group-script.txt", "q"),
  ])
}
