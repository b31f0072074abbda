// The whole program with no terminal, for tests that press keys and read the screen. A file that
// uses it has to provide a FakeDisk, since a key may save.
import io
import extra/term_ui as ui
import extra/tui { Frame }
import ../app { App }
import ../examples
import ../script { Script }
import ../script_file
import ../storage
import ../view

pub const up = "\x1b[A"
pub const down = "\x1b[B"
pub const right = "\x1b[C"
pub const left = "\x1b[D"
pub const home = "\x1b[H"
pub const end = "\x1b[F"
pub const page_up = "\x1b[5~"
pub const page_down = "\x1b[6~"
pub const enter = "\r"
pub const escape = "\x1b"
pub const backspace = "\x7f"
pub const delete = "\x1b[3~"

pub type Program {
  pub state: App,
  pub readonly session: ui.Session,
  file: Path,
  // What was last drawn, with its styles and as plain text.
  pub readonly frame: Frame = Frame.new((0, 0)),
  pub readonly screen: Text = "",
}

// Starts on a script that has no file yet, and presses the keys.
pub fn Program.new(script: Script, typed: Str = "", size: (Int, Int) = (80, 24)) -> Program {
  started(App.new(script), "story.txt", typed, size)
}

// The same, for the example that has this number.
pub fn Program.example(number: Int, typed: Str = "", size: (Int, Int) = (80, 24)) -> Program {
  Program(examples.all[number - 1], typed, size)
}

// Starts on a file as main does, and presses the keys.
pub fn Program.load(file: Path, typed: Str = "", size: (Int, Int) = (80, 24)) -> Program {
  started(storage.load(file), file, typed, size)
}

// The same, after writing the script to story.txt.
pub fn Program.saved(script: Script, typed: Str = "", size: (Int, Int) = (80, 24)) -> Program {
  io.save("story.txt", script_file.write(script))
  Program.load("story.txt", typed, size)
}

fn started(take state: App, file: Path, typed: Str, size: (Int, Int)) -> Program {
  var program = Program { state, session: ui.Session.new(size), file }
  program.press(typed)
  program
}

pub fn Program.press(edit self, typed: Str) {
  @session.send_keys(typed, uses_alt: false)
  @frame = render(edit @session, edit @state, @file)
  @screen = @frame.text()
}

fn render(edit session: ui.Session, edit state: App, file: Path) -> Frame {
  session.render((edit provider) => with ui.View = edit provider { view.show(edit state, file) })
}

// The script's steps as they'd be saved, with "; " between them.
pub fn Program.steps(self) -> Text {
  @state.script.entries.map(entry => script_file.sentence(entry.step)).join("; ")
}

// The rows of one phone's pane, counted from 1, without its borders or its blank rows.
pub fn Program.pane(self, number: Int) -> List<Text> {
  var rows = List<Text>()
  for line in @screen.lines()[2..] {
    if not line.starts_with("│") { break }
    row = line.split_text("│").list()[2 * number - 1].trim_end()
    if not row.is_empty() { rows.push(row) }
  }

  rows
}

// The explanation pane's words, without its line breaks or its scrollbar.
pub fn Program.explanation(self) -> Text {
  lines = @screen.lines()
  top = lines.find_where(line => line.contains("'s phone ─")) else panic("there's no explanation")
  rows = lines[top + 1..].filter(line => line.starts_with("│"))
  rows.map(line => line.split_text("│").list()[3].trim_suffix("┃").trim()).join(" ")
}

// The first of the two rows at the bottom, which has any notice or question.
pub fn Program.notice(self) -> Text { @screen.lines().last_items(2)[0].trim() }
