// These tests run the real main on a fake terminal. Time is simulated, so waiting takes no time.
import sockets { FakeSignals }
import system { FakeDisk, FakeEnv, FakeLog, FakeStdin, FakeStdout }
import unix { FakeTerminal }

with Env = FakeEnv.new(),
  Fs, Disk, FileInfo, FileControl = FakeDisk.new(),
  Log = FakeLog.new(),
  Signals = FakeSignals.new(),
  Stdin = FakeStdin { input: [], stays_open: true },
  Stdout, Console = FakeStdout.new(),
  Terminal = FakeTerminal.new()

test "q quits, and the terminal is put back" {
  // If the q were lost, the program would rightly keep running.
  run_as_written()
  Stdin.after(1s, "1 ")
  Stdin.after(2s, "q")
  expect main() == 0 and Terminal.mode is :normal
  expect Stdout.out.contains("Ann +Ben*")
}

test "Ctrl-C isn't a success" {
  run_as_written()
  Stdin.after(1s, "\x03")
  expect main() == 130
}

test "the terminal is put back after SIGTERM" {
  run_as_written()  // If the signal were lost, the program would rightly keep running.
  Signals.after(1s, :term)
  _ = main()
  expect Terminal.mode is :normal and Signals.exit_signal == :term
}

test "it says so if there's no terminal" {
  Terminal.attached = false
  expect main() == 1 and Log.lines.any(line => line.contains("can't use the terminal"))
}

const default_file = "group-script.txt"
const one_step = "phones 4\nrule both go\n\n1. Ann invites Ben\n"

// Types each group of keys a second after the one before, and returns the exit code.
fn run_typing(groups: [Str]) -> u8 {
  run_as_written()
  for at, typed in groups { Stdin.after(1s * (at + 1), typed) }
  main()
}

fn saved(name: Str = default_file) -> Text? { Fs.files.get(name).map(bytes => bytes.utf8_lossy()) }

test "w saves the script" { expect run_typing(["0i2wq"]) == 0 and saved() == one_step }

test "a named file is loaded, and saved again with its comments" {
  Env.arguments = ["story.txt"]
  Fs.files["story.txt"] = copy "# Mine\nann invites ben\n# Why not?".bytes
  expect run_typing([" lwq"]) == 0 and saved() is none
  expect saved("story.txt") == "# Mine\n{one_step}   # Why not?\n2. Ann leaves\n"
}

test "a file with a mistake is reported and left alone" {
  Fs.files[default_file] = copy "Ann invites Ben\nBen sulks\n".bytes
  expect main() == 1 and saved() == "Ann invites Ben\nBen sulks\n"
  expect Log.lines.any(line => line.contains("group-script.txt: line 2: expected a step"))
}

test "a setting that comes after a step is reported with its file and line" {
  Env.arguments = ["x.txt"]
  Fs.files["x.txt"] = copy "Ann leaves\nphones 5\n".bytes
  expect main() == 1
  expect Log.lines == ["whos-still-in: x.txt: line 2: `phones` has to come before the first step"]
}

test "a file that can't be read isn't taken for a new one" {
  Fs.files[default_file] = [0xff]
  expect main() == 1 and Log.lines.any(line => line.contains("group-script.txt"))
}

test "quitting with unsaved steps asks first" {
  expect run_typing(["0i2q", "n", "q", "y"]) == 0 and saved() is none
  expect Stdout.out.contains("Quit anyway?")
}

test "an example replaces the user's file only after y" {
  Fs.files[default_file] = copy one_step.bytes
  answer = each("n", "y")
  expect run_typing(["o3w", answer, "q"]) == 0
  expect (saved() == one_step) == (answer == "n")
}

test "a failed save is reported, keeps the old file, and leaves the steps unsaved" {
  Fs.files[default_file] = copy one_step.bytes
  Fs.free_bytes = 0
  expect run_typing([" lw", "q", "y"]) == 0 and saved() == one_step
  expect Stdout.out.contains("Not saved") and Stdout.out.contains("Quit anyway?")
}

test "looking at an example and then quitting doesn't lose unsaved steps without a word" {
  _ = run_typing(["0i2o", "1q", "\x03"])
  expect Stdout.out.contains("aren't saved")
}
