import random
import system { FakeDisk, FsError }
import extra/tui
import ./examples
import ./helpers/program { Program, end, escape }
import ./script { Entry }

with Fs, Disk, FileInfo, FileControl = FakeDisk.new()

// What's saved

test "\"removals stand\" is saved with the script, and gives the same panes when that's opened" {
  program = Program.saved(examples.all[0], "{end}ttw")
  expect Fs.files["story.txt"].utf8_lossy().lines().has("rule removals stand")

  var reopened = Program.load("story.txt", end)
  for number in 1..=4 {
    expect program.pane(number)[0] == "Cy*" and program.pane(number).has("✓  7 Ben -Dee ∥5")
    expect reopened.pane(number) == program.pane(number)
  }

  reopened.press("t")
  expect reopened.screen.contains("Standoffs: both go")
}

test "a power cut during a save leaves the old script or the new one" {
  io.save("story.txt", "Ann invites Ben")
  var state = load("story.txt")
  before = state.script
  state.add_step(:invite(:ann, :cy, :member))
  Disk.power_loss_after = each(0..10)
  save(edit state, "story.txt")
  Disk.restart(each(0..10))
  after = load("story.txt").script
  expect after == state.script or (after == before and state.has_unsaved_steps())
}

// Replacing a file

test "saving asks before it replaces an edit that was made by hand" {
  io.save("story.txt", "Ann invites Ben")
  var state = load("story.txt")
  io.save("story.txt", "Ann invites Cy")
  save(edit state, "story.txt")
  expect state.prompt == :replace_file("story.txt")
    and io.read_text("story.txt") == "Ann invites Cy"
}

test "saving asks before it replaces a script that was opened, saved and then undone" {
  var state = load("story.txt")
  state.open(script_file.read("# Mine\nAnn invites Ben"))
  save(edit state, "story.txt")
  state.undo()
  save(edit state, "story.txt")
  expect io.read_text("story.txt").contains("Ann invites Ben")
  expect state.prompt == :replace_file("story.txt")
}

test "saving asks exactly when the file holds another script than the open one" (seed: u64) {
  io.save("story.txt", "# The first")
  var rng = random.new(seed), state = load("story.txt")
  for turn in 0..20 {
    match rng.below(6) {
      // Each script has a title of its own, which no edit changes.
      0 => state.open(Script { introduction: ["Opened at turn {turn}"] })
      1 => state.add_step(:exchange_all)
      2 | 3 => state.undo()
      else => {
        before = io.read_text("story.txt")
        holds_another = script_file.read(before).title() != state.script.title()
        save(edit state, "story.txt")
        expect (state.prompt.take() is some(:replace_file(_))) == holds_another
        expect io.read_text("story.txt")
          == if holds_another { before } else { script_file.write(state.script) }
        if rng.below(2) == 0 { save(edit state, "story.txt", may_replace: true) }
      }
    }
  }
}

// Unsaved steps

test "with unsaved steps, o opens another script only after y" {
  expect Program(Script {}, "i2o").screen
    .contains("Your steps aren't saved. Open another script anyway?")
  expect Program(Script {}, "i2o0").steps() == "Ann invites Ben"
  expect Program(Script {}, "i2oy0").steps() == ""
    and Program(Script {}, "i2oy0u").steps() == "Ann invites Ben"
}

fn can_be_opened_again(steps: [Entry]) -> Bool {
  steps.is_empty()
    or examples.all.any(example => example.entries == steps)
    or (Fs.files.get("story.txt") is some(saved)
      and script_file.read(saved.utf8_lossy()).entries == steps)
}

test "the user's unsaved steps are left behind only after a warning" (seed: u64) {
  keys = ["a", "a", "x", "u", "o", "o", "0", "1", "w", "y", "y", "q", escape]
  var rng = random.new(seed), program = Program(Script {}), has_agreed = false
  for _ in 0..40 {
    (key, steps) = (keys[rng.below(keys.size)], program.state.script.entries)
    if not program.screen.contains("Open a script (") {
      has_agreed = program.screen.contains("Your steps aren't saved.") and key == "y"
    }

    program.press(key)
    is_edit = ["a", "x", "u"].has(key)
    if program.session.has_quit() or (program.state.script.entries != steps and not is_edit) {
      expect can_be_opened_again(steps) or has_agreed
    }

    if program.session.has_quit() { return }
  }
}

// Long paths

const long_path = "{"a".repeat(80)}/x.txt"

// A test that calls this runs on paths with letters that are plain, wide or have to be escaped.
fn path_with(folders: Size) -> Text {
  "{"{each("a", "日本", "\"", "\t\n")}/".repeat(folders)}x.txt"
}

test "a long path doesn't hide why a save failed, and a short one is shown whole" {
  expect Program.load(system.any_path(long_path), "1w").notice()
    == "Not saved: \"…{"a".repeat(35)}/x.txt\": no such file or folder"
  expect Program.load("no/x.txt", "1w").notice()
    == "Not saved: \"no/x.txt\": no such file or folder"
}

test "a long path doesn't hide the question whether to replace the file" {
  Fs.files[long_path] = copy "Ann invites Ben".bytes
  expect Program.load(system.any_path(long_path), "o1w").notice()
    == "Another script is in …{"a".repeat(38)}/x.txt. Replace it?"
}

test "whatever stops a save, the reason and the end of the path are shown" {
  (path, reason) = (path_with(each(1, 18, 19, 500)), each(FsError.all))
  var program = Program.load(system.any_path(path), "0")
  Fs.read.answer_next(:failed(reason))
  program.press("w")
  notice = program.notice()
  expect notice.starts_with("Not saved: \"") and notice.ends_with("x.txt\": {reason}")
}

test "whatever the path, the question and the news of a save are shown to their ends" {
  path = path_with(each(0..40))
  Fs.files[path] = copy "Ann invites Ben".bytes
  for (typed, before, after) in [
    ("o1w", "Another script is in ", ". Replace it?"),
    ("o1wy", "Saved to ", "."),
  ] {
    shown = Program.load(system.any_path(path), typed).notice()
    expect shown.starts_with(before) and shown.ends_with("x.txt{after}")
    if tui.display_width("{before}{path}{after}") < 80 { expect not shown.contains("…") }
  }
}

test "a tab in the path doesn't push the question off the screen" {
  path = "{"a".repeat(26)}\tbbbbbb/x.txt"
  Fs.files[path] = copy "Ann invites Ben".bytes
  expect Program.load(system.any_path(path), "o1w").notice().ends_with("Replace it?")
}
