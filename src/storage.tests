import random
import system { FakeDisk }

with Fs, Disk, FileInfo, FileControl = FakeDisk.new()

test "saving asks before it replaces an edit that was made by hand" {
  io.save("story.txt", "Ann invites Ben")
  var state = load("story.txt")
  io.save("story.txt", "Ann invites Cy")
  save(edit state, "story.txt")
  expect state.prompt == :replace_file("story.txt")
    and io.read_text("story.txt") == "Ann invites Cy"
}

test "a power cut during a save leaves the old script or the new one" {
  io.save("story.txt", "Ann invites Ben")
  var state = load("story.txt")
  before = state.script
  state.add_step(:invite(:ann, :cy, :member))
  Disk.power_loss_after = each(0..10)
  save(edit state, "story.txt")
  Disk.restart(each(0..10))
  after = load("story.txt").script
  expect after == state.script or (after == before and state.has_unsaved_steps())
}

test "saving asks before it replaces a script that was opened, saved and then undone" {
  var state = load("story.txt")
  state.open(script_file.read("# Mine\nAnn invites Ben"))
  save(edit state, "story.txt")
  state.undo()
  save(edit state, "story.txt")
  expect io.read_text("story.txt").contains("Ann invites Ben")
  expect state.prompt == :replace_file("story.txt")
}

test "saving asks exactly when the file holds another script than the open one" (seed: u64) {
  io.save("story.txt", "# The first")
  var rng = random.new(seed), state = load("story.txt")
  for turn in 0..20 {
    match rng.below(6) {
      // Each script has a title of its own, which no edit changes.
      0 => state.open(Script { introduction: ["Opened at turn {turn}"] })
      1 => state.add_step(:exchange_all)
      2 | 3 => state.undo()
      else => {
        before = io.read_text("story.txt")
        holds_another = script_file.read(before).title() != state.script.title()
        save(edit state, "story.txt")
        expect (state.prompt.take() is some(:replace_file(_))) == holds_another
        expect io.read_text("story.txt")
          == if holds_another { before } else { script_file.write(state.script) }
        if rng.below(2) == 0 { save(edit state, "story.txt", may_replace: true) }
      }
    }
  }
}
