// A script: which phones there are, which of the three rules they follow, and the steps to play.
import ./change { Id }
import ./standoff { Rule }
import ./step { Step }
import ./world { PhoneCount, World }

// A note has the lines of the comment that follows a step in the script's file.
pub data Entry { step: Step, note: List<Text> = [] }

// Steps are numbered from 1, so step n is `entries[n - 1]`.
pub data Script {
  phones: PhoneCount = 4,
  rule: Rule = :both_go,
  // The comment above the first step. Its first line is the script's title.
  introduction: List<Text> = [],
  entries: List<Entry> = [],
}

pub fn Script.title(self) -> Str { @introduction.first() else "Who's Still in the Group" }

// The note on step 0 is the introduction, without the title.
pub fn Script.note(self, number: Id) -> [Text] {
  if number == 0 { @introduction[min(1, @introduction.size)..] } else { @entries[number - 1].note }
}

// Plays the steps that the world hasn't played yet.
pub fn Script.play_on(self, edit world: World) {
  for entry in @entries[world.last_step()..] { world.play(entry.step, @rule) }
}

pub fn Script.played(self) -> World {
  var world = World.new(@phones)
  @play_on(edit world)
  world
}

// Later steps move down, and those that pass something on still pass the same thing.
pub fn Script.insert_after(edit self, number: Id, take step: Step) {
  for edit entry in @entries {
    if entry.step is :pass(by, id, to) and id > number { entry.step = :pass(by, id + 1, to) }
  }

  @entries.insert(number, Entry { step })
}

// What went along with a step.
pub data Deleted { passes: Size = 0, comment_lines: Size = 0 }

pub fn Deleted.is_empty(self) -> Bool { @passes == 0 and @comment_lines == 0 }

// Also deletes the steps that pass on what this one made. Each step takes its comment with it.
pub fn Script.delete(edit self, number: Id) -> Deleted {
  require 1 <= number <= @entries.size

  var kept = List<Entry>(), new_numbers: List<Id?> = [0], comment_lines = 0
  for at, entry in @entries {
    step = if at + 1 == number { none } else { renumbered(entry.step, new_numbers) }
    if step is some(same_step) {
      kept.push(Entry { step: same_step, note: entry.note })
    } else {
      comment_lines += entry.note.size
    }

    new_numbers.push(if step is none { none } else { kept.size })
  }

  passes = @entries.size - kept.size - 1
  @entries = kept
  Deleted { passes, comment_lines }
}

// Returns none if the step passes on something that's been deleted.
fn renumbered(step: Step, new_numbers: [Id?]) -> Step? {
  if step is :pass(by, id, to) { :pass(by, try new_numbers[id], to) } else { step }
}
