import system { FakeDisk }
import ./helpers/program { Program, end, escape }

with Fs, Disk, FileInfo, FileControl = FakeDisk.new()

test "o opens an example or an empty script, and u goes back" {
  expect Program.example(1, "o").screen.contains("3        Changes arrive out of order")
  expect Program.example(1, "{end}o93").screen == Program.example(3).screen
  expect Program.example(1, "o0").screen.contains("Step 0 of 0")
  expect Program.example(1, "{end}o3u").screen == Program.example(1, end).screen
}

test "the help begins with the keys and the marks" {
  screen = Program.example(1, each("?", "c?")).screen
  for words in [
    "Pick a phone",
    "Promote a member",
    "Compare the rules side by side",
    "+ ^ - *  Invites, promotes, removes",
  ] {
    expect screen.contains(words)
  }
}

test "the help scrolls to the findings and the rules" {
  screen = Program.example(1, "{each("?", "c?")}{end}").screen
  for words in [
    "Pushed through",
    "built on the fewest changes. A tie goes by name.",
    "When every author's role is in dispute, all the removals stand.",
    "no removal is ever canceled",
    "are canceled.",
  ] {
    expect screen.contains(words)
  }
}

test "no key reaches the script or the comparison while the help is open" {
  expect Program.example(1, "? l?").screen == Program.example(1).screen
  expect Program.example(1, "c? t{escape}").screen == Program.example(1, "c").screen
}
