// The keys that step through a script, and that pick a phone or a change.
import system { FakeDisk }
import extra/term_ui as ui
import ./helpers/program { Program, down, end, home, left, right, up }
import ./helpers/random_stories { random_script }
import ./helpers/scripts { script_of }
import ./script { Script }
import ./standoff { Rule }

with Fs, Disk, FileInfo, FileControl = FakeDisk.new()

test "stepping stops at both ends" {
  expect Program.example(1, "b").screen == Program.example(1).screen
    and Program.example(1, "{end}{home}").screen == Program.example(1).screen
  expect Program.example(1, "{end} ").screen == Program.example(1, end).screen
}

test "stepping back shows exactly what was shown before" {
  (example, steps) = (each(1..=6), " ".repeat(each(0..8)))
  expect Program.example(example, "{steps} b").screen == Program.example(example, steps).screen
}

fn check_stepping_back(script: Script) {
  var program = Program(script), screens = List<Text>()
  for _ in script.entries {
    screens.push(program.screen)
    program.press(" ")
  }

  for earlier in reverse screens {
    program.press("b")
    expect program.screen == earlier
  }
}

test "stepping back to a step that did nothing shows what it showed before" {
  idle = each("Cy leaves", "Ann exchanges with Cy", "Ann passes #1 to Cy", "Everyone exchanges")
  check_stepping_back(
    script_of("1. Ann invites Ben; Everyone exchanges; {idle}; Ben leaves", phones: 4)
  )
}

test "stepping back through any script shows each screen again" (seed: u64, rule: Rule) {
  set_time_limit(120s)
  check_stepping_back(random_script(seed, rule))
}

test "the arrows and digits pick a phone, and a change on it" {
  expect ui.highlighted_text(Program.example(1, "{end}1{up}{up}{down}").frame)
    .contains("6 Ben -Ann")
  expect Program.example(1, "3{left}").screen.contains("▶ 2 Ben")
  expect Program.example(1, "4{right}90").screen.contains("▶ 4 Dee")
}
