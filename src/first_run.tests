// The example under "A first run" in README.md.
import system { FakeDisk }
import ./helpers/program { Program, end }

with Fs, Disk, FileInfo, FileControl = FakeDisk.new()

const readme: [u8] = embed "../README.md"

// The screen as README.md quotes it, indented and without the panes' empty rows.
fn quoted(screen: Str) -> Text {
  screen.lines()
    .filter(line => not line.replace("│", "").is_blank())
    .map(line => "    {line}")
    .join("\n")
}

test "the keys of the first run show what README.md says" {
  pictures = readme.utf8_lossy().split_text("\n\n").filter(block => block.starts_with("    ╭"))
  var program = Program.example(1, " ".repeat(6))
  expect quoted(program.screen).contains(pictures[0])

  program.press(end)
  expect quoted(program.screen).contains(pictures[1])
  expect program.explanation()
    .starts_with("Ben removes Dee. Canceled: Ann removed Ben in #5, without having seen this.")

  program.press("c")
  expect quoted(program.screen).contains(pictures[2])
  program.press("q")
  expect program.session.has_quit()
}
