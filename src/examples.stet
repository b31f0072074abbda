// The scripts that come with the program.
import ./script { Script }
import ./script_file

const files = embed "../examples/"

pub const all: List<Script> = files.map(((_, contents)) => parsed(contents))

fn parsed(contents: [u8]) -> Script {
  script_file.read(contents.utf8_lossy()) catch bad { panic("line {bad.number}: {bad.problem}") }
}
