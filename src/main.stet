// Who's Still in the Group
//
// Steps through membership changes among simulated phones that have been offline.
import cli
import io
import screen_io { ScreenIo }
import system
import terminal
import extra/term_ui as ui
import ./app { App }
import ./script_file { BadLine }
import ./storage
import ./view

// Steps through membership changes among phones that have been offline.
data Options {
  file: cli.File?,  // the script to load and save (group-script.txt by default)
}

Options is cli.Cli { file as "FILE" }

// How long the program has to finish after a signal such as SIGTERM.
const time_to_stop = 5s

// Takes over the terminal, runs the view until it ends, and then puts the terminal back.
fn run_on_screen(edit app: App, file: Path) -> ui.Ending {
  (ending, received) = terminal.full_screen(time_to_stop, screen => with ScreenIo = screen.io() {
    ui.run(
      edit app,
      ui.Options { uses_mouse: false, uses_alt: false },
      (edit draft, edit provider) => with ui.View = edit provider { view.show(edit draft, file) },
    )
  })

  // If a signal stopped the program, it exits by that signal once main has returned.
  if received is some(signal) { Signals.exit_with_signal(signal) }
  ending
}

fn main() -> u8 {
  options = cli.read<Options>("whos-still-in") catch e { return cli.report(e) }
  file: Path = if options.file is some(named) { named.path() } else { "group-script.txt" }
  var app = storage.load(file) catch e {
    return match e {
      BadLine(bad) => io.report(
        1,
        "whos-still-in: {file.display()}: line {bad.number}: {system.unquoted_line(bad.problem)}",
      )
      io.Error(reason) => io.report(1, "whos-still-in: {reason}")
    }
  }

  ending = run_on_screen(edit app, file) catch e {
    return io.report(1, "whos-still-in: can't use the terminal: {e}")
  }

  match ending {
    :quit => 0
    :interrupted => 130  // as a shell reports Ctrl-C
  }
}
