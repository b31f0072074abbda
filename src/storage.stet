// Loading and saving the script's file.
import io
import ./app { App }
import ./script { Script }
import ./script_file

// With no file yet, the program starts at the list of examples.
pub fn load(file: Path) -> App {
  text = io.read_text(file) catch io.Error { reason: :missing, .. } {
    var state = App.new(Script {})
    state.prompt = :examples
    return state
  }

  var state = App.new(script_file.read(text))
  state.mark_saved(text)
  state
}

// Asks first if the file has something other than what this script was loaded from or saved as.
// It may have been edited by hand since, or the user may have opened an example.
pub fn save(edit state: App, file: Path, may_replace: Bool = false) {
  {
    if not may_replace and has_other_text(file, state.replaceable_text) {
      state.prompt = :replace_file(file.display())
      return
    }

    text = script_file.write(state.script)
    io.save(file, text)
    state.mark_saved(text)
    state.notice = :saved(file.display())
  } catch e {
    state.notice = :not_saved(e)
  }
}

fn has_other_text(file: Path, expected: Text?) -> Bool {
  contents = io.read(file) catch io.Error { reason: :missing, .. } { return false }
  not (expected is some(text) and contents == text.bytes)
}
