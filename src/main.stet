// fresh-words FOLDER
//
// An editor for a judge's comments, which it saves in FOLDER as they're typed.
import cli
import io
import screen_io { ScreenIo }
import terminal
import extra/term_ui as ui
import ./app { App }
import ./evening { Evening }
import ./export_permission
import ./exporting
import ./folder { EveningFile }
import ./view

// Edits a judge's comments for one evening, and shows which phrases they share.
data Options {
  folder: cli.File,  // where the evening is kept, which is created if it's missing
}

Options is cli.Cli { folder as "FOLDER" }

const save_interval = 500ms

// How long the program has to finish after a signal such as SIGTERM.
const time_to_stop = 5s

type Failure { message: LogLine }

// `saved` is the evening that was last loaded or saved. It's none after a save has failed, since
// that may or may not have replaced the file.
type State { app: App, saved: Evening?, file: EveningFile }

fn State.is_saved(self) -> Bool {
  // Any change at all needs a save, even one to the settings.
  claim result == (@saved == @app.evening)

  @saved is some(saved) and saved == @app.evening
}

fn State.save(edit self, path: Path) {
  // An evening only counts as saved once that very evening has been written.
  claim @is_saved() == succeeds
  claim if succeeds {
    any EveningFile.save(_, to, written) returned _ { to == path and written == @app.evening }
  }

  @saved = none
  @file.save(path, @app.evening)
  @saved = @app.evening
}

// Writing goes on after a failure, with a warning, and the save is tried again.
fn autosave(path: Path, edit state: State) {
  if not state.is_saved() and ui.every("save", save_interval) {
    state.app.save_failure = none
    state.save(path) catch e { state.app.save_failure = "Not saved: {e}" }
    state.app.latest_copy = state.file.copies.last()
  }
}

fn State.save_on_the_way_out(edit self, path: Path) {
  // It writes the evening, unless that's unchanged and the file has just been found unchanged too.
  claim if succeeds {
    State.save returned _ or (old @is_saved() and EveningFile.is_as_last_seen returned true)
  }

  if @is_saved() and @file.is_as_last_seen(path) { return }

  // No later save will make up for one that meets another window's.
  @save(path) catch io.Error { reason: :changed, .. } { @save(path) }
}

fn print_copies(file: EveningFile) {
  for name in file.copies {
    Console.print("Outside changes to evening.json are kept in {name}")
  }
}

// Takes over the terminal, runs the view until it ends, and then puts the terminal back.
fn run_on_screen(path: Path, edit state: State) -> ui.Ending {
  (ending, received) = terminal.full_screen(time_to_stop, screen => with ScreenIo = screen.io() {
    ui.run(edit state, (edit draft, edit provider) => with ui.View = edit provider {
      view.show(
        edit draft.app,
        (evening, permission) => exporting.export(path, evening, permission),
      )
      autosave(path, edit draft)
    })
  })

  // If a signal stopped the program, it exits by that signal once main has returned.
  if received is some(signal) { Signals.exit_with_signal(signal) }
  ending
}

fn run(path: Path) -> ui.Ending {
  _lock = folder.lock(path) catch e {
    if e.reason is :busy {
      fail Failure { message: "that evening is open in another window" }
    }

    fail Failure { message: "can't open the folder: {e}" }
  }

  (loaded, file) = folder.load(path) catch e {
    fail Failure { message: "can't read the evening: {e}" }
  }

  last_export = exporting.load_last_export(path)
  var saved = loaded
  export_permission.upgrade(edit saved, last_export)

  var state = State { app: App.new(saved, last_export), saved, file }
  ending = run_on_screen(path, edit state) catch e {
    fail Failure { message: "can't use the terminal: {e}" }
  }

  state.app.leave_dialog()
  state.save_on_the_way_out(path) catch e {
    Console.print(state.app.evening.to_json())
    print_copies(state.file)
    fail Failure { message: "can't save the evening, so it's printed above: {e}" }
  }

  exporting.record_any_failure(path, state.app.last_export)
  print_copies(state.file)
  ending
}

fn main() -> u8 {
  options = cli.read<Options>("fresh-words") catch e { return cli.report(e) }
  ending = run(options.folder.path()) catch e { return io.report(1, "fresh-words: {e.message}") }
  match ending {
    :quit => 0
    :interrupted => 130  // as a shell reports Ctrl-C
  }
}
