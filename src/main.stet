// fresh-words FOLDER
//
// An editor for a judge's comments, which it saves in FOLDER as they're typed.
import cli
import io
import screen_io { ScreenIo }
import terminal
import extra/term_ui as ui
import ./app { App }
import ./exporting
import ./saving { EveningFile }
import ./view

// Edits a judge's comments for one evening, and shows which phrases they share.
data Options {
  folder: cli.File,  // where the evening is kept, which is created if it's missing
}

Options is cli.Cli { folder as "FOLDER" }

// How long the program has to finish after a signal such as SIGTERM.
const time_to_stop = 5s

type Failure { message: LogLine }

type State { app: App, file: EveningFile }

fn lock(folder: Path) -> io.Lock {
  saving.lock(folder) catch e {
    if e.reason is :busy {
      fail Failure { message: "that evening is open in another window" }
    }

    fail Failure { message: "can't open the folder: {e}" }
  }
}

fn open(folder: Path) -> State {
  (evening, last_export, file) = saving.open(folder) catch e {
    fail Failure { message: "can't read the evening: {e}" }
  }

  State { app: App.new(evening, last_export), file }
}

// Takes over the terminal, runs the view until it ends, and then puts the terminal back.
fn run_on_screen(folder: Path, edit state: State) -> ui.Ending {
  (ending, received) = terminal.full_screen(time_to_stop, screen => with ScreenIo = screen.io() {
    ui.run(edit state, (edit draft, edit provider) => with ui.View = edit provider {
      view.show(edit draft.app, draft.file.status(), (evening, permission) => {
        exporting.export(folder, evening, permission)
      })

      draft.file.autosave(folder, draft.app.evening)
    })
  })

  // If a signal stopped the program, it exits by that signal once main has returned.
  if received is some(signal) { Signals.exit_with_signal(signal) }
  ending
}

fn close(folder: Path, edit state: State) {
  state.app.close_dialog_to_stop()
  state.file.save_or_print(folder, state.app.evening) catch e {
    fail Failure { message: "can't save the evening, so it's printed above: {e}" }
  }

  exporting.record_any_failure(folder, state.app.last_export)
  state.file.print_copies()
}

fn run(folder: Path) -> ui.Ending {
  _lock = lock(folder)
  var state = open(folder)
  ending = run_on_screen(folder, edit state) catch e {
    fail Failure { message: "can't use the terminal: {e}" }
  }

  close(folder, edit state)
  ending
}

fn main() -> u8 {
  options = cli.read<Options>("fresh-words") catch e { return cli.report(e) }
  ending = run(options.folder.path()) catch e { return io.report(1, "fresh-words: {e.message}") }
  match ending {
    :quit => 0
    :interrupted => 130  // as a shell reports Ctrl-C
  }
}
