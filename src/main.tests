// These tests run the real main on a fake terminal. Time is simulated, so waiting takes no time.
import sockets { FakeSignals }
import system { FakeDisk, FakeEnv, FakeLog, FakeStdin, FakeStdout }
import unix { FakeTerminal, SignalKind }
import ./evening { Evening }
import ./helpers/keyboard { backspace, ctrl_c, ctrl_u, ctrl_y, delete, escape }

with Env = FakeEnv { vars: Map(), arguments: ["club"] },
  Fs, Disk, FileInfo, FileControl = FakeDisk.new(),
  Log = FakeLog.new(),
  Signals = FakeSignals.new(),
  Stdin = FakeStdin { input: [], stays_open: true },
  Stdout, Console = FakeStdout.new(),
  Terminal = FakeTerminal.new()

fn saved_entries() -> List<Text> {
  saving.load("club").0.entries.map(entry => "{entry.title}: {entry.comment}")
}

// Adds two entries, and leaves the cursor in the first one's comment.
fn start_writing() {
  run_as_written()  // If the key that quits were lost, the program would rightly keep running.
  Stdin.after(1s, "Dawn\rRed Kite{escape}")
  Stdin.after(2s, "\rA quiet start.")
}

test "q saves the evening and puts the terminal back, and the next run carries on" {
  start_writing()
  Stdin.after(3s, escape)
  Stdin.after(4s, "q")
  expect main() == 0 and Terminal.mode is :normal

  Stdin.after(1s, "\rSharp.{ctrl_c}")
  expect main() == 130
  expect saved_entries() == ["Dawn: A quiet start.", "Red Kite: Sharp."]
}

test "quitting forgets what was cut" {
  start_writing()
  Stdin.after(3s, "{ctrl_u}Cold.{ctrl_c}")
  expect main() == 130

  Stdin.after(1s, "\r{ctrl_y}{ctrl_c}")
  expect main() == 130 and saved_entries() == ["Dawn: Cold.", "Red Kite: "]
}

test "the last keys before a signal are saved" {
  start_writing()
  Signals.after(2001ms, each(:term, :hup))
  _ = main()
  expect Terminal.mode is :normal and Signals.exit_signal is not none
  expect saved_entries() == ["Dawn: A quiet start.", "Red Kite: "]
}

test "Ctrl-C keeps what's in an open dialog" {
  run_as_written()
  Stdin.after(1s, "Dawn{ctrl_c}")
  expect main() == 130 and saved_entries() == ["Dawn: "]
}

test "Ctrl-C backs out of a rename, but keeps a term" {
  run_as_written()
  Stdin.after(1s, "Old Pier{escape}")
  Stdin.after(2s, "r{backspace.repeat(6)}{ctrl_c}")
  expect main() == 130 and saved_entries() == ["Old Pier: "]

  Stdin.after(1s, "tbokeh{ctrl_c}")
  expect main() == 130 and saving.load("club").0.terms.last() == "bokeh"
}

test "whatever is open, Ctrl-C or a signal leaves the evening as Esc would have" {
  opening = each("a", "r", "t", "w", "h", "p", "x", delete, "\r")
  typed = each("", "Frost", "{backspace}{backspace}", ctrl_u, "\t")
  signal = each<SignalKind?>(none, :hup, :term)

  var saved = List<Evening>()
  for last_key in [escape, ""] {
    io.remove_tree("club")
    start_writing()
    Stdin.after(3s, escape)
    Stdin.after(4s, opening + typed + last_key)
    if last_key == "" and signal is some(kind) {
      Signals.after(5s, kind)
    } else {
      Stdin.after(5s, ctrl_c)
    }

    _ = main()
    saved.push(saving.load("club").0)
  }

  expect saved[1] == saved[0]
}

test "an evening that can't be saved shows a warning, and is printed at the end" {
  io.make_folders("club")
  Fs.free_bytes = 0
  start_writing()
  Stdin.after(3s, ctrl_c)
  expect main() == 1
  expect Stdout.out.contains("Not saved") and Stdout.out.contains(`"comment": "A quiet start."`)
}

test "x writes the script and each entry's slip, and says what's unfinished" {
  start_writing()
  Stdin.after(3s, escape)
  Stdin.after(4s, "]x")
  Stdin.after(5s, ctrl_c)
  expect main() == 130 and Stdout.out.contains("1 entry has no comment yet.")
  expect io.read_text("club/script.txt").ends_with("2 of 2: Dawn\n\nA quiet start.\n")
  expect io.read_text("club/slips/slip-001.txt") == "Red Kite\n\n\n"
  expect io.read_text("club/slips/slip-002.txt") == "Dawn\n\nA quiet start.\n"
}

test "an export that fails says so, and the comments are still saved" {
  io.make_folders("club")
  io.save("club/slips", "not a folder")
  start_writing()
  Stdin.after(3s, escape)
  Stdin.after(4s, "x")
  Stdin.after(5s, ctrl_c)
  expect main() == 130 and Stdout.out.contains("Not written")
  expect saved_entries() == ["Dawn: A quiet start.", "Red Kite: "]
}

test "a file that isn't an evening is left alone" {
  contents = each("shopping list", `{"entries":[{"title":""}]}`, `{"scores":[]}`)
  io.make_folders("club")
  io.save("club/evening.json", contents)
  start_writing()
  Stdin.after(3s, ctrl_c)
  expect main() == 1 and io.read_text("club/evening.json") == contents
  expect Log.lines.any(line => line.contains("can't read the evening"))
}

test "it says so if there's no terminal" {
  Terminal.attached = false
  expect main() == 1 and Log.lines.any(line => line.contains("can't use the terminal"))
}
