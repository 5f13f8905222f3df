// What main does with the terminal. These run it on a fake one, whose mode they can see. Time is
// simulated, so waiting takes no time.
import sockets { FakeSignals }
import system { FakeDisk, FakeEnv, FakeLog, FakeStdin, FakeStdout }
import unix { FakeTerminal }
import ./helpers/keyboard { escape }

with Env = FakeEnv { vars: Map(), arguments: ["club"] },
  Fs, Disk, FileInfo, FileControl = FakeDisk.new(),
  Log = FakeLog.new(),
  Signals = FakeSignals.new(),
  Stdin = FakeStdin { input: [], stays_open: true },
  Stdout, Console = FakeStdout.new(),
  Terminal = FakeTerminal.new()

test "q puts the terminal back" {
  run_as_written()  // If the key that quits were lost, the program would rightly keep running.
  Stdin.after(1s, "Dawn{escape}")
  Stdin.after(2s, "q")
  expect main() == 0 and Terminal.mode is :normal
}

test "a signal puts the terminal back, and the program exits by it" {
  run_as_written()
  Stdin.after(1s, "Dawn{escape}")
  Stdin.after(2s, "\rA quiet start.")
  Signals.after(2001ms, each(:term, :hup))
  _ = main()
  expect Terminal.mode is :normal and Signals.exit_signal is not none
}

test "it says so if there's no terminal" {
  Terminal.attached = false
  expect main() == 1 and Log.lines.any(line => line.contains("can't use the terminal"))
}
