// Writes a whole evening into the built program, PROGRAM, on a terminal of its own, and checks what
// it draws and the slips that it exports.
import exec
import io
import net
import settings
import tasks
import extra/tui

const entry_count = 70
const escape = "\x1b"
const end_of_line = "\x05"
const ctrl_z = "\x1a"
const delete = "\x1b[3~"
const page_down = "\x1b[6~"
const second_button = "\t\r"

// Each comment has 200 words of its own, and every fifth ends in the same phrase.
fn comment(number: Int) -> Text {
  var text = ""
  for word in 0..200 { text.add("e{number}w{word} ") }
  if number % 5 == 0 { text.add("The eye is led gently in.") }
  text
}

// Plays the program's output on `screen`, which is a terminal emulator, until that shows `text`.
fn wait_for(terminal: net.Conn, edit screen: tui.Pane, text: Str) {
  while not screen.frame(0).text().contains(text) {
    output = tasks.limit_waits(10s, () => terminal.next()) catch _ { none }
    _ = screen.push(output else panic("it didn't show {text}, but {screen.frame(0).text()}"))
  }
}

fn wait_until_saved(text: Str) {
  for _ in 0..200 {
    saved = io.read_text("club/evening.json") catch io.Error { reason: :missing, .. } { "" }
    if saved.contains(text) { return }
    _ = tasks.sleep(50ms)
  }

  panic("it wasn't saved")
}

fn main() {
  program = settings.program("PROGRAM") else panic("PROGRAM isn't set")
  options = exec.Start {
    input: :terminal,
    output: :terminal,
    rows: 24,
    columns: 80,
    input_permit: exec.any_input(),
  }

  :started(child) = exec.start("{program} club", options) else panic("it didn't start")
  terminal = Exec.stream(child, :input) else panic("it has no terminal")
  var screen = tui.Pane.new(80, 24, 0)
  wait_for(terminal, edit screen, "Add entries")
  for number in 1..=entry_count {
    terminal.add("Picture {number}\r".bytes)
    wait_for(terminal, edit screen, "{number.with_noun("entry", "entries")} so far")
  }

  terminal.add(escape.bytes)
  wait_for(terminal, edit screen, "quit")
  terminal.add("\r".bytes)
  for number in 1..=entry_count {
    terminal.add("\x1b[200~{comment(number)}\x1b[201~".bytes)
    wait_for(terminal, edit screen, " {number} of {entry_count} written")
    terminal.add(page_down.bytes)
  }

  wait_for(terminal, edit screen, "14 with shared phrases")
  wait_for(terminal, edit screen, "Closest earlier: 65. Picture 65")
  wait_for(terminal, edit screen, "6 words: “The eye is led gently in”")
  terminal.add(escape.bytes)
  wait_for(terminal, edit screen, "quit")

  // Once the last comment is saved, the folder gets a script of the judge's own, and an evening
  // from elsewhere.
  wait_until_saved(comment(entry_count))
  io.save("club/script.txt", "Mine")
  io.save("club/evening.json", "From the laptop")
  terminal.add("{ctrl_z}x".bytes)
  wait_for(terminal, edit screen, "already has script.txt")
  terminal.add(second_button.bytes)
  wait_for(terminal, edit screen, "evening-other-1.json")
  wait_for(terminal, edit screen, "70 slips")
  wait_for(terminal, edit screen, "14 entries still have shared phrases")
  terminal.add("\r".bytes)

  // Every entry is removed, and then they're all brought back.
  for left in reverse 0..entry_count {
    terminal.add("{delete}{second_button}".bytes)
    wait_for(terminal, edit screen, " {left} of {left} written")
  }

  for back in 1..=entry_count {
    terminal.add("u".bytes)
    wait_for(terminal, edit screen, " {back} of {back} written")
  }

  // The phrase is kept, and the list leads back to the last comment.
  terminal.add("p".bytes)
  wait_for(terminal, edit screen, "Entry 70. Picture 70")
  terminal.add("k\r".bytes)
  wait_for(terminal, edit screen, " 0 with shared phrases")
  wait_for(terminal, edit screen, "kept · 6 words")

  // That gets a postscript, which is exported on the way out.
  terminal.add("{end_of_line}\x1b[200~\u{b}Well done.\x1b[201~".bytes)
  wait_for(terminal, edit screen, "Script and slips are out of date")
  terminal.add(escape.bytes)
  wait_for(terminal, edit screen, "quit")
  terminal.add("q".bytes)
  wait_for(terminal, edit screen, "Export and quit")
  terminal.add(second_button.bytes)

  // Read to the end, since it can't end while the terminal's buffer is full.
  while tasks.limit_waits(10s, () => terminal.next()) is not none {}
  if not exec.wait_for_end(child) is :exited(0) { panic("it didn't end cleanly") }
  if io.read_text("club/evening-other-1.json") != "From the laptop" { panic("the copy is wrong") }

  for number in 1..=entry_count {
    slip = io.read_text("club/slips/slip-{number.zero_pad(3)}.txt")
    postscript = if number == entry_count { "\nWell done." } else { "" }
    if slip != "Picture {number}\n\n{comment(number)}{postscript}\n" {
      panic("slip {number} is wrong")
    }
  }
}
