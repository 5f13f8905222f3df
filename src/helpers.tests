import io
import tasks
import extra/tui
import server/scenarios { HostProcess, main_host, read_file, start_command, write_file }
import ./evening { Evening }
import ./runs { MinWords }

// The entries are called "Picture 0", "Picture 1" and so on.
pub fn evening_of(comments: [Str], min_words: MinWords = 2) -> Evening {
  var evening = Evening.new()
  evening.min_words = min_words
  for index, comment in comments {
    evening.add("Picture {index}")
    evening.set_comment(index, comment)
  }

  evening
}

pub fn press(program: HostProcess, keys: Str, pause: Duration) {
  program.type_text(keys)
  _ = tasks.sleep(pause)
}

// What the program shows on its terminal of 80 by 24.
pub fn screen(program: HostProcess) -> Text {
  var pane = tui.Pane.new(80, 24, 0)
  _ = pane.push(program.terminal_output().bytes)
  pane.frame(0).text()
}

pub fn open() -> HostProcess {
  program = start_command("club", has_terminal: true)
  press(program, "", 100ms)
  expect screen(program).contains("Reading order")
  program
}

pub fn quit(program: HostProcess, groups: [Str]) {
  for keys in groups { press(program, keys, 100ms) }
  expect program.wait_for_exit(1s) == 0
}

pub fn has(name: Str, text: Str) -> Bool {
  read_file("club/{name}") is some(all) and all.contains(text)
}

// Types each group of keys, and returns what's then on the screen.
pub fn screen_after(program: HostProcess, groups: [Str]) -> Text {
  for keys in groups { press(program, keys, 100ms) }
  screen(program)
}

// An evening.json that has never been exported. Its first comment shares two phrases.
pub const spring = """
  \{"entries": [
    \{"title": "Old Pier", "comment": "A bright patch in the top left corner. The eye is led."},
    \{"title": "Red Kite", "comment": "Crop in the top left corner, please."},
    \{"title": "Dawn", "comment": "Here the eye is led away."},
    \{"title": "Frost", "comment": "Nicely seen."}
  ]}
  """

pub fn open_spring() -> HostProcess {
  write_file("club/evening.json", spring)
  open()
}

pub fn rename(from: Path, to: Path) {
  main_host().run_function(() => io.rename(from, to) catch e { panic("{e}") })
}
