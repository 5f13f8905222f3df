// Runs the real program on a simulated machine, with its evening in the folder "club". Time is
// simulated too, so a pause takes none. Call these inside `scenarios.run`.
import io
import tasks
import extra/tui
import server/scenarios { HostProcess, main_host, read_file, start_command, write_file }
import ../evening { Evening }
import ./evenings { evening_from_json }
import ./keyboard { ctrl_c, escape, first_button }

pub fn open_editor() -> HostProcess {
  program = start_command("club", has_terminal: true)
  expect screen_after(program, [""]).contains("Reading order")
  program
}

// Puts this in evening.json first.
pub fn open_evening(saved: Str) -> HostProcess {
  write_file("club/evening.json", saved)
  open_editor()
}

// Starts a new evening with these titles, and leaves the cursor in the first one's empty comment.
pub fn start_writing(titles: [Str]) -> HostProcess {
  program = open_editor()
  expect screen(program).contains("Add entries")
  press(program, [titles.join("\r") + escape, "\r"], 1s)
  program
}

// Types each group of keys, with a pause after it.
pub fn press(program: HostProcess, groups: [Str], pause: Duration = 100ms) {
  for keys in groups {
    program.type_text(keys)
    _ = tasks.sleep(pause)
  }
}

// This is long enough for an autosave.
pub fn wait_a_second() { _ = tasks.sleep(1s) }

// What the program shows on its terminal of 80 by 24.
pub fn screen(program: HostProcess) -> Text {
  var pane = tui.Pane.new(80, 24, 0)
  _ = pane.push(program.terminal_output().bytes)
  pane.frame(0).text()
}

pub fn screen_after(program: HostProcess, groups: [Str]) -> Text {
  press(program, groups)
  screen(program)
}

// Whether it then warns that the export is out of date.
pub fn warns_after(program: HostProcess, groups: [Str]) -> Bool {
  screen_after(program, groups).contains("Script and slips are out of date")
}

pub fn quit(program: HostProcess, groups: [Str]) {
  press(program, groups)
  expect program.wait_for_exit(1s) == 0
}

pub type Exit = quit | ctrl_c | closed_terminal | kill

// Ctrl-C, a closed terminal and a kill come while any question is open.
pub fn leave(program: HostProcess, exit: Exit, is_asked: Bool) {
  if is_asked { press(program, ["q"]) }
  match exit {
    :quit => program.type_text(if is_asked { first_button } else { "q" })
    :ctrl_c => program.type_text(ctrl_c)
    :closed_terminal => program.signal(:hup)
    :kill => program.signal(:kill)
  }

  expect program.wait_for_exit(1s) is not none
}

pub fn interrupt(program: HostProcess) {
  program.type_text(ctrl_c)
  expect program.wait_for_exit(1s) == 130
}

pub fn saved_evening() -> Evening {
  evening_from_json(read_file("club/evening.json") else panic("nothing is saved"))
}

// The file is in the evening's folder, and has this text somewhere in it.
pub fn file_has(name: Str, text: Str) -> Bool {
  read_file("club/{name}") is some(all) and all.contains(text)
}

// The script, the sheet and the first two slips.
pub fn read_handouts() -> List<Text?> {
  names: List<Text> = ["script.txt", "slips.html", "slips/slip-001.txt", "slips/slip-002.txt"]
  names.map(name => read_file("club/{name}"))
}

pub fn rename_on_disk(from: Path, to: Path) {
  main_host().run_function(() => io.rename(from, to) catch e { panic("{e}") })
}

pub fn remove_folder(path: Path) {
  main_host().run_function(() => io.remove_tree(path) catch e { panic("{e}") })
}
