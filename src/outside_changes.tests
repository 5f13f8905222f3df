// Runs the real program while something else changes its evening.json.
import json
import server/scenarios { HostProcess, read_file, remove_file, write_file }
import ./evening { Evening }
import ./helpers { has, open, open_spring, press, quit, rename, screen, screen_after, spring }
import ./main

const escape = "\x1b"
const ctrl_c = "\x03"
const laptop: Text = spring.replace("Nicely seen.", "From the laptop.")

fn other(number: Int) -> Text? { read_file("club/evening-other-{number}.json") }

// What the program wrote once it had put the terminal back.
fn printed(program: HostProcess) -> Text {
  program.terminal_output().cut_text("\x1b[?1049l").1 else panic("it's still on the screen")
}

fn add_more(program: HostProcess) {
  for keys in ["\r More.", escape] { press(program, keys, 1s) }
}

test "an evening.json from elsewhere is kept and named, at a save and on the way out"
    with scenarios {
  scenarios.run(main.main, autostart: false, () => {
    first = open_spring()
    write_file("club/evening.json", laptop)
    for _ in 0..2 {
      add_more(first)
      expect other(1) == laptop and other(2) is none
      expect screen(first).contains("evening-other-1.json")
      expect has("evening.json", "More.") and has("evening.json", "Nicely seen.")
    }

    write_file("club/evening.json", "half a fi")
    quit(first, ["q"])
    expect other(1) == laptop and other(2) == "half a fi"
    for number in 1..=2 {
      expect printed(first).contains("evening-other-{number}.json")
    }

    second = open()
    expect screen(second).contains("More. More.") and not screen(second).contains("evening-other")
    quit(second, ["q"])
  })
}

test "an evening.json that was deleted is written again on the way out" with scenarios {
  scenarios.run(main.main, autostart: false, () => {
    program = open_spring()
    remove_file("club/evening.json")
    (key, exit_code) = each(("q", 0), (ctrl_c, 130))
    program.type_text(key)
    expect program.wait_for_exit(1s) == exit_code and other(1) is none
    expect read_file("club/evening.json") is some(saved)
      and json.decode_saved<Evening>(saved).entries == json.decode_saved<Evening>(spring).entries
  })
}

test "a file with the very same bytes needs no copy" with scenarios {
  scenarios.run(main.main, autostart: false, () => {
    program = open_spring()
    write_file("club/same.json", spring)
    rename("club/same.json", "club/evening.json")
    is_edited = each(false, true)
    if is_edited { add_more(program) }
    quit(program, ["q"])
    expect other(1) is none and not program.terminal_output().contains("evening-other")
    expect (read_file("club/evening.json") == spring) != is_edited
  })
}

test "a new evening under the old name of a renamed folder is kept" with scenarios {
  scenarios.run(main.main, autostart: false, () => {
    first = open_spring()
    rename("club", "old")
    quit(open(), ["Heron", escape, "\rA patient bird.", escape, "q"])
    add_more(first)
    quit(first, ["q"])
    expect has("evening.json", "More.") and has("evening.json", "Frost")
    expect has("evening-other-1.json", "Heron") and has("evening-other-1.json", "A patient bird.")
  })
}

test "an evening whose folder has gone is printed, even if it's unchanged" with scenarios {
  scenarios.run(main.main, autostart: false, () => {
    program = open_spring()
    rename("club", "old")
    if each(false, true) {
      add_more(program)
      expect screen(program).contains("Not saved")
    }

    _ = screen_after(program, ["q"])
    expect program.exit_code() == 1 and printed(program).contains("Nicely seen.")
    expect read_file("club/evening.json") is none and read_file("old/evening.json") == spring
  })
}
