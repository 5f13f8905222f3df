// Runs the real program, to see that it warns of a script and slips that are out of date.
import io
import server/scenarios {
  HostProcess, main_host, read_file, remove_file, start_command, write_file,
}
import ./helpers { press, screen }
import ./main

const escape = "\x1b"
const backspace = "\x7f"
const delete = "\x1b[3~"
const home = "\x1b[H"
const ctrl_c = "\x03"

// These answer the question that `q` asks.
const just_quit = "\r"
const export_and_quit = "\t\r"

fn write_evening() {
  write_file(
    "club/evening.json",
    """
      \{"entries": [
        \{"title": "Old Pier", "comment": "The horizon slopes."},
        \{"title": "Red Kite", "comment": "Sharp eye."}
      ]}
      """,
  )
}

fn open() -> HostProcess {
  program = start_command("club", has_terminal: true)
  press(program, "", 100ms)
  expect screen(program).contains("Reading order")
  program
}

// Types each group of keys, and returns whether the warning then shows.
fn warns_after(program: HostProcess, groups: [Str]) -> Bool {
  for keys in groups { press(program, keys, 100ms) }
  screen(program).contains("Script and slips are out of date")
}

fn open_and_export() -> HostProcess {
  write_evening()
  program = open()
  expect not warns_after(program, []) and not warns_after(program, ["x", escape])
  program
}

fn quit(program: HostProcess, groups: [Str]) {
  for keys in groups { press(program, keys, 100ms) }
  expect program.wait_for_exit(1s) == 0
}

fn has(name: Str, text: Str) -> Bool {
  read_file("club/{name}") is some(all) and all.contains(text)
}

// Puts a plain file in place of the folder of slips.
fn block_slips() {
  main_host().run_function(() => io.remove_tree("club/slips") catch e { panic("{e}") })
  write_file("club/slips", "not a folder")
}

test "the warning comes with a change to a comment or the order, and goes when that's put back"
    with scenarios {
  scenarios.run(main.main, autostart: false, () => {
    program = open_and_export()
    expect not warns_after(program, ["+", "tbokeh", escape, "wwow", escape])
    expect warns_after(program, ["\rs"]) and not warns_after(program, [backspace])
    expect warns_after(program, [escape, "]"]) and not warns_after(program, ["["])
    quit(program, ["q"])
  })
}

test "adding, renaming or removing an entry brings the warning" with scenarios {
  scenarios.run(main.main, autostart: false, () => {
    program = open_and_export()
    expect warns_after(program, [each("aDawn\r", "r II\r", "{delete}\t\r"), escape])
    expect not warns_after(program, ["x", escape])
    quit(program, ["q"])
  })
}

test "the warning is still there on reopening, until q exports" with scenarios {
  scenarios.run(main.main, autostart: false, () => {
    first = open_and_export()
    expect warns_after(first, ["\r Level it.", escape, "q"])
    expect screen(first).contains("Export and quit")
      and screen(first).contains("Quit without exporting")
    expect warns_after(first, [escape]) and not screen(first).contains("Export and quit")
    quit(first, ["q", just_quit])
    expect has("evening.json", "Level it.") and not has("script.txt", "Level it.")

    second = open()
    expect warns_after(second, [])
    quit(second, ["q", export_and_quit])
    for name in ["script.txt", "slips.html", "slips/slip-001.txt"] { expect has(name, "Level it.") }

    third = open()
    expect not warns_after(third, [])
    quit(third, ["q"])
  })
}

test "if the export on quitting fails, the program stays open and goes on warning" with scenarios {
  scenarios.run(main.main, autostart: false, () => {
    program = open_and_export()
    block_slips()
    expect warns_after(program, ["\rs", escape, "q", export_and_quit])
    expect screen(program).contains("Not written") and program.exit_code() is none
    expect warns_after(program, [escape, "\r", backspace])
    program.signal(:kill)
    _ = program.wait_for_exit(1s)

    again = open()
    expect warns_after(again, [])
    quit(again, ["q", just_quit])
  })
}

test "a script from before exports were recorded is out of date until the next" with scenarios {
  scenarios.run(main.main, autostart: false, () => {
    write_evening()
    write_file("club/script.txt", "1 of 2: Old Pier")
    program = open()
    expect warns_after(program, []) and not warns_after(program, ["x", escape])
    quit(program, ["q"])
  })
}
