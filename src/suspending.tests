// Runs the real program, since it's the event loop and not the view that suspends at Ctrl-Z.
import server/scenarios { HostProcess }
import ./helpers/evenings { spring }
import ./helpers/keyboard { ctrl_z, delete, down, escape, remove, shift_tab, up }
import ./helpers/program { open_evening, press, quit, screen_after }
import ./main

fn has_left_the_screen(program: HostProcess) -> Bool {
  program.terminal_output().contains("\x1b[?1049l")
}

test "Ctrl-Z does nothing in the reading order or the shared phrases" with scenarios {
  scenarios.run(main.main, autostart: false, () => {
    program = open_evening(spring)
    whole = screen_after(program, [down])
    without_kite = screen_after(program, [remove])
    expect without_kite.contains("3 of 3 written")
    expect screen_after(program, [ctrl_z]) == without_kite and not has_left_the_screen(program)
    expect screen_after(program, ["u"]) == whole

    expect screen_after(program, [up, "\rs", "\t", ctrl_z]).contains("led.s")
    expect not has_left_the_screen(program)
    expect not screen_after(program, [escape, ctrl_z]).contains("led.s")
    quit(program, [escape, "q"])
  })
}

test "wherever the judge is, Ctrl-Z leaves the editor on the screen" with scenarios {
  set_time_limit(120s)

  // Each leads from the reading order to a panel or a dialog.
  ways: List<Str> = [
    "",
    "\r",
    "\t",
    "\r\t",
    "\r\t\t",
    shift_tab,
    "a",
    "r",
    "t",
    "w",
    "h",
    "p",
    "x",
    delete,
    "q",
  ]

  scenarios.run(main.main, autostart: false, () => {
    program = open_evening(spring)

    // An export that's out of date makes `q` ask. With no entries, there's only the reading order.
    press(program, ["x", escape, remove.repeat(each(1, 4))])
    (columns, rows) = each((80, 24), (1, 1))
    program.resize(columns, rows)
    for way in ways {
      press(program, [way, ctrl_z, escape, escape])
      expect not has_left_the_screen(program)
      if way == "x" { press(program, ["aMist", escape]) }
    }

    program.signal(:kill)
  })
}
