// Runs the real program, since it's the event loop and not the view that suspends at Ctrl-Z.
import server/scenarios { HostProcess }
import ./helpers { open_spring, quit, screen_after }
import ./main

const escape = "\x1b"
const delete = "\x1b[3~"
const down = "\x1b[B"
const ctrl_z = "\x1a"
const remove = "{delete}\t\r"

fn has_left_the_screen(program: HostProcess) -> Bool {
  program.terminal_output().contains("\x1b[?1049l")
}

test "Ctrl-Z does nothing in the reading order or the shared phrases" with scenarios {
  scenarios.run(main.main, autostart: false, () => {
    program = open_spring()
    whole = screen_after(program, [down])
    without_kite = screen_after(program, [remove])
    expect without_kite.contains("3 of 3 written")
    expect screen_after(program, [ctrl_z]) == without_kite and not has_left_the_screen(program)
    expect screen_after(program, ["u"]) == whole

    expect screen_after(program, ["\x1b[A", "\rs", "\t", ctrl_z]).contains("led.s")
    expect not has_left_the_screen(program)
    expect not screen_after(program, [escape, ctrl_z]).contains("led.s")
    quit(program, [escape, "q"])
  })
}
