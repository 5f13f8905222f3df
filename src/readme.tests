import server/scenarios { read_file }
import ./helpers/keyboard { ctrl_w, escape, page_down }
import ./helpers/program { open_editor, press, quit, screen_after }
import ./main

test "the first evening in README.md runs as it's shown" with scenarios {
  scenarios.run(main.main, autostart: false, () => {
    program = open_editor()
    press(program, ["Old Pier\rRed Kite\rDawn\r", escape])
    press(program, ["\rA calm scene, and the eye is led along the rail."])
    repeated = screen_after(program, [page_down, "Sharp feathers, and the eye is led to the beak."])
    for shown in [
      "1 ! Old Pier",
      "2 ! Red Kite",
      "Shared phrases: 1",
      "5 words: “and the eye is led” also in 1",
      "Closest earlier: 1. Old Pier",
      "A calm scene, and the eye is led along the rail.",
    ] {
      expect repeated.contains(shown)
    }

    reworded = screen_after(program, [ctrl_w.repeat(7), "the wings point to the beak."])
    expect reworded.contains("1 ✓ Old Pier") and reworded.contains("2 ✓ Red Kite")
    quit(program, [page_down, "Worth the early start.", escape, "x", "\r", "q"])
    expect read_file("club/script.txt") == """
      1 of 3: Old Pier

      A calm scene, and the eye is led along the rail.


      2 of 3: Red Kite

      Sharp feathers, and the wings point to the beak.


      3 of 3: Dawn

      Worth the early start.

      """
  })
}
