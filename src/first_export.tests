// Runs the real program, to see that an evening's first export asks before it destroys a file.
import server/scenarios { read_file, write_file }
import ./helpers { has, open, open_spring, quit, screen_after }
import ./main

const escape = "\x1b"
const question = "Replace the files that are there?"

// These choose a dialog's first button, and its second.
const first_button = "\r"
const second_button = "\t\r"

test "the first x asks about the judge's own files, even after reopening, and later ones don't"
    with scenarios {
  scenarios.run(main.main, autostart: false, () => {
    first = open_spring()
    reading_order = screen_after(first, [])
    for name in ["script.txt", "slips/slip-005.txt"] { write_file("club/{name}", "Mine") }
    asked = screen_after(first, ["x"])
    expect asked.contains(question) and asked.contains("script.txt")
    expect screen_after(first, [each(first_button, escape)]) == reading_order
    expect has("script.txt", "Mine") and has("slips/slip-005.txt", "Mine")
    expect read_file("club/slips.html") is none and read_file("club/last-export.json") is none
    quit(first, ["q"])

    second = open()
    expect screen_after(second, ["x"]).contains(question)
    expect screen_after(second, [second_button]).contains("4 slips")
    expect has("script.txt", "1 of 4: Old Pier") and has("slips/slip-004.txt", "Frost")
    expect read_file("club/slips/slip-005.txt") is none

    write_file("club/script.txt", "Mine")
    expect screen_after(second, [escape, "x"]).contains("4 slips") and has("script.txt", "Frost")
    quit(second, [escape, "q"])
  })
}

test "the first x doesn't ask if it would destroy nothing" with scenarios {
  scenarios.run(main.main, autostart: false, () => {
    program = open_spring()
    if each(false, true) {
      for name in ["notes.txt", "slips/notes.txt", "slips/slip-5.txt"] {
        write_file("club/{name}", "Mine")
      }
    }

    expect screen_after(program, ["x"]).contains("4 slips")
    quit(program, [escape, "q"])
  })
}

test "exporting on q asks too, and quits only if it goes ahead" with scenarios {
  scenarios.run(main.main, autostart: false, () => {
    write_file("club/slips.html", "Mine")
    program = open_spring()
    reading_order = screen_after(program, [])
    asked = screen_after(program, ["q", second_button])
    expect asked.contains(question) and asked.contains("slips.html")
    expect screen_after(program, [each(first_button, escape)]) == reading_order
    expect has("slips.html", "Mine")

    quit(program, ["q", second_button, second_button])
    expect has("slips.html", "Nicely seen.") and has("script.txt", "Nicely seen.")
  })
}
