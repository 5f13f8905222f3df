// Runs the real program, to see that an evening's first export asks before it destroys a file.
import server/scenarios { HostProcess, read_file, remove_file, write_file }
import ./helpers/evenings { spring }
import ./helpers/keyboard { down, escape, first_button, second_button }
import ./helpers/program {
  file_has, interrupt, open_editor, open_evening, press, quit, remove_folder, rename_on_disk,
  screen_after,
}
import ./main

const question = "Replace the files that are there?"

// The ways for the folder to come to hold an evening that has never been exported there.
type Past =
  | nothing
  | declined_export
  | failed_export
  // In these, another evening had been exported in the folder.
  | begun_afresh
  | copied_over_another
  | saved_over_another
  // Its evening.json is all that was brought here.
  | exported_elsewhere

fn remove_handouts() {
  for name in ["script.txt", "slips.html"] { remove_file("club/{name}") }
  remove_folder("club/slips")
}

fn open_new(title: Str) -> HostProcess {
  program = open_editor()
  press(program, [title, escape])
  program
}

fn open_after(past: Past) -> HostProcess {
  match past {
    :nothing => open_evening(spring)
    :declined_export => {
      write_file("club/script.txt", "Mine")
      program = open_evening(spring)
      press(program, ["x", escape])
      program
    }
    :failed_export => {
      write_file("club/slips", "not a folder")
      program = open_evening(spring)
      expect screen_after(program, ["x"]).contains("Not written")
      press(program, [escape])
      program
    }
    :begun_afresh => {
      quit(open_new("Frost"), ["x", escape, "q"])
      remove_file("club/evening.json")
      open_new("Frost")
    }
    :copied_over_another => {
      quit(open_new("Frost"), ["x", escape, "q"])
      open_evening(spring)
    }
    :saved_over_another => {
      program = open_evening(spring)
      rename_on_disk("club", "old")
      quit(open_new("Frost"), ["x", escape, "q"])
      press(program, ["\r More.", escape])
      program
    }
    :exported_elsewhere => {
      quit(open_evening(spring), ["x", escape, "q"])
      remove_file("club/last-export.json")
      open_editor()
    }
  }
}

fn reopen(program: HostProcess) -> HostProcess {
  interrupt(program)
  open_editor()
}

test "the first x asks about the judge's own files, even after reopening, and later ones don't"
    with scenarios {
  scenarios.run(main.main, autostart: false, () => {
    first = open_evening(spring)
    reading_order = screen_after(first, [])
    for name in ["script.txt", "slips/slip-005.txt"] { write_file("club/{name}", "Mine") }
    asked = screen_after(first, ["x"])
    expect asked.contains(question) and asked.contains("script.txt")
    expect screen_after(first, [each(first_button, escape)]) == reading_order
    expect file_has("script.txt", "Mine") and file_has("slips/slip-005.txt", "Mine")
    expect read_file("club/slips.html") is none and read_file("club/last-export.json") is none
    quit(first, ["q"])

    second = open_editor()
    expect screen_after(second, ["x"]).contains(question)
    expect screen_after(second, [second_button]).contains("4 slips")
    expect file_has("script.txt", "1 of 4: Old Pier") and file_has("slips/slip-004.txt", "Frost")
    expect read_file("club/slips/slip-005.txt") is none

    write_file("club/script.txt", "Mine")
    expect screen_after(second, [escape, "x"]).contains("4 slips")
      and file_has("script.txt", "Frost")
    quit(second, [escape, "q"])
  })
}

test "the first x doesn't ask if it would destroy nothing" with scenarios {
  scenarios.run(main.main, autostart: false, () => {
    program = open_evening(spring)
    if each(false, true) {
      for name in ["notes.txt", "slips/notes.txt", "slips/slip-5.txt"] {
        write_file("club/{name}", "Mine")
      }
    }

    expect screen_after(program, ["x"]).contains("4 slips")
    quit(program, [escape, "q"])
  })
}

test "exporting on q asks too, and quits only if it goes ahead" with scenarios {
  scenarios.run(main.main, autostart: false, () => {
    write_file("club/slips.html", "Mine")
    program = open_evening(spring)
    reading_order = screen_after(program, [])
    asked = screen_after(program, ["q", second_button])
    expect asked.contains(question) and asked.contains("slips.html")
    expect screen_after(program, [each(first_button, escape)]) == reading_order
    expect file_has("slips.html", "Mine")

    quit(program, ["q", second_button, second_button])
    expect file_has("slips.html", "Nicely seen.") and file_has("script.txt", "Nicely seen.")
  })
}

test "however an evening came to its folder, just its first export there asks about any handout"
    with scenarios {
  set_time_limit(120s)
  scenarios.run(main.main, autostart: false, () => {
    var program = open_after(each(Past.all))
    is_reopened = each(false, true)
    if is_reopened { program = reopen(program) }

    for name in ["script.txt", "slips.html", "slips/slip-001.txt", "slips/slip-1000.txt"] {
      remove_handouts()
      write_file("club/{name}", "Mine")
      record = read_file("club/last-export.json")
      asked = screen_after(program, ["x"])
      press(program, [first_button])
      expect file_has(name, "Mine") and read_file("club/last-export.json") == record
      expect asked.contains(question) and asked.contains(name)
    }

    // It's still the same evening with every entry changed.
    press(program, ["x", second_button, escape, "r II\r{down}".repeat(4)])
    if is_reopened { program = reopen(program) }
    expect not screen_after(program, ["x"]).contains(question)
      and file_has("script.txt", "Frost II")
    quit(program, [escape, "q"])
  })
}

test "an evening that an earlier version exported isn't asked about, even if it's been edited"
    with scenarios {
  scenarios.run(main.main, autostart: false, () => {
    quit(open_evening(spring), ["x", escape, "q"])

    // That version wrote the same record, and left evening.json as it was.
    write_file("club/evening.json", spring.replace("Nicely", each("Nicely", "Well")))
    first = open_editor()
    press(first, ["r II\r{down}".repeat(each(0, 4))])
    second = reopen(first)
    expect screen_after(second, ["x"]).contains("4 slips")
    quit(second, [escape, "q"])
  })
}

test "an evening from an earlier version counts as exported while half its entries are unchanged"
    with scenarios {
  scenarios.run(main.main, autostart: false, () => {
    quit(open_evening(spring), ["x", escape, "q"])
    endings: List<Str> = ["is led.", "please.", "away."]
    changed = each(2, 3)
    var older = Text(spring)
    for ending in endings[..changed] { older = older.replace(ending, "{ending} More.") }
    write_file("club/evening.json", older)

    program = open_editor()
    shown = screen_after(program, ["x"])
    if changed == 2 {
      expect shown.contains("4 slips") and file_has("script.txt", "please. More.")
    } else {
      expect shown.contains(question) and shown.contains("script.txt")
      expect not file_has("script.txt", "More.")
    }

    program.signal(:kill)
  })
}

test "going ahead with an export that then fails doesn't answer for the next one" with scenarios {
  scenarios.run(main.main, autostart: false, () => {
    quit(open_evening(spring), ["q"])
    for name in ["script.txt", "slips"] { write_file("club/{name}", "Mine") }
    program = open_editor()
    asked = screen_after(program, ["q", second_button])
    expect asked.contains(question) and asked.contains("script.txt")
    failed = screen_after(program, [second_button])
    expect failed.contains("Not written") and program.exit_code() is none
    expect failed.contains("Script and slips are out of date")

    press(program, [escape])
    remove_file("club/slips")
    expect screen_after(program, ["x"]).contains(question)
    exported = screen_after(program, [second_button])
    expect exported.contains("4 slips") and not exported.contains("out of date")
    expect file_has("slips/slip-004.txt", "Frost")
    quit(program, [escape, "q"])
  })
}
