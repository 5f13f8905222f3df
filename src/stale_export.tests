// Runs the real program, to see that it warns of a script and slips that are out of date.
import random
import server/scenarios { HostProcess, main_host, remove_file, write_file }
import ./evening { Entry }
import ./helpers/keyboard { backspace, delete, escape, first_button, home, remove, second_button }
import ./helpers/program {
  Exit, file_has, leave, open_editor, open_evening, press, quit, read_handouts, remove_folder,
  saved_evening, screen, warns_after,
}
import ./main

const two_entries = """
  \{"entries": [
    \{"title": "Old Pier", "comment": "The horizon slopes."},
    \{"title": "Red Kite", "comment": "Sharp eye."}
  ]}
  """

fn open_and_export() -> HostProcess {
  program = open_evening(two_entries)
  expect not warns_after(program, []) and not warns_after(program, ["x", escape])
  program
}

// Puts a plain file in place of the folder of slips.
fn block_slips() {
  remove_folder("club/slips")
  write_file("club/slips", "not a folder")
}

type Step =
  | type_letter
  | erase_letter
  | move_later
  | add_entry
  | remove_entry
  | lengthen_title
  | shorten_title
  | change_settings
  | edit_script
  | remove_script
  | export
  | fail_to_export
  | reopen

// Each starts and ends in the reading order.
fn keys_for(step: Step, has_export_failed: Bool) -> List<Text> {
  match step {
    :type_letter => ["\rs", escape]
    :erase_letter => ["\r{backspace}", escape]
    :move_later => ["]"]
    :add_entry => ["aDawn\r", escape]
    :remove_entry => ["aDawn\r", escape, delete, second_button]
    :lengthen_title => ["rs\r"]
    :shorten_title => ["r{backspace}\r"]
    :change_settings => ["+", "tbokeh", escape, "wwow", escape]
    :export | :fail_to_export if has_export_failed => ["x", second_button, escape]
    :export | :fail_to_export => ["x", escape]
    :edit_script | :remove_script | :reopen => []
  }
}

test "the warning comes with a change to a comment or the order, and goes when that's put back"
    with scenarios {
  scenarios.run(main.main, autostart: false, () => {
    program = open_and_export()
    expect not warns_after(program, ["+", "tbokeh", escape, "wwow", escape])
    expect warns_after(program, ["\rs"]) and not warns_after(program, [backspace])
    expect warns_after(program, [escape, "]"]) and not warns_after(program, ["["])
    quit(program, ["q"])
  })
}

test "adding, renaming or removing an entry brings the warning" with scenarios {
  scenarios.run(main.main, autostart: false, () => {
    program = open_and_export()
    expect warns_after(program, [each("aDawn\r", "r II\r", remove), escape])
    expect not warns_after(program, ["x", escape])
    quit(program, ["q"])
  })
}

test "the warning is still there on reopening, until q exports" with scenarios {
  scenarios.run(main.main, autostart: false, () => {
    first = open_and_export()
    expect warns_after(first, ["\r Level it.", escape, "q"])
    expect screen(first).contains("Export and quit")
      and screen(first).contains("Quit without exporting")
    expect warns_after(first, [escape]) and not screen(first).contains("Export and quit")
    quit(first, ["q", first_button])
    expect file_has("evening.json", "Level it.") and not file_has("script.txt", "Level it.")

    second = open_editor()
    expect warns_after(second, [])
    quit(second, ["q", second_button])
    for name in ["script.txt", "slips.html", "slips/slip-001.txt"] {
      expect file_has(name, "Level it.")
    }

    third = open_editor()
    expect not warns_after(third, [])
    quit(third, ["q"])
  })
}

test "if the export on quitting fails, the program stays open and goes on warning" with scenarios {
  scenarios.run(main.main, autostart: false, () => {
    program = open_and_export()
    block_slips()
    expect warns_after(program, ["\rs", escape, "q", second_button])
    expect screen(program).contains("Not written") and program.exit_code() is none
    expect warns_after(program, [escape, "\r", backspace])
    program.signal(:kill)
    _ = program.wait_for_exit(1s)

    again = open_editor()
    expect warns_after(again, [])
    quit(again, ["q", first_button])
  })
}

test "a script from before exports were recorded is out of date until the next" with scenarios {
  scenarios.run(main.main, autostart: false, () => {
    write_file("club/script.txt", "1 of 2: Old Pier")
    program = open_evening(two_entries)
    expect warns_after(program, []) and not warns_after(program, ["x", second_button, escape])
    quit(program, ["q"])
  })
}

test "whatever is done, it warns just when it should, and exports only when it's asked"
    with scenarios {
  set_time_limit(120s)
  var rng = random.new(u64(each(0..8)))
  scenarios.run(main.main, autostart: false, () => {
    var program = open_evening(two_entries), has_tried = false, should_warn = false
    var exported: List<Entry>? = none
    for _ in 0..40 {
      step = if rng.chance(0.15) { Step.reopen } else { Step.all[rng.below(Step.all.size)] }
      if step is :edit_script {
        if has_tried { write_file("club/script.txt", "My own words.") }
      }

      if step is :remove_script { remove_file("club/script.txt") }
      before = read_handouts()

      if step is :fail_to_export { block_slips() }
      for keys in keys_for(step, has_tried and exported is none) { press(program, [keys]) }
      if step is :fail_to_export { remove_file("club/slips") }
      if step is :reopen {
        leave(program, Exit.all[rng.below(Exit.all.size)], should_warn)
        program = open_editor()
      }

      press(program, [home], 1s)
      if step is :export | :fail_to_export {
        has_tried = true
        exported = if step is :export { saved_evening().entries } else { none }
      } else {
        expect read_handouts() == before
      }

      should_warn = has_tried and exported != saved_evening().entries
      expect warns_after(program, []) == should_warn
    }

    leave(program, :quit, should_warn)
  })
}

test "wherever an export is cut short, no warning means that every file is right" with scenarios {
  set_time_limit(120s)
  scenarios.run(main.main, autostart: false, () => {
    first = open_and_export()
    as_it_was = read_handouts()
    press(first, ["]"], 1s)
    simulate(() => press(first, ["x"], 1s))
    if first.exit_code() is none { leave(first, :kill, false) }

    second = open_editor()
    if not warns_after(second, []) {
      expect file_has("script.txt", "2 of 2: Old Pier")
        and file_has("slips.html", "eye.\n</section>\n<")
      expect file_has("slips/slip-001.txt", "Red Kite")
        and file_has("slips/slip-002.txt", "Old Pier")
    }

    if not warns_after(second, ["]"]) { expect read_handouts() == as_it_was }
    leave(second, :kill, false)
  })
}

test "an export that a full disk stopped before it began is still warned of on reopening"
    with scenarios {
  scenarios.run(main.main, autostart: false, () => {
    first = open_evening(two_entries)
    if each(false, true) { expect not warns_after(first, ["x", escape]) }
    main_host().edit_disk(disk => disk.free_bytes = 0)
    expect warns_after(first, ["x", escape])
    main_host().edit_disk(disk => disk.free_bytes = 1_000_000)
    leave(first, each(Exit.ctrl_c, Exit.closed_terminal), false)

    second = open_editor()
    expect warns_after(second, [])
    leave(second, :kill, false)
  })
}

test "a record that's lost or damaged brings the warning, even with the script gone"
    with scenarios {
  scenarios.run(main.main, autostart: false, () => {
    quit(open_and_export(), ["q"])
    remove_file("club/script.txt")
    remove_file("club/last-export.json")
    if each(false, true) { write_file("club/last-export.json", "shopping list") }
    program = open_editor()
    expect warns_after(program, []) and not warns_after(program, ["x", second_button, escape])
    quit(program, ["q"])
  })
}

test "a record that the last version wrote still vouches for its export" with scenarios {
  scenarios.run(main.main, autostart: false, () => {
    write_file(
      "club/last-export.json",
      `{"finished":[{"title":"Old Pier","comment":"The horizon slopes."},`
        + `{"title":"Red Kite","comment":"Sharp eye."}]}`,
    )
    program = open_evening(two_entries)
    expect not warns_after(program, []) and warns_after(program, ["]"])
    leave(program, :kill, false)
  })
}
