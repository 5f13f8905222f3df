// Runs the real program while something else changes its evening.json.
import file_details
import io
import random
import sim
import server/scenarios {
  HostProcess, main_host, read_file, read_file_bytes, remove_file, start_command, write_file,
}
import ./helpers/evenings { evening_from_json, spring }
import ./helpers/keyboard { ctrl_c, down, escape }
import ./helpers/program {
  file_has, open_editor, open_evening, press, quit, rename_on_disk, saved_evening, screen,
  screen_after, wait_a_second,
}
import ./main

const laptop: Text = spring.replace("Nicely seen.", "From the laptop.")

fn other(number: Int) -> Text? { read_file("club/evening-other-{number}.json") }

// What the program wrote once it had put the terminal back.
fn printed(program: HostProcess) -> Text {
  program.terminal_output().cut_text("\x1b[?1049l").1 else panic("it's still on the screen")
}

fn add_more(program: HostProcess) { press(program, ["\r More.", escape], 1s) }

test "an evening.json from elsewhere is kept and named, at a save and on the way out"
    with scenarios {
  scenarios.run(main.main, autostart: false, () => {
    first = open_evening(spring)
    write_file("club/evening.json", laptop)
    for _ in 0..2 {
      add_more(first)
      expect other(1) == laptop and other(2) is none
      expect screen(first).contains("evening-other-1.json")
      expect file_has("evening.json", "More.") and file_has("evening.json", "Nicely seen.")
    }

    write_file("club/evening.json", "half a fi")
    quit(first, ["q"])
    expect other(1) == laptop and other(2) == "half a fi"
    for number in 1..=2 {
      expect printed(first).contains("evening-other-{number}.json")
    }

    second = open_editor()
    expect screen(second).contains("More. More.") and not screen(second).contains("evening-other")
    quit(second, ["q"])
  })
}

test "a copy opens as an evening of its own in a new folder" with scenarios {
  scenarios.run(main.main, autostart: false, () => {
    first = open_evening(spring)
    write_file("club/evening.json", laptop)
    quit(first, ["q"])
    write_file("other/evening.json", other(1) else panic("there's no copy"))

    second = start_command("other", has_terminal: true)
    shown = screen_after(second, ["", down.repeat(3)])
    expect shown.contains("4. Frost") and shown.contains("From the laptop.")
    for warning in ["out of date", "Outside changes", "Not saved"] {
      expect not shown.contains(warning)
    }

    quit(second, ["q"])
  })
}

test "an evening.json that was deleted is written again on the way out" with scenarios {
  scenarios.run(main.main, autostart: false, () => {
    program = open_evening(spring)
    remove_file("club/evening.json")
    (key, exit_code) = each(("q", 0), (ctrl_c, 130))
    program.type_text(key)
    expect program.wait_for_exit(1s) == exit_code and other(1) is none
    expect saved_evening().entries == evening_from_json(spring).entries
  })
}

test "a file with the very same bytes needs no copy" with scenarios {
  scenarios.run(main.main, autostart: false, () => {
    program = open_evening(spring)
    write_file("club/same.json", spring)
    rename_on_disk("club/same.json", "club/evening.json")
    is_edited = each(false, true)
    if is_edited { add_more(program) }
    quit(program, ["q"])
    expect other(1) is none and not program.terminal_output().contains("evening-other")
    expect (read_file("club/evening.json") == spring) != is_edited
  })
}

test "a new evening under the old name of a renamed folder is kept" with scenarios {
  scenarios.run(main.main, autostart: false, () => {
    first = open_evening(spring)
    rename_on_disk("club", "old")
    quit(open_editor(), ["Heron", escape, "\rA patient bird.", escape, "q"])
    add_more(first)
    quit(first, ["q"])
    expect file_has("evening.json", "More.") and file_has("evening.json", "Frost")
    expect file_has("evening-other-1.json", "Heron")
      and file_has("evening-other-1.json", "A patient bird.")
  })
}

test "an evening whose folder has gone is printed, even if it's unchanged" with scenarios {
  scenarios.run(main.main, autostart: false, () => {
    program = open_evening(spring)
    rename_on_disk("club", "old")
    if each(false, true) {
      add_more(program)
      expect screen(program).contains("Not saved")
    }

    press(program, ["q"])
    expect program.exit_code() == 1 and printed(program).contains("Nicely seen.")
    expect read_file("club/evening.json") is none and read_file("old/evening.json") == spring
  })
}

type Change = nothing | other_evening | not_text | emptied | deleted
type Trouble = nothing | full_disk | unreadable | folder_away

fn set_trouble(trouble: Trouble, is_on: Bool) {
  match trouble {
    :nothing => {}
    :full_disk => main_host().edit_disk(disk => disk.free_bytes = if is_on { 0 } else { 1 << 20 })
    :unreadable => main_host().edit_disk(disk => {
      disk.denied = if is_on { ["club/evening.json"] } else { [] }
    })
    :folder_away => if is_on {
      rename_on_disk("club", "old")
    } else {
      rename_on_disk("old", "club")
    }
  }
}

// Returns what evening.json now holds, if it has been replaced.
fn make_change(change: Change, round: Int) -> List<u8>? {
  contents: List<u8> = match change {
    :nothing => return none
    :deleted => {
      remove_file("club/evening.json")
      return none
    }
    :other_evening => spring.replace("Nicely", "Round {round}").into_bytes()
    :not_text => concat([[0xff, 0], "\r\n{round}"])
    :emptied => []
  }

  write_file("club/evening.json", contents)
  contents
}

test "whatever happens to the file, each outside version is kept once, and mine is saved or printed"
    with scenarios {
  set_time_limit(120s)
  rounds = 6
  var rng = random.new(u64(each(0..40)))
  scenarios.run(main.main, autostart: false, () => {
    // The second name is taken from the start.
    var copies = List.filled<List<u8>?>(rounds + 2, none), made = List<Text>()
    copies[1] = copy "older".bytes
    write_file("club/evening-other-2.json", "older")
    program = open_evening(spring)
    var comment = "The eye is led."

    for round in 1..=rounds {
      if make_change(Change.all[rng.below(Change.all.size)], round) is some(outside) {
        free = copies.find(none) else panic("there's a name for each round")
        copies[free] = outside
        made.push("evening-other-{free + 1}.json")
      }

      if round < rounds {
        trouble = Trouble.all[rng.below(Trouble.all.size)]
        before = read_file_bytes("club/evening.json")
        set_trouble(trouble, true)
        add_more(program)
        comment += " More."
        expect screen(program).contains("Not saved") == (trouble != :nothing)
        set_trouble(trouble, false)
        if trouble != :nothing { expect read_file_bytes("club/evening.json") == before }

        wait_a_second()
        expect not screen(program).contains("Not saved")
        expect screen(program).contains(made.last() else "evening-other") == not made.is_empty()
      } else {
        match rng.below(3) {
          0 => program.type_text("q")
          1 => program.type_text(ctrl_c)
          else => program.signal(:term)
        }

        expect program.wait_for_exit(1s) is not none
      }

      expect file_has("evening.json", "{comment}\"") and file_has("evening.json", "Nicely seen.")
      for index, contents in copies {
        expect read_file_bytes("club/evening-other-{index + 1}.json") == contents
      }
    }

    expect printed(program).count("evening-other") == made.size
    for name in made { expect printed(program).contains(name) }
  })
}

test "on the way out, a file that can't be read or kept is left alone, and the evening is printed"
    with scenarios {
  scenarios.run(main.main, autostart: false, () => {
    program = open_evening(spring)
    write_file("club/evening.json", "half a fi")
    add_more(program)
    write_file("club/evening.json", laptop)
    trouble = each(Trouble.full_disk, Trouble.unreadable)
    set_trouble(trouble, true)
    program.type_text("q")
    expect program.wait_for_exit(1s) == 1
    set_trouble(trouble, false)
    expect read_file("club/evening.json") == laptop and other(2) is none
    expect printed(program).contains("More.") and printed(program).contains("evening-other-1.json")
  })
}

test "wherever a save is cut short, the outside version is still in the folder" with scenarios {
  set_time_limit(120s)
  scenarios.run(main.main, autostart: false, () => {
    program = open_evening(spring)
    write_file("club/evening.json", laptop)
    simulate(() => press(program, ["\rs"], 1s))
    if program.exit_code() is none { program.signal(:kill) }
    expect read_file("club/evening.json") == laptop or other(1) == laptop or other(2) == laptop
  })
}

test "two windows that quit at the same time both leave their evenings in the folder"
    with scenarios {
  set_time_limit(120s)
  scenarios.run(main.main, autostart: false, () => {
    first = open_evening(spring)
    rename_on_disk("club", "old")
    second = open_editor()
    press(second, ["Heron", escape])

    last_operation = 40
    operation = each(1..=last_operation)
    (_, overlap) = sim.pause_at_file_operation(
      operation,
      1m,
      () => press(first, ["\r More.{ctrl_c}"]),
      _ => second.type_text("\rA patient bird.{ctrl_c}"),
    )

    if operation == last_operation { expect overlap is none }
    if overlap is none { second.type_text("\rA patient bird.{ctrl_c}") }
    expect first.wait_for_exit(1s) == 130 and second.wait_for_exit(1s) == 130
    for text in ["More.", "A patient bird."] {
      expect file_has("evening.json", text) or file_has("evening-other-1.json", text)
    }
  })
}

test "a pipe or a folder in the file's place is left alone, and the evening is printed"
    with scenarios {
  scenarios.run(main.main, autostart: false, () => {
    program = open_evening(spring)
    remove_file("club/evening.json")
    is_pipe = each(true, false)
    main_host().run_function(() => {
      if is_pipe {
        file_details.make_pipe("club/evening.json", 0o600) catch e { panic("{e}") }
      } else {
        io.make_folders("club/evening.json") catch e { panic("{e}") }
      }
    })

    program.type_text("q")
    expect program.wait_for_exit(1s) == 1 and printed(program).contains("Nicely seen.")
    expect other(1) is none
  })
}

test "a change during a save is kept too, unless it comes at the very last instant" with scenarios {
  set_time_limit(120s)
  scenarios.run(main.main, autostart: false, () => {
    program = open_evening(spring)
    press(program, ["\r"], 1s)
    var kept = 0, lost = 0
    loop {
      operation = kept + lost + 1
      (_, change) = sim.pause_at_file_operation(
        operation,
        1m,
        () => press(program, ["s"], 2s),
        _ => write_file("club/evening.json", "at {operation}"),
      )

      if change is none { break }
      press(program, ["s"], 1s)
      if other(kept + 1) == "at {operation}" { kept += 1 } else { lost += 1 }
    }

    // The new file is written and synced before the last look. The rename is five operations later.
    expect lost <= 5 and kept > 10
    program.signal(:kill)
  })
}

test "wherever a signal meets a save, both evenings are kept, and each copy is named"
    with scenarios {
  set_time_limit(120s)
  scenarios.run(main.main, autostart: false, () => {
    program = open_evening(spring)
    write_file("club/evening.json", laptop)

    last_operation = 40
    operation = each(1..=last_operation)
    (_, signal) = sim.pause_at_file_operation(
      operation,
      1m,
      () => press(program, ["\r More."], 1s),
      _ => program.signal(:term),
    )

    if operation == last_operation { expect signal is none }
    if signal is none { program.signal(:term) }
    expect program.wait_for_exit(1s) is not none
    expect file_has("evening.json", "More.") and other(1) == laptop
    for number in 1..=2 {
      expect printed(program).contains("evening-other-{number}.json") == (other(number) is not none)
    }
  })
}
