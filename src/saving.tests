import system { FakeDisk }
import unix { SignalKind }
import server/scenarios { becomes_true, main_host, read_file, start_command, write_file }
import ./helpers/evenings { evening_of, evening_with }
import ./helpers/keyboard { backspace, ctrl_c, ctrl_u, delete, escape }
import ./helpers/program {
  interrupt, open_editor, press, quit, remove_folder, saved_evening, screen, start_writing,
  wait_a_second,
}
import ./main

fn dawn_with(comment: Str) -> Evening { evening_with([("Dawn", comment)]) }

// Saves as a window that has just opened the folder would.
fn save(folder: Path, evening: Evening) {
  var file = load(folder).1
  file.save(folder, evening)
}

test "an evening reads back as it was saved" (evening: Evening)
    with Fs, Disk, FileInfo, FileControl = FakeDisk.new() {
  io.make_folders("club")
  save("club", evening)
  expect load("club").0 == evening
}

test "a long evening reads back whole" with Fs, Disk, FileInfo, FileControl = FakeDisk.new() {
  comment = "“Très” \"fine\".\n".repeat(300)
  evening = evening_of(List.filled(200, comment[..]))
  io.make_folders("club")
  save("club", evening)
  expect load("club").0 == evening
}

test "an evening that can't be read isn't taken for a new one"
    with Fs, Disk, FileInfo, FileControl = FakeDisk.new() {
  io.make_folders("club/evening.json")
  expect load("club") fails io.Error { reason: :is_folder, .. }
}

test "a power cut during a save leaves the old evening or the new one"
    with Fs, Disk, FileInfo, FileControl = FakeDisk.new() {
  io.make_folders("club")
  save("club", dawn_with("old"))
  Disk.power_loss_after = each(0..10)
  var allowed: List<Evening> = [dawn_with("new")]
  save("club", dawn_with("new")) catch _ { allowed.push(dawn_with("old")) }
  Disk.restart(each(0..10))
  expect allowed.has(load("club").0)
}

test "a save that fails at any point isn't taken for an outside change by the next"
    with Fs, Disk, FileInfo, FileControl = FakeDisk.new() {
  io.make_folders("club")
  var file = load("club").1
  file.save("club", dawn_with("old"))
  for comment in ["new", "newer"] {
    Fs.failing_changes = [each(0..10)]
    file.save("club", dawn_with(comment)) catch _ {}
  }

  Fs.failing_changes = []
  file.save("club", dawn_with("newest"))
  expect file.copies == [] and load("club").0 == dawn_with("newest")
}

test "a second copy is turned away, and a kill loses nothing typed a second before" with scenarios {
  scenarios.run(main.main, autostart: false, () => {
    first = start_command("club", has_terminal: true)
    expect becomes_true(1s, () => first.terminal_output().contains("Add entries"))
    second = start_command("club", has_terminal: true)
    first.type_text("Dawn\r")
    second.type_text("Red Kite\r")
    expect second.wait_for_exit(1s) == 1
    expect (second.stderr() + second.terminal_output()).contains("open in another window")

    wait_a_second()
    first.signal(:kill)
    expect read_file("club/evening.json") == dawn_with("").to_json()
  })
}

test "typing that never pauses is saved as it goes" with scenarios {
  scenarios.run(main.main, autostart: false, () => {
    program = start_writing(["Dawn"])
    for count in 1..=40 {
      press(program, ["a"])
      expect count - 6 <= saved_evening().entries[0].comment.size <= count
    }

    program.signal(:kill)
  })
}

test "a change to the settings alone is saved too" with scenarios {
  scenarios.run(main.main, autostart: false, () => {
    program = start_writing(["Dawn"])
    press(program, [escape], 1s)
    press(program, ["+"], 1s)
    expect saved_evening().min_words == 5
    press(program, ["tbokeh{escape}"], 1s)
    expect saved_evening().terms.last() == "bokeh"
    press(program, ["wwow{escape}"], 1s)
    expect saved_evening().watched_words == ["wow"]
    program.signal(:kill)
  })
}

test "the warning stays until a save works, which needs no more typing" with scenarios {
  scenarios.run(main.main, autostart: false, () => {
    program = start_writing(["Dawn"])
    main_host().edit_disk(disk => disk.free_bytes = 0)
    press(program, ["Quiet."], 5s)
    expect screen(program).contains("Not saved") and saved_evening() == dawn_with("")

    main_host().edit_disk(disk => disk.free_bytes = 1_000_000)
    wait_a_second()
    expect not screen(program).contains("Not saved") and saved_evening() == dawn_with("Quiet.")
    program.signal(:kill)
  })
}

test "an evening from before there were keeps opens with nothing kept"
    with Fs, Disk, FileInfo, FileControl = FakeDisk.new() {
  io.make_folders("club")
  io.save("club/evening.json", `{"entries":[{"title":"Dawn","comment":"Quiet."}],"min_words":4}`)
  expect load("club").0.entries == dawn_with("Quiet.").entries
  expect load("club").0.entries[0].kept.is_empty()
}

test "q saves the evening, and the next run carries on" with scenarios {
  scenarios.run(main.main, autostart: false, () => {
    quit(start_writing(["Dawn", "Red Kite"]), ["A quiet start.", escape, "q"])
    second = open_editor()
    press(second, ["\rSharp."])
    interrupt(second)
    expect saved_evening() == evening_with([("Dawn", "A quiet start."), ("Red Kite", "Sharp.")])
  })
}

test "the last keys before a signal are saved" with scenarios {
  scenarios.run(main.main, autostart: false, () => {
    program = start_writing(["Dawn", "Red Kite"])
    press(program, ["A quiet start."], 1ms)
    program.signal(each(:term, :hup))
    expect program.wait_for_exit(1s) is not none
    expect saved_evening() == evening_with([("Dawn", "A quiet start."), ("Red Kite", "")])
  })
}

test "Ctrl-C keeps what's in an open dialog" with scenarios {
  scenarios.run(main.main, autostart: false, () => {
    program = open_editor()
    program.type_text("Dawn")
    interrupt(program)
    expect saved_evening() == dawn_with("")
  })
}

test "Ctrl-C backs out of a rename, but keeps a term" with scenarios {
  scenarios.run(main.main, autostart: false, () => {
    first = open_editor()
    press(first, ["Old Pier{escape}", "r{backspace.repeat(6)}"], 1s)
    interrupt(first)
    expect saved_evening() == evening_with([("Old Pier", "")])

    second = open_editor()
    second.type_text("tbokeh")
    interrupt(second)
    expect saved_evening().terms.last() == "bokeh"
  })
}

test "whatever is open, Ctrl-C or a signal leaves the evening as Esc would have" with scenarios {
  set_time_limit(120s)
  opening = each("a", "r", "t", "w", "h", "p", "x", delete, "\r")
  typed = each("", "Frost", backspace.repeat(2), ctrl_u, "\t")
  signal = each<SignalKind?>(none, :hup, :term)
  scenarios.run(main.main, autostart: false, () => {
    var saved = List<Evening>()
    for last_key in [escape, ""] {
      remove_folder("club")
      program = start_writing(["Dawn", "Red Kite"])
      press(program, ["A quiet start.", escape, opening + typed + last_key], 1s)
      if last_key == "" and signal is some(kind) {
        program.signal(kind)
      } else {
        interrupt(program)
      }

      expect program.wait_for_exit(1s) is not none
      saved.push(saved_evening())
    }

    expect saved[1] == saved[0]
  })
}

test "an evening that can't be saved shows a warning, and is printed at the end" with scenarios {
  scenarios.run(main.main, autostart: false, () => {
    main_host().run_function(() => io.make_folders("club"))
    main_host().edit_disk(disk => disk.free_bytes = 0)
    program = start_writing(["Dawn", "Red Kite"])
    press(program, ["A quiet start."], 1s)
    expect screen(program).contains("Not saved")
    program.type_text(ctrl_c)
    expect program.wait_for_exit(1s) == 1
    expect program.terminal_output().contains(`"comment": "A quiet start."`)
  })
}

test "a file that isn't an evening is left alone" with scenarios {
  scenarios.run(main.main, autostart: false, () => {
    contents = each("shopping list", `{"entries":[{"title":""}]}`, `{"scores":[]}`)
    write_file("club/evening.json", contents)
    program = start_command("club", has_terminal: true)
    expect program.wait_for_exit(1s) == 1 and read_file("club/evening.json") == contents
    expect (program.stderr() + program.terminal_output()).contains("can't read the evening")
  })
}
