// Opening and saving evening.json, whatever else happens to it.
import file_details
import io
import random
import sim
import system { FakeDisk }
import unix { SignalKind }
import server/scenarios {
  HostProcess, becomes_true, main_host, read_file, read_file_bytes, remove_file, start_command,
  write_file,
}
import ./helpers/evenings { evening_from_json, evening_of, evening_with, spring }
import ./helpers/keyboard { backspace, ctrl_c, ctrl_u, delete, down, escape }
import ./helpers/program {
  file_has, interrupt, open_editor, open_evening, press, quit, remove_folder, rename_on_disk,
  saved_evening, screen, screen_after, start_writing, wait_a_second,
}
import ./main

fn dawn_with(comment: Str) -> Evening { evening_with([("Dawn", comment)]) }

// Saves as a window that has just opened the folder would.
fn save(folder: Path, evening: Evening) {
  var file = load(folder).1
  file.save(folder, evening)
}

const laptop: Text = spring.replace("Nicely seen.", "From the laptop.")

fn other(number: Int) -> Text? { read_file("club/evening-other-{number}.json") }

// What the program wrote once it had put the terminal back.
fn printed(program: HostProcess) -> Text {
  program.terminal_output().cut_text("\x1b[?1049l").1 else panic("it's still on the screen")
}

fn add_more(program: HostProcess) { press(program, ["\r More.", escape], 1s) }

type Change = nothing | other_evening | not_text | emptied | deleted
type Trouble = nothing | full_disk | unreadable | folder_away

fn set_trouble(trouble: Trouble, is_on: Bool) {
  match trouble {
    :nothing => {}
    :full_disk => main_host().edit_disk(disk => disk.free_bytes = if is_on { 0 } else { 1 << 20 })
    :unreadable => main_host().edit_disk(disk => {
      disk.denied = if is_on { ["club/evening.json"] } else { [] }
    })
    :folder_away => if is_on {
      rename_on_disk("club", "old")
    } else {
      rename_on_disk("old", "club")
    }
  }
}

// Returns what evening.json now holds, if it has been replaced.
fn make_change(change: Change, round: Int) -> List<u8>? {
  contents: List<u8> = match change {
    :nothing => return none
    :deleted => {
      remove_file("club/evening.json")
      return none
    }
    :other_evening => spring.replace("Nicely", "Round {round}").into_bytes()
    :not_text => concat([[0xff, 0], "\r\n{round}"])
    :emptied => []
  }

  write_file("club/evening.json", contents)
  contents
}

// ## Opening

test "an evening reads back as it was saved" (evening: Evening)
    with Fs, Disk, FileInfo, FileControl = FakeDisk.new() {
  io.make_folders("club")
  save("club", evening)
  expect load("club").0 == evening
}

test "a long evening reads back whole" with Fs, Disk, FileInfo, FileControl = FakeDisk.new() {
  comment = "“Très” \"fine\".\n".repeat(300)
  evening = evening_of(List.filled(200, comment[..]))
  io.make_folders("club")
  save("club", evening)
  expect load("club").0 == evening
}

test "an evening from before there were keeps opens with nothing kept"
    with Fs, Disk, FileInfo, FileControl = FakeDisk.new() {
  io.make_folders("club")
  io.save("club/evening.json", `{"entries":[{"title":"Dawn","comment":"Quiet."}],"min_words":4}`)
  expect load("club").0.entries == dawn_with("Quiet.").entries
  expect load("club").0.entries[0].kept.is_empty()
}

test "an evening that can't be read isn't taken for a new one"
    with Fs, Disk, FileInfo, FileControl = FakeDisk.new() {
  io.make_folders("club/evening.json")
  expect load("club") fails io.Error { reason: :is_folder, .. }
}

test "a file that isn't an evening is left alone" with scenarios {
  scenarios.run(main.main, autostart: false, () => {
    contents = each("shopping list", `{"entries":[{"title":""}]}`, `{"scores":[]}`)
    write_file("club/evening.json", contents)
    program = start_command("club", has_terminal: true)
    expect program.wait_for_exit(1s) == 1 and read_file("club/evening.json") == contents
    expect (program.stderr() + program.terminal_output()).contains("can't read the evening")
  })
}

test "a second copy is turned away, and a kill loses nothing typed a second before" with scenarios {
  scenarios.run(main.main, autostart: false, () => {
    first = start_command("club", has_terminal: true)
    expect becomes_true(1s, () => first.terminal_output().contains("Add entries"))
    second = start_command("club", has_terminal: true)
    first.type_text("Dawn\r")
    second.type_text("Red Kite\r")
    expect second.wait_for_exit(1s) == 1
    expect (second.stderr() + second.terminal_output()).contains("open in another window")

    wait_a_second()
    first.signal(:kill)
    expect read_file("club/evening.json") == dawn_with("").to_json()
  })
}

// ## Saving as she types

test "typing that never pauses is saved as it goes" with scenarios {
  scenarios.run(main.main, autostart: false, () => {
    program = start_writing(["Dawn"])
    for count in 1..=40 {
      press(program, ["a"])
      expect count - 6 <= saved_evening().entries[0].comment.size <= count
    }

    program.signal(:kill)
  })
}

test "a change to the settings alone is saved too" with scenarios {
  scenarios.run(main.main, autostart: false, () => {
    program = start_writing(["Dawn"])
    press(program, [escape], 1s)
    press(program, ["+"], 1s)
    expect saved_evening().min_words == 5
    press(program, ["tbokeh{escape}"], 1s)
    expect saved_evening().terms.last() == "bokeh"
    press(program, ["wwow{escape}"], 1s)
    expect saved_evening().watched_words == ["wow"]
    program.signal(:kill)
  })
}

test "the warning stays until a save works, which needs no more typing" with scenarios {
  scenarios.run(main.main, autostart: false, () => {
    program = start_writing(["Dawn"])
    main_host().edit_disk(disk => disk.free_bytes = 0)
    press(program, ["Quiet."], 5s)
    expect screen(program).contains("Not saved") and saved_evening() == dawn_with("")

    main_host().edit_disk(disk => disk.free_bytes = 1_000_000)
    wait_a_second()
    expect not screen(program).contains("Not saved") and saved_evening() == dawn_with("Quiet.")
    program.signal(:kill)
  })
}

test "a power cut during a save leaves the old evening or the new one"
    with Fs, Disk, FileInfo, FileControl = FakeDisk.new() {
  io.make_folders("club")
  save("club", dawn_with("old"))
  Disk.power_loss_after = each(0..10)
  var allowed: List<Evening> = [dawn_with("new")]
  save("club", dawn_with("new")) catch _ { allowed.push(dawn_with("old")) }
  Disk.restart(each(0..10))
  expect allowed.has(load("club").0)
}

test "a save that fails at any point isn't taken for an outside change by the next"
    with Fs, Disk, FileInfo, FileControl = FakeDisk.new() {
  io.make_folders("club")
  var file = load("club").1
  file.save("club", dawn_with("old"))
  for comment in ["new", "newer"] {
    Fs.failing_changes = [each(0..10)]
    file.save("club", dawn_with(comment)) catch _ {}
  }

  Fs.failing_changes = []
  file.save("club", dawn_with("newest"))
  expect file.copies == [] and load("club").0 == dawn_with("newest")
}

// ## The way out

test "q saves the evening, and the next run carries on" with scenarios {
  scenarios.run(main.main, autostart: false, () => {
    quit(start_writing(["Dawn", "Red Kite"]), ["A quiet start.", escape, "q"])
    second = open_editor()
    press(second, ["\rSharp."])
    interrupt(second)
    expect saved_evening() == evening_with([("Dawn", "A quiet start."), ("Red Kite", "Sharp.")])
  })
}

test "the last keys before a signal are saved" with scenarios {
  scenarios.run(main.main, autostart: false, () => {
    program = start_writing(["Dawn", "Red Kite"])
    press(program, ["A quiet start."], 1ms)
    program.signal(each(:term, :hup))
    expect program.wait_for_exit(1s) is not none
    expect saved_evening() == evening_with([("Dawn", "A quiet start."), ("Red Kite", "")])
  })
}

test "Ctrl-C keeps what's in an open dialog" with scenarios {
  scenarios.run(main.main, autostart: false, () => {
    program = open_editor()
    program.type_text("Dawn")
    interrupt(program)
    expect saved_evening() == dawn_with("")
  })
}

test "Ctrl-C backs out of a rename, but keeps a term" with scenarios {
  scenarios.run(main.main, autostart: false, () => {
    first = open_editor()
    press(first, ["Old Pier{escape}", "r{backspace.repeat(6)}"], 1s)
    interrupt(first)
    expect saved_evening() == evening_with([("Old Pier", "")])

    second = open_editor()
    second.type_text("tbokeh")
    interrupt(second)
    expect saved_evening().terms.last() == "bokeh"
  })
}

test "whatever is open, Ctrl-C or a signal leaves the evening as Esc would have" with scenarios {
  run_as_written()  // The shorter tests above run the same code with damaged input.
  set_time_limit(120s)
  opening = each("a", "r", "t", "w", "h", "p", "x", delete, "\r")
  typed = each("", "Frost", backspace.repeat(2), ctrl_u, "\t")
  signal = each<SignalKind?>(none, :hup, :term)
  scenarios.run(main.main, autostart: false, () => {
    var saved = List<Evening>()
    for last_key in [escape, ""] {
      remove_folder("club")
      program = start_writing(["Dawn", "Red Kite"])
      press(program, ["A quiet start.", escape, opening + typed + last_key], 1s)
      if last_key == "" and signal is some(kind) {
        program.signal(kind)
      } else {
        interrupt(program)
      }

      expect program.wait_for_exit(1s) is not none
      saved.push(saved_evening())
    }

    expect saved[1] == saved[0]
  })
}

test "an evening that can't be saved shows a warning, and is printed at the end" with scenarios {
  scenarios.run(main.main, autostart: false, () => {
    main_host().run_function(() => io.make_folders("club"))
    main_host().edit_disk(disk => disk.free_bytes = 0)
    program = start_writing(["Dawn", "Red Kite"])
    press(program, ["A quiet start."], 1s)
    expect screen(program).contains("Not saved")
    program.type_text(ctrl_c)
    expect program.wait_for_exit(1s) == 1
    expect program.terminal_output().contains(`"comment": "A quiet start."`)
  })
}

test "an evening.json that was deleted is written again on the way out" with scenarios {
  scenarios.run(main.main, autostart: false, () => {
    program = open_evening(spring)
    remove_file("club/evening.json")
    (key, exit_code) = each(("q", 0), (ctrl_c, 130))
    program.type_text(key)
    expect program.wait_for_exit(1s) == exit_code and other(1) is none
    expect saved_evening().entries == evening_from_json(spring).entries
  })
}

test "an evening whose folder has gone is printed, even if it's unchanged" with scenarios {
  scenarios.run(main.main, autostart: false, () => {
    program = open_evening(spring)
    rename_on_disk("club", "old")
    if each(false, true) {
      add_more(program)
      expect screen(program).contains("Not saved")
    }

    press(program, ["q"])
    expect program.exit_code() == 1 and printed(program).contains("Nicely seen.")
    expect read_file("club/evening.json") is none and read_file("old/evening.json") == spring
  })
}

test "on the way out, a file that can't be read or kept is left alone, and the evening is printed"
    with scenarios {
  scenarios.run(main.main, autostart: false, () => {
    program = open_evening(spring)
    write_file("club/evening.json", "half a fi")
    add_more(program)
    write_file("club/evening.json", laptop)
    trouble = each(Trouble.full_disk, Trouble.unreadable)
    set_trouble(trouble, true)
    program.type_text("q")
    expect program.wait_for_exit(1s) == 1
    set_trouble(trouble, false)
    expect read_file("club/evening.json") == laptop and other(2) is none
    expect printed(program).contains("More.") and printed(program).contains("evening-other-1.json")
  })
}

test "a pipe or a folder in the file's place is left alone, and the evening is printed"
    with scenarios {
  scenarios.run(main.main, autostart: false, () => {
    program = open_evening(spring)
    remove_file("club/evening.json")
    is_pipe = each(true, false)
    main_host().run_function(() => {
      if is_pipe {
        file_details.make_pipe("club/evening.json", 0o600) catch e { panic("{e}") }
      } else {
        io.make_folders("club/evening.json") catch e { panic("{e}") }
      }
    })

    program.type_text("q")
    expect program.wait_for_exit(1s) == 1 and printed(program).contains("Nicely seen.")
    expect other(1) is none
  })
}

// ## An evening.json from elsewhere

test "an evening.json from elsewhere is kept and named, at a save and on the way out"
    with scenarios {
  scenarios.run(main.main, autostart: false, () => {
    first = open_evening(spring)
    write_file("club/evening.json", laptop)
    for _ in 0..2 {
      add_more(first)
      expect other(1) == laptop and other(2) is none
      expect screen(first).contains("evening-other-1.json")
      expect file_has("evening.json", "More.") and file_has("evening.json", "Nicely seen.")
    }

    write_file("club/evening.json", "half a fi")
    quit(first, ["q"])
    expect other(1) == laptop and other(2) == "half a fi"
    for number in 1..=2 {
      expect printed(first).contains("evening-other-{number}.json")
    }

    second = open_editor()
    expect screen(second).contains("More. More.") and not screen(second).contains("evening-other")
    quit(second, ["q"])
  })
}

test "a copy opens as an evening of its own in a new folder" with scenarios {
  scenarios.run(main.main, autostart: false, () => {
    first = open_evening(spring)
    write_file("club/evening.json", laptop)
    quit(first, ["q"])
    write_file("other/evening.json", other(1) else panic("there's no copy"))

    second = start_command("other", has_terminal: true)
    shown = screen_after(second, ["", down.repeat(3)])
    expect shown.contains("4. Frost") and shown.contains("From the laptop.")
    for warning in ["out of date", "Outside changes", "Not saved"] {
      expect not shown.contains(warning)
    }

    quit(second, ["q"])
  })
}

test "a file with the very same bytes needs no copy" with scenarios {
  scenarios.run(main.main, autostart: false, () => {
    program = open_evening(spring)
    write_file("club/same.json", spring)
    rename_on_disk("club/same.json", "club/evening.json")
    is_edited = each(false, true)
    if is_edited { add_more(program) }
    quit(program, ["q"])
    expect other(1) is none and not program.terminal_output().contains("evening-other")
    expect (read_file("club/evening.json") == spring) != is_edited
  })
}

test "a new evening under the old name of a renamed folder is kept" with scenarios {
  scenarios.run(main.main, autostart: false, () => {
    first = open_evening(spring)
    rename_on_disk("club", "old")
    quit(open_editor(), ["Heron", escape, "\rA patient bird.", escape, "q"])
    add_more(first)
    quit(first, ["q"])
    expect file_has("evening.json", "More.") and file_has("evening.json", "Frost")
    expect file_has("evening-other-1.json", "Heron")
      and file_has("evening-other-1.json", "A patient bird.")
  })
}

test "whatever happens to the file, each outside version is kept once, and mine is saved or printed"
    with scenarios {
  set_time_limit(120s)
  rounds = 6
  var rng = random.new(u64(each(0..40)))
  scenarios.run(main.main, autostart: false, () => {
    // The second name is taken from the start.
    var copies = List.filled<List<u8>?>(rounds + 2, none), made = List<Text>()
    copies[1] = copy "older".bytes
    write_file("club/evening-other-2.json", "older")
    program = open_evening(spring)
    var comment = "The eye is led."

    for round in 1..=rounds {
      if make_change(Change.all[rng.below(Change.all.size)], round) is some(outside) {
        free = copies.find(none) else panic("there's a name for each round")
        copies[free] = outside
        made.push("evening-other-{free + 1}.json")
      }

      if round < rounds {
        trouble = Trouble.all[rng.below(Trouble.all.size)]
        before = read_file_bytes("club/evening.json")
        set_trouble(trouble, true)
        add_more(program)
        comment += " More."
        expect screen(program).contains("Not saved") == (trouble != :nothing)
        set_trouble(trouble, false)
        if trouble != :nothing { expect read_file_bytes("club/evening.json") == before }

        wait_a_second()
        expect not screen(program).contains("Not saved")
        expect screen(program).contains(made.last() else "evening-other") == not made.is_empty()
      } else {
        match rng.below(3) {
          0 => program.type_text("q")
          1 => program.type_text(ctrl_c)
          else => program.signal(:term)
        }

        expect program.wait_for_exit(1s) is not none
      }

      expect file_has("evening.json", "{comment}\"") and file_has("evening.json", "Nicely seen.")
      for index, contents in copies {
        expect read_file_bytes("club/evening-other-{index + 1}.json") == contents
      }
    }

    expect printed(program).count("evening-other") == made.size
    for name in made { expect printed(program).contains(name) }
  })
}

test "wherever a save is cut short, the outside version is still in the folder" with scenarios {
  set_time_limit(120s)
  scenarios.run(main.main, autostart: false, () => {
    program = open_evening(spring)
    write_file("club/evening.json", laptop)
    simulate(() => press(program, ["\rs"], 1s))
    if program.exit_code() is none { program.signal(:kill) }
    expect read_file("club/evening.json") == laptop or other(1) == laptop or other(2) == laptop
  })
}

test "two windows that quit at the same time both leave their evenings in the folder"
    with scenarios {
  set_time_limit(120s)
  scenarios.run(main.main, autostart: false, () => {
    first = open_evening(spring)
    rename_on_disk("club", "old")
    second = open_editor()
    press(second, ["Heron", escape])

    last_operation = 40
    operation = each(1..=last_operation)
    (_, overlap) = sim.pause_at_file_operation(
      operation,
      1m,
      () => press(first, ["\r More.{ctrl_c}"]),
      _ => second.type_text("\rA patient bird.{ctrl_c}"),
    )

    if operation == last_operation { expect overlap is none }
    if overlap is none { second.type_text("\rA patient bird.{ctrl_c}") }
    expect first.wait_for_exit(1s) == 130 and second.wait_for_exit(1s) == 130
    for text in ["More.", "A patient bird."] {
      expect file_has("evening.json", text) or file_has("evening-other-1.json", text)
    }
  })
}

test "a change during a save is kept too, unless it comes at the very last instant" with scenarios {
  set_time_limit(120s)
  scenarios.run(main.main, autostart: false, () => {
    program = open_evening(spring)
    press(program, ["\r"], 1s)
    var kept = 0, lost = 0
    loop {
      operation = kept + lost + 1
      (_, change) = sim.pause_at_file_operation(
        operation,
        1m,
        () => press(program, ["s"], 2s),
        _ => write_file("club/evening.json", "at {operation}"),
      )

      if change is none { break }
      press(program, ["s"], 1s)
      if other(kept + 1) == "at {operation}" { kept += 1 } else { lost += 1 }
    }

    // The new file is written and synced before the last look. The rename is five operations later.
    expect lost <= 5 and kept > 10
    program.signal(:kill)
  })
}

test "wherever a signal meets a save, both evenings are kept, and each copy is named"
    with scenarios {
  set_time_limit(120s)
  scenarios.run(main.main, autostart: false, () => {
    program = open_evening(spring)
    write_file("club/evening.json", laptop)

    last_operation = 40
    operation = each(1..=last_operation)
    (_, signal) = sim.pause_at_file_operation(
      operation,
      1m,
      () => press(program, ["\r More."], 1s),
      _ => program.signal(:term),
    )

    if operation == last_operation { expect signal is none }
    if signal is none { program.signal(:term) }
    expect program.wait_for_exit(1s) is not none
    expect file_has("evening.json", "More.") and other(1) == laptop
    for number in 1..=2 {
      expect printed(program).contains("evening-other-{number}.json") == (other(number) is not none)
    }
  })
}
