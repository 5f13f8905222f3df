import system { FakeDisk }
import server/scenarios { HostProcess, becomes_true, main_host, read_file, start_command }
import ./helpers/evenings { evening_of, evening_with }
import ./helpers/keyboard { escape }
import ./helpers/program { press, saved_evening, screen, wait_a_second }
import ./main

fn dawn_with(comment: Str) -> Evening { evening_with([("Dawn", comment)]) }

// Saves as a window that has just opened the folder would.
fn save(folder: Path, evening: Evening) {
  var file = load(folder).1
  file.save(folder, evening)
}

test "an evening reads back as it was saved" (evening: Evening)
    with Fs, Disk, FileInfo, FileControl = FakeDisk.new() {
  io.make_folders("club")
  save("club", evening)
  expect load("club").0 == evening
}

test "a long evening reads back whole" with Fs, Disk, FileInfo, FileControl = FakeDisk.new() {
  comment = "“Très” \"fine\".\n".repeat(300)
  evening = evening_of(List.filled(200, comment[..]))
  io.make_folders("club")
  save("club", evening)
  expect load("club").0 == evening
}

test "an evening that can't be read isn't taken for a new one"
    with Fs, Disk, FileInfo, FileControl = FakeDisk.new() {
  io.make_folders("club/evening.json")
  expect load("club") fails io.Error { reason: :is_folder, .. }
}

test "a power cut during a save leaves the old evening or the new one"
    with Fs, Disk, FileInfo, FileControl = FakeDisk.new() {
  io.make_folders("club")
  save("club", dawn_with("old"))
  Disk.power_loss_after = each(0..10)
  var allowed: List<Evening> = [dawn_with("new")]
  save("club", dawn_with("new")) catch _ { allowed.push(dawn_with("old")) }
  Disk.restart(each(0..10))
  expect allowed.has(load("club").0)
}

test "a save that fails at any point isn't taken for an outside change by the next"
    with Fs, Disk, FileInfo, FileControl = FakeDisk.new() {
  io.make_folders("club")
  var file = load("club").1
  file.save("club", dawn_with("old"))
  for comment in ["new", "newer"] {
    Fs.failing_changes = [each(0..10)]
    file.save("club", dawn_with(comment)) catch _ {}
  }

  Fs.failing_changes = []
  file.save("club", dawn_with("newest"))
  expect file.copies == [] and load("club").0 == dawn_with("newest")
}

test "a second copy is turned away, and a kill loses nothing typed a second before" with scenarios {
  scenarios.run(main.main, autostart: false, () => {
    first = start_command("club", has_terminal: true)
    expect becomes_true(1s, () => first.terminal_output().contains("Add entries"))
    second = start_command("club", has_terminal: true)
    first.type_text("Dawn\r")
    second.type_text("Red Kite\r")
    expect second.wait_for_exit(1s) == 1
    expect (second.stderr() + second.terminal_output()).contains("open in another window")

    wait_a_second()
    first.signal(:kill)
    expect read_file("club/evening.json") == dawn_with("").to_json()
  })
}

// Starts the program, and leaves the cursor in the empty comment of its one entry.
fn start_writing() -> HostProcess {
  program = start_command("club", has_terminal: true)
  expect becomes_true(1s, () => program.terminal_output().contains("Add entries"))
  press(program, ["Dawn{escape}", "\r"], 1s)
  program
}

test "typing that never pauses is saved as it goes" with scenarios {
  scenarios.run(main.main, autostart: false, () => {
    program = start_writing()
    for count in 1..=40 {
      press(program, ["a"])
      expect count - 6 <= saved_evening().entries[0].comment.size <= count
    }

    program.signal(:kill)
  })
}

test "a change to the settings alone is saved too" with scenarios {
  scenarios.run(main.main, autostart: false, () => {
    program = start_writing()
    press(program, [escape], 1s)
    press(program, ["+"], 1s)
    expect saved_evening().min_words == 5
    press(program, ["tbokeh{escape}"], 1s)
    expect saved_evening().terms.last() == "bokeh"
    press(program, ["wwow{escape}"], 1s)
    expect saved_evening().watched_words == ["wow"]
    program.signal(:kill)
  })
}

test "the warning stays until a save works, which needs no more typing" with scenarios {
  scenarios.run(main.main, autostart: false, () => {
    program = start_writing()
    main_host().edit_disk(disk => disk.free_bytes = 0)
    press(program, ["Quiet."], 5s)
    expect screen(program).contains("Not saved") and saved_evening() == dawn_with("")

    main_host().edit_disk(disk => disk.free_bytes = 1_000_000)
    wait_a_second()
    expect not screen(program).contains("Not saved") and saved_evening() == dawn_with("Quiet.")
    program.signal(:kill)
  })
}

test "an evening from before there were keeps opens with nothing kept"
    with Fs, Disk, FileInfo, FileControl = FakeDisk.new() {
  io.make_folders("club")
  io.save("club/evening.json", `{"entries":[{"title":"Dawn","comment":"Quiet."}],"min_words":4}`)
  expect load("club").0.entries == dawn_with("Quiet.").entries
  expect load("club").0.entries[0].kept.is_empty()
}
