import io
import system { FakeDisk }
import server/scenarios { main_host, read_file, write_file }
import ./helpers/evenings { evening_of, evening_with, spring }
import ./helpers/keyboard { escape, remove }
import ./helpers/program {
  file_has, interrupt, open_editor, open_evening, quit, saved_evening, screen, screen_after,
  start_writing, warns_after,
}
import ./main

test "a new export leaves no slip of a removed entry, and leaves other files alone"
    with Fs, Disk, FileInfo, FileControl = FakeDisk.new() {
  var evening = evening_with([("Dawn", "Quiet."), ("../Frost", "Cold.")])
  io.make_folders("club/slips")
  io.save("club/slips/notes.txt", "mine")
  export("club", evening, :may_replace)
  expect io.list_names("club/slips") == ["notes.txt", "slip-001.txt", "slip-002.txt"]

  evening.remove(0)
  export("club", evening, :may_replace)
  expect io.list_names("club/slips") == ["notes.txt", "slip-001.txt"]
  expect io.read_text("club/slips/slip-001.txt") == "../Frost\n\nCold.\n"
  expect not io.read_text("club/slips.html").contains("Quiet.")
}

test "a whole evening's script, sheet and slips each have every comment once, in order"
    with Fs, Disk, FileInfo, FileControl = FakeDisk.new() {
  comments = List.filled_by(70, index => "On {index}. ".repeat(200))
  io.make_folders("club")
  export("club", evening_of(comments.map(comment => comment[..])), :must_ask)

  var parts = List<Text>(), boxes = ""
  for index, comment in comments {
    slip = "Picture {index}\n\n{comment}\n"
    expect io.read_text("club/slips/slip-{(index + 1).zero_pad(3)}.txt") == slip
    parts.push("{index + 1} of 70: {slip}")
    boxes.add("<section>{slip}</section>\n")
  }

  expect io.list_names("club/slips").size == 70
  expect io.read_text("club/script.txt") == parts.join("\n\n")
  expect io.read_text("club/slips.html").ends_with("</style>\n{boxes}")
}

test "x writes the script and each entry's slip, and says what's unfinished" with scenarios {
  scenarios.run(main.main, autostart: false, () => {
    program = start_writing(["Dawn", "Red Kite"])
    shown = screen_after(program, ["A quiet start.", escape, "]x"])
    expect shown.contains("1 entry has no comment yet.")
    interrupt(program)
    expect read_file("club/script.txt") is some(script)
      and script.ends_with("2 of 2: Dawn\n\nA quiet start.\n")
    expect read_file("club/slips/slip-001.txt") == "Red Kite\n\n\n"
    expect read_file("club/slips/slip-002.txt") == "Dawn\n\nA quiet start.\n"
  })
}

test "an export that fails says so, and the comments are still saved" with scenarios {
  scenarios.run(main.main, autostart: false, () => {
    write_file("club/slips", "not a folder")
    program = start_writing(["Dawn", "Red Kite"])
    expect screen_after(program, ["A quiet start.", escape, "x"]).contains("Not written")
    interrupt(program)
    expect saved_evening() == evening_with([("Dawn", "A quiet start."), ("Red Kite", "")])
  })
}

test "an evening with no entries left exports an empty script and no slips" with scenarios {
  scenarios.run(main.main, autostart: false, () => {
    first = open_evening(spring)
    expect warns_after(first, ["x", escape, remove.repeat(4)])
    expect not warns_after(first, ["x"]) and screen(first).contains("0 slips")
    expect read_file("club/script.txt") == ""
    expect file_has("slips.html", "</style>") and not file_has("slips.html", "<section>")
    main_host().run_function(() => { expect io.list_names("club/slips") == [] })
    quit(first, [escape, "q"])

    second = open_editor()
    expect screen(second).contains("Add entries")
    quit(second, [escape, "q"])
  })
}
