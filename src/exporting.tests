import system { FakeDisk }
import ./helpers/evenings { evening_of, evening_with }

test "a new export leaves no slip of a removed entry, and leaves other files alone"
    with Fs, Disk, FileInfo, FileControl = FakeDisk.new() {
  var evening = evening_with([("Dawn", "Quiet."), ("../Frost", "Cold.")])
  io.make_folders("club/slips")
  io.save("club/slips/notes.txt", "mine")
  export("club", evening, :may_replace)
  expect io.list_names("club/slips") == ["notes.txt", "slip-001.txt", "slip-002.txt"]

  evening.remove(0)
  export("club", evening, :may_replace)
  expect io.list_names("club/slips") == ["notes.txt", "slip-001.txt"]
  expect io.read_text("club/slips/slip-001.txt") == "../Frost\n\nCold.\n"
  expect not io.read_text("club/slips.html").contains("Quiet.")
}

test "a whole evening's script, sheet and slips each have every comment once, in order"
    with Fs, Disk, FileInfo, FileControl = FakeDisk.new() {
  comments = List.filled_by(70, index => "On {index}. ".repeat(200))
  io.make_folders("club")
  export("club", evening_of(comments.map(comment => comment[..])), :must_ask)

  var parts = List<Text>(), boxes = ""
  for index, comment in comments {
    slip = "Picture {index}\n\n{comment}\n"
    expect io.read_text("club/slips/slip-{(index + 1).zero_pad(3)}.txt") == slip
    parts.push("{index + 1} of 70: {slip}")
    boxes.add("<section>{slip}</section>\n")
  }

  expect io.list_names("club/slips").size == 70
  expect io.read_text("club/script.txt") == parts.join("\n\n")
  expect io.read_text("club/slips.html").ends_with("</style>\n{boxes}")
}
