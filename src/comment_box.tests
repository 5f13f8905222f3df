// Writing a comment, and undoing that.
import ./helpers/desk { Desk }
import ./helpers/evenings { spring }
import ./helpers/keyboard { ctrl_r, ctrl_z, down, escape, page_down, page_up, up }

test "each comment is written under its own title" {
  var desk = Desk(["Dawn", "Red Kite"])
  screen = desk.press(["\rA quiet start.", page_down, "Sharp.\rBut dark.", page_down, "!"])
  expect screen.contains("2. Red Kite") and not screen.contains("quiet")
  _ = desk.press([page_up, page_up, " Good."])
  expect desk.comments() == ["A quiet start. Good.", "Sharp.\nBut dark.!"]
}

test "Up moves through the rows of a comment that wraps" {
  var desk = Desk(["Dawn"])
  _ = desk.press(["\r", "a".repeat(40), " ", "b".repeat(40), up, "!"])
  expect desk.comments() == ["{"a".repeat(40)}! {"b".repeat(40)}"]
}

test "undo takes back this entry's typing, and never reaches another's" {
  var desk = Desk(["Dawn", "Red Kite"])
  _ = desk.press(["\rQuiet", page_down, "Sharp", ctrl_z, ctrl_z, ctrl_z])
  expect desk.comments() == ["Quiet", ""]
}

test "undo after a move takes back typing in the entry that moved" {
  var desk = Desk(["A1", "B2"])
  _ = desk.write(["First.", "Second."])
  _ = desk.press([escape, "[\r", ctrl_z, ctrl_z, ctrl_z])
  expect desk.titles() == ["B2", "A1"] and desk.comments() == ["", "First."]
}

test "redo puts back what was undone, unless something has been typed since" {
  var desk = Desk.from_json(spring)
  _ = desk.press([down.repeat(3), "\rs", ctrl_z])
  expect desk.comments()[3] == "Nicely seen."
  _ = desk.press([ctrl_r])
  expect desk.comments()[3] == "Nicely seen.s"
  _ = desk.press([ctrl_z, "x", ctrl_r])
  expect desk.comments()[3] == "Nicely seen.x"
}
