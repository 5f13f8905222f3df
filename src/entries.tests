// Adding, renaming, moving and removing entries.
import ./helpers/desk { Desk }
import ./helpers/keyboard { ctrl_u, delete, down, escape, pasted, second_button, up }
import ./review { Review }
import ./styles

test "a new evening asks for titles, which can be typed or pasted" {
  var desk = Desk([])
  expect desk.press(["Dawn\r", pasted("Red Kite\r\n\r\nOld Pier\r\n"), "\r"])
    .contains("3 entries so far")
  expect desk.press(["Frost", escape]).contains("Frost")
  expect desk.titles() == ["Dawn", "Red Kite", "Old Pier", "Frost"] and desk.app.dialog is none
}

test "a list takes a pasted line as it is, and has no history to search" {
  var desk = Desk([])
  _ = desk.press([pasted("Dawn\n"), "Frost\r", up, "\x12\x13Mist", escape])
  expect desk.titles() == ["Dawn", "Frost", "Mist"]
}

test "a late entry goes at the end, and the selection stays where it was" {
  var desk = Desk(["Dawn", "Red Kite", "Old Pier"])
  _ = desk.press([down, "aFrost\r", escape])
  expect desk.titles() == ["Dawn", "Red Kite", "Old Pier", "Frost"] and desk.app.selected == 1
}

test "renaming keeps the comment, and a blank title or Esc changes nothing" {
  var desk = Desk(["Dawn"])
  _ = desk.press(["\rQuiet.", escape, "r Mist\r", "r{ctrl_u}\r", "rOops", escape])
  expect desk.titles() == ["Dawn Mist"] and desk.comments() == ["Quiet."]
}

test "an entry that's moved takes its comment along, and has new neighbors" {
  var desk = Desk(["A1", "B2", "C3"])
  _ = desk.write(["Lovely.", "Crisp.", "Lovely!"])
  expect desk.styled(styles.habit(:adjective)) == []
  _ = desk.press([escape, "]["])
  expect desk.titles() == ["A1", "C3", "B2"] and desk.comments() == ["Lovely.", "Lovely!", "Crisp."]
  expect desk.styled(styles.habit(:adjective)) == ["Lovely", "lovely"]
  _ = desk.press(["[[["])
  expect desk.titles() == ["C3", "A1", "B2"] and desk.app.selected == 0
}

test "moving an entry past one whose title begins alike leaves the review as a new one would be" {
  var desk = Desk(["Red Kite", "Red Sky"])
  _ = desk.press(["]"])
  expect desk.app.review == Review(desk.app.evening)
}

test "an entry is removed only by choosing Remove" {
  var desk = Desk(["A1", "B2"])
  _ = desk.write(["First.", "Second."])
  _ = desk.press([escape, delete, "yes\r", delete, escape])
  expect desk.titles() == ["A1", "B2"]
  _ = desk.press([delete, second_button, "\r Again."])
  expect desk.comments() == ["First. Again."]
  expect desk.press([escape, delete, second_button, "\r[]r"]).contains("0 of 0 written")
}
