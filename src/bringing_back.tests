// Bringing back a removed entry, with `u`.
import server/scenarios { read_file }
import ./helpers/desk { Desk }
import ./helpers/evenings { club_night, corner, evening_from_json, eye_is_led, top_left }
import ./helpers/keyboard { ctrl_z, delete, down, escape, first_button, remove, second_button, up }
import ./helpers/program {
  Exit, file_has, leave, open_editor, open_evening, press, quit, saved_evening, screen, warns_after,
}
import ./main

// ## What comes back, and where

test "the question on removing says that u brings the entry back" {
  var desk = Desk.from_json(club_night)
  expect desk.press([delete]).contains("Until you quit, u brings the entry back.")
}

test "u brings back the removed entry just once, and the help shows it just until then" {
  var desk = Desk.from_json(club_night)
  before = desk.press([down])
  expect not before.contains("u bring back") and desk.press(["u"]) == before
  screen = desk.press([remove])
  expect screen.contains("u bring back") and screen.contains("q quit")
  for _ in 0..2 {
    expect desk.press(["u"]) == before and desk.app.evening == evening_from_json(club_night)
    expect desk.app.selected == 1 and desk.session.focused_name() == "entries"
    expect desk.marked() == ["Old Pier", "Red Kite", "Dawn"]
  }
}

test "u brings back the latest removal first" {
  var desk = Desk.from_json(club_night)
  screen = desk.press([down, remove, up, remove])
  expect screen.contains("1 ✓ Dawn") and screen.contains("2 ✓ Frost")
  _ = desk.press(["u"])
  expect desk.titles() == ["Old Pier", "Dawn", "Frost"] and desk.app.selected == 0
  expect desk.marked() == ["Old Pier", "Dawn"]
  _ = desk.press(["u"])
  expect desk.app.evening == evening_from_json(club_night)
}

test "u leaves what was moved, written and added in between" {
  var desk = Desk.from_json(club_night)
  _ = desk.press([down, remove, down, "[[\r Well done.", escape, "aMist", escape, "u\r Good."])
  expect desk.titles() == ["Frost", "Red Kite", "Old Pier", "Dawn", "Mist"]
  expect desk.comments() == [
    "Nicely seen. Well done.",
    "Crop in the top left corner. The eye is led away. Good.",
    "A bright patch in the top left corner.",
    "Look in the top left, where the eye is led.",
    "",
  ]
}

test "u works when no entries are left" {
  var desk = Desk.from_json(club_night)
  screen = desk.press([remove.repeat(4)])
  expect screen.contains("0 of 0 written") and screen.contains("u bring back")
  expect desk.press(["u"]).contains("Nicely seen.") and desk.titles() == ["Frost"]
  _ = desk.press(["uuu"])
  expect desk.app.evening == evening_from_json(club_night) and desk.app.selected == 0
}

test "u tells apart entries that have the same title" {
  var desk = Desk.with_comments([("Untitled", "First."), ("Untitled", "Second.")])
  _ = desk.press([remove, "aUntitled", escape, "u"])
  expect desk.comments() == ["First.", "Second.", ""]
}

test "an entry that's back is compared with the run length and terms as they are by then" {
  var desk = Desk.from_json(club_night)
  expect desk.press([down, remove, "+"]).count(" ✓ ") == 3
  _ = desk.press(["u"])
  expect desk.marked() == ["Old Pier", "Red Kite"]
  _ = desk.press(["p"])
  expect desk.rows() == [corner]
  expect desk.press([escape, remove, "tcorner", escape, "u"]).count(" ✓ ") == 4
}

// ## Its keeps

test "an entry comes back with its keeps, and the export is up to date again" {
  var desk = Desk.with_club_night_kept()
  expect desk.press(["x", escape, down, down, remove]).contains("out of date")
  screen = desk.press(["u"])
  expect not screen.contains("out of date") and screen.count(" ✓ ") == 4
  _ = desk.press(["p"])
  expect desk.rows() == [top_left, corner, eye_is_led].map(row => "kept {row}")
}

test "u doesn't revive a keep that was withdrawn or replaced while its entries were away" {
  var desk = Desk.with_comments([
    ("A1", "a b c d 1 e f g h"),
    ("B2", "a b c d 2 e f g h"),
    ("C3", "a b c d"),
    ("D4", "a b c d"),
  ])
  is_kept_again = each(false, true)
  _ = desk.press(["p", down, "k", up, "k", escape, remove, remove])
  _ = desk.press([if is_kept_again { "pkk" } else { "pk" }, escape, "uu"])
  expect desk.keepers("a b c d") == if is_kept_again { [3, 4] } else { [] }
  expect desk.keepers("e f g h") == [1, 2]
}

// ## Other keys

test "neither u outside the reading order nor Ctrl-Z brings an entry back" {
  var desk = Desk.from_json(club_night)
  _ = desk.press([remove, each("\r{ctrl_z}", "\ru", "\r\tu", "au", "ru", "hu", "pu", "{delete}u")])
  expect desk.titles() == ["Red Kite", "Dawn", "Frost"]
}

test "Ctrl-Z in an entry that's back can't reach the entry that had its number" {
  var desk = Desk.with_comments([("A1", "First."), ("B2", "Second.")])
  _ = desk.press([remove, "\r Again.", escape, "u\r", ctrl_z, ctrl_z])
  expect desk.comments() == ["First.", "Second. Again."]
}

// ## Saving and exporting

test "an entry that's back is saved like any other" with scenarios {
  scenarios.run(main.main, autostart: false, () => {
    first = open_evening(club_night)
    before = evening_from_json(club_night).entries
    press(first, ["{down}{remove}"], 1s)
    expect saved_evening().entries.size == 3
    press(first, ["u"], 1s)
    leave(first, each(Exit.all), false)

    second = open_editor()
    expect screen(second).contains("4 of 4 written") and saved_evening().entries == before
    quit(second, ["q"])
  })
}

test "an entry that's back is exported, and one that's away on quitting is gone" with scenarios {
  scenarios.run(main.main, autostart: false, () => {
    first = open_evening(club_night)
    expect not warns_after(first, [down.repeat(3), delete, second_button, "x", escape])
    expect file_has("slips/slip-003.txt", "Dawn") and read_file("club/slips/slip-004.txt") is none
    expect warns_after(first, ["u"]) and not warns_after(first, ["x", escape])
    expect read_file("club/slips/slip-004.txt") == "Frost\n\nNicely seen.\n"
    quit(first, [delete, second_button, "q", first_button])

    second = open_editor()
    before = screen(second)
    expect before.contains("3 of 3 written") and not file_has("evening.json", "Frost")
    press(second, ["u"], 1s)
    expect screen(second) == before
    quit(second, ["q", first_button])
  })
}
