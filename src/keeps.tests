// Keeping the repeats that the judge means, with `k`.
import server/scenarios
import ./app { App }
import ./helpers/desk { Desk }
import ./helpers/evenings { club_night, corner, evening_from_json, eye_is_led, top_left }
import ./helpers/keyboard {
  backspace, ctrl_u, delete, down, escape, left, page_down, page_up, second_button, up,
}
import ./helpers/program {
  Exit, leave, open_editor, open_evening, quit, read_handouts, screen, wait_a_second, warns_after,
}
import ./main
import ./styles

// ## Keeping and withdrawing

test "k keeps a row where it is, and withdraws the keep from a kept one" {
  var desk = Desk.from_json(club_night)
  _ = desk.press(["p", down, "k"])
  expect desk.rows() == [top_left, "kept {corner}", eye_is_led]
  _ = desk.press([up, "k", down, "k"])
  expect desk.rows() == ["kept {top_left}", corner, eye_is_led]
}

test "k replaces or withdraws a keep even for an entry that has lost the phrase" {
  var desk = Desk.with_comments([("A1", "a b c d"), ("B2", "a b c d"), ("C3", "a b c d")])
  _ = desk.press(["pk\rx", escape, "p"])
  expect desk.rows() == ["kept 4 words: “a b c d” in 1, 2"] and desk.keepers("a b c d") == [1, 2, 3]
  _ = desk.press(["k"])
  expect desk.keepers("a b c d") == []

  // It's kept for 1 and 2, and then 2 loses the phrase and 3 gets it back.
  _ = desk.press(["k\rx", page_down, "{ctrl_u}a b c d", escape, "p"])
  expect desk.rows() == ["4 words: “a b c d” in 1, 3"] and desk.keepers("a b c d") == [1, 2]
  _ = desk.press(["k"])
  expect desk.keepers("a b c d") == [1, 3]
}

// ## What a keep hides

test "a kept run earns no mark and isn't in the total, until the keep is withdrawn" {
  var desk = Desk.with_club_night_kept()
  screen = desk.press([])
  expect screen.count(" ✓ ") == 4 and screen.contains(" 0 with shared phrases")
  _ = desk.press(["p"])
  expect desk.rows() == [top_left, corner, eye_is_led].map(row => "kept {row}")
  expect desk.press(["k", escape]).contains("2 with shared phrases")
  expect desk.marked() == ["Red Kite", "Dawn"]
}

test "a kept run is listed, but isn't on yellow and doesn't choose the closest comment" {
  var desk = Desk.from_json(club_night)
  expect desk.press([down]).contains("Closest earlier: 1. Old Pier")
  expect desk.press(["p", down, "k", escape]).contains("Closest later: 3. Dawn")
  expect desk.marked() == ["Old Pier", "Red Kite", "Dawn"]

  screen = desk.press([up])
  expect desk.styled(styles.shared) == ["in the top left", "in the top left"]
  expect screen.contains("Shared phrases: 2")
    and screen.contains("│kept · 5 words: “in the top left corner” also in 2")
    and screen.contains("│4 words: “in the top left” also in 3")
}

test "with every row kept, nothing is on yellow in any entry or panel" {
  var desk = Desk.with_club_night_kept()
  screen = desk.press([down.repeat(each(0..3)), each("", "\r\t", "\r\t{down}")])
  expect desk.styled(styles.shared) == [] and not screen.contains("No other comment")
}

test "a phrase says kept only if it's kept with every entry that it names" {
  var desk = Desk.with_club_night_kept()
  _ = desk.press([down.repeat(3), "\r The eye is led in.", page_up])
  screen = desk.press([])
  expect screen.contains("│4 words: “the eye is led” also in 2, 4")
    and screen.contains("│kept · 4 words: “in the top left” also in 1, 2")
  expect desk.styled(styles.shared) == ["the eye is led", "The eye is led"]
}

test "a habit inside a kept run is tracked as ever" {
  var desk = Desk.with_comments([("A1", "So, a lovely old tree."), ("B2", "A lovely old tree.")])
  _ = desk.press(["pk", escape])
  expect desk.styled(styles.habit(:adjective)) == ["lovely", "lovely"]
}

test "Tab scrolls a long comment to a kept run too" {
  var desk = Desk.with_comments([("A1", "a b c d"), ("B2", "{"filler\n".repeat(20)}A B C D!")])
  expect desk.press(["pk", escape, "\r\t"]).contains("A B C D!")
}

// ## How long it holds

test "a further entry with a kept phrase is flagged, along with its partners" {
  var desk = Desk.with_club_night_kept()
  _ = desk.press([down.repeat(3), "\r The eye is led in.", escape])
  expect desk.marked() == ["Red Kite", "Dawn", "Frost"]
  _ = desk.press(["p"])
  expect desk.rows() == ["kept {top_left}", "{eye_is_led}, 4", "kept {corner}"]
  _ = desk.press([escape, "\r", backspace.repeat(19)])
  expect desk.comments()[3] == "Nicely seen." and desk.marked() == []
}

test "a run that grows isn't kept, and is again when it comes back" {
  var desk = Desk.with_club_night_kept()
  expect desk.press([down, down, "\r{backspace} away."]).contains("“the eye is led away” also in 2")
  expect desk.marked() == ["Red Kite", "Dawn"]
  _ = desk.press([left, backspace.repeat(5)])
  expect desk.marked() == []
  _ = desk.press([escape, "++--"])
  expect desk.marked() == []
  expect desk.press(["teye is", escape, "p"]).contains("phrases: 2")
  expect desk.press([escape, "t{backspace}{ctrl_u}", escape, "p"]).contains("phrases: 3")
  expect desk.rows().all(row => row.starts_with("kept"))
}

test "a run that shrinks isn't kept" {
  var desk = Desk.with_comments([("A1", "a b c d e"), ("B2", "a b c d e")])
  _ = desk.press(["pk\r", each("x", "\x05x"), escape])
  expect desk.marked() == ["A1", "B2"]
}

test "keeps stay with their entries, and a removed entry's pass to no other" {
  var desk = Desk.with_club_night_kept()
  _ = desk.press([down, down, "[[r{ctrl_u}Frost\r"])
  desk.app = App.new(evening_from_json(desk.app.evening.to_json()))
  expect desk.titles() == ["Frost", "Old Pier", "Red Kite", "Frost"] and desk.marked() == []

  comment = desk.comments()[0]
  _ = desk.press([delete, second_button, "aDawn", escape, down.repeat(3), "\r{comment}", escape])
  expect desk.marked() == ["Old Pier", "Red Kite", "Dawn"]
  _ = desk.press(["p"])
  expect desk.rows().filter(row => row.starts_with("kept")) == ["kept {corner}"]
}

test "keeps tell apart entries that have the same title" {
  var desk = Desk.with_comments(List.filled(3, ("Untitled"[..], ""[..])))
  before = desk.app.evening
  screen = desk.press(["p"])
  expect screen.contains("No phrases are shared")
  expect desk.press(["k\r"]) == screen and desk.app.evening == before

  _ = desk.press([escape])
  _ = desk.write(["A very fine print.", "A very fine print."])
  expect desk.press([escape, "pk", escape]).count(" ✓ Untitled") == 2
  expect desk.press([down, "[[\ra very fine print", escape]).count(" ! Untitled") == 3
  _ = desk.press(["p"])
  expect desk.rows() == ["4 words: “a very fine print” in 1, 2, 3"]
}

test "x counts the entries that still have a mark, and keeps make no difference to the handouts"
    with scenarios {
  scenarios.run(main.main, autostart: false, () => {
    first = open_evening(club_night)
    expect not warns_after(first, ["x"])
    expect screen(first).contains("3 entries still have shared phrases.")
    before = read_handouts()
    expect not warns_after(first, [escape, "pk", down, "k", down, "k", escape])

    // The keeps are saved without being asked for.
    wait_a_second()
    leave(first, each(Exit.all), false)
    second = open_editor()
    expect not warns_after(second, []) and screen(second).count(" ✓ ") == 4

    // Only the summary at the top speaks of them now.
    expect not warns_after(second, ["x"]) and read_handouts() == before
    expect screen(second).contains("4 slips") and screen(second).count("shared phrases") == 1
    quit(second, [escape, "q"])
  })
}
