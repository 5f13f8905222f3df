import ./helpers/desk { Desk }
import ./helpers/evenings { club_night, corner, evening_of, eye_is_led, top_left }
import ./helpers/keyboard { ctrl_z, down, escape, left, right, up }

// Returns each row as its places, each with its entry, its start and its text.
fn listed(comments: [Str]) -> List<Text> {
  rows(Review(evening_of(comments))).map(row => {
    row.places
      .map(place => {
        "{place.entry}@{place.span.start} {comments[place.entry][place.span.start..place.span.end]}"
      })
      .join(" = ")
  })
}

// Seventy entries share a paragraph, and the first two share forty short phrases too.
fn crowded_desk() -> Desk {
  paragraph = List.filled_by(200, index => "word{index}").join(" ")
  comments = List.filled_by(70, entry => {
    short = List.filled_by(if entry < 2 { 40 } else { 0 }, at => "x{entry} a{at} b c d{at}")
    "{paragraph} {short.join(" ")}"
  })

  evening = evening_of(comments.map(comment => comment[..]), 4)
  Desk.with_evening(evening, last_export: :unfinished)
}

// ## The rows

test "runs with the same words make one row, whatever their case and punctuation" {
  expect listed(["x A, b", "y y", "a-B z"]) == ["0@2 A, b = 2@0 a-B"]
  expect listed([]) == [] and listed(["a b x a b"]) == []
}

test "an entry is on a row only if it shares the words at just that length" {
  expect listed(["a b c", "a b c"]) == ["0@0 a b c = 1@0 a b c"]
  expect listed(["a b c", "a b c", "a b"])
    == ["0@0 a b = 1@0 a b = 2@0 a b", "0@0 a b c = 1@0 a b c"]
}

test "an entry's place is its first run of the words, and not their first use" {
  expect listed(["a b x a b", "a b"]) == ["0@0 a b = 1@0 a b"]
  expect listed(["a b c x a b", "a b c"]) == ["0@0 a b c = 1@0 a b c", "0@8 a b = 1@0 a b"]

  // The earlier run is with the later entry, so it's found second.
  expect listed(["a b c x a b", "a b c", "a b"])[0] == "0@0 a b = 1@0 a b = 2@0 a b"
}

test "more entries come first, then more words, then what's read out earlier" {
  expect listed(["g h, e f, i j", "c d, k l m, a b", "e f; a b; g h; k l m; c d", "i j", "i j"])
      .map(row => row.cut_text(" = ").0)
    == ["0@10 i j", "1@5 k l m", "0@0 g h", "0@5 e f", "1@0 c d", "1@12 a b"]
}

// ## On the screen

test "p lists the evening's shared phrases, and Esc closes the list" {
  var desk = Desk.from_json(club_night)
  _ = desk.press(["p"])
  expect desk.rows() == [top_left, corner, eye_is_led] and desk.chosen_row() == top_left
  _ = desk.press([down, down, down, up])
  expect desk.chosen_row() == corner
  _ = desk.press([escape])
  expect desk.rows() == [] and desk.session.focused_name() == "entries"
}

test "the list reopens at the same row number, or at its last row, and says if it's empty" {
  var desk = Desk.from_json(club_night)
  _ = desk.press(["p", down, down, escape, "p"])
  expect desk.chosen_row() == eye_is_led
  expect desk.press([escape, "++p"]).contains("No phrases are shared")
  _ = desk.press([escape, "--p"])
  expect desk.chosen_row() == eye_is_led
  _ = desk.press([escape, "+p"])
  expect desk.chosen_row() == corner
  _ = desk.press([escape, "-p"])
  expect desk.chosen_row() == top_left
}

test "Left and Right choose among a row's entries, from the last, and stop at either end" {
  var desk = Desk.from_json(club_night)
  for (keys, entry) in [
    ("p", "3. Dawn"),
    (right, "3. Dawn"),
    (left, "2. Red Kite"),
    (left, "1. Old Pier"),
    (left, "1. Old Pier"),
    (up, "1. Old Pier"),
    (right, "2. Red Kite"),
    (down, "2. Red Kite"),
    (left, "1. Old Pier"),
    (down, "3. Dawn"),
    (left, "2. Red Kite"),
  ] {
    expect desk.press([keys]).contains("Entry {entry}")
  }

  expect desk.press([escape, "p"]).contains("Entry 3. Dawn")
}

test "Enter in the list opens the chosen entry's comment at the start of the run" {
  var desk = Desk.from_json(club_night)
  _ = desk.press(["p\rup "])
  expect desk.comments()[2] == "Look up in the top left, where the eye is led."
  _ = desk.press([escape, "p", down, down, left, "\r"])
  expect desk.app.selected == 1 and desk.app.current.editor.after_cursor == "The eye is led away."
  expect desk.session.focused_name() == "comment"
  _ = desk.press([escape, "p"])
  expect desk.chosen_row() == eye_is_led
}

test "Enter moves the cursor in the entry that's already selected, and keeps its undo steps" {
  var desk = Desk.with_comments([("A1", "one two three four"), ("B2", "“Été”: one two three")])
  _ = desk.press([down, "\r four", escape, "p\r"])
  expect desk.app.current.editor.before_cursor == "“Été”: "
  _ = desk.press([ctrl_z, ctrl_z])
  expect desk.comments()[1] == "“Été”: one two three"
}

test "the chosen entry and \"kept\" show at 80 by 24, however long or common the phrase" {
  var desk = crowded_desk()
  screen = desk.press(["p"])
  expect screen.contains("Entry 70. Picture 69") and desk.chosen_row().starts_with("200 words")
  expect desk.press([left.repeat(35), "k"]).contains("Entry 35. Picture 34")
  expect desk.chosen_row().starts_with("kept 200 words")
  expect desk.press([down.repeat(40)]).contains("Entry 2. Picture 1")
  expect desk.chosen_row() == "4 words: “a39 b c d39” in 1, 2"
}

test "n and p do no harm in an evening with no entries" {
  var desk = Desk([])
  expect desk.press([escape, "npk\r"]).contains("No phrases are shared")
}
