// These tests type into the view with no terminal.
import extra/tui
import ./evening { Evening }
import ./findings { Findings }
import ./helpers/desk { Desk }
import ./helpers/evenings { club_night, corner, evening_of, eye_is_led, spring, top_left }
import ./helpers/keyboard {
  ctrl_w, ctrl_z, delete, down, escape, left, page_down, page_up, pasted, right, shift_tab, up,
}
import ./review { Review }

const wheel_down = "\x1b[<65;5;4M"  // over the reading order

test "letters are commands in the list, and text in a comment" {
  var desk = Desk(["Dawn"])
  _ = desk.press(["\raq"])
  expect desk.comments() == ["aq"] and not desk.session.has_quit()
  _ = desk.press([escape, "q"])
  expect desk.session.has_quit()
}

test "turning the wheel over the reading order doesn't send a sentence to another entry" {
  var desk = Desk(["Dawn", "Red Kite"])
  _ = desk.press(["\rA quiet", wheel_down, " start."])
  expect desk.comments() == ["A quiet start.", ""]
}

test "the mouse changes the entry only by taking the focus to the reading order" {
  var desk = Desk(["A1", "B2", "C3"])

  // The judge is in the comment, its phrases, or a dialog about the entry.
  _ = desk.press([down, each("\r", "\r\t", "r", delete)])
  act: tui.MouseAction = each(:scroll_up, :scroll_down, :press(:left), :drag(:left), :press(:right))
  for column in [40, 5] {
    for row in 0..24 {
      if desk.session.focused_name() == "entries" { return }
      expect desk.app.selected == 1
      desk.session.send_event(:mouse(tui.MouseEvent { act, column, row, mods: :plain }))
      _ = desk.frame()
    }
  }
}

test "a click chooses an entry from anywhere, and the wheel does from the reading order" {
  var desk = Desk(["A1", "B2", "C3"])
  _ = desk.press(["\r", "\x1b[<0;5;4M\x1b[<0;5;4m"])
  expect desk.app.selected == 1 and desk.session.focused_name() == "entries"
  _ = desk.press([wheel_down])
  expect desk.app.selected == 2
}

test "a run lights up in both comments as it's typed, and goes out when it's changed" {
  var desk = Desk(["Dawn", "Red Kite", "Frost"])
  screen = desk.write(["Here the eye is led, gently.", "Sharp.", "The eye is"])
  expect desk.styled(styles.shared) == [] and screen.contains("3 ✓ Frost")

  with_run = desk.press([" led"])
  expect desk.styled(styles.shared) == ["The eye is led", "the eye is led"]
  expect with_run.contains("Closest earlier: 1. Dawn")
    and with_run.contains("2 with shared phrases")
  expect with_run.contains("1 ! Dawn") and with_run.contains("2 ✓ Red Kite")

  expect desk.press([" GENTLY up"]).contains("5 words: “The eye is led GENTLY” also in 1")
  expect desk.styled(styles.shared) == ["The eye is led GENTLY", "the eye is led, gently"]

  expect desk.press([ctrl_w.repeat(3)]).contains("1 ✓ Dawn") and desk.styled(styles.shared) == []
}

test "every shared phrase is lit, and so is a habit or a term that's inside one" {
  var desk = Desk(["A1", "B2"])
  _ = desk.write([
    "a b c d\re f g h\ri lovely j k\rl m focal point n o",
    "l m focal point n o 1\ri lovely j k 2\re f g h 3\ra b c d",
  ])
  expect desk.styled(styles.shared).first_items(4)
    == ["l m focal point n o", "i lovely j k", "e f g h", "a b c d"]
}

test "titles and terms aren't repetition, even a title that's added later" {
  var desk = Desk(["Dawn", "Red Kite"])
  _ = desk.write([
    "The depth of field. A cold Grey Sea.",
    "The depth of field! Oh, a cold Grey Sea.",
  ])
  expect desk.styled(styles.exempt) == ["depth", "of", "field"]
  expect desk.styled(styles.shared) == ["a cold Grey Sea", "A cold Grey Sea"]

  _ = desk.press([escape, "aGrey Sea", escape])
  expect desk.styled(styles.shared) == []
}

test "a title that's an everyday word hides no repeat between other pictures" {
  var desk = Desk.with_comments([
    ("Light", "A quiet study."),
    ("Moody", "Dark and still."),
    ("Old Pier", "Here the light is lovely. A moody sky."),
    ("Red Kite", "So moody, and the light is lovely."),
  ])
  expect desk.marked() == ["Old Pier", "Red Kite"]
  for (keys, other) in [(down.repeat(2), 4), (down.repeat(1), 3)] {
    expect desk.press([keys]).contains("4 words: “the light is lovely” also in {other}")
    expect desk.styled(styles.habit(:adjective)).has("moody")
  }
}

fn desk_with_kite(kite: Str) -> Desk {
  var desk = Desk.with_comments([
    ("The Eye", ""),
    ("Red Kite", ""),
    ("Old Pier", "The eye is led left, better than {kite}."),
    ("Dawn", "Better than {kite}. The eye is led right."),
  ])
  _ = desk.press([down, down])
  desk
}

test "a title of two words counts where either begins with a small letter, unless it's a term" {
  var desk = desk_with_kite(each("Red Kite", "Red Kite's", "RED KITE"))
  expect desk.styled(styles.shared) == ["The eye is led", "The eye is led"]
  expect desk.press(["tthe eye", escape]).contains("Shared phrases: 0")

  kite = each("red kite", "Red kite", "red Kite")
  desk = desk_with_kite(kite)
  expect desk.styled(styles.shared).first_items(2) == ["The eye is led", "better than {kite}"]
}

test "a title is let off in its own entry's comment, wherever that's moved" {
  comment = "The light is lovely."
  var desk = Desk.with_comments([("Light", comment), ("Old Pier", comment), ("Dawn", comment)])
  expect desk.marked() == ["Old Pier", "Dawn"]
  expect desk.press(["]]"]).contains("3 ✓ Light") and desk.marked() == ["Old Pier", "Dawn"]
  _ = desk.press(["\r Truly."])
  expect desk.marked() == ["Old Pier", "Dawn"]
}

test "a title of three words is let off even in small letters" {
  comment = "She walks into the light."
  var desk = Desk.with_comments([("Into the Light", ""), ("Old Pier", comment), ("Dawn", comment)])
  screen = desk.press([])
  expect screen.contains("2 ✓ Old Pier") and screen.contains("3 ✓ Dawn")
}

// The marks that Old Pier and Red Kite get for these comments, once the keys have been pressed.
fn marks_after(pier: Str, kite: Str, groups: [Str]) -> List<Str> {
  var desk = Desk.with_comments([("Old Pier", pier), ("Red Kite", kite)])
  screen = desk.press(groups)
  marks: List<Str> = ["✓", "!"]
  marks.filter(
    mark => screen.contains("1 {mark} Old Pier") and screen.contains("2 {mark} Red Kite")
  )
}

test "& isn't the word and, in a run or in a term" {
  expect marks_after("Good light & shade here.", "Good light and shade here.", []) == ["✓"]
  comment = "It suits black & white."
  expect marks_after(comment, comment, ["tblack and white", escape]) == ["!"]
}

test "an adjective that's listed as a term stops counting in runs too" {
  comment = "Such a lovely sky."
  expect marks_after(comment, comment, []) == ["!"]
  expect marks_after(comment, comment, ["tlovely", escape]) == ["✓"]
}

test "a term is let off even with a full stop in the middle" {
  pier = "The swan is pure white. Balance is good."
  kite = "This bird is pure white. Balance is off."
  expect marks_after(pier, kite, []) == ["!"]
  expect marks_after(pier, kite, ["twhite balance", escape]) == ["✓"]
}

test "a number that's pasted with a title is part of that title" {
  (pier, kite) = ("See Mist over the Long Water.", "Unlike Mist over the Long Water.")
  expect marks_after(pier, kite, ["a", pasted("Mist over the Long Water"), escape]) == ["✓"]
  expect marks_after(pier, kite, ["a", pasted("12 Mist over the Long Water"), escape]) == ["!"]
}

test "Tab goes to the phrases, and shows the nearest comment that has the selected one" {
  var desk = Desk(["A1", "B2", "C3", "D4"])
  screen =
    desk.write(["one two three four five", "p q r s", "p q r s", "p q r s one two three four five"])
  expect screen.contains("Closest earlier: 1. A1")
    and screen.contains("4 words: “p q r s” also in 2, 3")
  expect desk.press(["\t", down]).contains("Also in: 3. C3")
  expect desk.press([escape, page_up.repeat(3)]).contains("Closest later: 4. D4")
}

test "a copied paragraph's length is shown, though its words don't fit the panel" {
  var desk = Desk(["Dawn", "Frost"])
  paragraph = List.filled_by(60, index => "word{index}").join(" ")
  _ = desk.write([paragraph, paragraph])
  expect desk.press(["\t", down]).contains("60 words")
}

test "a run's length is shown however long it is, and however many comments have it" {
  word_count = each(5, 30, 40, 200)
  run = List.filled_by(word_count, index => "word{index}").join(" ")
  evening = evening_of(List.filled(each(2, 70), run[..]), 4)
  var desk = Desk.with_evening(evening, each((80, 24), (50, 16)))
  expect desk.press([]).contains("{word_count} words")
}

test "a long comment is scrolled to the run that it shares" {
  var desk = Desk(["Dawn", "Frost"])
  _ = desk.write(["{"filler\r".repeat(20)}one two three four", "One two three four"])
  expect desk.styled(styles.shared) == ["One two three four", "one two three four"]
}

test "a habit is highlighted next door to another use, and only listed further off" {
  var desk = Desk(["A1", "B2", "C3", "D4"])
  screen = desk.write(["What a lovely sky.", "Crisp.", "", "What a crisp and lovely tree."])
  expect screen.contains("crisp in 2") and screen.contains("“what a…” in 1")
  expect desk.styled(styles.habit(:adjective)) == [] and desk.styled(styles.habit(:opening)) == []

  // Each shows in the comment, and then in the panel.
  expect desk.press([page_up, "WHAT a lovely day"]).contains("lovely in 4, 1")
  expect desk.styled(styles.habit(:adjective)) == ["lovely", "lovely"]
  expect desk.styled(styles.habit(:opening)) == ["WHAT a", "“what a…”"]
}

test "h lists the habits of the whole evening" {
  var desk = Desk(["A1", "B2", "C3"])
  expect desk.press(["h"]).contains("No adjective or opening")
  _ = desk.press([escape])
  _ = desk.write(["Lovely.", "Crisp.", "Lovely!"])
  expect desk.press([escape, "h"]).contains("lovely                    ×2  in 1, 3")
}

test "- and + choose how many words make a run, down to one" {
  var desk = Desk(["A1", "B2"])
  _ = desk.write(["one two three", "one two three"])
  expect desk.press([escape, "-"]).contains("2 with shared phrases · runs of 3 or more")
  expect desk.press(["+"]).contains("0 with shared phrases · runs of 4 or more")
  expect desk.press(["------"]).contains("runs of 1 or more")
}

test "a new term stops counting, and a watched word starts to" {
  var desk = Desk(["A1", "B2"])
  _ = desk.write(["Wow, a fine high key study.", "Oh wow. So fine, high-key study!"])
  expect desk.styled(styles.shared).size == 2
  _ = desk.press([escape, "tHigh key\r\rfine", escape, "wWOW", escape])
  expect desk.app.evening.terms == Evening.new().terms + ["High key", "fine"]
  expect desk.styled(styles.shared) == []
    and desk.styled(styles.habit(:adjective)) == ["wow", "wow"]
}

test "a watched word with a hyphen is tracked whole, and its parts aren't" {
  var desk = Desk(["A1", "B2"])
  _ = desk.write(["An eye-catching sky.", "The eye is led to one eye-catching tree."])
  _ = desk.press([escape, "weye-catching", escape])
  expect desk.styled(styles.habit(:adjective)) == ["eye-catching", "eye catching"]
}

test "whatever is pressed, the screen is about the selected entry and is up to date" (
  choices: List<u8>,
) {
  var desk = Desk(["A1", "B2", "C3"])
  _ = desk.write(["What a lovely crisp sky.", "What a lovely crisp tree.", "Crisp."])
  for choice in choices.first_items(40) {
    events = desk.session.active_events()
      + [:paste("a lovely crisp sky "), :paste("Crisp\n"), :key(:backspace, :plain)]
    desk.session.send_event(events[choice % events.size])
    _ = desk.frame()

    app = desk.app
    expect app.review == Review(app.evening)
    if app.evening.entries.is_empty() { continue }
    expect app.editor.text() == app.evening.entries[app.selected].comment
    expect app.findings.value == Findings(app.review, app.selected)
  }
}

test "the warnings of an old export and a copy are whole at 80 by 24, whatever else is shown" {
  var evening = evening_of(List.filled(70, "What a lovely crisp sky."[..]))
  evening.terms = List.filled(30, "bokeh")
  evening.watched_words = evening.terms
  var desk = Desk.with_evening(evening, last_export: :unfinished)
  desk.saves.failure = each(none, "long ".repeat(30))
  keys = each("", "\r", "\r\t", "a", "r", "t", "w", "h", "p", "q", delete)
  desk.saves.latest_copy = each(none, "evening-other-999.json")
  screen = desk.press([keys])
  expect screen.contains("Script and slips are out of date")
  if desk.saves.latest_copy is some(name) { expect screen.contains("Outside changes kept: {name}") }
}

test "a screen of any size can be drawn" (columns: u8, rows: u8) {
  var desk = Desk(["A1", "B2"])
  _ = desk.write(["What a lovely crisp sky.", "What a lovely crisp tree."])
  desk.session.resize((Int(columns), Int(rows)))
  _ = desk.press([up, "\t", escape, escape, "h", escape, "p", escape, delete])
}

test "the help names the keys for where the focus is, and fits 80 columns" {
  var desk = Desk(["Dawn"])
  expect desk.press([]).contains("h habits\nt terms")
  expect desk.press(["\r"]).contains("escape list  tab phrases")
}

test "p lists the evening's shared phrases, and Esc closes the list" {
  var desk = Desk.from_json(club_night)
  _ = desk.press(["p"])
  expect desk.rows() == [top_left, corner, eye_is_led] and desk.chosen_row() == top_left
  _ = desk.press([down, down, down, up])
  expect desk.chosen_row() == corner
  _ = desk.press([escape])
  expect desk.rows() == [] and desk.session.focused_name() == "entries"
}

test "the list reopens at the same row number, or at its last row, and says if it's empty" {
  var desk = Desk.from_json(club_night)
  _ = desk.press(["p", down, down, escape, "p"])
  expect desk.chosen_row() == eye_is_led
  expect desk.press([escape, "++p"]).contains("No phrases are shared")
  _ = desk.press([escape, "--p"])
  expect desk.chosen_row() == eye_is_led
  _ = desk.press([escape, "+p"])
  expect desk.chosen_row() == corner
  _ = desk.press([escape, "-p"])
  expect desk.chosen_row() == top_left
}

test "Left and Right choose among a row's entries, from the last, and stop at either end" {
  var desk = Desk.from_json(club_night)
  for (keys, entry) in [
    ("p", "3. Dawn"),
    (right, "3. Dawn"),
    (left, "2. Red Kite"),
    (left, "1. Old Pier"),
    (left, "1. Old Pier"),
    (up, "1. Old Pier"),
    (right, "2. Red Kite"),
    (down, "2. Red Kite"),
    (left, "1. Old Pier"),
    (down, "3. Dawn"),
    (left, "2. Red Kite"),
  ] {
    expect desk.press([keys]).contains("Entry {entry}")
  }

  expect desk.press([escape, "p"]).contains("Entry 3. Dawn")
}

test "Enter in the list opens the chosen entry's comment at the start of the run" {
  var desk = Desk.from_json(club_night)
  _ = desk.press(["p\rup "])
  expect desk.comments()[2] == "Look up in the top left, where the eye is led."
  _ = desk.press([escape, "p", down, down, left, "\r"])
  expect desk.app.selected == 1 and desk.app.editor.after_cursor == "The eye is led away."
  expect desk.session.focused_name() == "comment"
  _ = desk.press([escape, "p"])
  expect desk.chosen_row() == eye_is_led
}

test "Enter moves the cursor in the entry that's already selected, and keeps its undo steps" {
  var desk = Desk.with_comments([("A1", "one two three four"), ("B2", "“Été”: one two three")])
  _ = desk.press([down, "\r four", escape, "p\r"])
  expect desk.app.editor.before_cursor == "“Été”: "
  _ = desk.press([ctrl_z, ctrl_z])
  expect desk.comments()[1] == "“Été”: one two three"
}

// Seventy entries share a paragraph, and the first two share forty short phrases too.
fn crowded_desk() -> Desk {
  paragraph = List.filled_by(200, index => "word{index}").join(" ")
  comments = List.filled_by(70, entry => {
    short = List.filled_by(if entry < 2 { 40 } else { 0 }, at => "x{entry} a{at} b c d{at}")
    "{paragraph} {short.join(" ")}"
  })

  evening = evening_of(comments.map(comment => comment[..]), 4)
  Desk.with_evening(evening, last_export: :unfinished)
}

test "the chosen entry and \"kept\" show at 80 by 24, however long or common the phrase" {
  var desk = crowded_desk()
  screen = desk.press(["p"])
  expect screen.contains("Entry 70. Picture 69") and desk.chosen_row().starts_with("200 words")
  expect desk.press([left.repeat(35), "k"]).contains("Entry 35. Picture 34")
  expect desk.chosen_row().starts_with("kept 200 words")
  expect desk.press([down.repeat(40)]).contains("Entry 2. Picture 1")
  expect desk.chosen_row() == "4 words: “a39 b c d39” in 1, 2"
}

test "n goes round the entries that have a mark, and stays put if there are none" {
  var desk = Desk.from_json(club_night)
  _ = desk.press([down.repeat(3)])
  for expected in [0, 1, 2, 0] {
    _ = desk.press(["n"])
    expect desk.app.selected == expected
  }

  _ = desk.press(["pk", down, "k", escape, "nnn"])
  expect desk.app.selected == 1
  _ = desk.press(["p", down, "k", escape, "n"])
  expect desk.app.selected == 1 and desk.marked() == []
}

test "n and p do no harm in an evening with no entries" {
  var desk = Desk([])
  expect desk.press([escape, "npk\r"]).contains("No phrases are shared")
}

test "a second Tab goes to the next phrase, where typing does nothing" {
  var desk = Desk.from_json(spring)
  expect desk.press(["\r\t"]).contains("Also in: 2. Red Kite")
  expect desk.press(["\t"]).contains("Also in: 3. Dawn")
  screen = desk.press(["\t"])
  expect screen.contains("Also in: 2. Red Kite") and screen.contains("tab next phrase")
  expect desk.press(["Excellent"]) == screen and desk.app.last_export is :untried
  _ = desk.press([escape])
  expect desk.session.focused_name() == "comment"

  expect desk.press([page_down.repeat(3), "\t\t\t"]).contains("Shared phrases: 0")
  expect desk.session.focused_name() == "phrases"
}

type PhraseKey = tab | up | down | enter | delete | letter(u8)

test "only Esc and Shift-Tab leave the shared phrases, and Tab goes round them" (
  keys: List<PhraseKey>,
) {
  // The first comment shares a phrase with each of the others. Seven don't fit the panel.
  count = each(0, 1, 2, 7)
  phrases = List.filled_by(count, at => "a{at} b{at}")
  comments = [phrases.join(" and ")] + phrases
  evening = evening_of(comments.map(comment => comment[..]))
  var desk = Desk.with_evening(evening), chosen = 0
  desk.app.select(0)
  _ = desk.press(["\r\t"])

  for key in keys.first_items(30) {
    (typed, next) = match key {
      :tab => (Text("\t"), if chosen + 1 < count { chosen + 1 } else { 0 })
      :up => (Text(up), max(chosen - 1, 0))
      :down => (Text(down), if chosen + 1 < count { chosen + 1 } else { chosen })
      :enter => (Text("\r"), chosen)
      :delete => (Text(delete), chosen)
      :letter(number) => ("{Char('a' + number % 26)}", chosen)
    }

    chosen = next
    screen = desk.press([typed])
    expect desk.session.focused_name() == "phrases"
    expect desk.app.evening == evening and desk.app.last_export is :untried
    if count > 0 {
      expect screen.contains("Also in: {chosen + 2}.") and screen.contains("“{phrases[chosen]}”")
    }
  }

  _ = desk.press([each(escape, shift_tab)])
  expect desk.session.focused_name() == "comment"
}
