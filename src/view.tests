// These tests type into the view with no terminal.
import extra/tui
import ./findings { Findings }
import ./helpers/desk { Desk }
import ./helpers/evenings { club_night, evening_of, spring }
import ./helpers/keyboard { ctrl_w, delete, down, escape, page_down, page_up, shift_tab, up }
import ./review { Review }

const wheel_down = "\x1b[<65;5;4M"  // over the reading order

test "letters are commands in the list, and text in a comment" {
  var desk = Desk(["Dawn"])
  _ = desk.press(["\raq"])
  expect desk.comments() == ["aq"] and not desk.session.has_quit()
  _ = desk.press([escape, "q"])
  expect desk.session.has_quit()
}

test "turning the wheel over the reading order doesn't send a sentence to another entry" {
  var desk = Desk(["Dawn", "Red Kite"])
  _ = desk.press(["\rA quiet", wheel_down, " start."])
  expect desk.comments() == ["A quiet start.", ""]
}

test "the mouse changes the entry only by taking the focus to the reading order" {
  var desk = Desk(["A1", "B2", "C3"])

  // The judge is in the comment, its phrases, or a dialog about the entry.
  _ = desk.press([down, each("\r", "\r\t", "r", delete)])
  act: tui.MouseAction = each(:scroll_up, :scroll_down, :press(:left), :drag(:left), :press(:right))
  for column in [40, 5] {
    for row in 0..24 {
      if desk.session.focused_name() == "entries" { return }
      expect desk.app.selected == 1
      desk.session.send_event(:mouse(tui.MouseEvent { act, column, row, mods: :plain }))
      _ = desk.frame()
    }
  }
}

test "a click chooses an entry from anywhere, and the wheel does from the reading order" {
  var desk = Desk(["A1", "B2", "C3"])
  _ = desk.press(["\r", "\x1b[<0;5;4M\x1b[<0;5;4m"])
  expect desk.app.selected == 1 and desk.session.focused_name() == "entries"
  _ = desk.press([wheel_down])
  expect desk.app.selected == 2
}

test "a run lights up in both comments as it's typed, and goes out when it's changed" {
  var desk = Desk(["Dawn", "Red Kite", "Frost"])
  screen = desk.write(["Here the eye is led, gently.", "Sharp.", "The eye is"])
  expect desk.styled(styles.shared) == [] and screen.contains("3 ✓ Frost")

  with_run = desk.press([" led"])
  expect desk.styled(styles.shared) == ["The eye is led", "the eye is led"]
  expect with_run.contains("Closest earlier: 1. Dawn")
    and with_run.contains("2 with shared phrases")
  expect with_run.contains("1 ! Dawn") and with_run.contains("2 ✓ Red Kite")

  expect desk.press([" GENTLY up"]).contains("5 words: “The eye is led GENTLY” also in 1")
  expect desk.styled(styles.shared) == ["The eye is led GENTLY", "the eye is led, gently"]

  expect desk.press([ctrl_w.repeat(3)]).contains("1 ✓ Dawn") and desk.styled(styles.shared) == []
}

test "every shared phrase is lit, and so is a habit or a term that's inside one" {
  var desk = Desk(["A1", "B2"])
  _ = desk.write([
    "a b c d\re f g h\ri lovely j k\rl m focal point n o",
    "l m focal point n o 1\ri lovely j k 2\re f g h 3\ra b c d",
  ])
  expect desk.styled(styles.shared).first_items(4)
    == ["l m focal point n o", "i lovely j k", "e f g h", "a b c d"]
}

test "Tab goes to the phrases, and shows the nearest comment that has the selected one" {
  var desk = Desk(["A1", "B2", "C3", "D4"])
  screen =
    desk.write(["one two three four five", "p q r s", "p q r s", "p q r s one two three four five"])
  expect screen.contains("Closest earlier: 1. A1")
    and screen.contains("4 words: “p q r s” also in 2, 3")
  expect desk.press(["\t", down]).contains("Also in: 3. C3")
  expect desk.press([escape, page_up.repeat(3)]).contains("Closest later: 4. D4")
}

test "a copied paragraph's length is shown, though its words don't fit the panel" {
  var desk = Desk(["Dawn", "Frost"])
  paragraph = List.filled_by(60, index => "word{index}").join(" ")
  _ = desk.write([paragraph, paragraph])
  expect desk.press(["\t", down]).contains("60 words")
}

test "a run's length is shown however long it is, and however many comments have it" {
  word_count = each(5, 30, 40, 200)
  run = List.filled_by(word_count, index => "word{index}").join(" ")
  evening = evening_of(List.filled(each(2, 70), run[..]), 4)
  var desk = Desk.with_evening(evening, each((80, 24), (50, 16)))
  expect desk.press([]).contains("{word_count} words")
}

test "a long comment is scrolled to the run that it shares" {
  var desk = Desk(["Dawn", "Frost"])
  _ = desk.write(["{"filler\r".repeat(20)}one two three four", "One two three four"])
  expect desk.styled(styles.shared) == ["One two three four", "one two three four"]
}

test "a habit is highlighted next door to another use, and only listed further off" {
  var desk = Desk(["A1", "B2", "C3", "D4"])
  screen = desk.write(["What a lovely sky.", "Crisp.", "", "What a crisp and lovely tree."])
  expect screen.contains("crisp in 2") and screen.contains("“what a…” in 1")
  expect desk.styled(styles.habit(:adjective)) == [] and desk.styled(styles.habit(:opening)) == []

  // Each shows in the comment, and then in the panel.
  expect desk.press([page_up, "WHAT a lovely day"]).contains("lovely in 4, 1")
  expect desk.styled(styles.habit(:adjective)) == ["lovely", "lovely"]
  expect desk.styled(styles.habit(:opening)) == ["WHAT a", "“what a…”"]
}

test "h lists the habits of the whole evening" {
  var desk = Desk(["A1", "B2", "C3"])
  expect desk.press(["h"]).contains("No adjective or opening")
  _ = desk.press([escape])
  _ = desk.write(["Lovely.", "Crisp.", "Lovely!"])
  expect desk.press([escape, "h"]).contains("lovely                    ×2  in 1, 3")
}

test "- and + choose how many words make a run, down to one" {
  var desk = Desk(["A1", "B2"])
  _ = desk.write(["one two three", "one two three"])
  expect desk.press([escape, "-"]).contains("2 with shared phrases · runs of 3 or more")
  expect desk.press(["+"]).contains("0 with shared phrases · runs of 4 or more")
  expect desk.press(["------"]).contains("runs of 1 or more")
}

test "a watched word with a hyphen is tracked whole, and its parts aren't" {
  var desk = Desk(["A1", "B2"])
  _ = desk.write(["An eye-catching sky.", "The eye is led to one eye-catching tree."])
  _ = desk.press([escape, "weye-catching", escape])
  expect desk.styled(styles.habit(:adjective)) == ["eye-catching", "eye catching"]
}

test "whatever is pressed, the screen is about the selected entry and is up to date" (
  choices: List<u8>,
) {
  var desk = Desk(["A1", "B2", "C3"])
  _ = desk.write(["What a lovely crisp sky.", "What a lovely crisp tree.", "Crisp."])
  for choice in choices.first_items(40) {
    events = desk.session.active_events()
      + [:paste("a lovely crisp sky "), :paste("Crisp\n"), :key(:backspace, :plain)]
    desk.session.send_event(events[choice % events.size])
    _ = desk.frame()

    app = desk.app
    expect app.review == Review(app.evening)
    if app.evening.entries.is_empty() { continue }
    expect app.editor.text() == app.evening.entries[app.selected].comment
    expect app.findings.value == Findings(app.review, app.selected)
  }
}

test "the warnings of an old export and a copy are whole at 80 by 24, whatever else is shown" {
  var evening = evening_of(List.filled(70, "What a lovely crisp sky."[..]))
  evening.terms = List.filled(30, "bokeh")
  evening.watched_words = evening.terms
  var desk = Desk.with_evening(evening, last_export: :unfinished)
  desk.saves.failure = each(none, "long ".repeat(30))
  keys = each("", "\r", "\r\t", "a", "r", "t", "w", "h", "p", "q", delete)
  desk.saves.latest_copy = each(none, "evening-other-999.json")
  screen = desk.press([keys])
  expect screen.contains("Script and slips are out of date")
  if desk.saves.latest_copy is some(name) { expect screen.contains("Outside changes kept: {name}") }
}

test "a screen of any size can be drawn" (columns: u8, rows: u8) {
  var desk = Desk(["A1", "B2"])
  _ = desk.write(["What a lovely crisp sky.", "What a lovely crisp tree."])
  desk.session.resize((Int(columns), Int(rows)))
  _ = desk.press([up, "\t", escape, escape, "h", escape, "p", escape, delete])
}

test "the help names the keys for where the focus is, and fits 80 columns" {
  var desk = Desk(["Dawn"])
  expect desk.press([]).contains("h habits\nt terms")
  expect desk.press(["\r"]).contains("escape list  tab phrases")
}

test "n goes round the entries that have a mark, and stays put if there are none" {
  var desk = Desk.from_json(club_night)
  _ = desk.press([down.repeat(3)])
  for expected in [0, 1, 2, 0] {
    _ = desk.press(["n"])
    expect desk.app.selected == expected
  }

  _ = desk.press(["pk", down, "k", escape, "nnn"])
  expect desk.app.selected == 1
  _ = desk.press(["p", down, "k", escape, "n"])
  expect desk.app.selected == 1 and desk.marked() == []
}

test "a second Tab goes to the next phrase, where typing does nothing" {
  var desk = Desk.from_json(spring)
  expect desk.press(["\r\t"]).contains("Also in: 2. Red Kite")
  expect desk.press(["\t"]).contains("Also in: 3. Dawn")
  screen = desk.press(["\t"])
  expect screen.contains("Also in: 2. Red Kite") and screen.contains("tab next phrase")
  expect desk.press(["Excellent"]) == screen and desk.app.last_export is :untried
  _ = desk.press([escape])
  expect desk.session.focused_name() == "comment"

  expect desk.press([page_down.repeat(3), "\t\t\t"]).contains("Shared phrases: 0")
  expect desk.session.focused_name() == "phrases"
}

type PhraseKey = tab | up | down | enter | delete | letter(u8)

test "only Esc and Shift-Tab leave the shared phrases, and Tab goes round them" (
  keys: List<PhraseKey>,
) {
  // The first comment shares a phrase with each of the others. Seven don't fit the panel.
  count = each(0, 1, 2, 7)
  phrases = List.filled_by(count, at => "a{at} b{at}")
  comments = [phrases.join(" and ")] + phrases
  evening = evening_of(comments.map(comment => comment[..]))
  var desk = Desk.with_evening(evening), chosen = 0
  desk.app.select(0)
  _ = desk.press(["\r\t"])

  for key in keys.first_items(30) {
    (typed, next) = match key {
      :tab => (Text("\t"), if chosen + 1 < count { chosen + 1 } else { 0 })
      :up => (Text(up), max(chosen - 1, 0))
      :down => (Text(down), if chosen + 1 < count { chosen + 1 } else { chosen })
      :enter => (Text("\r"), chosen)
      :delete => (Text(delete), chosen)
      :letter(number) => ("{Char('a' + number % 26)}", chosen)
    }

    chosen = next
    screen = desk.press([typed])
    expect desk.session.focused_name() == "phrases"
    expect desk.app.evening == evening and desk.app.last_export is :untried
    if count > 0 {
      expect screen.contains("Also in: {chosen + 2}.") and screen.contains("“{phrases[chosen]}”")
    }
  }

  _ = desk.press([each(escape, shift_tab)])
  expect desk.session.focused_name() == "comment"
}
