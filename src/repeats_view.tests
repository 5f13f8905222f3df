// How shared runs are shown, in the comment and in the panels below it.
import ./helpers/desk { Desk }
import ./helpers/evenings { evening_of, spring }
import ./helpers/keyboard { ctrl_w, delete, down, escape, page_down, page_up, shift_tab, up }

type PhraseKey = tab | up | down | enter | delete | letter(u8)

// ## Runs on the screen

test "a run lights up in both comments as it's typed, and goes out when it's changed" {
  var desk = Desk(["Dawn", "Red Kite", "Frost"])
  screen = desk.write(["Here the eye is led, gently.", "Sharp.", "The eye is"])
  expect desk.styled(styles.shared) == [] and screen.contains("3 ✓ Frost")

  with_run = desk.press([" led"])
  expect desk.styled(styles.shared) == ["The eye is led", "the eye is led"]
  expect with_run.contains("Closest earlier: 1. Dawn")
    and with_run.contains("2 with shared phrases")
  expect with_run.contains("1 ! Dawn") and with_run.contains("2 ✓ Red Kite")

  expect desk.press([" GENTLY up"]).contains("5 words: “The eye is led GENTLY” also in 1")
  expect desk.styled(styles.shared) == ["The eye is led GENTLY", "the eye is led, gently"]

  expect desk.press([ctrl_w.repeat(3)]).contains("1 ✓ Dawn") and desk.styled(styles.shared) == []
}

test "every shared phrase is lit, and so is a habit or a term that's inside one" {
  var desk = Desk(["A1", "B2"])
  _ = desk.write([
    "a b c d\re f g h\ri lovely j k\rl m focal point n o",
    "l m focal point n o 1\ri lovely j k 2\re f g h 3\ra b c d",
  ])
  expect desk.styled(styles.shared).first_items(4)
    == ["l m focal point n o", "i lovely j k", "e f g h", "a b c d"]
}

test "- and + choose how many words make a run, down to one" {
  var desk = Desk(["A1", "B2"])
  _ = desk.write(["one two three", "one two three"])
  expect desk.press([escape, "-"]).contains("2 with shared phrases · runs of 3 or more")
  expect desk.press(["+"]).contains("0 with shared phrases · runs of 4 or more")
  expect desk.press(["------"]).contains("runs of 1 or more")
}

test "a copied paragraph's length is shown, though its words don't fit the panel" {
  var desk = Desk(["Dawn", "Frost"])
  paragraph = List.filled_by(60, index => "word{index}").join(" ")
  _ = desk.write([paragraph, paragraph])
  expect desk.press(["\t", down]).contains("60 words")
}

test "a run's length is shown however long it is, and however many comments have it" {
  word_count = each(5, 30, 40, 200)
  run = List.filled_by(word_count, index => "word{index}").join(" ")
  evening = evening_of(List.filled(each(2, 70), run[..]), 4)
  var desk = Desk.with_evening(evening, each((80, 24), (50, 16)))
  expect desk.press([]).contains("{word_count} words")
}

test "a long comment is scrolled to the run that it shares" {
  var desk = Desk(["Dawn", "Frost"])
  _ = desk.write(["{"filler\r".repeat(20)}one two three four", "One two three four"])
  expect desk.styled(styles.shared) == ["One two three four", "one two three four"]
}

// ## Tab

test "Tab goes to the phrases, and shows the nearest comment that has the selected one" {
  var desk = Desk(["A1", "B2", "C3", "D4"])
  screen =
    desk.write(["one two three four five", "p q r s", "p q r s", "p q r s one two three four five"])
  expect screen.contains("Closest earlier: 1. A1")
    and screen.contains("4 words: “p q r s” also in 2, 3")
  expect desk.press(["\t", down]).contains("Also in: 3. C3")
  expect desk.press([escape, page_up.repeat(3)]).contains("Closest later: 4. D4")
}

test "a second Tab goes to the next phrase, where typing does nothing" {
  var desk = Desk.from_json(spring)
  expect desk.press(["\r\t"]).contains("Also in: 2. Red Kite")
  expect desk.press(["\t"]).contains("Also in: 3. Dawn")
  screen = desk.press(["\t"])
  expect screen.contains("Also in: 2. Red Kite") and screen.contains("tab next phrase")
  expect desk.press(["Excellent"]) == screen and desk.app.last_export is :untried
  _ = desk.press([escape])
  expect desk.session.focused_name() == "comment"

  expect desk.press([page_down.repeat(3), "\t\t\t"]).contains("Shared phrases: 0")
  expect desk.session.focused_name() == "phrases"
}

test "only Esc and Shift-Tab leave the shared phrases, and Tab goes round them" (
  keys: List<PhraseKey>,
) {
  // The first comment shares a phrase with each of the others. Seven don't fit the panel.
  count = each(0, 1, 2, 7)
  phrases = List.filled_by(count, at => "a{at} b{at}")
  comments = [phrases.join(" and ")] + phrases
  evening = evening_of(comments.map(comment => comment[..]))
  var desk = Desk.with_evening(evening), chosen = 0
  desk.app.select(0)
  _ = desk.press(["\r\t"])

  for key in keys.first_items(30) {
    (typed, next) = match key {
      :tab => (Text("\t"), if chosen + 1 < count { chosen + 1 } else { 0 })
      :up => (Text(up), max(chosen - 1, 0))
      :down => (Text(down), if chosen + 1 < count { chosen + 1 } else { chosen })
      :enter => (Text("\r"), chosen)
      :delete => (Text(delete), chosen)
      :letter(number) => ("{Char('a' + number % 26)}", chosen)
    }

    chosen = next
    screen = desk.press([typed])
    expect desk.session.focused_name() == "phrases"
    expect desk.app.evening == evening and desk.app.last_export is :untried
    if count > 0 {
      expect screen.contains("Also in: {chosen + 2}.") and screen.contains("“{phrases[chosen]}”")
    }
  }

  _ = desk.press([each(escape, shift_tab)])
  expect desk.session.focused_name() == "comment"
}
