// The screen as a whole. Each feature's own keys are tested with its rules.
import extra/tui
import ./findings { Findings }
import ./helpers/desk { Desk }
import ./helpers/evenings { evening_of }
import ./helpers/keyboard { delete, down, escape, up }
import ./review { Review }

const wheel_down = "\x1b[<65;5;4M"  // over the reading order

// ## The focus and the mouse

test "letters are commands in the list, and text in a comment" {
  var desk = Desk(["Dawn"])
  _ = desk.press(["\raq"])
  expect desk.comments() == ["aq"] and not desk.session.has_quit()
  _ = desk.press([escape, "q"])
  expect desk.session.has_quit()
}

test "turning the wheel over the reading order doesn't send a sentence to another entry" {
  var desk = Desk(["Dawn", "Red Kite"])
  _ = desk.press(["\rA quiet", wheel_down, " start."])
  expect desk.comments() == ["A quiet start.", ""]
}

test "the mouse changes the entry only by taking the focus to the reading order" {
  var desk = Desk(["A1", "B2", "C3"])

  // The judge is in the comment, its phrases, or a dialog about the entry.
  _ = desk.press([down, each("\r", "\r\t", "r", delete)])
  act: tui.MouseAction = each(:scroll_up, :scroll_down, :press(:left), :drag(:left), :press(:right))
  for column in [40, 5] {
    for row in 0..24 {
      if desk.session.focused_name() == "entries" { return }
      expect desk.app.selected == 1
      desk.session.send_event(:mouse(tui.MouseEvent { act, column, row, mods: :plain }))
      _ = desk.frame()
    }
  }
}

test "a click chooses an entry from anywhere, and the wheel does from the reading order" {
  var desk = Desk(["A1", "B2", "C3"])
  _ = desk.press(["\r", "\x1b[<0;5;4M\x1b[<0;5;4m"])
  expect desk.app.selected == 1 and desk.session.focused_name() == "entries"
  _ = desk.press([wheel_down])
  expect desk.app.selected == 2
}

// ## The whole screen

test "whatever is pressed, the screen is about the selected entry and is up to date" (
  choices: List<u8>,
) {
  var desk = Desk(["A1", "B2", "C3"])
  _ = desk.write(["What a lovely crisp sky.", "What a lovely crisp tree.", "Crisp."])
  for choice in choices.first_items(40) {
    events = desk.session.active_events()
      + [:paste("a lovely crisp sky "), :paste("Crisp\n"), :key(:backspace, :plain)]
    desk.session.send_event(events[choice % events.size])
    _ = desk.frame()

    app = desk.app
    expect app.review == Review(app.evening)
    if app.evening.entries.is_empty() { continue }
    expect app.current.editor.text() == app.evening.entries[app.selected].comment
    expect app.current.findings.value == Findings(app.review, app.selected)
  }
}

test "the help names the keys for where the focus is, and fits 80 columns" {
  var desk = Desk(["Dawn"])
  expect desk.press([]).contains("h habits\nt terms")
  expect desk.press(["\r"]).contains("escape list  tab phrases")
}

test "the warnings of an old export and a copy are whole at 80 by 24, whatever else is shown" {
  var evening = evening_of(List.filled(70, "What a lovely crisp sky."[..]))
  evening.terms = List.filled(30, "bokeh")
  evening.watched_words = evening.terms
  var desk = Desk.with_evening(evening, last_export: :unfinished)
  desk.saves.failure = each(none, "long ".repeat(30))
  keys = each("", "\r", "\r\t", "a", "r", "t", "w", "h", "p", "q", delete)
  desk.saves.latest_copy = each(none, "evening-other-999.json")
  screen = desk.press([keys])
  expect screen.contains("Script and slips are out of date")
  if desk.saves.latest_copy is some(name) { expect screen.contains("Outside changes kept: {name}") }
}

test "a screen of any size can be drawn" (columns: u8, rows: u8) {
  var desk = Desk(["A1", "B2"])
  _ = desk.write(["What a lovely crisp sky.", "What a lovely crisp tree."])
  desk.session.resize((Int(columns), Int(rows)))
  _ = desk.press([up, "\t", escape, escape, "h", escape, "p", escape, delete])
}
