// These tests type into the view with no terminal.
import extra/tui { Frame }
import ./evening { Evening }

const down = "\x1b[B"
const escape = "\x1b"

type Desk { app: App, session: ui.Session }

// Opens an evening that has these titles.
fn Desk.new(titles: [Str]) -> Desk {
  var evening = Evening.new()
  for title in titles { evening.add(title) }
  Desk { app: App.new(evening), session: ui.Session.new((80, 24)) }
}

fn Desk.frame(edit self) -> Frame {
  @session.render((edit provider) => with ui.View = edit provider { show(edit @app) })
}

// Sends each group of keys, and returns the text that's then on the screen.
fn Desk.press(edit self, groups: [Str]) -> Text {
  for keys in groups {
    @session.send_keys(keys)
    _ = @frame()
  }

  @frame().text()
}

fn Desk.titles(self) -> List<Text> { @app.evening.entries.map(entry => entry.title) }

fn pasted(text: Str) -> Text { "\x1b[200~{text}\x1b[201~" }

test "a new evening asks for titles, which can be typed or pasted" {
  var desk = Desk([])
  expect desk.press(["Dawn\r", pasted("Red Kite\r\n\r\nOld Pier\r\n"), "\r"])
    .contains("3 entries so far")
  expect desk.press(["Frost", escape]).contains("Frost")
  expect desk.titles() == ["Dawn", "Red Kite", "Old Pier", "Frost"] and desk.app.dialog is none
}

test "a late entry goes at the end, and the selection stays where it was" {
  var desk = Desk(["Dawn", "Red Kite", "Old Pier"])
  _ = desk.press([down, "aFrost\r", escape])
  expect desk.titles() == ["Dawn", "Red Kite", "Old Pier", "Frost"] and desk.app.selected == 1
}
