// These tests type into the view with no terminal.
import extra/tui { Frame }
import ./evening { Evening }

const up = "\x1b[A"
const page_up = "\x1b[5~"
const page_down = "\x1b[6~"
const undo = "\x1a"
const down = "\x1b[B"
const escape = "\x1b"

type Desk { app: App, session: ui.Session }

// Opens an evening that has these titles.
fn Desk.new(titles: [Str]) -> Desk {
  var evening = Evening.new()
  for title in titles { evening.add(title) }
  Desk { app: App.new(evening), session: ui.Session.new((80, 24)) }
}

fn Desk.frame(edit self) -> Frame {
  @session.render((edit provider) => with ui.View = edit provider { show(edit @app) })
}

// Sends each group of keys, and returns the text that's then on the screen.
fn Desk.press(edit self, groups: [Str]) -> Text {
  for keys in groups {
    @session.send_keys(keys)
    _ = @frame()
  }

  @frame().text()
}

fn Desk.titles(self) -> List<Text> { @app.evening.entries.map(entry => entry.title) }

fn Desk.comments(self) -> List<Text> { @app.evening.entries.map(entry => entry.comment) }

fn pasted(text: Str) -> Text { "\x1b[200~{text}\x1b[201~" }

test "a new evening asks for titles, which can be typed or pasted" {
  var desk = Desk([])
  expect desk.press(["Dawn\r", pasted("Red Kite\r\n\r\nOld Pier\r\n"), "\r"])
    .contains("3 entries so far")
  expect desk.press(["Frost", escape]).contains("Frost")
  expect desk.titles() == ["Dawn", "Red Kite", "Old Pier", "Frost"] and desk.app.dialog is none
}

test "a late entry goes at the end, and the selection stays where it was" {
  var desk = Desk(["Dawn", "Red Kite", "Old Pier"])
  _ = desk.press([down, "aFrost\r", escape])
  expect desk.titles() == ["Dawn", "Red Kite", "Old Pier", "Frost"] and desk.app.selected == 1
}

test "each comment is written under its own title" {
  var desk = Desk(["Dawn", "Red Kite"])
  screen = desk.press(["\rA quiet start.", page_down, "Sharp.\rBut dark.", page_down, "!"])
  expect screen.contains("2. Red Kite") and not screen.contains("quiet")
  _ = desk.press([page_up, page_up, " Good."])
  expect desk.comments() == ["A quiet start. Good.", "Sharp.\nBut dark.!"]
}

test "letters are commands in the list, and text in a comment" {
  var desk = Desk(["Dawn"])
  _ = desk.press(["\raq"])
  expect desk.comments() == ["aq"] and not desk.session.has_quit()
  _ = desk.press([escape, "q"])
  expect desk.session.has_quit()
}

test "undo takes back this entry's typing, and never reaches another's" {
  var desk = Desk(["Dawn", "Red Kite"])
  _ = desk.press(["\rQuiet", page_down, "Sharp", undo, undo, undo])
  expect desk.comments() == ["Quiet", ""]
}

test "Up moves through the rows of a comment that wraps" {
  var desk = Desk(["Dawn"])
  _ = desk.press(["\r", "a".repeat(40), " ", "b".repeat(40), up, "!"])
  expect desk.comments() == ["{"a".repeat(40)}! {"b".repeat(40)}"]
}
