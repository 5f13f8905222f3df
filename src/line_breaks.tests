import ./evening { Evening }
import ./handouts
import ./helpers/desk { Desk }
import ./helpers/keyboard { ctrl_u, escape, pasted }

test "a pasted soft line break is an ordinary one, on a slip and in a list of titles" {
  var desk = Desk(["Old Pier"])
  _ = desk.press(["\r", pasted("One line\u{b}next line")])
  expect handouts.slips(desk.app.evening.entries) == ["Old Pier\n\nOne line\nnext line\n"]
  _ = desk.press([escape, "a", pasted("One\u{b}Two\u{2028}Three"), "\r"])
  expect desk.titles() == ["Old Pier", "One", "Two", "Three"]
}

test "wherever it's pasted, any line break does just what an ordinary one does" {
  opening = each("\r", "a", "t", "w")
  soft = each("\u{b}", "\u{c}", "\u{85}", "\u{2028}", "\u{2029}")
  hard = each("\n", "\r", "\r\n")

  // The paste goes in the middle of a line, and then there's more typing, a Ctrl-U or an undo.
  next = each("!", ctrl_u, "\x1f")
  var results = List<(Text, Evening)>()
  for text in ["b\nc\n\nd\n\ne\nf", "b{soft}c{hard}{soft}d{soft}{hard}e{soft}f"] {
    var desk = Desk(["Dawn"])
    screen = desk.press([opening, "az\x02", pasted(text), next])
    _ = desk.press([escape])
    results.push((screen, desk.app.evening))
  }

  expect results[1] == results[0]
}

test "a line break that's already in a comment stays as it is" {
  var desk = Desk.with_comments([("Dawn", "a\u{b}b")])
  _ = desk.press(["\r", pasted("\u{b}c"), "\u{2028}d"])
  expect desk.comments() == ["a\u{b}b\nc\nd"]
}

test "a line break that's pasted into a new title is a space" {
  var desk = Desk(["Old"])
  _ = desk.press(["r", pasted("{each("\n", "\u{b}", "\u{2028}")}Pier"), "\r"])
  expect desk.titles() == ["Old Pier"]
}
