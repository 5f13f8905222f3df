import extra/tui
import server/scenarios
import ./helpers/desk { Desk }
import ./helpers/evenings { evening_with, spring }
import ./helpers/keyboard {
  backspace, ctrl_u, ctrl_w, ctrl_y, ctrl_z, down, escape, page_down, remove, up,
}
import ./helpers/program { interrupt, open_editor, press, saved_evening, start_writing }
import ./main
import ./phrase_list { Place }
import ./words

test "text that's cut from one comment can be put into others" {
  var desk = Desk.from_json(spring)
  _ = desk.press([down, down, "\r", ctrl_u, ctrl_u, page_down, " ", ctrl_y])
  expect desk.comments()[2..] == ["", "Nicely seen. Here the eye is led away."]
  expect desk.marked().has("Frost")

  _ = desk.press([escape, up, remove, "aMist", escape, down, "\r", ctrl_y])
  expect desk.titles()[3] == "Mist" and desk.comments()[3] == "Here the eye is led away."
  _ = desk.press([ctrl_z])
  expect desk.comments()[3] == ""
}

test "Ctrl-Y in a dialog doesn't put in what was cut from a comment, or lose it" {
  var desk = Desk.from_json(spring)
  _ = desk.press(["\r{ctrl_w}", escape])
  expect desk.comments()[0] == "A bright patch in the top left corner. The eye is "
  before = desk.app.evening
  for (opening, accepting) in [("r", "\r"), ("a", escape), ("t", escape)] {
    _ = desk.press([opening, ctrl_y])
    expect desk.app.dialog is not none
    _ = desk.press([accepting])
    expect desk.app.dialog is none and desk.app.evening == before
  }

  _ = desk.press([down.repeat(3), "\r ", ctrl_y])
  expect desk.comments()[3] == "Nicely seen. led."
}

// A lone editor says which keys cut, and what Ctrl-Y then gives.
test "whichever key cuts, Ctrl-Y gives in another comment what it would in the same one" {
  comment = "top\nuné two\u{b}three\rfour\n\u{301}end"
  cursor = each(0, 3, 8, 23, comment.size)
  var keys: List<tui.Key> = [:backspace, :delete, :insert, :left, :right, :home, :end]
  for char in "abcdefghijklmnopqrstuvwxyz".chars { keys.push(:char(char)) }

  for key in keys {
    for mods in tui.Mods.all {
      var lone = tui.Editor.with_text("{comment} earlier", [])
      _ = lone.handle_event(:key(:char('w'), :ctrl))
      lone.set_cursor(cursor)
      if not lone.handle_event(:key(key, mods)) { continue }
      lone.set_text("", "")
      _ = lone.handle_event(:key(:char('y'), :ctrl))

      var desk = Desk.with_comments([("A1", "{comment} earlier"), ("B2", "")])
      _ = desk.press(["\r{ctrl_w}"])
      desk.app.go_to(Place { entry: 0, span: words.Span { start: cursor, end: cursor } })
      desk.session.send_event(:key(key, mods))
      _ = desk.press([page_down, ctrl_y])
      expect desk.comments()[1] == lone.text() and lone.text() != ""
    }
  }
}

test "whatever is done in between, Ctrl-Y puts in the last cut, as one undo step" (
  choices: List<u8>,
) {
  // Each starts and ends in the reading order. The cuts among them aren't from a comment.
  steps: List<List<Text>> = [
    [down],
    [up],
    ["]"],
    ["n"],
    ["+"],
    ["u"],
    ["aMist", escape, remove],
    ["x", escape],
    ["pk\r", escape],
    ["rs{ctrl_w}New\r"],
    ["tbokeh{ctrl_u}", escape],
    ["\rab{backspace}", escape],
    ["\r{ctrl_z}", escape],
    ["\r{ctrl_y}{page_down}", escape],
  ]

  var desk = Desk.from_json(spring)
  _ = desk.press(["\r{ctrl_w}", escape])
  for choice in choices.first_items(12) {
    for keys in steps[choice % steps.size] { _ = desk.press([keys]) }
  }

  before = desk.comments()[desk.app.selected]
  _ = desk.press(["\r\x05<", ctrl_y, ctrl_y, ">"])
  expect desk.comments()[desk.app.selected] == "{before}<led.led.>"
  for rest in ["<led.led.", "<led.", "<"] {
    _ = desk.press([ctrl_z])
    expect desk.comments()[desk.app.selected] == before + rest
  }
}

test "quitting forgets what was cut" with scenarios {
  scenarios.run(main.main, autostart: false, () => {
    first = start_writing(["Dawn", "Red Kite"])
    press(first, ["A quiet start.", "{ctrl_u}Cold."])
    interrupt(first)

    second = open_editor()
    press(second, ["\r{ctrl_y}"])
    interrupt(second)
    expect saved_evening() == evening_with([("Dawn", "Cold."), ("Red Kite", "")])
  })
}
