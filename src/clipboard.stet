// The text that was last cut from any comment. An editor remembers a cut too, but doesn't show it,
// and lasts only while its entry is selected.
import extra/tui { Editor, Event }

pub type Clipboard { text: Text = "" }

pub fn Clipboard.new() -> Clipboard { Clipboard {} }

// Does what `editor.handle_event` does, except that cuts go here, and Ctrl-Y takes from here.
pub fn Clipboard.handle_event(edit self, edit editor: Editor, event: Event) -> Bool {
  match event {
    :key(:char('u' | 'w'), :ctrl) | :key(:backspace, :alt | :ctrl) => {
      @cut(edit editor, event, (whole, size) => whole.before_cursor.last_bytes(size))
    }
    :key(:char('k'), :ctrl) | :key(:char('d'), :alt) => {
      @cut(edit editor, event, (whole, size) => whole.after_cursor.first_bytes(size))
    }
    :key(:char('y'), :ctrl) => {
      @put_in(edit editor)
      true
    }
    else => editor.handle_event(event)
  }
}

// `removed` is given the editor as it was, and how many bytes it has lost.
fn Clipboard.cut(
  edit self,
  edit editor: Editor,
  event: Event,
  removed: fn(Editor, Size) -> Text,
) -> Bool {
  whole = copy editor
  is_handled = editor.handle_event(event)
  size = whole.text().size - editor.text().size
  if size > 0 { @text = removed(whole, size) }
  is_handled
}

// This is an undo step of its own. A paste would be too, but would change any CR in the text.
fn Clipboard.put_in(self, edit editor: Editor) {
  cursor = editor.before_cursor.size
  editor.end_undo_step()
  _ = editor.replace(cursor, cursor, @text)
  editor.end_undo_step()
}
