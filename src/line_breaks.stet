// Word processors have line breaks of their own, which are drawn like ours but don't print as them.
import unicode
import extra/tui { Event }

fn is_soft_break(char: Char) -> Bool {
  char is '\u{b}' | '\u{c}' | '\u{85}' | '\u{2028}' | '\u{2029}'
}

// Returns the event as an editor should get it, with ordinary line breaks in what's pasted.
pub fn made_ordinary(event: Event) -> Event {
  match event {
    // The editor turns CR LF into one break. An LF alone would merge with a CR before it.
    :paste(text) => :paste(unicode.split_where(text, is_soft_break).join("\r\n"))
    // Some terminals send a paste as keys.
    :key(:char(char), :plain) if is_soft_break(char) => :paste("\n")
    else => event
  }
}
