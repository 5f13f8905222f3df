// How the views write out entries and phrases.
import unicode
import ./words { Span }

// Entries are numbered from 1 on the screen.
pub fn in_entries(entries: [Size]) -> Text { "in {entries.map(entry => "{entry + 1}").join(", ")}" }

expect in_entries([3, 0]) == "in 4, 1"

// A phrase as it's written in the comment, but on one line.
pub fn quoted(comment: Str, span: Span) -> Text {
  "“{unicode.words(comment[span.start..span.end]).join(" ")}”"
}

expect quoted("So, WELL\n seen!", Span { start: 4, end: 14 }) == "“WELL seen”"
