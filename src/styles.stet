// How each kind of finding looks. They can be told apart without color too.
import extra/tui { Style, StyledRange }
import ./habits { Kind }
import ./words { Span }

pub const shared = Style { color: :yellow, reverse: true }
pub const exempt = Style { color: :green, italic: true }
pub const muted = Style { dim: true }
pub const chosen = Style { bold: true }
pub const fresh = Style { color: :green }
pub const repeated = Style { color: :yellow, bold: true }
pub const warning = Style { color: :red, bold: true }

pub table habit(kind: Kind) -> Style {
  :opening   => Style { color: :cyan, underline: true }
  :adjective => Style { color: :magenta, bold: true }
}

pub fn over(span: Span, style: Style) -> StyledRange {
  StyledRange { start: span.start, end: span.end, style }
}
