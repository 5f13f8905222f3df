// Pet adjectives and repeated openings, and how much they weigh.
import ./adjectives { is_adjective }
import ./words { Span, Word }

pub type Kind = opening | adjective

// `key` is the words as they're compared and shown.
pub data Habit { kind: Kind, key: Text }

// The habits that one comment could share with another, and where it has them.
pub type Uses = Map<Habit, List<Span>>

const opening_words = 2

// `watched` has the keys of words that the judge wants treated as adjectives.
pub fn uses_in(words: [Word], watched: Set<Text>) -> Uses {
  // An adjective is used wherever it's a word of its own, and never inside a title or a term.
  claim every _, spans in result { not spans.is_empty() }
  claim every key: Text {
    (result.get(Habit { kind: :adjective, key }) else [])
      == words
        .filter(word => word.key == key and is_tracked(word, watched))
        .map(word => word.span())
  }

  var uses = Uses()
  if opening(words) is some((key, span)) { uses[Habit { kind: :opening, key }] = [span] }
  for at, word in words {
    invariant every key: Text {
      (uses.get(Habit { kind: :adjective, key }) else [])
        == words[..at]
          .filter(done => done.key == key and is_tracked(done, watched))
          .map(done => done.span())
    }

    if not word.is_exempt and (watched.has(word.key) or is_adjective(word.key)) {
      uses.get_or_insert(Habit { kind: :adjective, key: word.key }, []).push(word.span())
    }
  }

  uses
}

spec fn is_tracked(word: Word, watched: Set<Text>) -> Bool {
  not word.is_exempt and (watched.has(word.key) or is_adjective(word.key))
}

// An opening is the first two words that count. A title or a term among them becomes "…", so that
// "Red Kite is a" and "Old Pier is a" open in the same way.
fn opening(words: [Word]) -> (Text, Span)? {
  var parts = List<Text>(), counted = 0
  for at, word in words {
    if not word.is_exempt {
      parts.push(word.key)
      counted += 1
    } else if at == 0 or not words[at - 1].is_exempt {
      parts.push("…")
    }

    if counted == opening_words {
      return (parts.join(" "), Span { start: words[0].start, end: word.end })
    }
  }

  none
}

// A habit that weighs this much is highlighted. That takes one use next door, or four far away.
const heavy_weight = 4

// A habit, the entries that have it in reading order, and what they weigh.
pub data Tally { habit: Habit, entries: List<Size>, weight: Int }

pub fn Tally.is_heavy(self) -> Bool { @weight >= heavy_weight }

// How much a use in one entry weighs, as heard from another: 4 next door, then 3, 2, and 1 for all
// the rest.
fn weight_between(entry: Size, other: Size) -> Int {
  claim result >= 1
  claim if (entry - other).abs() == 1 { result >= heavy_weight }
  claim if (entry - other).abs() > 1 { result < heavy_weight }

  max(5 - (entry - other).abs(), 1)
}

// How much a habit weighs in one entry, given the other entries that have it.
pub fn weight(entry: Size, others: [Size]) -> Int {
  claim never panics

  // Every use adds something, and one next door is enough for a highlight.
  claim result >= others.size
  claim if others.any(other => (other - entry).abs() == 1) { result >= heavy_weight }

  others.sum(other => weight_between(entry, other))
}

// Moving uses closer in the reading order, on either side, never makes a habit weigh less.
pub proof fn nearer_never_weighs_less(entry: Size, near: [Size], far: [Size]) {
  require near.size == far.size
  require every at in 0..near.size { (near[at] - entry).abs() <= (far[at] - entry).abs() }

  claim weight(entry, near) >= weight(entry, far)
}
