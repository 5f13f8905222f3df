// Pet adjectives and repeated openings, and how much they weigh.
import ./adjectives { is_adjective }
import ./words { Keys, Span, Word, span_of }

pub type Kind = opening | adjective

// `key` is the words as they're compared and shown.
pub data Habit { kind: Kind, key: Text }

// The habits that one comment could share with another, and where it has them.
pub type Uses = Map<Habit, List<Span>>

const opening_words = 2

// `watched` is what the judge wants treated as adjectives. One such as "eye-catching" has several
// words.
pub fn uses_in(words: [Word], watched: [Keys]) -> Uses {
  // An adjective is used wherever all of it appears, and never inside a title or a term.
  claim every _, spans in result { not spans.is_empty() }
  claim every key: Text {
    every span: Span {
      has_use(result, key, span)
        == any first in 0..words.size { is_use(words, watched, first, key, span) }
    }
  }

  var uses = Uses()
  if opening(words) is some((key, span)) { uses[Habit { kind: :opening, key }] = [span] }
  for first, word in words {
    invariant every key: Text {
      every span: Span {
        has_use(uses, key, span) == any done in 0..first { is_use(words, watched, done, key, span) }
      }
    }

    if not word.is_exempt and is_adjective(word.key) { add_use(edit uses, word.key, word.span()) }
    spec before = uses
    for tried, phrase in watched {
      invariant every key: Text {
        every span: Span {
          has_use(uses, key, span)
            == (has_use(before, key, span)
              or any done in watched[..tried] { is_watched_use(words, done, first, key, span) })
        }
      }

      if watched_at(words, phrase, first) is some((key, span)) { add_use(edit uses, key, span) }
    }
  }

  uses
}

// Returns the phrase's key and span, if all of it starts at this word and none of that is exempt.
fn watched_at(words: [Word], phrase: [Text], first: Size) -> (Text, Span)? {
  claim every key: Text {
    every span: Span {
      is_watched_use(words, phrase, first, key, span) == (result == (key, span))
    }
  }

  found = words[first..].first_items(phrase.size)
  if phrase.is_empty() or found.size < phrase.size { return none }
  for at, word in found {
    if word.is_exempt or word.key != phrase[at] { return none }
  }

  (phrase.join(" "), span_of(words, first, phrase.size))
}

// A word may be both known and watched, or be watched twice, but it's still one use.
fn add_use(edit uses: Uses, key: Str, span: Span) {
  claim if (every _, spans in old uses { not spans.is_empty() }) {
    every _, spans in uses { not spans.is_empty() }
  }

  claim every other: Text {
    every place: Span {
      has_use(uses, other, place)
        == (has_use(old uses, other, place) or (other == key and place == span))
    }
  }

  uses.get_or_insert(Habit { kind: :adjective, key }, []).push_unique(span)
}

spec fn has_use(uses: Uses, key: Text, span: Span) -> Bool {
  uses.get(Habit { kind: :adjective, key }) is some(spans) and spans.has(span)
}

// A known or a watched adjective starts at the word `first`, and has this key and span.
spec fn is_use(words: [Word], watched: [Keys], first: Int, key: Text, span: Span) -> Bool {
  word = words.get(first) else return false
  (not word.is_exempt and is_adjective(key) and key == word.key and span == word.span())
    or any phrase in watched { is_watched_use(words, phrase, first, key, span) }
}

spec fn is_watched_use(words: [Word], phrase: [Text], first: Int, key: Text, span: Span) -> Bool {
  opaque
  end = first + phrase.size
  0 <= first < end <= words.size
    and key == phrase.join(" ")
    and span == Span { start: words[first].start, end: words[end - 1].end }
    and every at in first..end {
      words[at].key == phrase[at - first] and not words[at].is_exempt
    }
}

// An opening is the first two words that count. A title or a term among them becomes "…", so that
// "Red Kite is a" and "Old Pier is a" open in the same way.
fn opening(words: [Word]) -> (Text, Span)? {
  var parts = List<Text>(), counted = 0
  for at, word in words {
    if not word.is_exempt {
      parts.push(word.key)
      counted += 1
    } else if at == 0 or not words[at - 1].is_exempt {
      parts.push("…")
    }

    if counted == opening_words {
      return (parts.join(" "), Span { start: words[0].start, end: word.end })
    }
  }

  none
}

// A habit that weighs this much is highlighted. That takes one use next door, or four far away.
const heavy_weight = 4

// A habit, the entries that have it in reading order, and what they weigh.
pub data Tally { habit: Habit, entries: List<Size>, weight: Int }

pub fn Tally.is_heavy(self) -> Bool {
  claim result == (@weight >= 4)

  @weight >= heavy_weight
}

// How much a use in one entry weighs, as heard from another: 4 next door, then 3, 2, and 1 for all
// the rest.
fn weight_between(entry: Size, other: Size) -> Int {
  claim result >= 1
  claim if (entry - other).abs() == 1 { result >= heavy_weight }
  claim if (entry - other).abs() > 1 { result < heavy_weight }

  max(5 - (entry - other).abs(), 1)
}

// How much a habit weighs in one entry, given the other entries that have it.
pub fn weight(entry: Size, others: [Size]) -> Int {
  claim never panics

  // Every use adds something, and one next door is enough for a highlight.
  claim result >= others.size
  claim if others.any(other => (other - entry).abs() == 1) { result >= heavy_weight }

  others.sum(other => weight_between(entry, other))
}

// Bringing one use next door from further off always makes a habit weigh more.
pub proof fn next_door_weighs_more(entry: Size, others: [Size], at: Size, neighbor: Size) {
  require at < others.size
  require (neighbor - entry).abs() == 1 and (others[at] - entry).abs() > 1

  claim weight(entry, others.with_item_at(at, neighbor)) > weight(entry, others)
}

// Moving uses closer in the reading order, on either side, never makes a habit weigh less.
pub proof fn nearer_never_weighs_less(entry: Size, near: [Size], far: [Size]) {
  require near.size == far.size
  require every at in 0..near.size { (near[at] - entry).abs() <= (far[at] - entry).abs() }

  claim weight(entry, near) >= weight(entry, far)
}
