// What the editor points out about one comment, in terms of its text.
import ./habits { Kind, Tally }
import ./review { Review, closest }
import ./words { Span, Word }

// A place in another entry's comment.
pub data Echo { entry: Size, span: Span }

// A run of words in this comment, and where else it is, in reading order.
pub data Phrase { span: Span, word_count: Size, echoes: List<Echo> }

pub data Findings {
  // The longest comes first.
  phrases: List<Phrase> = [],
  closest_entry: Size? = none,
  exempt_words: List<Span> = [],
  // The heaviest comes first.
  habits: List<Tally> = [],
  heavy_habits: List<(Kind, Span)> = [],
}

pub fn Findings.new(review: Review, entry: Size) -> Findings {
  words = review.words(entry)
  overlaps = review.overlaps(entry)
  var by_span = Map<Span, Phrase>()
  for overlap in overlaps {
    for run in overlap.runs {
      span = span_of(words, run.here, run.size)
      edit phrase = by_span.get_or_insert(span, Phrase { span, word_count: run.size, echoes: [] })
      there = span_of(review.words(overlap.entry), run.there, run.size)
      phrase.echoes.push(Echo { entry: overlap.entry, span: there })
    }
  }

  habits = review.habits_of(entry)
  heavy_habits = habits.filter(tally => tally.is_heavy()).flat_map(tally => {
    review.spans_of(entry, tally.habit).map(span => (tally.habit.kind, span))
  })

  Findings {
    phrases: by_span.values().sorted_by(phrase => (-phrase.word_count, phrase.span.start)),
    closest_entry: closest(overlaps, entry)?.entry,
    exempt_words: words.filter(word => word.is_exempt).map(word => word.span()),
    habits,
    heavy_habits,
  }
}

fn span_of(words: [Word], first: Size, count: Size) -> Span {
  Span { start: words[first].start, end: words[first + count - 1].end }
}

// The other entries that have this phrase, in reading order.
pub fn Phrase.entries(self) -> List<Size> {
  var entries = @echoes.map(echo => echo.entry)
  entries.dedup()
  entries
}

// Where this phrase is in that entry's comment.
pub fn Phrase.spans_in(self, entry: Size) -> List<Span> {
  @echoes.filter(echo => echo.entry == entry).map(echo => echo.span)
}
