// What the editor points out about one comment, in terms of its text.
import ./closest { closest }
import ./habits { Kind, Tally }
import ./overlaps { Overlap, is_overlap, overlaps_of }
import ./review { Review }
import ./runs { SharedRun }
import ./tallies { habits_of, spans_of }
import ./words { Span, span_of }

// A place in another entry's comment, and whether the run with it is kept.
pub data Echo { entry: Size, span: Span, is_kept: Bool }

// A run of words in this comment, and where else it is, in reading order.
pub data Phrase { span: Span, word_count: Size, echoes: List<Echo> }

pub data Findings {
  // The longest comes first.
  phrases: List<Phrase> = [],
  closest_entry: Size? = none,
  exempt_words: List<Span> = [],
  // The heaviest comes first.
  habits: List<Tally> = [],
  heavy_habits: List<(Kind, Span)> = [],
}

pub fn Findings.new(review: Review, entry: Size) -> Findings {
  require entry < review.passages.size

  // Every repeat with any other comment is a phrase, and every phrase is such a repeat.
  claim has_every_repeat(result.phrases, review, entry)
  claim every phrase in result.phrases { is_repeated(phrase, review, entry) }
  claim result.closest_entry == closest(overlaps_of(review, entry), entry)?.entry
  claim result.exempt_words == review.words(entry)
    .filter(word => word.is_exempt)
    .map(word => Span { start: word.start, end: word.end })

  // The habits are all listed, and just the heavy ones are marked, at each of their places.
  claim result.habits == habits_of(review, entry)
  claim marks_heavy_habits(result.heavy_habits, result.habits, review, entry)

  words = review.words(entry)
  overlaps = overlaps_of(review, entry)
  habits = habits_of(review, entry)
  Findings {
    phrases: phrases_in(review, entry, overlaps),
    closest_entry: closest(overlaps, entry)?.entry,
    exempt_words: words.filter(word => word.is_exempt).map(word => word.span()),
    heavy_habits: heavy_places(review, entry, habits),
    habits,
  }
}

fn heavy_places(review: Review, entry: Size, habits: [Tally]) -> List<(Kind, Span)> {
  claim marks_heavy_habits(result, habits, review, entry)

  var marks = List<(Kind, Span)>()
  for tally in habits {
    if tally.is_heavy() {
      spec before = marks
      spans = spans_of(review, entry, tally.habit)
      for done, span in spans {
        invariant every mark: (Kind, Span) {
          marks.has(mark)
            == (before.has(mark) or (mark.0 == tally.habit.kind and spans[..done].has(mark.1)))
        }

        marks.push((tally.habit.kind, span))
      }
    }
  }

  marks
}

// Runs that cover the same words of this comment make one phrase.
fn phrases_in(review: Review, entry: Size, overlaps: [Overlap]) -> List<Phrase> {
  proved require entry < review.passages.size
  proved require every overlap in overlaps { is_overlap(review, entry, overlap) }

  claim every phrase in result { is_repeated(phrase, review, entry) }
  claim every overlap in overlaps {
    every run in overlap.runs {
      any phrase in result { has_echo_of(phrase, review, entry, overlap.entry, run) }
    }
  }

  var by_span = Map<Span, Phrase>()
  for done, overlap in overlaps {
    for at, run in overlap.runs {
      // Every run so far is reported.
      invariant every earlier in overlaps[..done] {
        every known in earlier.runs {
          any _, phrase in by_span { has_echo_of(phrase, review, entry, earlier.entry, known) }
        }
      }

      invariant every known in overlap.runs[..at] {
        any _, phrase in by_span { has_echo_of(phrase, review, entry, overlap.entry, known) }
      }

      add_echo(edit by_span, review, entry, overlap.entry, run)
    }
  }

  by_span.values().sorted_by(phrase => (-phrase.word_count, phrase.span.start))
}

fn add_echo(
  edit by_span: Map<Span, Phrase>,
  review: Review,
  entry: Size,
  other: Size,
  run: SharedRun,
) {
  proved require review.is_repeat_of(entry, other, run)
  proved require every span, phrase in by_span {
    phrase.span == span and is_repeated(phrase, review, entry)
  }

  claim every span, phrase in by_span { phrase.span == span and is_repeated(phrase, review, entry) }
  claim any _, phrase in by_span { has_echo_of(phrase, review, entry, other, run) }

  // No place that was reported is lost.
  claim every span, before in old by_span {
    by_span.get(span) is some(after)
      and after.span == before.span
      and after.word_count == before.word_count
      and every echo in before.echoes { after.echoes.has(echo) }
  }

  span = span_of(review.words(entry), run.here, run.size)
  echo = Echo {
    entry: other,
    span: span_of(review.words(other), run.there, run.size),
    is_kept: review.is_kept(entry, other, run),
  }

  prove covers(span, review, entry, run.here, run.size)
    and covers(echo.span, review, other, run.there, run.size)

  // Words are in order, so a phrase that's already at this span has as many words as this run.
  prove every first: Size {
    every count: Size {
      if count > 0 and covers(span, review, entry, first, count) { count == run.size }
    }
  }

  prove if by_span.get(span) is some(known) { known.word_count == run.size }

  edit phrase = by_span.get_or_insert(span, Phrase { span, word_count: run.size, echoes: [] })
  phrase.echoes.push(echo)
  prove is_repeated(phrase, review, entry)
}

// The other entries that have this phrase, in reading order.
pub fn Phrase.entries(self) -> List<Size> {
  var entries = @echoes.map(echo => echo.entry)
  entries.dedup()
  entries
}

// It's kept with every entry that has it.
pub fn Phrase.is_kept(self) -> Bool { @echoes.all(echo => echo.is_kept) }

// Where this phrase is in that entry's comment.
pub fn Phrase.echoes_in(self, entry: Size) -> List<Echo> {
  @echoes.filter(echo => echo.entry == entry)
}

// Every repeat between this entry and any other is reported.
pub spec fn has_every_repeat(phrases: [Phrase], review: Review, entry: Int) -> Bool {
  every other in 0..review.passages.size {
    every run: SharedRun {
      if review.is_repeat_of(entry, other, run) {
        any phrase in phrases { has_echo_of(phrase, review, entry, other, run) }
      }
    }
  }
}

// The phrase is somewhere else, and each place that it names is a repeat of just its words.
pub spec fn is_repeated(phrase: Phrase, review: Review, entry: Int) -> Bool {
  phrase.echoes.size > 0 and every echo in phrase.echoes {
    any run: SharedRun {
      review.is_repeat_of(entry, echo.entry, run) and is_echo_of(phrase, echo, review, entry, run)
    }
  }
}

spec fn has_echo_of(
  phrase: Phrase,
  review: Review,
  entry: Int,
  other: Int,
  run: SharedRun,
) -> Bool {
  any echo in phrase.echoes {
    echo.entry == other and is_echo_of(phrase, echo, review, entry, run)
  }
}

// The phrase and its echo are all of this run, in their two comments, and say if it's kept.
spec fn is_echo_of(phrase: Phrase, echo: Echo, review: Review, entry: Int, run: SharedRun) -> Bool {
  phrase.word_count == run.size
    and echo.is_kept == review.is_kept_between(entry, echo.entry, run)
    and covers(phrase.span, review, entry, run.here, run.size)
    and covers(echo.span, review, echo.entry, run.there, run.size)
}

// The span goes from the start of the first of these words to the end of the last.
spec fn covers(span: Span, review: Review, entry: Int, first: Int, count: Int) -> Bool {
  opaque
  review.passages.get(entry) is some(passage)
    and passage.words.get(first) is some(first_word)
    and passage.words.get(first + count - 1) is some(last_word)
    and span.start == first_word.start
    and span.end == last_word.end
}

// The marks are all the places where this entry has a heavy habit, and nothing else.
pub spec fn marks_heavy_habits(
  marks: [(Kind, Span)],
  habits: [Tally],
  review: Review,
  entry: Int,
) -> Bool {
  every mark: (Kind, Span) {
    marks.has(mark) == any tally in habits {
      tally.is_heavy()
        and tally.habit.kind == mark.0
        and review.habit_uses.get(entry) is some(uses)
        and uses.get(tally.habit) is some(spans)
        and spans.has(mark.1)
    }
  }
}
