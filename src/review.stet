// What's known of each of an evening's comments: its words, its habits, and whether it shares a run
// that earns it a mark.
import ./evening { Entry, Evening }
import ./exemptions { Exemptions }
import ./habits { Uses, uses_in }
import ./partners { are_partner_counts, count_partners, has_partner, recount }
import ./runs { MinWords, Passage, SharedRun, is_kept, is_repeat, is_spelled, sharing_is_mutual }
import ./words { Keys, Word, keys, split }

// This is kept between keys, so that typing compares just one comment with the rest. Its large
// parts are frozen because the state is copied for each key.
pub type Review {
  pub readonly exemptions: Frozen<Exemptions>,
  pub readonly min_words: MinWords,
  pub readonly watched: Frozen<List<Keys>>,
  pub readonly passages: List<Frozen<Passage>>,
  pub readonly habit_uses: List<Frozen<Uses>>,
  // For each entry, how many others it shares a run with that isn't kept.
  partner_counts: List<Int>,
}
  // What's kept between keys is never out of date.
  claim are_partner_counts(@partner_counts, @passages, @min_words)
  claim @habit_uses.size == @passages.size and every entry, passage in @passages {
    identical(@habit_uses[entry].value, uses_in(passage.words, @watched.value))
  }

pub fn Review.new(evening: Evening) -> Review {
  claim result.is_of(evening)

  exemptions = Exemptions(evening.entries.map(entry => entry.title), evening.terms)
  passages = evening.entries.map(entry => passage_of(entry, exemptions))
  watched = evening.watched_words.map(line => keys(line))
  Review {
    habit_uses: passages.map(passage => Frozen.of(uses_in(passage.words, watched))),
    watched: Frozen.of(watched),
    exemptions: Frozen.of(exemptions),
    min_words: evening.min_words,
    partner_counts: count_partners(passages, evening.min_words),
    passages,
  }
}

fn passage_of(entry: Entry, exemptions: Exemptions) -> Frozen<Passage> {
  Frozen.of(Passage(exemptions.words_of(entry.title, entry.comment), entry.kept))
}

// Follows a change to one entry's comment.
pub fn Review.set_comment(edit self, entry: Size, changed: Entry) {
  require entry < @passages.size

  claim @has_settings_of(old self)
  claim @passages.size == old @passages.size and @has_comment(entry, changed)
  claim every other in 0..@passages.size {
    other == entry or identical(@passages[other], (old @passages)[other])
  }

  passage = passage_of(changed, @exemptions.value)
  recount(edit @partner_counts, @passages, entry, passage, @min_words)
  @habit_uses[entry] = Frozen.of(uses_in(passage.words, @watched.value))
  @passages[entry] = passage
}

// Follows two entries that have changed places.
pub fn Review.swap(edit self, first: Size, second: Size) {
  require first < @passages.size and second < @passages.size

  claim @has_settings_of(old self)
  claim identical(
    @passages,
    (old @passages)
      .with_item_at(first, (old @passages)[second])
      .with_item_at(second, (old @passages)[first]),
  )

  @passages.swap(first, second)
  @habit_uses.swap(first, second)
  @partner_counts.swap(first, second)
}

pub fn Review.words(self, entry: Size) -> [Word] { @passages[entry].words }

pub fn Review.is_kept(self, entry: Size, other: Size, run: SharedRun) -> Bool {
  claim result == @is_kept_between(entry, other, run)

  @passages[entry].is_kept_with(@passages[other].value, run)
}

pub fn Review.has_repeats(self, entry: Size) -> Bool {
  claim result == has_partner(@passages, entry, @min_words)

  @partner_counts[entry] > 0
}

pub fn Review.count_with_repeats(self) -> Size {
  claim result
    == range_list(0, @passages.size).count(entry => has_partner(@passages, entry, @min_words))

  @partner_counts.count(partners => partners > 0)
}

// Returns the next entry that has repeats, going round from the end, or this one if no other has.
pub fn Review.next_with_repeats(self, entry: Size) -> Size {
  require entry < @passages.size

  claim result < @passages.size
  claim result == entry or has_partner(@passages, result, @min_words)

  // None is passed over.
  claim every other in 0..@passages.size {
    is_passed = if entry < result {
      entry < other < result
    } else {
      other > entry or other < result
    }

    not (is_passed and has_partner(@passages, other, @min_words))
  }

  for later in entry + 1..@passages.size {
    if @has_repeats(later) { return later }
  }

  for earlier in 0..entry {
    if @has_repeats(earlier) { return earlier }
  }

  entry
}

// This is about the evening as it is now.
pub spec fn Review.is_of(self, evening: Evening) -> Bool {
  @min_words == evening.min_words
    and @passages.size == evening.entries.size
    and (every index, entry in evening.entries { @has_comment(index, entry) })
    and (every phrase: Keys {
      @exemptions.has(phrase) == (phrase.size > 0 and is_title_or_term(phrase, evening))
    })
    and @exemptions.terms == evening.terms.map(term => keys(term))
    and @watched.value == evening.watched_words.map(line => keys(line))
}

spec fn is_title_or_term(phrase: Keys, evening: Evening) -> Bool {
  (any entry in evening.entries { keys(entry.title) == phrase })
    or any term in evening.terms { keys(term) == phrase }
}

pub spec fn Review.has_comment(self, index: Int, entry: Entry) -> Bool {
  @passages.get(index) is some(passage)
    and @exemptions.is_marked(passage.words, keys(entry.title), split(entry.comment))
    and passage.kept == entry.kept
}

pub spec fn Review.has_settings_of(self, other: Review) -> Bool {
  @min_words == other.min_words
    and identical(@exemptions, other.exemptions)
    and identical(@watched, other.watched)
}

// These are two different entries, and this run is a repeat between their comments.
pub spec fn Review.is_repeat_of(self, entry: Int, other: Int, run: SharedRun) -> Bool {
  entry != other
    and @passages.get(entry) is some(ours)
    and @passages.get(other) is some(theirs)
    and is_repeat(ours.words, theirs.words, run.here, run.there, run.size, @min_words)
}

pub spec fn Review.is_kept_between(self, entry: Int, other: Int, run: SharedRun) -> Bool {
  @passages.get(entry) is some(ours)
    and @passages.get(other) is some(theirs)
    and is_kept(ours.value, theirs.value, run)
}

// Keeping hides a repeat only if those very words are kept for both of its pictures.
pub proof fn only_kept_words_are_hidden(
  review: Review,
  evening: Evening,
  entry: Size,
  other: Size,
  run: SharedRun,
  phrase: Keys,
) {
  require review.is_of(evening) and review.is_repeat_of(entry, other, run)
  require is_spelled(phrase, review.passages[entry].words, run.here, run.size)

  spec is_kept_for_both =
    evening.entries[entry].kept.has(phrase) and evening.entries[other].kept.has(phrase)
  claim review.is_kept_between(entry, other, run) == is_kept_for_both
  claim is_kept_for_both or (review.has_repeats(entry) and review.has_repeats(other))

  sharing_is_mutual(review.passages[entry].value, review.passages[other].value, review.min_words)
}
