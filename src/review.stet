// Compares each of an evening's comments with all the others.
import ./evening { Evening }
import ./exemptions { Exemptions }
import ./runs { MinWords, Passage, SharedRun }
import ./words { Word }

// The runs that a comment shares with one other entry's. `word_count` is how many of its words are
// in them, apart from those that are exempt.
pub data Overlap { entry: Size, runs: List<SharedRun>, word_count: Size }

// This is kept between keys, so that typing compares just one comment with the rest. Its large
// parts are frozen because the state is copied for each key.
pub type Review {
  exemptions: Frozen<Exemptions>,
  min_words: MinWords,
  passages: List<Frozen<Passage>>,
  // For each entry, how many others it shares a run with.
  partner_counts: List<Int>,
}

pub fn Review.new(evening: Evening) -> Review {
  exemptions = Exemptions(evening.entries.map(entry => entry.title) + evening.terms)
  passages = evening.entries.map(entry => Frozen.of(Passage(exemptions.words_of(entry.comment))))
  var partner_counts = List.filled(passages.size, 0)
  for later in 0..passages.size {
    for earlier in 0..later {
      if not passages[later].shared_runs(passages[earlier].words, evening.min_words).is_empty() {
        partner_counts[later] += 1
        partner_counts[earlier] += 1
      }
    }
  }

  Review {
    exemptions: Frozen.of(exemptions),
    min_words: evening.min_words,
    passages,
    partner_counts,
  }
}

// Follows a change to one comment. Any other change to the evening needs a new Review.
pub fn Review.set_comment(edit self, entry: Size, comment: Str) {
  for overlap in @overlaps(entry) { @partner_counts[overlap.entry] -= 1 }

  @passages[entry] = Frozen.of(Passage(@exemptions.words_of(comment)))
  overlaps = @overlaps(entry)
  for overlap in overlaps { @partner_counts[overlap.entry] += 1 }
  @partner_counts[entry] = overlaps.size
}

pub fn Review.words(self, entry: Size) -> [Word] { @passages[entry].words }

pub fn Review.has_repeats(self, entry: Size) -> Bool { @partner_counts[entry] > 0 }

pub fn Review.count_with_repeats(self) -> Size { @partner_counts.count(partners => partners > 0) }

// Returns what this entry shares with each of the others, in reading order.
pub fn Review.overlaps(self, entry: Size) -> List<Overlap> {
  var overlaps = List<Overlap>()
  for other, passage in @passages {
    if other == entry { continue }
    runs = @passages[entry].shared_runs(passage.words, @min_words)
    if not runs.is_empty() {
      word_count = count_words_in(runs, @words(entry))
      overlaps.push(Overlap { entry: other, runs, word_count })
    }
  }

  overlaps
}

// A word that's in several runs is counted once.
fn count_words_in(runs: [SharedRun], words: [Word]) -> Size {
  var is_counted = List.filled(words.size, false)
  for run in runs {
    for at in run.here..run.here + run.size { is_counted[at] = not words[at].is_exempt }
  }

  is_counted.count(it_is => it_is)
}

// Returns the earlier comment that shares the most words with this entry's, and the nearest of them
// in a tie. If no earlier one shares any, it chooses among the later ones in the same way.
pub fn closest(overlaps: [Overlap], entry: Size) -> read Overlap? {
  claim (result is none) == overlaps.is_empty()
  claim if result is some(chosen) { overlaps.has(chosen) }
  claim if result is some(chosen) {
    every other in overlaps {
      if other.entry < entry {
        chosen.entry < entry and chosen.word_count >= other.word_count
      }
    }
  }

  overlaps.min_by(
    overlap => (overlap.entry >= entry, -overlap.word_count, (overlap.entry - entry).abs())
  )
}
