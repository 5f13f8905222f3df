// What one comment shares with each of the others.
import ./review { Review }
import ./runs { SharedRun, are_the_repeats, shares_a_run }
import ./words { Word }

// The runs that a comment shares with one other entry's. `word_count` is how many of its words are
// in those that aren't kept, apart from words that are exempt in either comment.
pub data Overlap { entry: Size, runs: List<SharedRun>, is_all_kept: Bool, word_count: Size }

// Returns what this entry shares with each of the others, in reading order.
pub fn overlaps_of(review: Review, entry: Size) -> List<Overlap> {
  require entry < review.passages.size

  // Each is with another entry, has all the runs shared with it, and counts their words.
  claim every overlap in result { is_overlap(review, entry, overlap) }

  // No run is left out, however far away its entry is.
  claim every other: Size {
    every run: SharedRun {
      if review.is_repeat_of(entry, other, run) {
        result.any(overlap => overlap.entry == other and overlap.runs.has(run))
      }
    }
  }

  claim every at, overlap in result {
    every earlier in result[..at] { earlier.entry < overlap.entry }
  }

  var overlaps = List<Overlap>()
  for other, passage in review.passages {
    // The runs with the entries so far are all in.
    invariant every done in 0..other {
      every run: SharedRun {
        if review.is_repeat_of(entry, done, run) {
          overlaps.any(overlap => overlap.entry == done and overlap.runs.has(run))
        }
      }
    }

    if other == entry { continue }
    runs = review.passages[entry].shared_runs(passage.words, review.min_words)
    if not runs.is_empty() {
      unkept = runs.filter(run => not review.is_kept(entry, other, run))
      word_count = count_words_in(unkept, review.words(entry), passage.words)
      overlap = Overlap { entry: other, runs, is_all_kept: unkept.is_empty(), word_count }

      // This spares the prover a long search.
      prove unkept == overlap.runs.filter(run => not review.is_kept_between(entry, other, run))

      overlaps.push(overlap)
    }
  }

  overlaps
}

// These are two different entries, and their comments share a run, whether or not it's kept.
spec fn share_a_run(review: Review, entry: Int, other: Int) -> Bool {
  0 <= entry < review.passages.size
    and 0 <= other < review.passages.size
    and entry != other
    and shares_a_run(review.passages[entry].words, review.passages[other].words, review.min_words)
}

// This is exactly what the entry shares with one other.
pub spec fn is_overlap(review: Review, entry: Int, overlap: Overlap) -> Bool {
  if not share_a_run(review, entry, overlap.entry) { return false }
  ours = review.passages[entry].words
  theirs = review.passages[overlap.entry].words
  unkept = overlap.runs.filter(run => not review.is_kept_between(entry, overlap.entry, run))
  are_the_repeats(overlap.runs, ours, theirs, review.min_words)
    and overlap.is_all_kept == unkept.is_empty()
    and overlap.word_count == shared_word_count(unkept, ours, theirs)
}

// A word that's in several runs is counted once.
fn count_words_in(runs: [SharedRun], ours: [Word], theirs: [Word]) -> Size {
  claim result == shared_word_count(runs, ours, theirs)

  var is_counted = List.filled(ours.size, false)
  for done, run in runs {
    invariant is_counted.size == ours.size and every at in 0..ours.size {
      is_counted[at] == any earlier in runs[..done] { counts_in(earlier, ours, theirs, at) }
    }

    spec before = is_counted
    for offset in 0..run.size {
      invariant is_counted.size == ours.size and every at in 0..ours.size {
        is_counted[at]
          == (before[at] or (at < run.here + offset and counts_in(run, ours, theirs, at)))
      }

      if not ours[run.here + offset].is_exempt and not theirs[run.there + offset].is_exempt {
        is_counted[run.here + offset] = true
      }
    }
  }

  is_counted.count(it_is => it_is)
}

// How many of our words count in at least one of the runs.
spec fn shared_word_count(runs: [SharedRun], ours: [Word], theirs: [Word]) -> Int {
  range_list(0, ours.size).count(at => any run in runs { counts_in(run, ours, theirs, at) })
}

// Our word `at` is in the run, and is part of no title or term in either comment.
spec fn counts_in(run: SharedRun, ours: [Word], theirs: [Word], at: Int) -> Bool {
  run.here <= at < run.here + run.size
    and ours.get(at) is some(our)
    and theirs.get(at - run.here + run.there) is some(their)
    and not our.is_exempt
    and not their.is_exempt
}
