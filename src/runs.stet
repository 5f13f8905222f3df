// Finds the runs of words that two comments share.
import ./words { Keys, Word, are_in_order }

// How many words a run needs before it's reported.
pub type MinWords = Int where it >= 1

// `size` words, which start at the word `here` in one comment and at `there` in the other.
pub data SharedRun { here: Size, there: Size, size: Size }

// A comment's words, with the places where each one is used.
pub type Passage {
  pub readonly words: List<Word>,
  places: Map<Text, List<Size>>,
  // The phrases that are kept for its entry.
  pub readonly kept: Frozen<List<Keys>>,
  // For each word, the sizes of those that start there. So typing never has to look up a run.
  kept_sizes: List<List<Size>>,
}
  claim are_in_order(@words) and is_indexed(@words, @words.size, @places)
  claim are_kept_sizes(@kept_sizes, @words, @kept.value)

pub fn Passage.new(take words: List<Word>, take kept: Frozen<List<Keys>>) -> Passage {
  proved require are_in_order(words)

  claim result.words == old words and result.kept == old kept

  var places = Map<Text, List<Size>>()
  for at, word in words {
    invariant is_indexed(words, at, places)

    places.get_or_insert(word.key, []).push(at)
  }

  Passage { kept_sizes: find_kept(words, places, kept.value), words, places, kept }
}

fn find_kept(words: [Word], places: Map<Text, List<Size>>, kept: [Keys]) -> List<List<Size>> {
  proved require is_indexed(words, words.size, places)

  claim are_kept_sizes(result, words, kept)

  var sizes = List.filled(words.size, List<Size>())
  for phrase in kept {
    starts = places.get(phrase.first() else continue) else continue
    spec before = sizes
    for tried, first in starts {
      // This phrase has been added at the starts that have been tried, wherever it's all there.
      invariant sizes.size == words.size and every at in 0..words.size {
        every size: Size {
          sizes[at].has(size)
            == (before[at].has(size)
              or (starts[..tried].has(at) and is_spelled(phrase, words, at, size)))
        }
      }

      if starts_with_exactly(words[first..], phrase) { sizes[first].push(phrase.size) }
    }
  }

  sizes
}

fn starts_with_exactly(words: [Word], phrase: [Text]) -> Bool {
  phrase.size <= words.size and every at, key in phrase { words[at].key == key }
}

pub fn Passage.keys_at(self, first: Size, count: Size) -> Keys {
  claim count == 0 or is_spelled(result, @words, first, count)

  @words[first..first + count].map(word => word.key)
}

// Returns the runs that this passage shares with another comment. An exempt word is part of a run,
// but doesn't count toward `min_words`.
pub fn Passage.shared_runs(self, other: [Word], min_words: MinWords) -> List<SharedRun> {
  // Each run that's reported is really shared, is at its full length, and is long enough.
  claim every run in result {
    is_repeat(@words, other, run.here, run.there, run.size, min_words)
  }

  // Every such run is reported.
  claim every there in 0..other.size {
    every here in 0..@words.size { is_covered(result, @words, other, here, there, min_words) }
  }

  claim result.is_empty() == not shares_a_run(@words, other, min_words)

  var runs = List<SharedRun>()
  for there, word in other {
    places = @places.get(word.key) else continue
    for at, here in places {
      // The runs that start at the other comment's earlier words are all in, and so are those that
      // start at this word and one of the places that have been tried.
      invariant every done in 0..there {
        every place in 0..@words.size { is_covered(runs, @words, other, place, done, min_words) }
      }

      invariant every place in places[..at] {
        is_covered(runs, @words, other, place, there, min_words)
      }

      if repeat_at(@words, other, here, there, min_words) is some(size) {
        runs.push(SharedRun { here, there, size })
      }
    }
  }

  runs
}

pub fn Passage.is_kept_with(self, other: Passage, run: SharedRun) -> Bool {
  require run.here < @words.size and run.there < other.words.size

  claim result == is_kept(self, other, run)

  @kept_sizes[run.here].has(run.size) and other.kept_sizes[run.there].has(run.size)
}

pub fn Passage.shares_unkept_with(self, other: Passage, min_words: MinWords) -> Bool {
  claim result == shares_unkept(self, other, min_words)
  claim result == shares_unkept(other, self, min_words)

  proof sharing_is_mutual(other, self, min_words)
  @shared_runs(other.words, min_words).any(run => not @is_kept_with(other, run))
}

// Returns the size of the run that starts at these two words, if it's one to report.
fn repeat_at(ours: [Word], theirs: [Word], here: Size, there: Size, min_words: Int) -> Size? {
  require here < ours.size and there < theirs.size and min_words >= 1

  claim every size: Int {
    is_repeat(ours, theirs, here, there, size, min_words)
      == (result is some(found) and found == size)
  }

  if here > 0 and there > 0 and ours[here - 1].key == theirs[there - 1].key { return none }

  var size = 0, counted = 0
  while here + size < ours.size
      and there + size < theirs.size
      and ours[here + size].key == theirs[there + size].key {
    // The words so far match, and `counted` is how many of them aren't exempt.
    invariant is_shared(ours, theirs, here, there, size)
      and counted == counted_words(ours, theirs, here, there, size)

    if not ours[here + size].is_exempt and not theirs[there + size].is_exempt { counted += 1 }
    size += 1
  }

  if counted >= min_words { size } else { none }
}

// Each of the first `count` words is listed under its key, and nothing past them is.
spec fn is_indexed(words: [Word], count: Int, places: Map<Text, List<Size>>) -> Bool {
  0 <= count <= words.size
    and (every at in 0..count { places.get(words[at].key) is some(list) and list.has(at) })
    and every _, list in places {
      every at in list { at < count }
    }
}

// Both comments have a word at these places, and it's the same word.
spec fn is_same_word(ours: [Word], theirs: [Word], here: Int, there: Int) -> Bool {
  0 <= here < ours.size and 0 <= there < theirs.size and ours[here].key == theirs[there].key
}

spec fn is_shared(ours: [Word], theirs: [Word], here: Int, there: Int, size: Int) -> Bool {
  size >= 0 and every at in here..here + size { is_same_word(ours, theirs, at, at - here + there) }
}

// How many words of a run are exempt in neither comment.
spec fn counted_words(ours: [Word], theirs: [Word], here: Int, there: Int, size: Int) -> Int {
  claim 0 <= result <= max(size, 0)

  if size <= 0 { return 0 }
  counts = ours.get(here + size - 1) is some(our)
    and not our.is_exempt
    and theirs.get(there + size - 1) is some(their)
    and not their.is_exempt
  counted_words(ours, theirs, here, there, size - 1) + if counts { 1 } else { 0 }
}

// The run is shared, can't be made longer at either end, and has enough words that count.
pub spec fn is_repeat(
  ours: [Word],
  theirs: [Word],
  here: Int,
  there: Int,
  size: Int,
  min_words: Int,
) -> Bool {
  is_shared(ours, theirs, here, there, size)
    and not is_same_word(ours, theirs, here - 1, there - 1)
    and not is_same_word(ours, theirs, here + size, there + size)
    and counted_words(ours, theirs, here, there, size) >= min_words
}

// If a repeat starts at these two words, it's one of the runs.
spec fn is_covered(
  runs: [SharedRun],
  ours: [Word],
  theirs: [Word],
  here: Int,
  there: Int,
  min_words: Int,
) -> Bool {
  every size in 1..=ours.size {
    if is_repeat(ours, theirs, here, there, size, min_words) {
      any run in runs { run.here == here and run.there == there and run.size == size }
    }
  }
}

// These are all the repeats between two comments, and nothing else.
pub spec fn are_the_repeats(
  runs: [SharedRun],
  ours: [Word],
  theirs: [Word],
  min_words: Int,
) -> Bool {
  (every run in runs {
    is_repeat(ours, theirs, run.here, run.there, run.size, min_words)
  })
    and every there in 0..theirs.size {
      every here in 0..ours.size { is_covered(runs, ours, theirs, here, there, min_words) }
    }
}

pub spec fn shares_a_run(ours: [Word], theirs: [Word], min_words: Int) -> Bool {
  any run: SharedRun {
    is_repeat(ours, theirs, run.here, run.there, run.size, min_words)
  }
}

pub spec fn shares_unkept(ours: Passage, theirs: Passage, min_words: Int) -> Bool {
  any run: SharedRun {
    is_repeat(ours.words, theirs.words, run.here, run.there, run.size, min_words)
      and not is_kept(ours, theirs, run)
  }
}

// Exactly the run's words are kept for both entries.
pub spec fn is_kept(ours: Passage, theirs: Passage, run: SharedRun) -> Bool {
  has_phrase_at(ours.kept.value, ours.words, run.here, run.size)
    and has_phrase_at(theirs.kept.value, theirs.words, run.there, run.size)
}

// One of the phrases is just these words, with none more and none fewer.
spec fn has_phrase_at(phrases: [Keys], words: [Word], first: Int, count: Int) -> Bool {
  any phrase in phrases { is_spelled(phrase, words, first, count) }
}

// The phrase is the `count` words that start at the word `first`.
pub spec fn is_spelled(phrase: [Text], words: [Word], first: Int, count: Int) -> Bool {
  phrase.size == count
    and 0 <= first < first + count <= words.size
    and every at, key in phrase { words[first + at].key == key }
}

spec fn are_kept_sizes(sizes: [List<Size>], words: [Word], kept: [Keys]) -> Bool {
  sizes.size == words.size and every first in 0..words.size {
    every size: Size {
      sizes[first].has(size) == has_phrase_at(kept, words, first, size)
    }
  }
}

// Nothing that the audience would hear twice gets past: any shared words that are enough to count
// lie inside a reported run, wherever they start and end.
pub proof fn no_shared_words_are_missed(
  passage: Passage,
  other: [Word],
  min_words: MinWords,
  here: Int,
  there: Int,
  size: Int,
) {
  require is_shared(passage.words, other, here, there, size)
  require counted_words(passage.words, other, here, there, size) >= min_words

  claim any run in passage.shared_runs(other, min_words) {
    run.here <= here and here + size <= run.here + run.size and run.there - run.here == there - here
  }

  // Lengthen the shared words until neither end can grow. They're then a run that's reported.
  decreases passage.words.size - size

  if is_same_word(passage.words, other, here + size, there + size) {
    no_shared_words_are_missed(passage, other, min_words, here, there, size + 1)
  } else if is_same_word(passage.words, other, here - 1, there - 1) {
    earlier_start_counts_no_fewer(passage.words, other, here, there, size)
    no_shared_words_are_missed(passage, other, min_words, here - 1, there - 1, size + 1)
  }
}

proof fn earlier_start_counts_no_fewer(
  ours: [Word],
  theirs: [Word],
  here: Int,
  there: Int,
  size: Int,
) {
  claim counted_words(ours, theirs, here - 1, there - 1, size + 1)
    >= counted_words(ours, theirs, here, there, size)

  if size > 0 {
    earlier_start_counts_no_fewer(ours, theirs, here, there, size - 1)
  }
}

pub proof fn sharing_is_mutual(ours: Passage, theirs: Passage, min_words: Int) {
  claim if shares_unkept(ours, theirs, min_words) { shares_unkept(theirs, ours, min_words) }

  prove every run: SharedRun {
    if is_repeat(ours.words, theirs.words, run.here, run.there, run.size, min_words)
        and not is_kept(ours, theirs, run) {
      shares_unkept(theirs, ours, min_words)
    }
  } by {
    counting_is_mutual(ours.words, theirs.words, run.here, run.there, run.size)
    spec mirrored = SharedRun { here: run.there, there: run.here, size: run.size }
    prove every at in run.there..run.there + run.size {
      is_same_word(ours.words, theirs.words, at - run.there + run.here, at)
    }

    prove is_repeat(
      theirs.words, ours.words, mirrored.here, mirrored.there, mirrored.size, min_words,
    )
    prove not is_kept(theirs, ours, mirrored)
  }
}

proof fn counting_is_mutual(ours: [Word], theirs: [Word], here: Int, there: Int, size: Int) {
  claim counted_words(ours, theirs, here, there, size)
    == counted_words(theirs, ours, there, here, size)
}
