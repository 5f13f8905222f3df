// Compares each of an evening's comments with all the others.
import ./evening { Entry, Evening }
import ./exemptions { Exemptions, Keys }
import ./habits { Habit, Tally, Uses, uses_in, weight }
import ./partners { are_partner_counts, count_partners, has_partner, recount }
import ./runs {
  MinWords, Passage, SharedRun, are_the_repeats, is_kept, is_repeat, is_spelled, shares_a_run,
  sharing_is_mutual,
}
import ./words { Span, Word, keys, split }

// The runs that a comment shares with one other entry's. `word_count` is how many of its words are
// in those that aren't kept, apart from words that are exempt in either comment.
pub data Overlap { entry: Size, runs: List<SharedRun>, is_all_kept: Bool, word_count: Size }

// This is kept between keys, so that typing compares just one comment with the rest. Its large
// parts are frozen because the state is copied for each key.
pub type Review {
  pub readonly exemptions: Frozen<Exemptions>,
  pub readonly min_words: MinWords,
  pub readonly watched: Frozen<List<Keys>>,
  pub readonly passages: List<Frozen<Passage>>,
  pub readonly habit_uses: List<Frozen<Uses>>,
  // For each entry, how many others it shares a run with that isn't kept.
  partner_counts: List<Int>,
}
  // What's kept between keys is never out of date.
  claim are_partner_counts(@partner_counts, @passages, @min_words)
  claim @habit_uses.size == @passages.size and every entry, passage in @passages {
    identical(@habit_uses[entry].value, uses_in(passage.words, @watched.value))
  }

pub fn Review.new(evening: Evening) -> Review {
  claim result.is_of(evening)

  exemptions = Exemptions(evening.entries.map(entry => entry.title), evening.terms)
  passages = evening.entries.map(entry => passage_of(entry, exemptions))
  watched = evening.watched_words.map(line => keys(line))
  Review {
    habit_uses: passages.map(passage => Frozen.of(uses_in(passage.words, watched))),
    watched: Frozen.of(watched),
    exemptions: Frozen.of(exemptions),
    min_words: evening.min_words,
    partner_counts: count_partners(passages, evening.min_words),
    passages,
  }
}

fn passage_of(entry: Entry, exemptions: Exemptions) -> Frozen<Passage> {
  Frozen.of(Passage(exemptions.words_of(entry.title, entry.comment), entry.kept))
}

// Follows a change to one entry's comment.
pub fn Review.set_comment(edit self, entry: Size, changed: Entry) {
  require entry < @passages.size

  claim @has_settings_of(old self)
  claim @passages.size == old @passages.size and @has_comment(entry, changed)
  claim every other in 0..@passages.size {
    other == entry or identical(@passages[other], (old @passages)[other])
  }

  passage = passage_of(changed, @exemptions.value)
  recount(edit @partner_counts, @passages, entry, passage, @min_words)
  @habit_uses[entry] = Frozen.of(uses_in(passage.words, @watched.value))
  @passages[entry] = passage
}

// Follows two entries that have changed places.
pub fn Review.swap(edit self, first: Size, second: Size) {
  require first < @passages.size and second < @passages.size

  claim @has_settings_of(old self)
  claim identical(
    @passages,
    (old @passages)
      .with_item_at(first, (old @passages)[second])
      .with_item_at(second, (old @passages)[first]),
  )

  @passages.swap(first, second)
  @habit_uses.swap(first, second)
  @partner_counts.swap(first, second)
}

pub fn Review.words(self, entry: Size) -> [Word] { @passages[entry].words }

pub fn Review.is_kept(self, entry: Size, other: Size, run: SharedRun) -> Bool {
  claim result == @is_kept_between(entry, other, run)

  @passages[entry].is_kept_with(@passages[other].value, run)
}

pub fn Review.has_repeats(self, entry: Size) -> Bool {
  claim result == has_partner(@passages, entry, @min_words)

  @partner_counts[entry] > 0
}

pub fn Review.count_with_repeats(self) -> Size {
  claim result
    == range_list(0, @passages.size).count(entry => has_partner(@passages, entry, @min_words))

  @partner_counts.count(partners => partners > 0)
}

// Returns the next entry that has repeats, going round from the end, or this one if no other has.
pub fn Review.next_with_repeats(self, entry: Size) -> Size {
  require entry < @passages.size

  claim result < @passages.size
  claim result == entry or has_partner(@passages, result, @min_words)

  // None is passed over.
  claim every other in 0..@passages.size {
    is_passed = if entry < result {
      entry < other < result
    } else {
      other > entry or other < result
    }

    not (is_passed and has_partner(@passages, other, @min_words))
  }

  for later in entry + 1..@passages.size {
    if @has_repeats(later) { return later }
  }

  for earlier in 0..entry {
    if @has_repeats(earlier) { return earlier }
  }

  entry
}

// Returns what this entry shares with each of the others, in reading order.
pub fn Review.overlaps(self, entry: Size) -> List<Overlap> {
  require entry < @passages.size

  // Each is with another entry, has all the runs shared with it, and counts their words.
  claim every overlap in result { @is_overlap(entry, overlap) }

  // No entry that shares a run is left out, however far away it is.
  claim every other in 0..@passages.size {
    if @share_a_run(entry, other) { result.any(overlap => overlap.entry == other) }
  }

  // Nor is any of the runs.
  claim every other: Size {
    every run: SharedRun {
      if @is_repeat_of(entry, other, run) {
        result.any(overlap => overlap.entry == other and overlap.runs.has(run))
      }
    }
  }

  claim every at, overlap in result {
    every earlier in result[..at] { earlier.entry < overlap.entry }
  }

  var overlaps = List<Overlap>()
  for other, passage in @passages {
    if other == entry { continue }
    runs = @passages[entry].shared_runs(passage.words, @min_words)
    if not runs.is_empty() {
      unkept = runs.filter(run => not @is_kept(entry, other, run))
      word_count = count_words_in(unkept, @words(entry), passage.words)
      overlap = Overlap { entry: other, runs, is_all_kept: unkept.is_empty(), word_count }

      // These spare the prover a long search.
      prove unkept == overlap.runs.filter(run => not @is_kept_between(entry, other, run))
      prove @is_overlap(entry, overlap)

      overlaps.push(overlap)
    }
  }

  overlaps
}

// This is about the evening as it is now.
pub spec fn Review.is_of(self, evening: Evening) -> Bool {
  @min_words == evening.min_words
    and @passages.size == evening.entries.size
    and (every index, entry in evening.entries { @has_comment(index, entry) })
    and (every phrase: Keys {
      @exemptions.has(phrase) == (phrase.size > 0 and is_title_or_term(phrase, evening))
    })
    and @exemptions.terms == evening.terms.map(term => keys(term))
    and @watched.value == evening.watched_words.map(line => keys(line))
}

spec fn is_title_or_term(phrase: Keys, evening: Evening) -> Bool {
  (any entry in evening.entries { keys(entry.title) == phrase })
    or any term in evening.terms { keys(term) == phrase }
}

pub spec fn Review.has_comment(self, index: Int, entry: Entry) -> Bool {
  @passages.get(index) is some(passage)
    and @exemptions.is_marked(passage.words, keys(entry.title), split(entry.comment))
    and passage.kept == entry.kept
}

pub spec fn Review.has_settings_of(self, other: Review) -> Bool {
  @min_words == other.min_words
    and identical(@exemptions, other.exemptions)
    and identical(@watched, other.watched)
}

// These are two different entries, and this run is a repeat between their comments.
pub spec fn Review.is_repeat_of(self, entry: Int, other: Int, run: SharedRun) -> Bool {
  entry != other
    and @passages.get(entry) is some(ours)
    and @passages.get(other) is some(theirs)
    and is_repeat(ours.words, theirs.words, run.here, run.there, run.size, @min_words)
}

pub spec fn Review.is_kept_between(self, entry: Int, other: Int, run: SharedRun) -> Bool {
  @passages.get(entry) is some(ours)
    and @passages.get(other) is some(theirs)
    and is_kept(ours.value, theirs.value, run)
}

// These are two different entries, and their comments share a run, whether or not it's kept.
spec fn Review.share_a_run(self, entry: Int, other: Int) -> Bool {
  0 <= entry < @passages.size
    and 0 <= other < @passages.size
    and entry != other
    and shares_a_run(@passages[entry].words, @passages[other].words, @min_words)
}

// This is exactly what the entry shares with one other.
pub spec fn Review.is_overlap(self, entry: Int, overlap: Overlap) -> Bool {
  if not @share_a_run(entry, overlap.entry) { return false }
  ours = @passages[entry].words
  theirs = @passages[overlap.entry].words
  unkept = overlap.runs.filter(run => not @is_kept_between(entry, overlap.entry, run))
  are_the_repeats(overlap.runs, ours, theirs, @min_words)
    and overlap.is_all_kept == unkept.is_empty()
    and overlap.word_count == shared_word_count(unkept, ours, theirs)
}

// Keeping hides a repeat only if those very words are kept for both of its pictures.
pub proof fn only_kept_words_are_hidden(
  review: Review,
  evening: Evening,
  entry: Size,
  other: Size,
  run: SharedRun,
  phrase: Keys,
) {
  require review.is_of(evening) and review.is_repeat_of(entry, other, run)
  require is_spelled(phrase, review.passages[entry].words, run.here, run.size)

  spec is_kept_for_both =
    evening.entries[entry].kept.has(phrase) and evening.entries[other].kept.has(phrase)
  claim review.is_kept_between(entry, other, run) == is_kept_for_both
  claim is_kept_for_both or (review.has_repeats(entry) and review.has_repeats(other))

  sharing_is_mutual(review.passages[entry].value, review.passages[other].value, review.min_words)
}

// Returns the habits that this entry shares, each with the other entries, and the heaviest first.
pub fn Review.habits_of(self, entry: Size) -> List<Tally> {
  require entry < @passages.size

  // Each names all the other entries that have the habit, however far away, and weighs them all.
  claim every tally in result { @is_tally(entry, tally) }

  // The audience would notice a habit that's in the comment next door too, so that's always heavy.
  claim every tally in result { is_heavy_if_next_door(tally, entry) }

  // No habit that another entry has too is left out.
  claim every habit, _ in @habit_uses[entry].value {
    if @others_with(habit, entry).size > 0 { result.any(tally => tally.habit == habit) }
  }

  claim every at in 1..result.size { result[at - 1].weight >= result[at].weight }

  tallies = @habit_uses[entry].keys().filter_map(habit => @tally(entry, habit))
  tallies.sorted_by(tally => -tally.weight)
}

// Returns none if no other entry has the habit.
fn Review.tally(self, entry: Size, habit: Habit) -> Tally? {
  claim (result is none) == @others_with(habit, entry).is_empty()
  claim if result is some(tally) {
    tally.habit == habit
      and tally.entries == @others_with(habit, entry)
      and tally.weight == weight(entry, tally.entries)
      and is_heavy_if_next_door(tally, entry)
  }

  var entries = List<Size>()
  for other, theirs in @habit_uses {
    invariant entries
      == range_list(0, other).filter(user => user != entry and @has_habit(user, habit))

    if other != entry and theirs.has(habit) { entries.push(other) }
  }

  if entries.is_empty() { return none }
  Tally { habit, weight: weight(entry, entries), entries }
}

spec fn Review.has_habit(self, entry: Int, habit: Habit) -> Bool {
  @habit_uses.get(entry) is some(uses) and uses.has(habit)
}

spec fn Review.others_with(self, habit: Habit, entry: Int) -> [Int] {
  range_list(0, @habit_uses.size).filter(other => other != entry and @has_habit(other, habit))
}

spec fn Review.is_tally(self, entry: Size, tally: Tally) -> Bool {
  @has_habit(entry, tally.habit)
    and tally.entries.size > 0
    and tally.entries == @others_with(tally.habit, entry)
    and tally.weight == weight(entry, tally.entries)
}

spec fn is_heavy_if_next_door(tally: Tally, entry: Int) -> Bool {
  tally.is_heavy() or every other in tally.entries { (other - entry).abs() != 1 }
}

// Where an entry has one of its habits.
pub fn Review.spans_of(self, entry: Size, habit: Habit) -> [Span] {
  @habit_uses[entry].value[habit]
}

// Returns the habits that are in two or more comments, with the heaviest first. Each has its weight
// in the entry where it weighs most.
pub fn Review.all_habits(self) -> List<Tally> {
  var users = Map<Habit, List<Size>>(), tallies = List<Tally>()
  for entry, own in @habit_uses {
    for habit, _ in own.value { users.get_or_insert(habit, []).push(entry) }
  }

  for habit, entries in users {
    weights = entries.map(entry => weight(entry, entries.filter(other => other != entry)))
    if entries.size > 1 and weights.max() is some(most) {
      tallies.push(Tally { habit, entries, weight: most })
    }
  }

  tallies.sorted_by(tally => -tally.weight)
}

// A word that's in several runs is counted once.
fn count_words_in(runs: [SharedRun], ours: [Word], theirs: [Word]) -> Size {
  claim result == shared_word_count(runs, ours, theirs)

  var is_counted = List.filled(ours.size, false)
  for done, run in runs {
    invariant is_counted.size == ours.size and every at in 0..ours.size {
      is_counted[at] == any earlier in runs[..done] { counts_in(earlier, ours, theirs, at) }
    }

    spec before = is_counted
    for offset in 0..run.size {
      invariant is_counted.size == ours.size and every at in 0..ours.size {
        is_counted[at]
          == (before[at] or (at < run.here + offset and counts_in(run, ours, theirs, at)))
      }

      if not ours[run.here + offset].is_exempt and not theirs[run.there + offset].is_exempt {
        is_counted[run.here + offset] = true
      }
    }
  }

  is_counted.count(it_is => it_is)
}

// How many of our words count in at least one of the runs.
spec fn shared_word_count(runs: [SharedRun], ours: [Word], theirs: [Word]) -> Int {
  range_list(0, ours.size).count(at => any run in runs { counts_in(run, ours, theirs, at) })
}

// Our word `at` is in the run, and is part of no title or term in either comment.
spec fn counts_in(run: SharedRun, ours: [Word], theirs: [Word], at: Int) -> Bool {
  run.here <= at < run.here + run.size
    and ours.get(at) is some(our)
    and theirs.get(at - run.here + run.there) is some(their)
    and not our.is_exempt
    and not their.is_exempt
}

// Returns the earlier comment that shares the most words with this entry's, and the nearest of them
// in a tie. If no earlier one shares any, it chooses among the later ones in the same way. Kept
// runs play no part.
pub fn closest(overlaps: [Overlap], entry: Size) -> read Overlap? {
  claim (result is none) == overlaps.all(overlap => overlap.is_all_kept)
  claim if result is some(chosen) { overlaps.has(chosen) and not chosen.is_all_kept }
  claim if result is some(chosen) {
    every other in overlaps {
      if not other.is_all_kept and other.entry < entry {
        chosen.entry < entry and chosen.word_count >= other.word_count
      }
    }
  }

  // On its side of this entry, no other shares more words, or is nearer and shares as many.
  claim if result is some(chosen) {
    every other in overlaps {
      if not other.is_all_kept and (other.entry < entry) == (chosen.entry < entry) {
        other.word_count < chosen.word_count
          or (other.word_count == chosen.word_count
            and (other.entry - entry).abs() >= (chosen.entry - entry).abs())
      }
    }
  }

  best = try overlaps.min_by(overlap => {
    (
      overlap.is_all_kept,
      overlap.entry >= entry,
      -overlap.word_count,
      (overlap.entry - entry).abs(),
    )
  })

  if best.is_all_kept { none } else { best }
}
