// The whole evening's shared phrases. Runs that have the same words make one row.
import ./evening { Entry }
import ./overlaps { overlaps_of }
import ./review { Review }
import ./runs { SharedRun, is_spelled }
import ./words { Keys, Span, span_of }

// Where an entry first has a run of a row's words.
pub data Place { entry: Size, span: Span }

// The places are in reading order, and there's one for each of the row's entries.
pub data Row { keys: Keys, places: List<Place> }

// The list, while it's open. `places_back` is which of the chosen row's places is chosen, counting
// back from its last.
pub data OpenList { rows: Frozen<List<Row>>, chosen_row: Size, places_back: Size = 0 }

pub fn Row.entries(self) -> List<Size> { @places.map(place => place.entry) }

// Each of the row's entries is in one of its runs, so they're all kept just if this is true.
pub fn Row.is_kept(self, entries: [Entry]) -> Bool {
  @places.all(place => entries[place.entry].kept.has(@keys))
}

// Rows with more entries come first, then longer ones, then the one that's read out earlier.
pub fn rows(review: Review) -> List<Row> {
  // Every run, kept or not, is on a row that has all of its words and names its entry.
  claim every entry in 0..review.passages.size {
    every other: Size {
      every run: SharedRun {
        if review.is_repeat_of(entry, other, run) {
          any row in result { row_has_run(row, review, entry, run) }
        }
      }
    }
  }

  // A row names only entries that share just its words.
  claim every row in result { names_only_sharers(row, review) }

  var by_keys = Map<Keys, Row>()
  for entry in 0..review.passages.size {
    invariant every keys, row in by_keys { row.keys == keys and names_only_sharers(row, review) }
    invariant every done in 0..entry { has_entry(by_keys, review, done) }

    firsts = first_runs(review, entry)
    spec before = by_keys
    add_places(edit by_keys, entry, firsts)
    prove every done in 0..entry { has_entry(by_keys, review, done) } by {
      stays_listed(before, by_keys, review, done)
    }

    prove every keys, span in firsts { is_listed(by_keys, keys, Place { entry, span }) }
    prove has_entry(by_keys, review, entry)
  }

  by_keys.values().sorted_by(row => {
    (-row.places.size, -row.keys.size, row.places[0].entry, row.places[0].span.start)
  })
}

proof fn stays_listed(before: Map<Keys, Row>, after: Map<Keys, Row>, review: Review, entry: Int) {
  require has_entry(before, review, entry)
  require every keys, row in before {
    every place in row.places { is_listed(after, keys, place) }
  }

  require every keys, row in before { row.keys == keys }
  require every keys, row in after { row.keys == keys }

  claim has_entry(after, review, entry)
}

fn add_places(edit by_keys: Map<Keys, Row>, entry: Size, firsts: Map<Keys, Span>) {
  proved require every keys, row in by_keys { row.keys == keys and row.places.size > 0 }

  claim every keys, row in by_keys { row.keys == keys and row.places.size > 0 }
  claim every keys: Keys {
    every place: Place {
      is_listed(by_keys, keys, place)
        == (is_listed(old by_keys, keys, place)
          or (place.entry == entry and firsts.get(keys) == place.span))
    }
  }

  for keys, span in firsts {
    invariant every known: Keys {
      every place: Place {
        is_listed(by_keys, known, place)
          == (is_listed(old by_keys, known, place)
            or (place.entry == entry and not _rest.has(known) and firsts.get(known) == place.span))
      }
    }

    by_keys.get_or_insert(keys, Row { keys, places: [] }).places.push(Place { entry, span })
  }
}

// Returns the words of each of this entry's runs, with the first place where they're a run.
fn first_runs(review: Review, entry: Size) -> Map<Keys, Span> {
  require entry < review.passages.size

  claim every keys, span in result { is_shared_at(keys, span, review, entry) }
  claim every other: Size {
    every run: SharedRun {
      if review.is_repeat_of(entry, other, run) { has_first_place(result, review, entry, run) }
    }
  }

  overlaps = overlaps_of(review, entry)
  var firsts = Map<Keys, Span>()
  for done, overlap in overlaps {
    for at, run in overlap.runs {
      // Every run so far is in.
      invariant every earlier in overlaps[..done] {
        every known in earlier.runs { has_first_place(firsts, review, entry, known) }
      }

      invariant every known in overlap.runs[..at] { has_first_place(firsts, review, entry, known) }

      note_first_place(edit firsts, review, entry, run)
    }
  }

  firsts
}

fn note_first_place(edit firsts: Map<Keys, Span>, review: Review, entry: Size, run: SharedRun) {
  proved require any other: Size { review.is_repeat_of(entry, other, run) }
  proved require every keys, span in firsts { is_shared_at(keys, span, review, entry) }

  claim every keys, span in firsts { is_shared_at(keys, span, review, entry) }
  claim has_first_place(firsts, review, entry, run)
  claim every keys, before in old firsts {
    firsts.get(keys) is some(after) and after.start <= before.start
  }

  span = span_of(review.words(entry), run.here, run.size)
  edit first = firsts.get_or_insert(review.passages[entry].keys_at(run.here, run.size), span)
  if span.start < first.start { first = span }
}

spec fn is_listed(by_keys: Map<Keys, Row>, keys: Keys, place: Place) -> Bool {
  by_keys.get(keys) is some(row) and row.places.has(place)
}

// Each of the entry's runs is on a row.
spec fn has_entry(by_keys: Map<Keys, Row>, review: Review, entry: Int) -> Bool {
  every other: Size {
    every run: SharedRun {
      if review.is_repeat_of(entry, other, run) {
        any _, row in by_keys { row_has_run(row, review, entry, run) }
      }
    }
  }
}

spec fn row_has_run(row: Row, review: Review, entry: Int, run: SharedRun) -> Bool {
  any place in row.places {
    place.entry == entry and stands_for(row.keys, place.span, review, entry, run)
  }
}

spec fn has_first_place(
  firsts: Map<Keys, Span>,
  review: Review,
  entry: Int,
  run: SharedRun,
) -> Bool {
  any keys, span in firsts { stands_for(keys, span, review, entry, run) }
}

// The keys are all of the run's words, and the span starts no later than it does.
spec fn stands_for(keys: Keys, span: Span, review: Review, entry: Int, run: SharedRun) -> Bool {
  opaque
  review.passages.get(entry) is some(passage)
    and is_spelled(keys, passage.words, run.here, run.size)
    and span.start <= passage.words[run.here].start
}

spec fn names_only_sharers(row: Row, review: Review) -> Bool {
  row.places.size > 0
    and every place in row.places { is_shared_at(row.keys, place.span, review, place.entry) }
}

// The entry shares a run of just these words with another, and the span covers it.
spec fn is_shared_at(keys: Keys, span: Span, review: Review, entry: Int) -> Bool {
  any other: Size {
    any run: SharedRun {
      review.is_repeat_of(entry, other, run)
        and is_spelled(keys, review.passages[entry].words, run.here, run.size)
        and span.start == review.passages[entry].words[run.here].start
        and span.end == review.passages[entry].words[run.here + run.size - 1].end
    }
  }
}
