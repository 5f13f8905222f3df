// The whole evening's shared phrases. Runs that have the same words make one row.
import ./evening { Entry }
import ./exemptions { Keys }
import ./review { Review }
import ./words { Span, span_of }

// Where an entry first has a run of a row's words.
pub data Place { entry: Size, span: Span }

// The places are in reading order, and there's one for each of the row's entries.
pub data Row { keys: Keys, places: List<Place> }

// Each of the row's entries is in one of its runs, so they're all kept just if this is true.
pub fn Row.is_kept(self, entries: [Entry]) -> Bool {
  @places.all(place => entries[place.entry].kept.has(@keys))
}

// Rows with more entries come first, then longer ones, then the one that's read out earlier.
pub fn rows(review: Review) -> List<Row> {
  var by_keys = Map<Keys, Row>()
  for entry in 0..review.passages.size {
    for keys, span in first_runs(review, entry) {
      by_keys.get_or_insert(keys, Row { keys, places: [] }).places.push(Place { entry, span })
    }
  }

  by_keys.values().sorted_by(row => {
    (-row.places.size, -row.keys.size, row.places[0].entry, row.places[0].span.start)
  })
}

// Returns the words of each of this entry's runs, with the first place where they're a run.
fn first_runs(review: Review, entry: Size) -> Map<Keys, Span> {
  require entry < review.passages.size

  var firsts = Map<Keys, Span>()
  for overlap in review.overlaps(entry) {
    for run in overlap.runs {
      span = span_of(review.words(entry), run.here, run.size)
      edit first = firsts.get_or_insert(review.passages[entry].keys_at(run.here, run.size), span)
      if span.start < first.start { first = span }
    }
  }

  firsts
}
