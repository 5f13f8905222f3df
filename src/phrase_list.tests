import ./helpers/evenings { evening_of }

// Returns each row as its places, each with its entry, its start and its text.
fn listed(comments: [Str]) -> List<Text> {
  rows(Review(evening_of(comments))).map(row => {
    row.places
      .map(place => {
        "{place.entry}@{place.span.start} {comments[place.entry][place.span.start..place.span.end]}"
      })
      .join(" = ")
  })
}

test "runs with the same words make one row, whatever their case and punctuation" {
  expect listed(["x A, b", "y y", "a-B z"]) == ["0@2 A, b = 2@0 a-B"]
  expect listed([]) == [] and listed(["a b x a b"]) == []
}

test "an entry is on a row only if it shares the words at just that length" {
  expect listed(["a b c", "a b c"]) == ["0@0 a b c = 1@0 a b c"]
  expect listed(["a b c", "a b c", "a b"])
    == ["0@0 a b = 1@0 a b = 2@0 a b", "0@0 a b c = 1@0 a b c"]
}

test "an entry's place is its first run of the words, and not their first use" {
  expect listed(["a b x a b", "a b"]) == ["0@0 a b = 1@0 a b"]
  expect listed(["a b c x a b", "a b c"]) == ["0@0 a b c = 1@0 a b c", "0@8 a b = 1@0 a b"]

  // The earlier run is with the later entry, so it's found second.
  expect listed(["a b c x a b", "a b c", "a b"])[0] == "0@0 a b = 1@0 a b = 2@0 a b"
}

test "more entries come first, then more words, then what's read out earlier" {
  expect listed(["g h, e f, i j", "c d, k l m, a b", "e f; a b; g h; k l m; c d", "i j", "i j"])
      .map(row => row.cut_text(" = ").0)
    == ["0@10 i j", "1@5 k l m", "0@0 g h", "0@5 e f", "1@0 c d", "1@12 a b"]
}
