import ./exemptions { Exemptions }

// Returns the text of each run, as it's written in `ours`.
fn shared(
  ours: Str,
  theirs: Str,
  min_words: MinWords,
  terms: [Text] = [],
  titles: [Text] = [],
) -> List<Text> {
  exemptions = Exemptions(titles, terms)
  passage = Passage(exemptions.words_of("Ours", ours), Frozen.of([]))
  passage.shared_runs(exemptions.words_of("Theirs", theirs), min_words).map(run => {
    "{ours[passage.words[run.here].start..passage.words[run.here + run.size - 1].end]}"
  })
}

test "a run is reported once, at its full length, across punctuation" {
  expect shared("Yes: the eye is LED. Gently in.", "Here the eye is led gently, in time", 3)
    == ["the eye is LED. Gently in"]
}

test "a run needs the chosen number of words" {
  expect shared("a b c", "x a b c y", 3) == ["a b c"]
  expect shared("a b c", "x a b c y", 4) == []
  expect shared("", "a", 1) == [] and shared("a", "", 1) == []
}

test "runs that overlap, or come twice, are all found" {
  expect shared("a b c d", "a b c x b c d", 3) == ["a b c", "b c d"]
  expect shared("a b x A B", "a b", 2) == ["a b", "A B"]
}

test "a term adds nothing to a run's count, but doesn't cut it short" {
  terms: List<Text> = ["depth of field"]
  expect shared("the depth of field is thin", "the depth of field is deep", 3, terms) == []
  expect shared("good use of depth of field here", "Good use of depth of field here!", 4, terms)
    == ["good use of depth of field here"]
}

test "a word that's exempt in just one of the comments doesn't count" {
  expect shared("a red kite", "a red car", 2, ["Red Kite"]) == []
  expect shared("a red car", "a red kite", 2, ["Red Kite"]) == []
}

test "a title isn't repetition when it's a possessive" {
  titles: List<Text> = ["Old Pier at Dawn"]
  expect shared("Old Pier at Dawn's sky", "unlike Old Pier at Dawn's sea", 4, titles: titles) == []
}

test "a run is found whichever key was used for its apostrophe" {
  expect shared("It´s a fine sky", "it's a fine sky", 4) == ["It´s a fine sky"]
}
