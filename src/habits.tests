import ./exemptions { Exemptions }

fn found(kind: Kind, comment: Str) -> List<Text> {
  words = Exemptions(["Red Kite", "Frost"], ["soft focus"]).words_of("Untitled", comment)
  uses_in(words, [["wow"]]).keys().filter(habit => habit.kind == kind).map(habit => habit.key)
}

test "adjectives and watched words are found, but not inside a term" {
  expect found(:adjective, "LOVELY soft focus. Wow, a lovely, peaceful sky")
    == ["lovely", "wow", "peaceful"]
}

test "a word that's known and also watched is used once" {
  uses = uses_in(Exemptions([], []).words_of("Untitled", "Crisp."), [["crisp"], ["crisp"]])
  expect uses.values() == [[Span { start: 0, end: 5 }]]
}

test "an opening is the first two words, whatever their case and punctuation" {
  expect found(:opening, "“WHAT, a sky!") == ["what a"]
  expect found(:opening, "What") == [] and found(:opening, "") == []
}

test "a title alone isn't an opening, but the words around it are" {
  expect found(:opening, "Red Kite.") == []
  expect found(:opening, "Red Kite is a gem") == ["… is a"]
  expect found(:opening, "Frost is a gem") == ["… is a"]
  expect found(:opening, "Frost's sky is") == ["… sky is"]
  expect found(:opening, "In Red Kite we see") == ["in … we"]
}

test "neighbors on either side weigh the most, and every use weighs something" {
  expect [9, 11, 8, 13, 6, 69].map(other => weight(10, [other])) == [4, 4, 3, 2, 1, 1]
  expect weight(10, [0, 20, 30]) < heavy_weight <= weight(10, [0, 20, 30, 40])
}
