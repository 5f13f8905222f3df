fn still_counting(found: [Word]) -> Text {
  found.filter(word => not word.is_exempt).map(word => word.key).join(" ")
}

// Returns the words of the comment that still count, given these terms.
fn counted(terms: [Text], comment: Str) -> Text {
  still_counting(Exemptions([], terms).words_of("Untitled", comment))
}

// The same, given these titles, in the comment on the first of them.
fn counted_among(titles: [Text], comment: Str) -> Text {
  still_counting(Exemptions(titles, []).words_of(titles[0], comment))
}

test "a phrase is exempt wherever it's whole, whatever its case and punctuation" {
  expect counted(["Depth of field"], "DEPTH-of-field, and more depth of field.") == "and more"
}

test "a part of a phrase, or of a word, still counts" {
  expect counted(["depth of field"], "the field has depth of") == "the field has depth of"
  expect counted(["key"], "a keyed monkey") == "a keyed monkey"
}

test "only a phrase's last word may have an 's, and a plural is another word" {
  expect counted(["Red Kite"], "red's kite, red kites, red kite's") == "reds kite red kites"
}

test "phrases may overlap, or start alike" {
  expect counted(["Red Kite", "Kite Festival", "red"], "a red kite festival in red") == "a in"
  expect counted(["Old Pier", "Old Pier at Dawn"], "old pier at dawn at old pier at") == "at at"
}

test "a title with no words exempts nothing" {
  expect counted(["?!", ""], "why not?!") == "why not"
  expect counted_among(["?!", ""], "why not?!") == "why not"
}

test "only the first character of each word says whether a short title is in small letters" {
  titles: List<Text> = ["Untitled", "Été", "5th Avenue", "Light"]
  expect counted_among(titles, "Été, “été”, 'lIGHT', Light's, light's") == "été light lights"
  expect counted_among(titles, "5th Avenue, 5th avenue") == "5th avenue"
  expect counted_among(["Untitled", "50mm"], "a 50mm lens") == "a lens"
}

test "a short title that counts doesn't stop another that overlaps it from being let off" {
  expect counted_among(["Untitled", "Red", "Red Kite"], "Red kite") == "kite"
  expect counted_among(["Kite", "Red Kite"], "a red kite") == "a red"
  expect counted_among(["Untitled", "Light", "Into the Light"], "light, into the light") == "light"
}

type Name = dawn | kites | pier | its

test "a term or an entry's own title never counts, however it's worked into a sentence" (
  title: List<(Name, Bool)>,
  is_quoted: Bool,
) {
  if title.is_empty() { return }
  listed = title.map(((name, _)) => name.name).join(" ")
  typed =
    title.map(((name, is_upper)) => if is_upper { name.name.upper_ascii() } else { name.name })
  quote = if is_quoted { "'" } else { "" }
  ending = each("", ",", "'", "'s", "’s", "'S", "’s,")
  comment = "See {quote}{typed.join(each(" ", "-"))}{quote}{ending} sky"
  expect counted([listed], comment) == "see sky" and counted_among([listed], comment) == "see sky"

  // Nor does another entry's, if it's long or in capitals.
  expect (counted_among(["Untitled", listed], comment) == "see sky")
    == (title.size > 2 or title.all(((_, is_upper)) => is_upper))
}
