// Returns the words of the comment that still count.
fn counted(phrases: [Text], comment: Str) -> Text {
  found = Exemptions(phrases).words_of(comment)
  found.filter(word => not word.is_exempt).map(word => word.key).join(" ")
}

test "a phrase is exempt wherever it's whole, whatever its case and punctuation" {
  expect counted(["Depth of field"], "DEPTH-of-field, and more depth of field.") == "and more"
}

test "a part of a phrase, or of a word, still counts" {
  expect counted(["depth of field"], "the field has depth of") == "the field has depth of"
  expect counted(["key"], "a keyed monkey") == "a keyed monkey"
}

test "only a phrase's last word may have an 's, and a plural is another word" {
  expect counted(["Red Kite"], "red's kite, red kites, red kite's") == "reds kite red kites"
}

test "phrases may overlap, or start alike" {
  expect counted(["Red Kite", "Kite Festival", "red"], "a red kite festival in red") == "a in"
  expect counted(["Old Pier", "Old Pier at Dawn"], "old pier at dawn at old pier at") == "at at"
}

test "a title with no words exempts nothing" {
  expect counted(["?!", ""], "why not?!") == "why not"
}

type Name = dawn | kites | pier | its

test "a title never counts, however it's worked into a sentence" (
  title: List<(Name, Bool)>,
  is_quoted: Bool,
) {
  if title.is_empty() { return }
  listed = title.map(((name, _)) => name.name).join(" ")
  typed =
    title.map(((name, is_upper)) => if is_upper { name.name.upper_ascii() } else { name.name })
  quote = if is_quoted { "'" } else { "" }
  ending = each("", ",", "'", "'s", "’s", "'S", "’s,")
  expect counted([listed], "See {quote}{typed.join(each(" ", "-"))}{quote}{ending} sky")
    == "see sky"
}
