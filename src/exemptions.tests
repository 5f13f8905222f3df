import ./evening { Evening }
import ./helpers/desk { Desk }
import ./helpers/keyboard { down, escape, pasted }
import ./styles

fn still_counting(found: [Word]) -> Text {
  found.filter(word => not word.is_exempt).map(word => word.key).join(" ")
}

// Returns the words of the comment that still count, given these terms.
fn counted(terms: [Text], comment: Str) -> Text {
  still_counting(Exemptions([], terms).words_of("Untitled", comment))
}

// The same, given these titles, in the comment on the first of them.
fn counted_among(titles: [Text], comment: Str) -> Text {
  still_counting(Exemptions(titles, []).words_of(titles[0], comment))
}

type Name = dawn | kites | pier | its

fn desk_with_kite(kite: Str) -> Desk {
  var desk = Desk.with_comments([
    ("The Eye", ""),
    ("Red Kite", ""),
    ("Old Pier", "The eye is led left, better than {kite}."),
    ("Dawn", "Better than {kite}. The eye is led right."),
  ])
  _ = desk.press([down, down])
  desk
}

// The marks that Old Pier and Red Kite get for these comments, once the keys have been pressed.
fn marks_after(pier: Str, kite: Str, groups: [Str]) -> List<Str> {
  var desk = Desk.with_comments([("Old Pier", pier), ("Red Kite", kite)])
  screen = desk.press(groups)
  marks: List<Str> = ["✓", "!"]
  marks.filter(
    mark => screen.contains("1 {mark} Old Pier") and screen.contains("2 {mark} Red Kite")
  )
}

// ## Which words count

test "a phrase is exempt wherever it's whole, whatever its case and punctuation" {
  expect counted(["Depth of field"], "DEPTH-of-field, and more depth of field.") == "and more"
}

test "a part of a phrase, or of a word, still counts" {
  expect counted(["depth of field"], "the field has depth of") == "the field has depth of"
  expect counted(["key"], "a keyed monkey") == "a keyed monkey"
}

test "only a phrase's last word may have an 's, and a plural is another word" {
  expect counted(["Red Kite"], "red's kite, red kites, red kite's") == "reds kite red kites"
}

test "phrases may overlap, or start alike" {
  expect counted(["Red Kite", "Kite Festival", "red"], "a red kite festival in red") == "a in"
  expect counted(["Old Pier", "Old Pier at Dawn"], "old pier at dawn at old pier at") == "at at"
}

test "a title with no words exempts nothing" {
  expect counted(["?!", ""], "why not?!") == "why not"
  expect counted_among(["?!", ""], "why not?!") == "why not"
}

test "only the first character of each word says whether a short title is in small letters" {
  titles: List<Text> = ["Untitled", "Été", "5th Avenue", "Light"]
  expect counted_among(titles, "Été, “été”, 'lIGHT', Light's, light's") == "été light lights"
  expect counted_among(titles, "5th Avenue, 5th avenue") == "5th avenue"
  expect counted_among(["Untitled", "50mm"], "a 50mm lens") == "a lens"
}

test "a short title that counts doesn't stop another that overlaps it from being let off" {
  expect counted_among(["Untitled", "Red", "Red Kite"], "Red kite") == "kite"
  expect counted_among(["Kite", "Red Kite"], "a red kite") == "a red"
  expect counted_among(["Untitled", "Light", "Into the Light"], "light, into the light") == "light"
}

test "a term or an entry's own title never counts, however it's worked into a sentence" (
  title: List<(Name, Bool)>,
  is_quoted: Bool,
) {
  if title.is_empty() { return }
  listed = title.map(((name, _)) => name.name).join(" ")
  typed =
    title.map(((name, is_upper)) => if is_upper { name.name.upper_ascii() } else { name.name })
  quote = if is_quoted { "'" } else { "" }
  ending = each("", ",", "'", "'s", "’s", "'S", "’s,")
  comment = "See {quote}{typed.join(each(" ", "-"))}{quote}{ending} sky"
  expect counted([listed], comment) == "see sky" and counted_among([listed], comment) == "see sky"

  // Nor does another entry's, if it's long or in capitals.
  expect (counted_among(["Untitled", listed], comment) == "see sky")
    == (title.size > 2 or title.all(((_, is_upper)) => is_upper))
}

// ## On the screen

test "titles and terms aren't repetition, even a title that's added later" {
  var desk = Desk(["Dawn", "Red Kite"])
  _ = desk.write([
    "The depth of field. A cold Grey Sea.",
    "The depth of field! Oh, a cold Grey Sea.",
  ])
  expect desk.styled(styles.exempt) == ["depth", "of", "field"]
  expect desk.styled(styles.shared) == ["a cold Grey Sea", "A cold Grey Sea"]

  _ = desk.press([escape, "aGrey Sea", escape])
  expect desk.styled(styles.shared) == []
}

test "a new term stops counting, and a watched word starts to" {
  var desk = Desk(["A1", "B2"])
  _ = desk.write(["Wow, a fine high key study.", "Oh wow. So fine, high-key study!"])
  expect desk.styled(styles.shared).size == 2
  _ = desk.press([escape, "tHigh key\r\rfine", escape, "wWOW", escape])
  expect desk.app.evening.terms == Evening.new().terms + ["High key", "fine"]
  expect desk.styled(styles.shared) == []
    and desk.styled(styles.habit(:adjective)) == ["wow", "wow"]
}

test "a term is let off even with a full stop in the middle" {
  pier = "The swan is pure white. Balance is good."
  kite = "This bird is pure white. Balance is off."
  expect marks_after(pier, kite, []) == ["!"]
  expect marks_after(pier, kite, ["twhite balance", escape]) == ["✓"]
}

test "an adjective that's listed as a term stops counting in runs too" {
  comment = "Such a lovely sky."
  expect marks_after(comment, comment, []) == ["!"]
  expect marks_after(comment, comment, ["tlovely", escape]) == ["✓"]
}

test "& isn't the word and, in a run or in a term" {
  expect marks_after("Good light & shade here.", "Good light and shade here.", []) == ["✓"]
  comment = "It suits black & white."
  expect marks_after(comment, comment, ["tblack and white", escape]) == ["!"]
}

test "a title that's an everyday word hides no repeat between other pictures" {
  var desk = Desk.with_comments([
    ("Light", "A quiet study."),
    ("Moody", "Dark and still."),
    ("Old Pier", "Here the light is lovely. A moody sky."),
    ("Red Kite", "So moody, and the light is lovely."),
  ])
  expect desk.marked() == ["Old Pier", "Red Kite"]
  for (keys, other) in [(down.repeat(2), 4), (down.repeat(1), 3)] {
    expect desk.press([keys]).contains("4 words: “the light is lovely” also in {other}")
    expect desk.styled(styles.habit(:adjective)).has("moody")
  }
}

test "a title of two words counts where either begins with a small letter, unless it's a term" {
  var desk = desk_with_kite(each("Red Kite", "Red Kite's", "RED KITE"))
  expect desk.styled(styles.shared) == ["The eye is led", "The eye is led"]
  expect desk.press(["tthe eye", escape]).contains("Shared phrases: 0")

  kite = each("red kite", "Red kite", "red Kite")
  desk = desk_with_kite(kite)
  expect desk.styled(styles.shared).first_items(2) == ["The eye is led", "better than {kite}"]
}

test "a title of three words is let off even in small letters" {
  comment = "She walks into the light."
  var desk = Desk.with_comments([("Into the Light", ""), ("Old Pier", comment), ("Dawn", comment)])
  screen = desk.press([])
  expect screen.contains("2 ✓ Old Pier") and screen.contains("3 ✓ Dawn")
}

test "a title is let off in its own entry's comment, wherever that's moved" {
  comment = "The light is lovely."
  var desk = Desk.with_comments([("Light", comment), ("Old Pier", comment), ("Dawn", comment)])
  expect desk.marked() == ["Old Pier", "Dawn"]
  expect desk.press(["]]"]).contains("3 ✓ Light") and desk.marked() == ["Old Pier", "Dawn"]
  _ = desk.press(["\r Truly."])
  expect desk.marked() == ["Old Pier", "Dawn"]
}

test "a number that's pasted with a title is part of that title" {
  (pier, kite) = ("See Mist over the Long Water.", "Unlike Mist over the Long Water.")
  expect marks_after(pier, kite, ["a", pasted("Mist over the Long Water"), escape]) == ["✓"]
  expect marks_after(pier, kite, ["a", pasted("12 Mist over the Long Water"), escape]) == ["!"]
}
