import ./exemptions { Exemptions }
import ./helpers/desk { Desk }
import ./helpers/evenings { evening_of }
import ./helpers/keyboard { escape, page_up }
import ./review { Review }
import ./styles
import ./tallies { all_habits, habits_of }

fn found(kind: Kind, comment: Str) -> List<Text> {
  words = Exemptions(["Red Kite", "Frost"], ["soft focus"]).words_of("Untitled", comment)
  uses_in(words, [["wow"]]).keys().filter(habit => habit.kind == kind).map(habit => habit.key)
}

type Letter = a | b | c | d

// ## Finding habits

test "adjectives and watched words are found, but not inside a term" {
  expect found(:adjective, "LOVELY soft focus. Wow, a lovely, peaceful sky")
    == ["lovely", "wow", "peaceful"]
}

test "a word that's known and also watched is used once" {
  uses = uses_in(Exemptions([], []).words_of("Untitled", "Crisp."), [["crisp"], ["crisp"]])
  expect uses.values() == [[Span { start: 0, end: 5 }]]
}

test "an opening is the first two words, whatever their case and punctuation" {
  expect found(:opening, "“WHAT, a sky!") == ["what a"]
  expect found(:opening, "What") == [] and found(:opening, "") == []
}

test "a title alone isn't an opening, but the words around it are" {
  expect found(:opening, "Red Kite.") == []
  expect found(:opening, "Red Kite is a gem") == ["… is a"]
  expect found(:opening, "Frost is a gem") == ["… is a"]
  expect found(:opening, "Frost's sky is") == ["… sky is"]
  expect found(:opening, "In Red Kite we see") == ["in … we"]
}

// Each letter stands for a word. "d" is a term.
test "a watched line is a habit just where all of it appears" (
  lines: List<List<Letter>>,
  chosen: List<Letter>,
) {
  comment = chosen.map(letter => letter.name).join(" ")
  var evening = evening_of([comment], 1000)
  evening.terms = ["d"]
  evening.watched_words = lines.map(line => line.map(letter => letter.name).join("-"))

  var expected = Map<Text, List<Span>>()
  for first in 0..chosen.size {
    for end in first + 1..=chosen.size {
      if lines.any(line => line == chosen[first..end]) and not chosen[first..end].has(:d) {
        span = Span { start: 2 * first, end: 2 * end - 1 }
        expected.get_or_insert(comment[span.start..span.end], []).push(span)
      }
    }
  }

  uses = Review(evening).habit_uses[0].value
  adjectives = uses.keys().filter(habit => habit.kind == :adjective)
  expect Map.of(adjectives, habit => (habit.key, uses[habit])) == expected
}

// ## Weighing them

test "neighbors on either side weigh the most, and every use weighs something" {
  expect [9, 11, 8, 13, 6, 69].map(other => weight(10, [other])) == [4, 4, 3, 2, 1, 1]
  expect weight(10, [0, 20, 30]) < heavy_weight <= weight(10, [0, 20, 30, 40])
}

test "an adjective next door outweighs one that's used more often far away" {
  review = Review(evening_of([
    "crisp",
    "crisp",
    "",
    "",
    "",
    "lovely",
    "crisp, lovely, moody",
    "",
    "lovely lovely",
  ]))
  expect habits_of(review, 6).map(tally => (tally.habit.key, tally.entries, tally.weight))
    == [("lovely", [5, 8], 7), ("crisp", [0, 1], 2)]
  expect all_habits(review).map(tally => (tally.habit.key, tally.entries, tally.weight))
    == [("lovely", [5, 6, 8], 7), ("crisp", [0, 1, 6], 5)]
}

test "four uses at the far end of the evening make a habit heavy" {
  var comments = List.filled(70, ""[..])
  for entry in [0, 66, 67, 68, 69] { comments[entry] = "crisp" }
  [tally] = habits_of(Review(evening_of(comments)), 0) else panic("there's one habit")
  expect tally.entries == [66, 67, 68, 69] and tally.weight == 4 and tally.is_heavy()
}

// ## On the screen

test "a habit is highlighted next door to another use, and only listed further off" {
  var desk = Desk(["A1", "B2", "C3", "D4"])
  screen = desk.write(["What a lovely sky.", "Crisp.", "", "What a crisp and lovely tree."])
  expect screen.contains("crisp in 2") and screen.contains("“what a…” in 1")
  expect desk.styled(styles.habit(:adjective)) == [] and desk.styled(styles.habit(:opening)) == []

  // Each shows in the comment, and then in the panel.
  expect desk.press([page_up, "WHAT a lovely day"]).contains("lovely in 4, 1")
  expect desk.styled(styles.habit(:adjective)) == ["lovely", "lovely"]
  expect desk.styled(styles.habit(:opening)) == ["WHAT a", "“what a…”"]
}

test "h lists the habits of the whole evening" {
  var desk = Desk(["A1", "B2", "C3"])
  expect desk.press(["h"]).contains("No adjective or opening")
  _ = desk.press([escape])
  _ = desk.write(["Lovely.", "Crisp.", "Lovely!"])
  expect desk.press([escape, "h"]).contains("lovely                    ×2  in 1, 3")
}

test "a watched word with a hyphen is tracked whole, and its parts aren't" {
  var desk = Desk(["A1", "B2"])
  _ = desk.write(["An eye-catching sky.", "The eye is led to one eye-catching tree."])
  _ = desk.press([escape, "weye-catching", escape])
  expect desk.styled(styles.habit(:adjective)) == ["eye-catching", "eye catching"]
}
