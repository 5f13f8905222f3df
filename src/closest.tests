import ./helpers/evenings { evening_of }
import ./overlaps { overlaps_of }
import ./review { Review }

fn closest_entry(comments: [Str], entry: Size) -> Size? {
  closest(overlaps_of(Review(evening_of(comments)), entry), entry)?.entry
}

test "the closest comment is the earlier one that shares the most, or the nearest in a tie" {
  expect closest_entry(["a b c", "a b", "a b c d", "a b c d"], 2) == 0
  expect closest_entry(["a b", "a b", "x y", "a b"], 3) == 1
  expect closest_entry(["a b x c d", "a b c", "a b c d"], 2) == 0
}

test "a word counts once, however often the other comment has it" {
  expect closest_entry(["a b c", "a b x a b x a b", "a b c"], 2) == 0
}

test "a title or a term adds nothing toward the closest comment" {
  expect closest_entry(["a b c", "d e depth of field", "a b c x d e depth of field"], 2) == 0
  expect closest_entry(["a b c", "d e Picture 1", "a b c x d e Picture 1"], 2) == 0
}

test "a word adds nothing toward the closest comment if it's a term in just one of the two" {
  expect closest_entry(["a b c", "d e depth of field", "a b c x d e depth of tone"], 2) == 0
  expect closest_entry(["a b c", "d e depth of tone", "a b c x d e depth of field"], 2) == 0
}

test "a later comment is the closest only if no earlier one shares a run" {
  expect closest_entry(["x y", "a b c", "a b", "a b c"], 1) == 3
  expect closest_entry(["x y", "a b c"], 1) is none
}

test "a comment isn't compared with itself" { expect closest_entry(["a b c a b c"], 0) is none }
