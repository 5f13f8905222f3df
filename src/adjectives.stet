// Recognizes English adjectives by a list of those that critics use, and by their endings.

// This leaves out colors, and words such as "light" that are mostly nouns in a critique.
const word_list: Str = embed "adjectives.txt"
const listed: Set<Text> = Set.of(word_list.words().map(word => "{word}"))

const endings: List<Text> = ["able", "esque", "ful", "ible", "less", "ous"]

// These have such an ending, but aren't adjectives.
const lookalikes: List<Text> = [
  "armful", "constable", "crucible", "disable", "handful", "mandible", "mouthful", "nevertheless",
  "nonetheless", "parable", "regardless", "rendezvous", "spoonful", "syllable", "timetable",
  "turntable", "vegetable",
]

// A shorter stem is usually an accident, as in "table" and "unless". The list has the exceptions.
const min_stem_size = 3

pub fn is_adjective(key: Str) -> Bool {
  has_ending =
    endings.any(ending => key.strip_suffix(ending) is some(stem) and stem.size >= min_stem_size)
  listed.has(key) or (has_ending and not lookalikes.any(word => word == key))
}

expect "lovely crisp wonderful gorgeous timeless enjoyable".words().all(word => is_adjective(word))
expect not "the light table unless handful really".words().any(word => is_adjective(word))

test "a short word with an adjective's ending is tracked just if it is one" {
  expect is_adjective(
    each("awful", "doable", "edible", "liable", "pious", "stable", "unable", "usable", "viable")
  )
  expect not is_adjective(
    each("bible", "bless", "cable", "enable", "fable", "gable", "less", "sable")
  )
}
