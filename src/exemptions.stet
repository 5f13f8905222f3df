// The phrases that don't count as repetition: the pictures' titles and the technical terms.
import ./words { Word }

// Each phrase is the keys of its words.
pub type Exemptions { by_first_word: Map<Text, List<List<Text>>> }

pub fn Exemptions.new(phrases: [Text]) -> Exemptions {
  var by_first_word = Map<Text, List<List<Text>>>()
  for phrase in phrases {
    keys = words.keys(phrase)
    if keys.first() is some(first) { by_first_word.get_or_insert(first, []).push_unique(keys) }
  }

  Exemptions { by_first_word }
}

// Returns a comment's words. Those that spell out a whole phrase are marked as exempt.
pub fn Exemptions.words_of(self, comment: Str) -> List<Word> {
  var found = words.split(comment)
  for start in 0..found.size {
    phrases = @by_first_word.get(found[start].key) else continue
    for phrase in phrases {
      if starts_with(found[start..], phrase) {
        for at in start..start + phrase.size { found[at].is_exempt = true }
      }
    }
  }

  found
}

fn starts_with(found: [Word], phrase: [Text]) -> Bool {
  phrase.size <= found.size and every at in 0..phrase.size { found[at].key == phrase[at] }
}
