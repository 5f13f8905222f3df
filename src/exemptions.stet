// The phrases that don't count as repetition: the pictures' titles and the technical terms.
import ./words { Word, are_in_order }

// The keys of a phrase's words.
pub type Keys = List<Text>

pub type Exemptions { by_first_word: Map<Text, List<Keys>> }
  claim every first, phrases in @by_first_word {
    every phrase in phrases { phrase.size > 0 and phrase[0] == first }
  }

pub fn Exemptions.new(texts: [Text]) -> Exemptions {
  // Each text that has any words is a phrase, and nothing else is.
  claim every keys: Keys {
    result.has(keys) == (not keys.is_empty() and any text in texts { words.keys(text) == keys })
  }

  var by_first_word = Map<Text, List<Keys>>()
  for at, text in texts {
    invariant every keys: Keys {
      is_listed(by_first_word, keys)
        == (not keys.is_empty() and any done in texts[..at] { words.keys(done) == keys })
    }

    keys = words.keys(text)
    if keys.first() is some(first) { by_first_word.get_or_insert(first, []).push_unique(keys) }
  }

  Exemptions { by_first_word }
}

// Returns a comment's words. Those that spell out a whole phrase are marked as exempt.
pub fn Exemptions.words_of(self, comment: Str) -> List<Word> {
  claim @is_marked(result, words.split(comment))
  claim are_in_order(result)

  var found = words.split(comment)
  spec plain = found
  for start in 0..found.size {
    // The words of the phrases that start before this one are marked, and no others.
    invariant every at in 0..plain.size {
      found[at].is_exempt == any first in 0..start { @is_in_phrase(plain, first, at) }
    }

    size = @longest_at(found, start)
    for at in start..start + size { found[at].is_exempt = true }
  }

  found
}

// Returns how many words are in the longest phrase that starts at this word, or 0 if none does.
fn Exemptions.longest_at(self, found: [Word], start: Size) -> Size {
  require start < found.size

  claim start + result <= found.size
  claim result == 0 or any keys: Keys {
    @has(keys) and is_at(keys, found, start) and keys.size == result
  }

  claim every keys: Keys {
    if @has(keys) and is_at(keys, found, start) { keys.size <= result }
  }

  as_typed = @longest_with(found[start].key, found, start)
  stem = found[start].stem else return as_typed
  max(as_typed, @longest_with(stem, found, start))
}

// The same, among the phrases that are listed under `first`.
fn Exemptions.longest_with(self, first: Str, found: [Word], start: Size) -> Size {
  require start < found.size

  claim result == 0 or any keys: Keys {
    @has(keys) and is_at(keys, found, start) and keys.size == result
  }

  claim every keys: Keys {
    if @has(keys) and keys[0] == first and is_at(keys, found, start) { keys.size <= result }
  }

  phrases = @by_first_word.get(first) else return 0
  var longest = 0
  for done, phrase in phrases {
    invariant every keys in phrases[..done] {
      if is_at(keys, found, start) { keys.size <= longest }
    }

    if starts_with(found[start..], phrase) { longest = max(longest, phrase.size) }
  }

  longest
}

// The last word may be a possessive, as in "Red Kite's".
fn starts_with(found: [Word], phrase: [Text]) -> Bool {
  phrase.size <= found.size and every at, key in phrase {
    found[at].key == key or (at == phrase.size - 1 and found[at].stem == key)
  }
}

// These words are one of the phrases.
pub spec fn Exemptions.has(self, keys: [Text]) -> Bool { is_listed(@by_first_word, keys) }

spec fn is_listed(by_first_word: Map<Text, List<Keys>>, keys: [Text]) -> Bool {
  keys.size > 0
    and by_first_word.get(keys[0]) is some(listed)
    and any phrase in listed { phrase == keys }
}

// `marked` has the same words as `plain`, and one is exempt just if it's inside a whole phrase.
pub spec fn Exemptions.is_marked(self, marked: [Word], plain: [Word]) -> Bool {
  marked.size == plain.size and every at, word in plain {
    marked[at]
      == Word { ..word, is_exempt: any first in 0..plain.size { @is_in_phrase(plain, first, at) } }
  }
}

// The word `at` is part of a phrase that starts at the word `first`.
spec fn Exemptions.is_in_phrase(self, found: [Word], first: Int, at: Int) -> Bool {
  any keys: Keys {
    @has(keys) and is_at(keys, found, first) and first <= at < first + keys.size
  }
}

// All of these words are there, starting at the word `first`. The last may have an 's.
spec fn is_at(keys: [Text], found: [Word], first: Int) -> Bool {
  0 <= first and first + keys.size <= found.size and every at in first..first + keys.size {
    found[at].key == keys[at - first]
      or (at == first + keys.size - 1 and found[at].stem == keys[at - first])
  }
}
