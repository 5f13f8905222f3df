// The phrases that don't count as repetition: the pictures' titles and the technical terms.
import ./words { Keys, Word, are_in_order }

// A title of up to this many words may well be everyday words too, as "Light" is.
const max_short_title = 2

// `by_first_word` has both the titles and the terms.
pub type Exemptions { by_first_word: Map<Text, List<Keys>>, pub readonly terms: List<Keys> }
  claim every first, phrases in @by_first_word {
    every phrase in phrases { phrase.size > 0 and phrase[0] == first }
  }

pub fn Exemptions.new(titles: [Text], terms: [Text]) -> Exemptions {
  // Each of them that has any words is a phrase, and nothing else is.
  claim every keys: Keys {
    result.has(keys)
      == (not keys.is_empty() and any text in titles + terms { words.keys(text) == keys })
  }

  claim result.terms == terms.map(term => words.keys(term))

  // They're sorted so that moving an entry makes no difference here.
  texts = (titles + terms).sorted()
  var by_first_word = Map<Text, List<Keys>>()
  for at, text in texts {
    invariant every keys: Keys {
      is_listed(by_first_word, keys)
        == (not keys.is_empty() and any done in texts[..at] { words.keys(done) == keys })
    }

    keys = words.keys(text)
    if keys.first() is some(first) { by_first_word.get_or_insert(first, []).push_unique(keys) }
  }

  Exemptions { by_first_word, terms: terms.map(term => words.keys(term)) }
}

// Returns the words of the comment on the picture that has this title. Those that spell out a whole
// phrase are marked as exempt, unless they're only another picture's short title in small letters.
pub fn Exemptions.words_of(self, title: Str, comment: Str) -> List<Word> {
  claim @is_marked(result, words.keys(title), words.split(comment))
  claim are_in_order(result)

  own = words.keys(title)
  var found = words.split(comment)
  spec plain = found
  for start in 0..found.size {
    // The words of the phrases that start before this one are marked, and no others.
    invariant every at in 0..plain.size {
      found[at].is_exempt == any first in 0..start { @is_in_phrase(own, plain, first, at) }
    }

    size = @longest_at(own, found, start)
    for at in start..start + size { found[at].is_exempt = true }
  }

  found
}

// Returns how many words are in the longest phrase that's let off at this word, or 0 if none is.
// `own` is the title of the comment's own entry.
fn Exemptions.longest_at(self, own: [Text], found: [Word], start: Size) -> Size {
  require start < found.size

  claim start + result <= found.size
  claim result == 0 or any keys: Keys {
    @has(keys) and @is_let_off(keys, own, found, start) and keys.size == result
  }

  claim every keys: Keys {
    if @has(keys) and @is_let_off(keys, own, found, start) { keys.size <= result }
  }

  as_typed = @longest_with(found[start].key, own, found, start)
  stem = found[start].stem else return as_typed
  max(as_typed, @longest_with(stem, own, found, start))
}

// The same, among the phrases that are listed under `first`.
fn Exemptions.longest_with(self, first: Str, own: [Text], found: [Word], start: Size) -> Size {
  require start < found.size

  claim result == 0 or any keys: Keys {
    @has(keys) and @is_let_off(keys, own, found, start) and keys.size == result
  }

  claim every keys: Keys {
    if @has(keys) and keys[0] == first and @is_let_off(keys, own, found, start) {
      keys.size <= result
    }
  }

  phrases = @by_first_word.get(first) else return 0
  var longest = 0
  for done, phrase in phrases {
    invariant every keys in phrases[..done] {
      if @is_let_off(keys, own, found, start) { keys.size <= longest }
    }

    if starts_with_or_possessive(found[start..], phrase)
        and not @is_ordinary(phrase, own, found[start..]) {
      longest = max(longest, phrase.size)
    }
  }

  longest
}

// The last word may be a possessive, as in "Red Kite's".
fn starts_with_or_possessive(found: [Word], phrase: [Text]) -> Bool {
  phrase.size <= found.size and every at, key in phrase {
    found[at].key == key or (at == phrase.size - 1 and found[at].stem == key)
  }
}

// The phrase that `found` starts with is another picture's short title, and isn't written as one.
fn Exemptions.is_ordinary(self, phrase: Keys, own: [Text], found: [Word]) -> Bool {
  phrase.size <= max_short_title
    and found[..phrase.size].any(word => word.starts_small)
    and phrase != own
    and not @terms.has(phrase)
}

// These words are one of the phrases.
pub spec fn Exemptions.has(self, keys: [Text]) -> Bool { is_listed(@by_first_word, keys) }

spec fn is_listed(by_first_word: Map<Text, List<Keys>>, keys: [Text]) -> Bool {
  keys.size > 0
    and by_first_word.get(keys[0]) is some(listed)
    and any phrase in listed { phrase == keys }
}

// `marked` has the same words as `plain`, and one is exempt just if it's inside a whole phrase
// that's let off there.
pub spec fn Exemptions.is_marked(self, marked: [Word], own: [Text], plain: [Word]) -> Bool {
  marked.size == plain.size and every at, word in plain {
    marked[at] == Word {
      ..word,
      is_exempt: any first in 0..plain.size { @is_in_phrase(own, plain, first, at) },
    }
  }
}

// The word `at` is part of a phrase that starts at the word `first`.
spec fn Exemptions.is_in_phrase(self, own: [Text], found: [Word], first: Int, at: Int) -> Bool {
  any keys: Keys {
    @has(keys) and @is_let_off(keys, own, found, first) and first <= at < first + keys.size
  }
}

// The phrase is there. It's long, a term or the entry's own title, or no word of it starts small.
spec fn Exemptions.is_let_off(self, keys: Keys, own: [Text], found: [Word], first: Int) -> Bool {
  is_at(keys, found, first)
    and (keys.size > 2
      or @terms.has(keys)
      or keys == own
      or every at in first..first + keys.size { not found[at].starts_small })
}

// All of these words are there, starting at the word `first`. The last may have an 's.
spec fn is_at(keys: [Text], found: [Word], first: Int) -> Bool {
  0 <= first and first + keys.size <= found.size and every at in first..first + keys.size {
    found[at].key == keys[at - first]
      or (at == first + keys.size - 1 and found[at].stem == keys[at - first])
  }
}
