// Splits a comment into words, so that they can be compared without their case or punctuation.
import unicode

// A range of bytes in a comment.
pub data Span { start: Size, end: Size }

pub spec fn Span.has(self, at: Int) -> Bool { @start <= at < @end }

pub data Word {
  // The word as it's compared.
  key: Text,
  // If it ends in 's, this is its key without that.
  stem: Text? = none,
  // As it's typed, it begins with a small letter.
  starts_small: Bool,
  // Its bytes in the comment.
  start: Size,
  end: Size,
  // It's part of a picture's title or a technical term.
  is_exempt: Bool = false,
}

pub fn Word.span(self) -> Span { Span { start: @start, end: @end } }

pub fn span_of(words: [Word], first: Size, count: Size) -> Span {
  Span { start: words[first].start, end: words[first + count - 1].end }
}

// `joiner` neither ends a word nor changes its key, so that "it's" is the same word as "its".
type CharRole = letter | joiner | separator

// This includes the accents and primes that people type for one.
fn is_apostrophe(char: Char) -> Bool {
  char is '\'' | '’' | '‘' | '‛' | 'ʼ' | '´' | '`' | '′' | '＇'
}

fn role(char: Char) -> CharRole {
  if is_apostrophe(char) or unicode.is_default_ignorable(char) { return :joiner }
  match unicode.category(char) {
    :nonspacing_mark | :spacing_mark | :decimal_number | :letter_number | :other_number => :letter
    else => if unicode.is_letter(char) { :letter } else { :separator }
  }
}

pub fn split(text: Str) -> List<Word> {
  claim every word in result { not word.is_exempt }
  claim are_in_order(result)

  var words = List<Word>(), is_in_word = false, at = 0
  for char in text.chars {
    invariant are_in_order(words) and words.all(word => word.end <= at)

    match role(char) {
      :letter => {
        if not is_in_word {
          words.push(Word { key: "", starts_small: unicode.is_lower(char), start: at, end: at })
        }

        is_in_word = true
        edit word = words[words.size - 1]
        word.key.push_char(char)
        word.end = at + char.utf8_size()
      }
      :joiner => {}
      :separator => is_in_word = false
    }

    at += char.utf8_size()
  }

  for edit word in words {
    word.key = unicode.name_key(word.key)
    if is_possessive(text[word.start..word.end]) { word.stem = word.key.trim_suffix("s") }
  }

  words
}

fn is_possessive(typed: Str) -> Bool {
  typed.char_list() is [.., mark, 's' | 'S'] and is_apostrophe(mark)
}

// The keys of a phrase's words.
pub type Keys = List<Text>

pub fn keys(text: Str) -> Keys { split(text).map(word => word.key) }

// No word is empty, and each ends before the next begins.
pub spec fn are_in_order(words: [Word]) -> Bool {
  every at, word in words {
    word.start < word.end and every earlier in words[..at] { earlier.end <= word.start }
  }
}
