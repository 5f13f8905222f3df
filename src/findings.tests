import ./helpers/evenings { evening_of }

// Returns each phrase's text, with the entry and the text of each of its echoes.
fn phrases(comments: [Str], entry: Size) -> List<Text> {
  Findings(Review(evening_of(comments)), entry).phrases.map(phrase => {
    echoes = phrase.echoes.map(echo => {
      "{echo.entry}: {comments[echo.entry][echo.span.start..echo.span.end]}"
    })

    "{comments[entry][phrase.span.start..phrase.span.end]} = {echoes.join(" = ")}"
  })
}

test "every run with one other comment is a phrase, and the longest comes first" {
  expect phrases(["a b, c d, e f g, h i", "H I. E F G. C D. A B."], 0)
    == ["e f g = 1: E F G", "a b = 1: A B", "c d = 1: C D", "h i = 1: H I"]
}

test "a phrase names every place that has it, and a part of it is another phrase" {
  expect phrases(["A B C x A-B-C", "a b c", "b, c", "a b c!"], 1)
    == ["a b c = 0: A B C = 0: A-B-C = 3: a b c", "b c = 2: b, c"]
}

type Everyday = the | light | moody | eye
type ShortTitle = List<Everyday> where 1 <= it.size <= 2

fn in_small_letters(words: [Everyday]) -> Text { words.map(word => word.name).join(" ") }

test "a short title in small letters changes nothing that's found between two other pictures" (
  title: ShortTitle,
  first: List<Everyday>,
  second: List<Everyday>,
) {
  plain = evening_of([in_small_letters(first), in_small_letters(second), ""])
  var titled = copy plain
  titled.rename(2, each(in_small_letters(title), in_small_letters(title).upper_ascii()))
  for entry in 0..2 {
    expect Findings(Review(titled), entry) == Findings(Review(plain), entry)
  }
}
