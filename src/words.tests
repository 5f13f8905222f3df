test "case and punctuation are ignored" {
  expect keys("“Well-seen,” I said… WELL seen!") == ["well", "seen", "i", "said", "well", "seen"]
  expect keys("sharp—very\nsharp/soft") == ["sharp", "very", "sharp", "soft"]
  expect keys(" ... ' ❤\u{fe0f} ") == []
}

test "an apostrophe or an invisible character doesn't split a word" {
  expect keys("It's it’s 'its' i\u{ad}ts") == ["its", "its", "its", "its"]
}

test "every mark that stands for an apostrophe gives the same words" {
  text = "'It's Dawn's, o'er the kites' nest'"
  mark = each("’", "‘", "‛", "ʼ", "´", "`", "′", "＇")
  expect split(text.replace("'", mark)).map(word => (word.key, word.stem))
    == split(text).map(word => (word.key, word.stem))
}

test "letters beyond ASCII are folded, however their accents were typed" {
  expect keys("CAFÉ cafe\u{301} Straße STRASSE") == ["café", "café", "strasse", "strasse"]
}

test "a word's place leaves out the punctuation around it" {
  expect split("‘Né’, it's 50mm.").map(word => (word.start, word.end))
    == [(3, 6), (11, 15), (16, 20)]
}

test "the words are in order, and each is found at its place" (text: Text) {
  var previous_end = 0
  for word in split(text) {
    expect previous_end <= word.start < word.end
    expect keys(text[word.start..word.end]) == [word.key]
    previous_end = word.end
  }
}

test "no case or punctuation between words changes them" (steps: List<(u8, u8, Bool)>) {
  vocabulary: List<Text> = ["the", "sky", "été", "50mm"]
  gaps: List<Text> = [" ", ", ", "-", "…", ".\n\n", " (", "” ", "\u{a0}", "' "]
  var text = "", expected = List<Text>()
  for (choice, gap, is_upper) in steps {
    word = vocabulary[choice % vocabulary.size]
    expected.push(word)
    text += (if is_upper { unicode.upper(word) } else { word }) + gaps[gap % gaps.size]
  }

  expect keys(text) == expected
}

test "no word is left out of a long comment, or cut short" {
  expected = List.filled_by(3000, index => "{"x".repeat(index % 60)}{index}")
  expect keys(expected.join(", ")) == expected
}
