import ./helpers/desk { Desk }
import ./helpers/evenings { club_night, evening_of }
import ./helpers/keyboard { down, escape }
import ./overlaps { overlaps_of }
import ./runs { SharedRun }

type Letter = a | b | c | d
type Slot = Size where it < 4
type FewWords = Int where 1 <= it <= 3

// A plain version, which works on letters. Each stands for a word. "AB" is a title and "C" a term.
fn is_exempt_letter(letters: Str, at: Int) -> Bool {
  letters[at] is 'c' | 'C'
    or letters[at..].starts_with("AB")
    or (at > 0 and letters[at - 1..].starts_with("AB"))
}

fn plain_runs(ours: Str, theirs: Str, min_words: Int) -> List<SharedRun> {
  (our_keys, their_keys) = (ours.lower_ascii(), theirs.lower_ascii())
  var found = List<SharedRun>()
  for there in 0..theirs.size {
    for here in 0..ours.size {
      if here > 0 and there > 0 and our_keys[here - 1] == their_keys[there - 1] { continue }
      var counted = 0, size = ours.size - here
      while not their_keys[there..].starts_with(our_keys[here..here + size]) { size -= 1 }
      for at in 0..size {
        if not is_exempt_letter(ours, here + at) and not is_exempt_letter(theirs, there + at) {
          counted += 1
        }
      }

      if counted >= min_words { found.push(SharedRun { here, there, size }) }
    }
  }

  found
}

test "any entry's title is exempt in every comment that writes it as a title" {
  review = Review(evening_of(["like Picture 2", "like Picture 2", ""]))
  expect not review.has_repeats(0) and not review.has_repeats(1)
}

test "after any edits, the runs and the marks match a plain version" (
  edits: List<(Slot, List<Letter>)>,
  min_words: FewWords,
) {
  var evening = evening_of(["", "", "", ""], min_words)
  evening.add("A, B")
  evening.terms = ["C"]
  var review = Review(evening), letters = List.filled(5, Text())
  for (entry, chosen) in edits {
    typed: List<Text> =
      chosen.map(letter => if entry % 2 == 1 { letter.name.upper_ascii() } else { letter.name })
    letters[entry] = typed.join("")
    evening.set_comment(entry, typed.join(if entry == 0 { "! " } else { " " }))
    review.set_comment(entry, evening.entries[entry])
  }

  expect review == Review(evening)
  for entry, ours in letters {
    var expected = List<(Size, List<SharedRun>)>()
    for other, theirs in letters {
      found = plain_runs(ours, theirs, min_words)
      if other != entry and not found.is_empty() { expected.push((other, found)) }
    }

    expect overlaps_of(review, entry).map(overlap => (overlap.entry, overlap.runs)) == expected
    expect review.has_repeats(entry) == not expected.is_empty()
  }
}

test "the first and last of seventy comments are marked, when opened and when edited" {
  var evening = evening_of(List.filled(70, ""[..]))
  evening.set_comment(0, "a b")
  evening.set_comment(69, "a b")
  var review = Review(evening)
  expect review.has_repeats(0) and review.has_repeats(69) and review.count_with_repeats() == 2
  expect overlaps_of(review, 69).map(overlap => overlap.entry) == [0]

  review.set_comment(69, Entry { title: "Picture 69", comment: "a c" })
  expect review.count_with_repeats() == 0
  review.set_comment(0, Entry { title: "Picture 0", comment: "a c" })
  expect review.has_repeats(0) and review.has_repeats(69)
}

test "n goes round the entries that have a mark, and stays put if there are none" {
  var desk = Desk.from_json(club_night)
  _ = desk.press([down.repeat(3)])
  for expected in [0, 1, 2, 0] {
    _ = desk.press(["n"])
    expect desk.app.selected == expected
  }

  _ = desk.press(["pk", down, "k", escape, "nnn"])
  expect desk.app.selected == 1
  _ = desk.press(["p", down, "k", escape, "n"])
  expect desk.app.selected == 1 and desk.marked() == []
}
