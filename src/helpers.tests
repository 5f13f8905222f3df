import ./evening { Evening }
import ./runs { MinWords }

// The entries are called "Picture 0", "Picture 1" and so on.
pub fn evening_of(comments: [Str], min_words: MinWords = 2) -> Evening {
  var evening = Evening.new()
  evening.min_words = min_words
  for index, comment in comments {
    evening.add("Picture {index}")
    evening.set_comment(index, comment)
  }

  evening
}
