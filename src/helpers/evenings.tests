// The evenings that tests start from.
import json
import ../evening { Evening }
import ../runs { MinWords }

// A new evening, with the usual terms, that has these titles and comments.
pub fn evening_with(entries: [(Str, Str)]) -> Evening {
  var evening = Evening.new()
  for index, (title, comment) in entries {
    evening.add(title)
    evening.set_comment(index, comment)
  }

  evening
}

// The entries are called "Picture 0", "Picture 1" and so on.
pub fn evening_of(comments: [Str], min_words: MinWords = 2) -> Evening {
  titles = List.filled_by(comments.size, index => "Picture {index}")
  var evening = evening_with(List.filled_by(comments.size, at => (titles[at][..], comments[at])))
  evening.min_words = min_words
  evening
}

pub fn evening_from_json(saved: Str) -> Evening { json.decode_saved<Evening>(saved) }

// An evening.json that has never been exported. Its first comment shares one phrase with Red Kite,
// and another with Dawn.
pub const spring = """
  \{"entries": [
    \{"title": "Old Pier", "comment": "A bright patch in the top left corner. The eye is led."},
    \{"title": "Red Kite", "comment": "Crop in the top left corner, please."},
    \{"title": "Dawn", "comment": "Here the eye is led away."},
    \{"title": "Frost", "comment": "Nicely seen."}
  ]}
  """

// An evening.json with three shared phrases, one of which is inside another.
pub const club_night = """
  \{"entries": [
    \{"title": "Old Pier", "comment": "A bright patch in the top left corner."},
    \{"title": "Red Kite", "comment": "Crop in the top left corner. The eye is led away."},
    \{"title": "Dawn", "comment": "Look in the top left, where the eye is led."},
    \{"title": "Frost", "comment": "Nicely seen."}
  ]}
  """

// The rows of its list of phrases, in order.
pub const top_left = "4 words: “in the top left” in 1, 2, 3"
pub const corner = "5 words: “in the top left corner” in 1, 2"
pub const eye_is_led = "4 words: “The eye is led” in 2, 3"
