// All that the judge has entered for one evening.
import json { Json }
import unicode
import ./runs { MinWords }
import ./words { Keys }

pub type Title = Text where not it.is_empty(), "can't be blank"

pub data Entry {
  title: Title,
  comment: Text = "",
  // The phrases that are kept for this entry, whether or not it still has them. They're frozen
  // because the state is copied for each key.
  kept: Frozen<List<Keys>> = Frozen.of([]),
}

pub fn Entry.is_written(self) -> Bool { not unicode.trim(@comment).is_empty() }

// The two are alike, except perhaps in whether this phrase is kept for them.
pub spec fn Entry.differs_only_in(self, phrase: Keys, other: Entry) -> Bool {
  @title == other.title
    and @comment == other.comment
    and every keys: Keys { keys == phrase or @kept.has(keys) == other.kept.has(keys) }
}

pub fn Entry.withdraw_keep(edit self, phrase: Keys) {
  if @kept.has(phrase) {
    @kept.edit_value(kept => kept.retain(keys => keys != phrase))
  }
}

pub type Evening {
  // These are in reading order.
  pub readonly entries: List<Entry> = [],
  pub min_words: MinWords = 4,
  // Technical terms, which don't count as repetition.
  pub terms: List<Text> = [],
  // Words to track as pet adjectives, besides those that the program knows.
  pub watched_words: List<Text> = [],
  // Whether an export of this evening has ever finished. It's none only in a file from an earlier
  // version, until `export_permission.upgrade` has settled it.
  pub was_exported: Bool? = none,
}

pub Evening is Json { is_saved = true }

const starting_terms: List<Text> = [
  "black and white", "depth of field", "focal length", "focal point", "leading line",
  "leading lines", "long exposure", "negative space", "point of view", "rule of thirds",
  "shutter speed", "white balance",
]

pub fn Evening.new() -> Evening { Evening { terms: starting_terms, was_exported: false } }

pub fn Evening.to_json(self) -> Text { json.pretty(json.encode(self)) }

pub spec fn Evening.has_settings_of(self, other: Evening) -> Bool {
  @min_words == other.min_words and @terms == other.terms and @watched_words == other.watched_words
}

pub fn Evening.add(edit self, take title: Title) {
  claim @entries == old @entries + [Entry { title: old title }]

  @entries.push(Entry { title })
}

pub fn Evening.set_comment(edit self, index: Size, comment: Str) {
  require index < @entries.size

  claim @entries.size == old @entries.size
  claim @entries[index].comment == comment and @entries[index].title == (old @entries)[index].title
  claim @entries[index].kept == (old @entries)[index].kept
  claim every other in 0..@entries.size {
    other == index or @entries[other] == (old @entries)[other]
  }

  @entries[index].comment = comment
}

pub fn Evening.rename(edit self, index: Size, take title: Title) {
  require index < @entries.size

  claim @entries
    == (old @entries).with_item_at(index, Entry { ..(old @entries)[index], title: old title })

  @entries[index].title = title
}

// Keeps the phrase for just these entries. With none, that withdraws it.
pub fn Evening.keep(edit self, phrase: Keys, entries: [Size]) {
  claim @entries.size == old @entries.size and @has_settings_of(old self)
  claim every index, entry in @entries { entry.kept.has(phrase) == entries.has(index) }
  claim every index, entry in @entries { entry.differs_only_in(phrase, (old @entries)[index]) }

  for index, edit entry in @entries {
    if entries.has(index) {
      _ = entry.kept.edit_value(kept => kept.push_unique(phrase))
    } else {
      entry.withdraw_keep(phrase)
    }
  }
}

// Each title takes its comment and its keeps with it.
pub fn Evening.swap(edit self, first: Size, second: Size) {
  require first < @entries.size and second < @entries.size

  claim @entries == (old @entries)
    .with_item_at(first, (old @entries)[second])
    .with_item_at(second, (old @entries)[first])

  @entries.swap(first, second)
}

pub fn Evening.remove(edit self, index: Size) {
  require index < @entries.size

  claim @entries == (old @entries).without(index)

  @entries.remove(index)
}

pub fn Evening.insert(edit self, index: Size, take entry: Entry) {
  proved require index <= @entries.size

  claim @entries[index] == old entry and @entries.without(index) == old @entries

  @entries.insert(index, entry)
}

// Returns the lines that aren't blank, each with single spaces between its words.
pub fn tidy_lines(text: Str) -> List<Title> {
  text.lines().filter_map(line => Title.of(unicode.words(line).join(" ")))
}

expect tidy_lines(" Red \t Kite\r\n\n \nDawn") == ["Red Kite", "Dawn"]
