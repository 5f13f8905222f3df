// A slow, plain version of what the screen should show, written from SPEC.md, README.md and
// NOTES.md. It calls none of the program's code, so that a slip there can't change both.
import unicode

// A word's key, how it was typed, and what was typed after it.
pub data Token { key: Text, typed: Text, gap: Text }

// No two pictures ever have the same `id`.
pub data Picture { id: Int, title: Text, tokens: List<Token> }

pub fn Picture.comment(self) -> Text { @tokens.map(token => token.typed + token.gap).join("") }

// `terms` has those that any comment uses, in lower case.
pub data PlainEvening {
  pictures: List<Picture>,
  terms: List<Text>,
  adjectives: List<Text>,
  min_words: Int,
  // Each kept phrase, in lower case, with the ids of the pictures that it's kept for.
  keeps: Map<Text, List<Int>> = Map(),
}

// A row of the evening's list. `first` is its first run, which is in the first of the entries.
pub data PlainRow { phrase: Text, first: Text, size: Int, entries: List<Size>, is_kept: Bool }

pub fn PlainEvening.press_k(edit self, row: PlainRow) {
  @keeps[row.phrase] = if row.is_kept { [] } else { row.entries.map(entry => @pictures[entry].id) }
}

// A run that one comment shares with `other`. `counted` has the places of its words that count.
data Match { other: Size, here: Int, there: Int, size: Int, counted: List<Int>, is_kept: Bool }

// `places` are the words that it covers.
data PlainHabit { name: Text, tag: Text, places: List<Int> }

data SharedHabit { habit: PlainHabit, others: List<Size>, weight: Int }

fn SharedHabit.name(self) -> Text {
  tagged([(@habit.name, if @weight >= 4 { @habit.tag } else { "" })])
}

// This works out every comment's runs and habits just once.
pub type PlainScreen {
  evening: PlainEvening,
  is_exempt: List<List<Bool>>,
  matches: List<List<Match>> = [],
  habits: List<List<PlainHabit>> = [],
}

pub fn PlainScreen.new(evening: PlainEvening) -> PlainScreen {
  is_exempt = evening.pictures.map(picture => exempt_words(picture, evening))
  var screen = PlainScreen { evening, is_exempt }
  for entry in 0..evening.pictures.size {
    screen.matches.push(screen.find_matches(entry))
    screen.habits.push(screen.find_habits(entry))
  }

  screen
}

fn exempt_words(picture: Picture, evening: PlainEvening) -> List<Bool> {
  tokens = picture.tokens
  titles = Set.of(evening.pictures.map(other => unicode.lower(other.title)))
  var is_exempt = List.filled(tokens.size, false)
  for first in 0..tokens.size {
    for end in first + 1..=tokens.size {
      phrase = tokens[first..end].map(token => token.key).join(" ")
      is_ordinary = phrase != unicode.lower(picture.title)
        and end - first <= 2
        and tokens[first..end].any(token => token.typed.char_list()[0] is 'a'..='z' | 'é')
      if evening.terms.has(phrase) or (titles.has(phrase) and not is_ordinary) {
        for at in first..end { is_exempt[at] = true }
      }
    }
  }

  is_exempt
}

fn PlainScreen.find_matches(self, entry: Size) -> List<Match> {
  var matches = List<Match>()
  ours = @evening.pictures[entry].tokens
  for other, picture in @evening.pictures {
    if other == entry { continue }
    for here in 0..ours.size {
      for there in 0..picture.tokens.size {
        if is_same(ours, here - 1, picture.tokens, there - 1) { continue }
        var size = 0, counted = List<Int>()
        while is_same(ours, here + size, picture.tokens, there + size) {
          if not @is_exempt[entry][here + size] and not @is_exempt[other][there + size] {
            counted.push(here + size)
          }

          size += 1
        }

        if counted.size >= @evening.min_words {
          is_kept = @evening.keeps.get(phrase_at(ours, here, size)) is some(ids)
            and ids.has(@evening.pictures[entry].id)
            and ids.has(picture.id)
          matches.push(Match { other, here, there, size, counted, is_kept })
        }
      }
    }
  }

  matches
}

fn phrase_at(tokens: [Token], first: Int, size: Int) -> Text {
  tokens[first..first + size].map(token => token.key).join(" ")
}

fn typed_at(tokens: [Token], first: Int, size: Int) -> Text {
  last = first + size - 1
  tokens[first..last].map(token => token.typed + token.gap).join("") + tokens[last].typed
}

fn unkept(matches: [Match]) -> List<Match> { matches.filter(found => not found.is_kept) }

fn is_same(ours: [Token], here: Int, theirs: [Token], there: Int) -> Bool {
  0 <= here < ours.size and 0 <= there < theirs.size and ours[here].key == theirs[there].key
}

fn PlainScreen.find_habits(self, entry: Size) -> List<PlainHabit> {
  tokens = @evening.pictures[entry].tokens
  counted = places(0, tokens.size).filter(at => not @is_exempt[entry][at])
  var habits = List<PlainHabit>()
  if counted is [first, second, ..] {
    lead = if first > 0 { "… " } else { "" }
    middle = if second > first + 1 { " … " } else { " " }
    name = "“{lead}{tokens[first].key}{middle}{tokens[second].key}…”"
    habits.push(PlainHabit { name, tag: "opening", places: places(0, second + 1) })
  }

  for at in counted {
    name = tokens[at].key
    if @evening.adjectives.has(name) {
      habits.push_unique(PlainHabit {
        name,
        tag: "adjective",
        places: counted.filter(place => tokens[place].key == name),
      })
    }
  }

  habits
}

fn places(first: Int, count: Int) -> List<Int> { List.filled_by(count, at => first + at) }

fn PlainScreen.shared_habits(self, entry: Size) -> List<SharedHabit> {
  var shared = List<SharedHabit>()
  for habit in @habits[entry] {
    var others = List<Size>(), weight = 0
    for other, theirs in @habits {
      if other != entry and theirs.any(their => their.name == habit.name) {
        others.push(other)
        weight += match (other - entry).abs() {
          1 => 4
          2 => 3
          3 => 2
          else => 1
        }
      }
    }

    if weight > 0 { shared.push(SharedHabit { habit, others, weight }) }
  }

  shared.sorted_by(found => -found.weight)
}

pub fn PlainScreen.summary(self) -> Text {
  written = @evening.pictures.count(picture => not picture.tokens.is_empty())
  repeated = @matches.count(matches => not unkept(matches).is_empty())
  "{written} of {@matches.size} written · {repeated} with shared phrases"
    + " · runs of {@evening.min_words} or more words"
}

// The lines of the reading order and of the habits, while this entry is selected.
pub fn PlainScreen.left(self, entry: Size) -> List<Text> {
  var lines: List<Text> = ["Reading order"]
  for index, picture in @evening.pictures {
    mark = if picture.tokens.is_empty() {
      "·"
    } else if unkept(@matches[index]).is_empty() {
      "✓"
    } else {
      "!"
    }

    lines.push("{index + 1} {mark} {picture.title}")
  }

  lines.push("Habits here")
  for shared in @shared_habits(entry) {
    nearest_first = shared.others.sorted_by(other => (other - entry).abs())
    lines.push("{shared.name()} in {numbers(nearest_first)}")
  }

  lines
}

// The lines of the entry's comment, its phrases and the closest comment.
pub fn PlainScreen.right(self, entry: Size) -> List<Text> {
  picture = @evening.pictures[entry]
  matches = unkept(@matches[entry])
  var marks = List<(Text, List<Int>)>()
  for at, is_exempt in @is_exempt[entry] {
    if is_exempt { marks.push(("exempt", [at])) }
  }

  for shared in @shared_habits(entry).filter(habit => habit.weight >= 4) {
    if shared.habit.tag == "opening" {
      marks.push(("opening", shared.habit.places))
    } else {
      for at in shared.habit.places { marks.push(("adjective", [at])) }
    }
  }

  for found in matches { marks.push(("shared", places(found.here, found.size))) }

  var lines: List<Text> = ["{entry + 1}. {picture.title}"]
  if not picture.tokens.is_empty() { lines.push(marked(picture.tokens, marks)) }
  lines + @phrase_list(entry) + @closest(entry)
}

// Each group of matches covers the same words of this entry's comment. The longest comes first.
fn PlainScreen.phrases(self, entry: Size) -> List<List<Match>> {
  count = @evening.pictures[entry].tokens.size
  var groups = List<List<Match>>()
  for size in reverse 1..=count {
    for here in 0..count {
      group = @matches[entry].filter(found => found.here == here and found.size == size)
      if not group.is_empty() { groups.push(group) }
    }
  }

  groups
}

fn PlainScreen.phrase_list(self, entry: Size) -> List<Text> {
  tokens = @evening.pictures[entry].tokens
  var lines = List<Text>()
  for group in @phrases(entry) {
    var others = group.map(found => found.other)
    others.dedup()
    (here, size) = (group[0].here, group[0].size)
    mark = if unkept(group).is_empty() { "kept · " } else { "" }
    lines.push("{mark}{size} words: “{typed_at(tokens, here, size)}” also in {numbers(others)}")
  }

  ["Shared phrases: {lines.size}"] + lines
}

// For each of the entry's phrases, the lines that show the nearest comment that has it.
pub fn PlainScreen.also_in(self, entry: Size) -> List<List<Text>> {
  @phrases(entry).map(group => {
    nearest = group.sorted_by(found => (found.other - entry).abs())[0].other
    @other_comment("Also in", nearest, unkept(group).filter(found => found.other == nearest))
  })
}

fn PlainScreen.other_comment(self, heading: Str, other: Size, matches: [Match]) -> List<Text> {
  picture = @evening.pictures[other]
  marks: List<(Text, List<Int>)> = matches.map(found => ("shared", places(found.there, found.size)))
  ["{heading}: {other + 1}. {picture.title}", marked(picture.tokens, marks)]
}

pub fn PlainScreen.rows(self) -> List<PlainRow> {
  // These are found in the order that they're read out, which the sort keeps in a tie.
  var rows = Map<Text, PlainRow>()
  for entry, picture in @evening.pictures {
    for found in @matches[entry].sorted_by(found => found.here) {
      phrase = phrase_at(picture.tokens, found.here, found.size)
      first = typed_at(picture.tokens, found.here, found.size)
      edit row = rows.get_or_insert(phrase, PlainRow {
        phrase,
        first,
        size: found.size,
        entries: [],
        is_kept: true,
      })

      row.entries.push_unique(entry)
      if not found.is_kept { row.is_kept = false }
    }
  }

  rows.values().sorted_by(row => (-row.entries.size, -row.size))
}

// What's before the cursor once Enter has opened this entry from the row.
pub fn PlainScreen.before_run(self, row: PlainRow, entry: Size) -> Text {
  tokens = @evening.pictures[entry].tokens
  starts = @matches[entry]
    .filter(found => phrase_at(tokens, found.here, found.size) == row.phrase)
    .map(found => found.here)
  tokens[..starts.sorted()[0]].map(token => token.typed + token.gap).join("")
}

// The habits of the whole evening, each weighed in the entry where it weighs most.
pub fn PlainScreen.habit_list(self) -> List<Text> {
  var heaviest = Map<Text, (SharedHabit, List<Size>)>()
  for entry, own in @habits {
    for habit in own {
      shared = @shared_habits(entry).first_where(found => found.habit == habit) else continue
      if shared.weight > (heaviest.get(habit.name)?.0.weight else 0) {
        heaviest[habit.name] = (shared, (shared.others + [entry]).sorted())
      }
    }
  }

  heaviest.values()
    .sorted_by(((shared, _)) => -shared.weight)
    .map(((shared, entries)) => { "{shared.name()} ×{entries.size} in {numbers(entries)}" })
}

fn PlainScreen.closest(self, entry: Size) -> List<Text> {
  // The nearest comes first, so it wins a tie.
  for side in [places(0, entry).reversed(), places(entry + 1, @matches.size - entry - 1)] {
    var most = 0, lines = List<Text>()
    for other in side {
      matches = unkept(@matches[entry]).filter(found => found.other == other)
      count = Set.of(matches.flat_map(found => found.counted)).size
      if count > most {
        most = count
        heading = if other < entry { "Closest earlier" } else { "Closest later" }
        lines = @other_comment(heading, other, matches)
      }
    }

    if most > 0 { return lines }
  }

  if not @matches[entry].is_empty() {
    return ["Closest earlier", "You've chosen to keep all that this one shares."]
  }

  ["Closest earlier", "No other comment shares a phrase with this one."]
}

pub fn numbers(entries: [Size]) -> Text { entries.map(entry => "{entry + 1}").join(", ") }

// Each mark covers some words and the gaps between them, and hides the marks before it.
fn marked(tokens: [Token], marks: [(Text, List<Int>)]) -> Text {
  var pieces = List<(Text, Text)>()
  for at, token in tokens {
    word_mark = marks.last_where(mark => mark.1.has(at))
    gap_mark = marks.last_where(mark => mark.1.has(at) and mark.1.has(at + 1))
    pieces.push((token.typed, word_mark?.0 else ""))
    pieces.push((token.gap, gap_mark?.0 else ""))
  }

  tagged(pieces)
}

// Joins pieces of text, and writes those that have a tag as in "<shared:the eye is led>".
pub fn tagged(pieces: [(Text, Text)]) -> Text {
  var text = "", open = ""
  for (piece, tag) in pieces {
    if tag != open and open != "" { text.add(">") }
    if tag != open and tag != "" { text.add("<{tag}:") }
    open = tag
    text.add(piece)
  }

  if open != "" { text.add(">") }
  text.trim()
}
