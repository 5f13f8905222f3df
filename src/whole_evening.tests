// Follows an evening of seventy comments from the keys to the screen, and compares every entry's
// whole screen with a plain version's.
import random
import unicode
import extra/tui { Run }
import ./evening { Evening }
import ./helpers/desk { Desk }
import ./helpers/keyboard { ctrl_u, delete, down, escape, home, left, second_button }
import ./plain_screen { Picture, PlainEvening, PlainScreen, Token, numbers, tagged }
import ./styles

// Nothing wraps or scrolls on a screen of this size.
const columns = 400
const rows = 120
const left_columns = 120

// With few words, comments share runs by chance, and have parts of the titles and the term.
const common: List<Text> = [
  "the", "sky", "is", "été", "red", "kite", "red kite", "high", "high key", "bokeh",
]

const adjectives: List<Text> = ["crisp", "lovely", "peaceful", "wow"]
const gaps: List<Text> = [" ", " ", ", ", ". ", "—"]

// Some pictures have titles that the comments use, and several have the same one.
fn title_of(index: Size) -> Text {
  match index % 10 {
    0 => "Red Kite"
    3 => "Été"
    5 => "Crisp"
    8 => "The Red Kite"
    else => "Picture {index}"
  }
}

// Some comments are empty, and some borrow a stretch of another.
fn draw_comment(edit rng: random.Rng, pictures: [Picture]) -> List<Token> {
  var keys = List<Text>()
  for _ in 0..rng.below(14) {
    if rng.chance(0.05) and rng.choice(pictures) is some(other) {
      borrowed = other.tokens[rng.below(other.tokens.size + 1)..].first_items(7)
      keys.append(borrowed.map(token => token.key))
    } else {
      choices = if rng.chance(0.08) { adjectives } else { common }
      for key in choices[rng.below(choices.size)].words() { keys.push(key) }
    }
  }

  keys.map(key => Token {
    key,
    typed: if rng.chance(0.3) { unicode.upper(key) } else { key },
    gap: gaps[rng.below(gaps.size)],
  })
}

// The program, and beside it what the plain version takes the evening to be.
type Trial { desk: Desk, plain: PlainEvening }

fn Trial.open(edit rng: random.Rng, min_words: Int, entry_count: Size = 70) -> Trial {
  var pictures = List<Picture>(), evening = Evening.new()
  for index in 0..entry_count {
    title = title_of(index)
    pictures.push(Picture { id: index, title, tokens: draw_comment(edit rng, pictures) })
    evening.add(title)
    evening.set_comment(index, pictures[index].comment())
  }

  evening.min_words = min_words
  evening.terms.push("High-key")
  evening.watched_words.push("WOW")
  plain = PlainEvening { pictures, terms: ["high key"], adjectives, min_words }
  Trial { desk: Desk.with_evening(evening, (columns, rows)), plain }
}

fn Trial.screen_after(edit self, keys: Str) -> List<List<Run>> { @desk.frame_after(keys).runs() }

fn Trial.go_to(edit self, entry: Size) { _ = @desk.frame_after(home + down.repeat(entry)) }

fn Trial.check_every_screen(edit self) {
  expect @desk.app.evening.entries.map(entry => ("{entry.title}", entry.comment))
    == @plain.pictures.map(picture => (picture.title, picture.comment()))

  expected = PlainScreen(@plain)
  for entry in 0..@plain.pictures.size {
    // The last row is the help.
    screen = @screen_after(if entry == 0 { home } else { down })
    expect lines_between(screen[..1], 0, columns) == [expected.summary()]
    expect lines_between(screen[1..rows - 1], 0, left_columns) == expected.left(entry)
    expect lines_between(screen[1..rows - 1], left_columns, columns) == expected.right(entry)
  }
}

// Goes down the evening's list, and presses k on some of its rows.
fn Trial.check_list_and_keep(edit self, edit rng: random.Rng) {
  expected = PlainScreen(@plain).rows()
  for at, row in expected {
    screen = @screen_after(if at == 0 { "p{home}" } else { down })
    dialog = screen[6..rows - 6]
    lines = lines_between(dialog, 0, columns)
    last = row.entries[row.entries.size - 1]
    expect lines[0] == "The evening's shared phrases: {expected.size}"
    expect lines[..lines.size - 1].last_items(3) == [
      "“{row.first}”",
      "in {numbers(row.entries)}",
      "Entry {last + 1}. {@plain.pictures[last].title}",
    ]

    lit = dialog.flat_map(line => line.filter(run => run.style.reverse).map(run => run.text))
    chosen = lit.join("").words().list().join(" ")
    mark = if row.is_kept { "kept " } else { "" }
    expect chosen.starts_with("{mark}{row.size} words: “{row.first}” in")
    if rng.chance(if row.is_kept { 0.2 } else { 0.7 }) {
      _ = @desk.frame_after("k")
      @plain.press_k(row)
    }
  }

  _ = @desk.frame_after(escape)
}

// Returns what's between two columns, with its highlights, but without borders or blank lines.
fn lines_between(screen: [List<Run>], first: Size, end: Size) -> List<Text> {
  var lines = List<Text>()
  for row in screen {
    var pieces = List<(Text, Text)>(), column = 0
    for run in row {
      var text = ""
      for char in run.text.chars {
        if first <= column < end and char is not '─'..='╿' { text.push_char(char) }
        column += 1
      }

      if not text.is_empty() { pieces.push((text, tag_of(run.style))) }
    }

    line = tagged(pieces)
    if not line.is_empty() { lines.push(line) }
  }

  lines
}

fn tag_of(style: tui.Style) -> Text {
  if style == styles.shared { return "shared" }
  if style == styles.exempt { return "exempt" }
  if style == styles.habit(:adjective) { return "adjective" }
  if style == styles.habit(:opening) { "opening" } else { "" }
}

test "every entry's screen is right when an evening is opened" {
  set_time_limit(120s)
  min_words = each(3, 4, 6)
  var rng = random.new(u64(min_words))
  var trial = Trial.open(edit rng, min_words)
  trial.check_every_screen()
}

test "every entry's screen is right after writing, moving, removing and new settings" {
  set_time_limit(120s)
  var rng = random.new(1)
  var trial = Trial.open(edit rng, 4)

  // These come first, since they compare all the comments again, which would hide a stale mark.
  trial.go_to(7)
  _ = trial.desk.press([delete, second_button, "-", "tbokeh", escape])
  trial.plain.pictures.remove(7)
  trial.plain.min_words = 3
  trial.plain.terms.push("bokeh")

  for _ in 0..15 {
    entry = rng.below(68)
    trial.go_to(entry)
    tokens = draw_comment(edit rng, trial.plain.pictures)
    trial.plain.pictures[entry].tokens = tokens
    _ = trial.desk.press(["\r{ctrl_u}{trial.plain.pictures[entry].comment()}", escape, "]"])
    trial.plain.pictures.swap(entry, entry + 1)
  }

  trial.check_every_screen()
}

test "Tab shows each phrase in the nearest comment that has it" {
  set_time_limit(120s)
  var rng = random.new(2)
  var trial = Trial.open(edit rng, 3)
  expected = PlainScreen(trial.plain)
  for entry in 0..70 by 7 {
    trial.go_to(entry)
    for at, lines in expected.also_in(entry) {
      screen = trial.screen_after(if at == 0 { "\r\t" } else { down })
      expect lines_between(screen[1..rows - 1], left_columns, columns).last_items(2) == lines
    }

    _ = trial.desk.press([escape, escape])
  }
}

test "h lists every habit of the evening, with the heaviest first" {
  var rng = random.new(3)
  var trial = Trial.open(edit rng, 4)

  // The dialog's title and help are left out.
  lines = lines_between(trial.screen_after("h")[9..rows - 9], 20, columns - 20)
  expect lines[1..lines.size - 1].map(line => line.words().list().join(" "))
    == PlainScreen(trial.plain).habit_list()
}

test "the evening's list is right, and so is every screen once much of it is kept" {
  set_time_limit(120s)
  var rng = random.new(4)
  var trial = Trial.open(edit rng, 4)
  trial.check_list_and_keep(edit rng)
  trial.check_every_screen()
}

test "keeps hide just what they should, through any writing, moving, removing and adding" {
  set_time_limit(120s)
  var rng = random.new(u64(each(0..4)))
  var trial = Trial.open(edit rng, 2, entry_count: 8)
  for round in 0..6 {
    trial.check_list_and_keep(edit rng)

    // One entry is removed, and its comment goes to a new one with the same title.
    removed = rng.below(8)
    added = Picture { ..trial.plain.pictures.remove(removed), id: 100 + round }
    trial.plain.pictures.push(added)
    trial.go_to(removed)
    _ = trial.desk.press([delete, second_button, "a{added.title}", escape])
    trial.go_to(7)
    _ = trial.desk.press(["\r{added.comment()}", escape])

    // Another is written again, and moved.
    entry = rng.below(7)
    trial.go_to(entry)
    tokens = draw_comment(edit rng, trial.plain.pictures)
    trial.plain.pictures[entry].tokens = tokens
    _ = trial.desk.press(["\r{ctrl_u}{trial.plain.pictures[entry].comment()}", escape, "]"])
    trial.plain.pictures.swap(entry, entry + 1)
    trial.check_every_screen()
  }
}

test "every screen is right as entries are removed and brought back, whatever is done in between" {
  set_time_limit(120s)
  var rng = random.new(u64(each(0..4)))
  var trial = Trial.open(edit rng, 2, entry_count: 6), away = List<(Size, Picture)>()
  trial.check_list_and_keep(edit rng)
  for step in 0..30 {
    count = trial.plain.pictures.size
    entry = rng.below(max(count, 1))
    trial.go_to(entry)
    match rng.below(10) {
      0..=2 if count > 0 => {
        away.push((entry, trial.plain.pictures.remove(entry)))
        _ = trial.desk.press([delete, second_button])
      }
      3 if entry + 1 < count => {
        trial.plain.pictures[entry].tokens = draw_comment(edit rng, trial.plain.pictures)
        _ = trial.desk.press(["\r{ctrl_u}{trial.plain.pictures[entry].comment()}", escape, "]"])
        trial.plain.pictures.swap(entry, entry + 1)
      }
      4 if count > 0 => {
        trial.plain.pictures[entry].title = title_of(step)
        _ = trial.desk.frame_after("r{ctrl_u}{title_of(step)}\r")
      }
      5 => {
        trial.plain.pictures.push(Picture { id: 100 + step, title: title_of(step), tokens: [] })
        _ = trial.desk.press(["a{title_of(step)}", escape])
      }
      6 => trial.check_list_and_keep(edit rng)
      else => {
        _ = trial.desk.frame_after("u")
        if away.pop() is some((index, picture)) {
          trial.plain.pictures.insert(index, picture)
          expect trial.desk.app.selected == index
        }
      }
    }

    trial.check_every_screen()
  }
}

test "Enter puts the cursor at a row's first run in each of its entries" {
  set_time_limit(120s)
  var rng = random.new(5)
  var trial = Trial.open(edit rng, 2, entry_count: 12)
  expected = PlainScreen(trial.plain)
  for at, row in expected.rows() {
    for back, entry in row.entries.reversed() {
      _ = trial.desk.frame_after(
        "p{if at > 0 and back == 0 { down } else { "" }}{left.repeat(back)}\r"
      )
      expect trial.desk.app.selected == entry
      expect trial.desk.app.current.editor.before_cursor == expected.before_run(row, entry)
      _ = trial.desk.frame_after(escape)
    }
  }
}
