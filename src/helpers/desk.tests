// Types into the view and reads its screen, with no terminal or files. Every export succeeds.
import extra/term_ui as ui
import extra/tui { Frame }
import ../app { App }
import ../evening { Evening }
import ../last_export { LastExport }
import ../saving { SaveStatus }
import ../view
import ../words
import ./evenings { club_night, evening_from_json, evening_with }
import ./keyboard { down, escape, page_down }

pub data Desk { app: App, session: ui.Session, saves: SaveStatus = SaveStatus {} }

pub fn Desk.with_evening(
  evening: Evening,
  size: (Int, Int) = (80, 24),
  last_export: LastExport = :untried,
) -> Desk {
  Desk { app: App.new(evening, last_export), session: ui.Session.new(size) }
}

// Opens an evening that has these titles.
pub fn Desk.new(titles: [Str]) -> Desk {
  Desk.with_evening(evening_with(titles.map(title => (title, ""[..]))))
}

// Opens an evening that has these titles and comments, and no terms, at its first entry.
pub fn Desk.with_comments(entries: [(Str, Str)]) -> Desk {
  var evening = evening_with(entries)
  evening.terms = []
  var desk = Desk.with_evening(evening)
  desk.app.select(0)
  desk
}

pub fn Desk.from_json(saved: Str) -> Desk { Desk.with_evening(evening_from_json(saved)) }

// Opens `club_night`, keeps each of its three rows, and goes back to the reading order.
pub fn Desk.with_club_night_kept() -> Desk {
  var desk = Desk.from_json(club_night)
  _ = desk.press(["pk", down, "k", down, "k", escape])
  desk
}

pub fn Desk.frame(edit self) -> Frame {
  @session.render((edit provider) => with ui.View = edit provider {
    view.show(edit @app, @saves, (_, _) => {})
  })
}

pub fn Desk.frame_after(edit self, keys: Str) -> Frame {
  @session.send_keys(keys)
  @frame()
}

// Sends each group of keys, and returns the text that's then on the screen.
pub fn Desk.press(edit self, groups: [Str]) -> Text {
  for keys in groups { _ = @frame_after(keys) }
  @frame().text()
}

// Writes these comments, starting at the selected entry, and leaves the cursor in the last.
pub fn Desk.write(edit self, comments: [Str]) -> Text { @press(["\r", comments.join(page_down)]) }

// Returns the pieces of the screen that have this style, from the top down.
pub fn Desk.styled(edit self, style: tui.Style) -> List<Text> {
  @frame().runs().flat_map(row => row.filter(run => run.style == style).map(run => run.text))
}

pub fn Desk.titles(self) -> List<Text> { @app.evening.entries.map(entry => entry.title) }

pub fn Desk.comments(self) -> List<Text> { @app.evening.entries.map(entry => entry.comment) }

// The titles that are marked with a `!` in the reading order.
pub fn Desk.marked(edit self) -> List<Text> {
  screen = @frame().text()
  @titles().filter(title => screen.contains(" ! {title}"))
}

// The numbers of the entries that this phrase is kept for.
pub fn Desk.keepers(self, phrase: Str) -> List<Int> {
  var numbers = List<Int>()
  for index, entry in @app.evening.entries {
    if entry.kept.has(words.keys(phrase)) { numbers.push(index + 1) }
  }

  numbers
}

// The rows that the evening's list shows.
pub fn Desk.rows(edit self) -> List<Text> {
  @frame()
    .text()
    .lines()
    .filter(line => line.contains(": “") and not line.contains("also in"))
    .map(line => without_borders(line))
}

pub fn Desk.chosen_row(edit self) -> Text {
  without_borders(ui.highlighted_text(@frame()).lines().first() else "")
}

fn without_borders(line: Str) -> Text { line.replace("│", " ").words().list().join(" ") }
