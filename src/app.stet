// The state of the editor, and what the judge can do to it. This module doesn't draw anything.
import extra/tui { Editor }
import ./evening { Entry, Evening, tidy_lines }
import ./findings { Findings }
import ./habits { Tally }
import ./review { Review }
import ./runs { MinWords }

pub type Dialog =
  | add_entries
  | rename
  | remove
  | terms
  | watched_words
  | exported
  | export_failed(Text)
  | habits(Frozen<List<Tally>>)

pub type App {
  pub readonly evening: Evening,
  pub readonly review: Review,
  // This is 0 while there are no entries.
  pub readonly selected: Size = 0,
  // This holds the selected entry's comment, with its cursor and its undo steps.
  pub readonly editor: Editor = Editor.new([]),
  // These are for the selected entry.
  pub readonly findings: Frozen<Findings> = Frozen.of(Findings {}),
  pub selected_phrase: Size = 0,
  pub readonly dialog: Dialog? = none,
  // What has been typed into the dialog.
  pub draft: Text = "",
  // This is shown until a save succeeds.
  pub save_failure: Text? = none,
}

// Starts at the first entry that has no comment, or asks for titles if there are no entries.
pub fn App.new(take evening: Evening) -> App {
  var app = App { review: Review(evening), evening }
  app.go_to(app.evening.entries.find_where(entry => not entry.is_written()) else 0)
  if app.evening.entries.is_empty() { app.open(:add_entries) }
  app
}

pub fn App.entry(self) -> read Entry? { @evening.entries.get(@selected) }

// Does nothing if there's no such entry, as before the first or after the last.
pub fn App.select(edit self, index: Int) {
  if 0 <= index < @evening.entries.size and index != @selected { @go_to(index) }
}

// Each entry gets a new editor, so that an undo can't bring back another entry's words.
fn App.go_to(edit self, index: Size) {
  @selected = index
  @editor = Editor.with_text(@entry()?.comment else "", [])
  @selected_phrase = 0
  @update_findings()
}

fn App.update_findings(edit self) {
  @findings = Frozen.of(if @entry() is none { Findings {} } else { Findings(@review, @selected) })
}

// Call this after any change to the evening, unless the review has followed it.
fn App.review_all(edit self) {
  @review = Review(@evening)
  @update_findings()
}

// Passes the editor to `change`, which returns whether it did anything, and keeps what it wrote.
pub fn App.write(edit self, change: fn(edit Editor) -> Bool) -> Bool {
  require @selected < @evening.entries.size

  is_handled = change(edit @editor)
  comment = @editor.text()
  if comment != @evening.entries[@selected].comment {
    @evening.set_comment(@selected, comment)
    @review.set_comment(@selected, comment)
    @update_findings()
  }

  is_handled
}

pub fn App.open(edit self, dialog: Dialog) {
  @dialog = dialog
  @draft = match dialog {
    :rename => @evening.entries[@selected].title
    :terms => as_lines(@evening.terms)
    :watched_words => as_lines(@evening.watched_words)
    :add_entries | :remove | :exported | :export_failed(_) | :habits(_) => ""
  }
}

// This ends with a line break, so that the cursor starts on a new line.
fn as_lines(items: [Text]) -> Text { items.map(item => "{item}\n").join("") }

pub fn App.open_habits(edit self) { @open(:habits(Frozen.of(@review.all_habits()))) }

// Closes the dialog, and keeps what was typed into it.
pub fn App.close_dialog(edit self) {
  dialog = @dialog.take() else return
  match dialog {
    :add_entries => @add_entries()
    :rename => @rename()
    :terms => {
      @evening.terms = tidy_lines(@draft)
      @review_all()
    }
    :watched_words => {
      @evening.watched_words = tidy_lines(@draft)
      @review_all()
    }
    :remove | :exported | :export_failed(_) | :habits(_) => {}
  }
}

pub fn App.cancel_dialog(edit self) { @dialog = none }

// Adds an entry for each line of the draft, at the end of the reading order.
pub fn App.add_entries(edit self) {
  for title in tidy_lines(replace(edit @draft, "")) { @evening.add(title) }
  @review_all()
}

// A blank draft leaves the title as it was.
fn App.rename(edit self) {
  title = tidy_lines(@draft).first() else return
  @evening.rename(@selected, title)
  @review_all()
}

// Swaps the selected entry with the one at `index`, if there is one, and keeps it selected.
pub fn App.move_to(edit self, index: Int) {
  if 0 <= index < @evening.entries.size {
    @evening.swap(@selected, index)
    @review.swap(@selected, index)
    @go_to(index)
  }
}

pub fn App.remove_entry(edit self) {
  @evening.remove(@selected)
  @review = Review(@evening)
  @go_to(
    if @selected > 0 and @selected == @evening.entries.size { @selected - 1 } else { @selected }
  )
}

// Does nothing if that would make runs shorter than one word.
pub fn App.change_min_words(edit self, change: Int) {
  changed = @evening.min_words.checked_add(change) else return
  @evening.min_words = MinWords.of(changed) else return
  @review_all()
}
