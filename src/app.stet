// The state of the editor, and what the judge can do to it. This module doesn't draw anything.
import ./evening { Evening, tidy_lines }

pub type Dialog = add_entries

pub type App {
  pub readonly evening: Evening,
  // This is 0 while there are no entries.
  pub readonly selected: Size = 0,
  pub readonly dialog: Dialog? = none,
  // What has been typed into the dialog.
  pub draft: Text = "",
}

// An evening with no entries starts by asking for their titles.
pub fn App.new(take evening: Evening) -> App {
  var app = App { evening }
  if app.evening.entries.is_empty() { app.open(:add_entries) }
  app
}

// Does nothing if there's no such entry, as before the first or after the last.
pub fn App.select(edit self, index: Int) {
  if 0 <= index < @evening.entries.size { @selected = index }
}

pub fn App.open(edit self, dialog: Dialog) {
  @dialog = dialog
  @draft = ""
}

pub fn App.close_dialog(edit self) { @dialog = none }

// Adds an entry for each line of the draft, at the end of the reading order.
pub fn App.add_entries(edit self) {
  for title in tidy_lines(replace(edit @draft, "")) { @evening.add(title) }
}
