// The boxes that open over the main screen.
import extra/term_ui as ui
import ./app { App }
import ./habits { Tally }
import ./habits_view

pub fn show(edit app: App) {
  dialog = app.dialog else return
  match dialog {
    :add_entries => add_entries(edit app)
    :habits(tallies) => all_habits(edit app, copy tallies)
  }
}

// This stays open after Enter, so that titles can be entered one after another.
fn add_entries(edit app: App) {
  ui.dialog("add", "Add entries", gap: 1, () => {
    ui.text("Type a title and press Enter, or paste a list with one title on each line.")
    if ui.text_input("titles", edit app.draft, max_rows: 8) { app.add_entries() }
    ui.label("{app.evening.entries.size.with_noun("entry", "entries")} so far")
    if ui.is_pressed(:escape, help: "done") { app.close_dialog() }
    ui.key_help()
  })
}

fn all_habits(edit app: App, tallies: Frozen<List<Tally>>) {
  ui.dialog(
    "habits",
    "Pet adjectives and repeated openings",
    width: :percent(90),
    height: :percent(85),
    gap: 1,
    () => {
      habits_view.show_for_evening(tallies.value)
      if ui.is_pressed(:escape, help: "close") { app.close_dialog() }
      ui.key_help()
    },
  )
}
