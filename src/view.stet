// What the screen shows, and what each key does.
import extra/term_ui as ui
import extra/tui { Run }
import ./app { App }
import ./comment_box
import ./dialogs
import ./export_permission { Exporter }
import ./habits_view
import ./repeats_view
import ./saving { SaveStatus }
import ./styles

// This runs again after every key or timer, so it changes the state only inside a handler.
pub fn show(edit app: App, saves: SaveStatus, export: Exporter) {
  summary(app)
  ui.row(() => {
    ui.column(width: :percent(30), () => {
      reading_order(edit app, export)
      habits_view.show_for_entry(app.current.findings.habits, app.selected)
    })

    ui.column(width: :fill, () => if app.entry() is not none {
      comment_box.show(edit app)
      repeats_view.show(edit app)
    })
  })

  // A Ctrl-Z that nothing takes would suspend the program.
  _ = ui.is_pressed(:char('z'), mods: :ctrl)

  if saves.failure is some(reason) { ui.text("Not saved: {reason}", style: styles.warning) }

  ui.key_help()
  lasting_warnings(app, saves)
  dialogs.show(edit app, export)
}

// These share the last row, where no dialog covers them.
fn lasting_warnings(app: App, saves: SaveStatus) {
  var warnings = List<Text>()
  if app.is_export_out_of_date() { warnings.push("Script and slips are out of date") }
  if saves.latest_copy is some(name) { warnings.push("Outside changes kept: {name}") }
  if not warnings.is_empty() { ui.text(warnings.join(" · "), style: styles.warning) }
}

fn summary(app: App) {
  entries = app.evening.entries
  written = entries.count(entry => entry.is_written())
  ui.label(
    " {written} of {entries.size} written · {app.review.count_with_repeats()} with shared phrases"
      + " · runs of {app.evening.min_words} or more words"
  )
}

fn reading_order(edit app: App, export: Exporter) {
  ui.panel("Reading order", () => {
    entry_list(edit app)
    if app.entry() is not none { entry_keys(edit app) }
    if ui.is_pressed(:char('a'), help: "add titles") { app.open_add_entries() }
    if ui.is_pressed(:char('h'), help: "habits") { app.open_habits() }
    if ui.is_pressed(:char('t'), help: "terms") { app.open_terms() }
    if ui.is_pressed(:char('w'), help: "watch") { app.open_watched_words() }
    if ui.is_pressed(:char('+'), help: "longer runs") { app.change_min_words(1) }
    if ui.is_pressed(:char('-'), help: "shorter runs") { app.change_min_words(-1) }
    if ui.is_pressed(:char('p'), help: "phrases") { app.open_phrases() }
    if app.entry() is not none and ui.is_pressed(:char('n'), help: "next !") {
      app.select(app.review.next_with_repeats(app.selected))
    }

    if ui.is_pressed(:char('x'), help: "export") {
      dialogs.try_export(edit app, :not_asked, :stay, export)
    }

    if not app.removals.is_empty() and ui.is_pressed(:char('u'), help: "bring back") {
      app.bring_back()
    }

    if ui.is_pressed(:char('q'), help: "quit") {
      if app.is_export_out_of_date() { app.open(:quit) } else { ui.quit() }
    }
  })
}

// A list follows the wheel even without the focus, which would change entries in mid-sentence. So
// from anywhere else it takes a click, and that brings the focus along.
fn entry_list(edit app: App) {
  var clicked: Size? = none
  chosen = ui.list("entries", app.evening.entries.size, app.selected, index => {
    entry_row(app, index)
    if ui.is_clicked() { clicked = index }
  })

  if clicked is some(index) {
    ui.focus("entries")
    app.select(index)
  } else if ui.has_focus("entries") {
    app.select(chosen)
  }
}

fn entry_keys(edit app: App) {
  if ui.is_pressed(:enter, help: "write") { ui.focus("comment") }
  if ui.is_pressed(:char('r'), help: "rename") { app.open_rename() }
  if ui.is_pressed(:char('['), help: "earlier") { app.move_to(app.selected - 1) }
  if ui.is_pressed(:char(']'), help: "later") { app.move_to(app.selected + 1) }
  if ui.is_pressed(:delete, help: "remove") { app.open(:remove) }
}

fn entry_row(app: App, index: Size) {
  entry = app.evening.entries[index]
  mark = if app.review.has_repeats(index) {
    Run { text: " ! ", style: styles.repeated }
  } else if entry.is_written() {
    Run { text: " ✓ ", style: styles.fresh }
  } else {
    Run { text: " · ", style: styles.muted }
  }

  number = "{index + 1}".pad_start("{app.evening.entries.size}".size)
  ui.styled_text([Run { text: number }, mark, Run { text: entry.title }], wraps: false)
}
