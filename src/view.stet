// What the screen shows, and what each key does.
import extra/term_ui as ui
import extra/tui { Style }
import ./app { App }
import ./comment_box
import ./dialogs

// This runs again after every key or timer, so it changes the state only inside a handler.
pub fn show(edit app: App) {
  ui.row(() => {
    reading_order(edit app)
    ui.column(width: :fill, () => if app.entry() is not none { comment_box.show(edit app) })
  })

  if app.save_failure is some(failure) {
    ui.text(failure, style: Style { color: :red, bold: true })
  }

  ui.key_help()
  dialogs.show(edit app)
}

fn reading_order(edit app: App) {
  ui.panel("Reading order", width: :percent(30), () => {
    app.select(ui.list("entries", app.evening.entries.size, app.selected, index => {
      ui.label("{index + 1} {app.evening.entries[index].title}")
    }))

    if app.entry() is not none and ui.is_pressed(:enter, help: "write") { ui.focus("comment") }
    if ui.is_pressed(:char('a'), help: "add") { app.open(:add_entries) }
    if ui.is_pressed(:char('q'), help: "quit") { ui.quit() }
  })
}
