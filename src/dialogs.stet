// The boxes that open over the main screen.
import extra/term_ui as ui
import extra/tui { Editor }
import ./app { AfterExport, App }
import ./export_permission { Consent, Exporter }
import ./habits { Tally }
import ./habits_view
import ./line_breaks
import ./phrase_list { Row }
import ./phrase_list_view

pub fn show(edit app: App, export: Exporter) {
  dialog = app.dialog else return
  match dialog {
    :add_entries => add_entries(edit app)
    :rename => rename(edit app)
    :remove => confirm_removal(edit app)
    :terms => edit_list(edit app, "Technical terms", "These never count as repetition.")
    :watched_words => edit_list(
      edit app,
      "Watched words",
      "These are tracked as pet adjectives, besides those the program knows.",
    )
    :replace_files(example, then) => confirm_replacing(edit app, example, then, export)
    :exported => message(edit app, "Script and slips", export_summary(app))
    :export_failed(reason) => message(
      edit app,
      "Not written",
      "The script and slips are incomplete, so don't use them yet: {reason}",
    )
    :quit => confirm_quit(edit app, export)
    :habits(tallies) => all_habits(edit app, copy tallies)
    :phrases(rows) => all_phrases(edit app, copy rows)
  }
}

// This stays open after Enter, so that titles can be entered one after another.
fn add_entries(edit app: App) {
  ui.dialog("add", "Add entries", gap: 1, () => {
    ui.text("Type a title and press Enter, or paste a list with one title on each line.")
    if list_input("titles", edit app.draft_list, max_rows: 8, at_enter: :valid) {
      app.add_entries()
    }

    ui.label("{app.evening.entries.size.with_noun("entry", "entries")} so far")
    if ui.is_pressed(:escape, help: "done") { app.accept_dialog() }
    ui.key_help()
  })
}

fn rename(edit app: App) {
  ui.dialog("rename", "Rename entry {app.selected + 1}", gap: 1, () => {
    if ui.text_input("title", edit app.draft_title) { app.accept_dialog() }
    if ui.is_pressed(:escape, help: "cancel") { app.dismiss_dialog() }
    ui.key_help()
  })
}

// No letter answers this, so a sentence that's typed into the list by mistake can't remove
// anything.
fn confirm_removal(edit app: App) {
  entry = app.evening.entries[app.selected]
  ui.dialog("remove", "Remove entry {app.selected + 1}?", gap: 1, () => {
    ui.text("“{entry.title}” and its comment will be removed.")
    ui.text("Until you quit, u brings the entry back.")
    ui.row(gap: 2, () => {
      if ui.button("keep", "Keep") or ui.is_pressed(:escape) { app.dismiss_dialog() }
      if ui.button("remove", "Remove") {
        app.dismiss_dialog()
        app.remove_entry()
      }
    })
  })
}

// The focus starts away from the export, so that a stray space or Enter can't overwrite the files.
fn confirm_quit(edit app: App, export: Exporter) {
  ui.dialog("quit", "Export before you quit?", width: :fixed(60), gap: 1, () => {
    ui.text("Exporting replaces the script and slips, with any edits that you've made to them.")
    ui.row(gap: 2, () => {
      if ui.button("just quit", "Quit without exporting") { ui.quit() }
      if ui.button("export", "Export and quit") { try_export(edit app, :not_asked, :quit, export) }
    })

    if ui.is_pressed(:escape, help: "back") { app.dismiss_dialog() }
    ui.key_help()
  })
}

// Here too, the focus starts away from the export.
fn confirm_replacing(edit app: App, example: Str, then: AfterExport, export: Exporter) {
  ui.dialog("replace", "Replace the files that are there?", width: :fixed(60), gap: 1, () => {
    ui.text("The folder already has {example}, which may not be this evening's.")
    ui.text("Exporting replaces or removes it, and any other script or slips there.")
    ui.row(gap: 2, () => {
      if ui.button("back", "Go back") { app.dismiss_dialog() }
      if ui.button("replace", "Replace them") { try_export(edit app, :agreed, then, export) }
    })

    if ui.is_pressed(:escape, help: "back") { app.dismiss_dialog() }
    ui.key_help()
  })
}

pub fn try_export(edit app: App, consent: Consent, then: AfterExport, export: Exporter) {
  if not app.export(consent, then, export) { return }
  match then {
    :stay => app.open(:exported)
    :quit => ui.quit()
  }
}

fn edit_list(edit app: App, title: Str, purpose: Str) {
  ui.dialog(title, title, gap: 1, () => {
    ui.text("{purpose} Put one on each line.")
    _ = list_input("lines", edit app.draft_list, max_rows: 13, at_enter: :incomplete(""))
    if ui.is_pressed(:escape, help: "done") { app.accept_dialog() }
    ui.key_help()
  })
}

// A `text_input` hides its editor, so a paste couldn't be changed without losing the cursor and the
// undo steps. This is the same field with our own editor, and without a search of its history.
fn list_input(name: Str, edit editor: Editor, max_rows: Size, at_enter: ui.Validation) -> Bool {
  ui.intercept_keys(event => match line_breaks.made_ordinary(event) {
    :paste(text) => editor.handle_event(:paste(text))
    :key(:char('r' | 's'), :ctrl) => true
    else => false
  })

  ui.command_input(name, edit editor, max_rows: max_rows, validate: (_, _) => at_enter)
}

fn message(edit app: App, title: Str, text: Str) {
  ui.dialog("message", title, width: :fixed(60), gap: 1, () => {
    ui.text(text)
    if ui.button("close", "OK") or ui.is_pressed(:escape) { app.dismiss_dialog() }
  })
}

fn export_summary(app: App) -> Text {
  entries = app.evening.entries
  var summary = """
    These are now in the evening's folder:

    script.txt   every comment, in reading order
    slips.html   the slips, to print and cut apart
    slips/       {entries.size.with_noun("slip", "slips")}, each in its own file
    """

  unwritten = entries.count(entry => not entry.is_written())
  if unwritten > 0 {
    summary.add("\n\n{unwritten.with_noun("entry has", "entries have")} no comment yet.")
  }

  // It takes two to share a phrase, so this is never 1.
  repeated = app.review.count_with_repeats()
  if repeated > 0 {
    summary.add("\n\n{repeated} entries still have shared phrases.")
  }

  summary
}

fn all_habits(edit app: App, tallies: Frozen<List<Tally>>) {
  ui.dialog(
    "habits",
    "Pet adjectives and repeated openings",
    width: :percent(90),
    height: :percent(85),
    gap: 1,
    () => {
      habits_view.show_for_evening(tallies.value)
      if ui.is_pressed(:escape, help: "close") { app.dismiss_dialog() }
      ui.key_help()
    },
  )
}

fn all_phrases(edit app: App, rows: Frozen<List<Row>>) {
  title = "The evening's shared phrases: {rows.value.size}"

  // It's as wide as the screen, or the reading order's numbers would show beside its rows.
  ui.dialog("phrases", title, width: :percent(100), height: :percent(90), gap: 1, () => {
    phrase_list_view.show(edit app, rows.value)
    if ui.is_pressed(:escape, help: "close") { app.dismiss_dialog() }
    ui.key_help()
  })
}
