// The boxes that open over the main screen. Each one only draws itself and edits its own draft, and
// `act_on` does what the judge then chooses.
import extra/term_ui as ui
import extra/tui { Editor }
import ./app { AfterExport, App }
import ./evening { Entry }
import ./export_permission { Consent, Exporter }
import ./habits { Tally }
import ./habits_view
import ./line_breaks
import ./phrase_list { OpenList, Place, Row }
import ./phrase_list_view

// What the judge has just chosen in a dialog.
pub type Answer =
  | accept
  | accept_and_add_more
  | dismiss
  | remove_entry
  | quit
  | export(Consent, AfterExport)
  | toggle_keep(Row)
  | write_at(Place)

pub fn show(edit app: App, export: Exporter) {
  var answer: Answer? = none
  entries = app.evening.entries
  edit dialog = app.dialog else return
  match edit dialog {
    :add_entries(titles) => add_entries(edit titles, entries.size, edit answer)
    :rename(title) => rename(edit title, app.selected, edit answer)
    :remove => confirm_removal(entries[app.selected], app.selected, edit answer)
    :terms(terms) =>
      edit_list(edit terms, "Technical terms", "These never count as repetition.", edit answer)
    :watched_words(words) => edit_list(
      edit words,
      "Watched words",
      "These are tracked as pet adjectives, besides those the program knows.",
      edit answer,
    )
    :replace_files(example, then) => confirm_replacing(example, then, edit answer)
    :exported => message("Script and slips", export_summary(app), edit answer)
    :export_failed(reason) => message(
      "Not written",
      "The script and slips are incomplete, so don't use them yet: {reason}",
      edit answer,
    )
    :quit => confirm_quit(edit answer)
    :habits(tallies) => all_habits(tallies.value, edit answer)
    :phrases(list) => all_phrases(edit list, entries, edit answer)
  }

  if answer is some(chosen) { act_on(edit app, chosen, export) }
}

fn act_on(edit app: App, answer: Answer, export: Exporter) {
  match answer {
    :accept => app.accept_dialog()
    :accept_and_add_more => {
      app.accept_dialog()
      app.open_add_entries()
    }
    :dismiss => app.dismiss_dialog()
    :remove_entry => {
      app.dismiss_dialog()
      app.remove_entry()
    }
    :quit => ui.quit()
    :export(consent, then) => try_export(edit app, consent, then, export)
    :toggle_keep(row) => app.toggle_keep(row)
    :write_at(place) => {
      app.dismiss_dialog()
      app.go_to(place)
      ui.focus("comment")
    }
  }
}

pub fn try_export(edit app: App, consent: Consent, then: AfterExport, export: Exporter) {
  if not app.export(consent, then, export) { return }
  match then {
    :stay => app.open(:exported)
    :quit => ui.quit()
  }
}

// This stays open after Enter, so that titles can be entered one after another.
fn add_entries(edit titles: Editor, entry_count: Size, edit answer: Answer?) {
  ui.dialog("add", "Add entries", gap: 1, () => {
    ui.text("Type a title and press Enter, or paste a list with one title on each line.")
    if list_input("titles", edit titles, max_rows: 8, at_enter: :valid) {
      answer = :accept_and_add_more
    }

    ui.label("{entry_count.with_noun("entry", "entries")} so far")
    if ui.is_pressed(:escape, help: "done") { answer = :accept }
    ui.key_help()
  })
}

fn rename(edit title: Text, index: Size, edit answer: Answer?) {
  ui.dialog("rename", "Rename entry {index + 1}", gap: 1, () => {
    if ui.text_input("title", edit title) { answer = :accept }
    if ui.is_pressed(:escape, help: "cancel") { answer = :dismiss }
    ui.key_help()
  })
}

// No letter answers this, so a sentence that's typed into the list by mistake can't remove
// anything.
fn confirm_removal(entry: Entry, index: Size, edit answer: Answer?) {
  ui.dialog("remove", "Remove entry {index + 1}?", gap: 1, () => {
    ui.text("“{entry.title}” and its comment will be removed.")
    ui.text("Until you quit, u brings the entry back.")
    ui.row(gap: 2, () => {
      if ui.button("keep", "Keep") or ui.is_pressed(:escape) { answer = :dismiss }
      if ui.button("remove", "Remove") { answer = :remove_entry }
    })
  })
}

// The focus starts away from the export, so that a stray space or Enter can't overwrite the files.
fn confirm_quit(edit answer: Answer?) {
  ui.dialog("quit", "Export before you quit?", width: :fixed(60), gap: 1, () => {
    ui.text("Exporting replaces the script and slips, with any edits that you've made to them.")
    ui.row(gap: 2, () => {
      if ui.button("just quit", "Quit without exporting") { answer = :quit }
      if ui.button("export", "Export and quit") { answer = :export(:not_asked, :quit) }
    })

    if ui.is_pressed(:escape, help: "back") { answer = :dismiss }
    ui.key_help()
  })
}

// Here too, the focus starts away from the export.
fn confirm_replacing(example: Str, then: AfterExport, edit answer: Answer?) {
  ui.dialog("replace", "Replace the files that are there?", width: :fixed(60), gap: 1, () => {
    ui.text("The folder already has {example}, which may not be this evening's.")
    ui.text("Exporting replaces or removes it, and any other script or slips there.")
    ui.row(gap: 2, () => {
      if ui.button("back", "Go back") { answer = :dismiss }
      if ui.button("replace", "Replace them") { answer = :export(:agreed, then) }
    })

    if ui.is_pressed(:escape, help: "back") { answer = :dismiss }
    ui.key_help()
  })
}

fn edit_list(edit lines: Editor, title: Str, purpose: Str, edit answer: Answer?) {
  ui.dialog(title, title, gap: 1, () => {
    ui.text("{purpose} Put one on each line.")
    _ = list_input("lines", edit lines, max_rows: 13, at_enter: :incomplete(""))
    if ui.is_pressed(:escape, help: "done") { answer = :accept }
    ui.key_help()
  })
}

// A `text_input` hides its editor, so a paste couldn't be changed without losing the cursor and the
// undo steps. This is the same field with our own editor, and without a search of its history.
fn list_input(name: Str, edit editor: Editor, max_rows: Size, at_enter: ui.Validation) -> Bool {
  ui.intercept_keys(event => match line_breaks.made_ordinary(event) {
    :paste(text) => editor.handle_event(:paste(text))
    :key(:char('r' | 's'), :ctrl) => true
    else => false
  })

  ui.command_input(name, edit editor, max_rows: max_rows, validate: (_, _) => at_enter)
}

fn message(title: Str, text: Str, edit answer: Answer?) {
  ui.dialog("message", title, width: :fixed(60), gap: 1, () => {
    ui.text(text)
    if ui.button("close", "OK") or ui.is_pressed(:escape) { answer = :dismiss }
  })
}

fn export_summary(app: App) -> Text {
  entries = app.evening.entries
  var summary = """
    These are now in the evening's folder:

    script.txt   every comment, in reading order
    slips.html   the slips, to print and cut apart
    slips/       {entries.size.with_noun("slip", "slips")}, each in its own file
    """

  unwritten = entries.count(entry => not entry.is_written())
  if unwritten > 0 {
    summary.add("\n\n{unwritten.with_noun("entry has", "entries have")} no comment yet.")
  }

  // It takes two to share a phrase, so this is never 1.
  repeated = app.review.count_with_repeats()
  if repeated > 0 {
    summary.add("\n\n{repeated} entries still have shared phrases.")
  }

  summary
}

fn all_habits(tallies: [Tally], edit answer: Answer?) {
  ui.dialog(
    "habits",
    "Pet adjectives and repeated openings",
    width: :percent(90),
    height: :percent(85),
    gap: 1,
    () => {
      habits_view.show_for_evening(tallies)
      if ui.is_pressed(:escape, help: "close") { answer = :dismiss }
      ui.key_help()
    },
  )
}

fn all_phrases(edit list: OpenList, entries: [Entry], edit answer: Answer?) {
  title = "The evening's shared phrases: {list.rows.value.size}"

  // It's as wide as the screen, or the reading order's numbers would show beside its rows.
  ui.dialog("phrases", title, width: :percent(100), height: :percent(90), gap: 1, () => {
    phrase_list_view.show(edit list, entries, edit answer)
    if ui.is_pressed(:escape, help: "close") { answer = :dismiss }
    ui.key_help()
  })
}
