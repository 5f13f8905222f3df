// The list of the whole evening's shared phrases.
import extra/term_ui as ui
import ./dialogs { Answer }
import ./evening { Entry }
import ./phrase_list { OpenList, Row }
import ./styles
import ./wording

pub fn show(edit list: OpenList, entries: [Entry], edit answer: Answer?) {
  rows = list.rows.value
  if rows.is_empty() {
    ui.text("No phrases are shared.")
    return
  }

  chosen = ui.list("rows", rows.size, list.chosen_row, index => one_line(entries, rows[index]))
  if chosen != list.chosen_row { (list.chosen_row, list.places_back) = (chosen, 0) }
  row = rows[chosen]

  if ui.is_pressed(:left, help: "earlier") and list.places_back < row.places.size - 1 {
    list.places_back += 1
  }

  if ui.is_pressed(:right, help: "later") and list.places_back > 0 { list.places_back -= 1 }
  place = row.places[row.places.size - 1 - list.places_back]
  details(entries, row, place.entry)

  action = if row.is_kept(entries) { "withdraw" } else { "keep" }
  if ui.is_pressed(:char('k'), help: action) { answer = :toggle_keep(row) }

  if ui.is_pressed(:enter, help: "write") { answer = :write_at(place) }
}

// There's room here for what a row's one line leaves out.
fn details(entries: [Entry], row: Row, entry: Size) {
  ui.column(() => {
    ui.column(height: :at_most(5), () => ui.text(first_run(entries, row)))
    ui.column(
      height: :at_most(4),
      () => ui.text(wording.in_entries(row.entries()), style: styles.muted),
    )
    ui.column(height: :at_most(2), () => {
      ui.text("Entry {entry + 1}. {entries[entry].title}", style: styles.chosen)
    })
  })
}

// Neither a long phrase nor many entries can push the rest out of sight.
fn one_line(entries: [Entry], row: Row) {
  ui.row(gap: 1, () => {
    mark = if row.is_kept(entries) { "kept" } else { "" }
    ui.label(mark, style: styles.fresh, width: :fixed(4))
    length = "{row.keys.size.with_noun("word", "words")}:"
    ui.label(length, style: styles.muted, align: :right, width: :fixed(max(length.size, 9)))
    ui.label(first_run(entries, row), width: :fill)
    ui.label(wording.in_entries(row.entries()), style: styles.muted, width: :at_most(24))
  })
}

// The row's first run, as it's written.
fn first_run(entries: [Entry], row: Row) -> Text {
  first = row.places[0]
  wording.quoted(entries[first.entry].comment, first.span)
}
