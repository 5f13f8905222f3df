// The panels below the comment: the phrases that it shares, and the comment that it's closest to.
import extra/term_ui as ui
import extra/tui { Run }
import ./app { App }
import ./findings { Echo, Phrase }
import ./styles
import ./wording

pub fn show(edit app: App) {
  shared_phrases_panel(edit app)
  findings = app.current.findings
  if ui.has_focus("phrases") and findings.phrases.get(app.current.selected_phrase) is some(phrase) {
    nearest = phrase.entries().min_by(entry => (entry - app.selected).abs())
      else panic("a phrase is shared with some entry")
    other_comment(app, "Also in", nearest, phrase.echoes_in(nearest))
  } else if findings.closest_entry is some(entry) {
    heading = if entry < app.selected { "Closest earlier" } else { "Closest later" }
    echoes = findings.phrases.flat_map(phrase => phrase.echoes_in(entry))
    other_comment(app, heading, entry, echoes.filter(echo => not echo.is_kept))
  } else {
    reason = if findings.phrases.is_empty() {
      "No other comment shares a phrase with this one."
    } else {
      "You've chosen to keep all that this one shares."
    }

    ui.panel("Closest earlier", height: :weighted(3), () => ui.text(reason, style: styles.muted))
  }
}

fn shared_phrases_panel(edit app: App) {
  count = app.current.findings.phrases.size
  ui.panel("Shared phrases: {count}", height: :weighted(3), () => {
    chosen = ui.list("phrases", count, app.current.selected_phrase, index => {
      phrase_row(app, app.current.findings.phrases[index])
    })

    app.select_phrase(chosen)

    // Tab is taken even with no phrases, or it would lead on to the reading order's commands.
    if ui.is_pressed(:tab, help: "next phrase") {
      app.select_phrase(if chosen + 1 < count { chosen + 1 } else { 0 })
    }

    if ui.is_pressed(:escape, help: "back to the comment") { ui.focus("comment") }
  })
}

// "kept" and the length come first, since a long phrase runs off the end of the panel.
fn phrase_row(app: App, phrase: Phrase) {
  comment = app.evening.entries[app.selected].comment
  ui.styled_text([
    Run { text: if phrase.is_kept() { "kept · " } else { "" }, style: styles.fresh },
    Run { text: "{phrase.word_count.with_noun("word", "words")}: ", style: styles.muted },
    Run { text: wording.quoted(comment, phrase.span) },
    Run { text: " also {wording.in_entries(phrase.entries())}", style: styles.muted },
  ])
}

// A comment that's too long for the panel is scrolled to the first of the echoes, even if
// that's kept and so isn't lit.
fn other_comment(app: App, heading: Str, index: Size, echoes: [Echo]) {
  entry = app.evening.entries[index]
  ui.panel(
    "{heading}: {index + 1}. {entry.title}",
    height: :weighted(3),
    () => ui.canvas((edit frame) => {
      // The last column is for the arrows that show there's more.
      columns = max(frame.columns - 1, 1)
      rows = lit_rows(entry.comment, echoes.filter(echo => not echo.is_kept), columns)
      first_shared = lit_rows(entry.comment, echoes, columns)
          .find_where(row => row.any(run => run.style == styles.shared))
        else 0
      top = min(first_shared, max(rows.size - frame.rows, 0))
      for at, row in rows[top..].first_items(frame.rows) { frame.put_row(0, at, row) }
      if top > 0 { frame.put(frame.columns - 1, 0, "↑", styles.muted) }
      if top + frame.rows < rows.size {
        frame.put(frame.columns - 1, frame.rows - 1, "↓", styles.muted)
      }
    }),
  )
}

fn lit_rows(comment: Str, echoes: [Echo], columns: Size) -> List<List<Run>> {
  ranges = echoes.map(echo => styles.over(echo.span, styles.shared))
  tui.wrap(tui.styled_runs(comment, ranges), columns)
}
