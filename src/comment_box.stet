// The box in which the selected entry's comment is written.
import extra/term_ui as ui
import extra/tui { Editor, Event, Style, StyledRange }
import ./app { App }
import ./clipboard { Clipboard }
import ./findings { Findings }
import ./line_breaks
import ./styles

pub fn show(edit app: App) {
  entry = app.entry() else return
  ui.panel("{app.selected + 1}. {entry.title}", height: :weighted(4), () => {
    ui.control("comment", height: :fill, has_focus => ui.with_size((columns, _) => {
      draw_comment(app, has_focus)
      ui.on_event(event => app.write((edit editor, edit clipboard) => {
        apply(edit editor, edit clipboard, event, columns)
      }))
    }))

    if ui.is_pressed(:escape, help: "list") { ui.focus("entries") }
    if ui.is_pressed(:tab, help: "phrases") { ui.focus("phrases") }
    if ui.is_pressed(:page_down, help: "next") { app.select(app.selected + 1) }
    if ui.is_pressed(:page_up, help: "previous") { app.select(app.selected - 1) }
    if ui.is_pressed(:char('z'), mods: :ctrl, help: "undo") {
      _ = app.write((edit editor, edit _) => editor.undo())
    }

    if ui.is_pressed(:char('r'), mods: :ctrl, help: "redo") {
      _ = app.write((edit editor, edit _) => editor.redo())
    }
  })
}

fn draw_comment(app: App, has_focus: Bool) {
  ui.canvas((edit frame) => {
    (rows, cursor) =
      app.current.editor.visible_rows(frame.columns, frame.rows, highlights(app.current.findings))
    for at, row in rows { frame.put_row(0, at, row) }
    if has_focus { frame.cursor = cursor }
  })
}

// Where two of these overlap, the later one shows.
fn highlights(findings: Findings) -> List<StyledRange> {
  // All of every shared phrase is lit, unless it's kept wherever it's shared, and nothing else is.
  claim every at: Size {
    shows(result, at, styles.shared) == any phrase in findings.phrases {
      phrase.span.has(at) and any echo in phrase.echoes { not echo.is_kept }
    }
  }

  // Outside those, each heavy habit is highlighted.
  claim every at: Size {
    (shows(result, at, styles.habit(:opening)) or shows(result, at, styles.habit(:adjective)))
      == (not shows(result, at, styles.shared)
        and any habit in findings.heavy_habits { habit.1.has(at) })
  }

  findings.exempt_words.map(span => styles.over(span, styles.exempt))
    + findings.heavy_habits.map(((kind, span)) => styles.over(span, styles.habit(kind)))
    + findings.phrases.filter_map(phrase => {
      if phrase.is_kept() { none } else { styles.over(phrase.span, styles.shared) }
    })
}

// The last of the ranges that has the byte `at` gives it this style.
spec fn shows(ranges: [StyledRange], at: Int, style: Style) -> Bool {
  any index, range in ranges {
    range.start <= at < range.end
      and range.style == style
      and every later in index + 1..ranges.size {
        not (ranges[later].start <= at < ranges[later].end)
      }
  }
}

// Returns false for an event that the editor has no use for.
fn apply(edit editor: Editor, edit clipboard: Clipboard, event: Event, columns: Size) -> Bool {
  match event {
    :key(:enter, :plain) => editor.handle_event(:paste("\n"))
    :key(:up, :plain) => editor.move_by_row(false, columns)
    :key(:down, :plain) => editor.move_by_row(true, columns)
    else => clipboard.handle_event(edit editor, line_breaks.made_ordinary(event))
  }
}
