// Pet adjectives and repeated openings, for the selected comment and for the whole evening.
import extra/term_ui as ui
import extra/tui { Run }
import ./habits { Tally }
import ./styles
import ./wording

// Lists the selected comment's habits, each with the nearest of the other entries first.
pub fn show_for_entry(tallies: [Tally], entry: Size) {
  ui.panel("Habits here", height: :percent(35), () => {
    for tally in tallies {
      nearest_first = tally.entries.sorted_by(other => (other - entry).abs())
      ui.styled_text([name(tally), where_used(nearest_first)], wraps: false)
    }
  })
}

pub fn show_for_evening(tallies: [Tally]) {
  if tallies.is_empty() {
    ui.text("No adjective or opening is in more than one comment.")
  }

  ui.scroll_list("habits", tallies.size, index => {
    tally = tallies[index]
    ui.row(gap: 1, () => {
      ui.styled_text([name(tally)], width: :fixed(22))
      ui.label("×{tally.entries.size}", align: :right, width: :fixed(5))
      ui.styled_text([where_used(tally.entries)], width: :fill)
    })
  })
}

fn name(tally: Tally) -> Run {
  text = match tally.habit.kind {
    :opening => "“{tally.habit.key}…”"
    :adjective => tally.habit.key
  }

  Run { text, style: if tally.is_heavy() { styles.habit(tally.habit.kind) } else { tui.Style {} } }
}

fn where_used(entries: [Size]) -> Run {
  Run { text: " {wording.in_entries(entries)}", style: styles.muted }
}
