// The state of the editor, and what the judge can do to it. This module doesn't draw anything.
import io
import extra/tui { Editor }
import ./clipboard { Clipboard }
import ./evening { Entry, Evening, tidy_lines }
import ./export_permission { Consent, Exporter, InTheWay }
import ./findings { Findings }
import ./habits { Tally }
import ./last_export { LastExport }
import ./phrase_list { OpenList, Place, Row }
import ./review { Review }
import ./runs { MinWords }
import ./tallies { all_habits }

pub type AfterExport = stay | quit

// Each holds what it shows, or what has been typed into it.
pub type Dialog =
  | add_entries(Editor)
  | rename(Text)
  | remove
  | terms(Editor)
  | watched_words(Editor)
  | replace_files(example: Text, then: AfterExport)
  | exported
  | export_failed(Text)
  | quit
  | habits(Frozen<List<Tally>>)
  | phrases(OpenList)

// An entry that was removed, and where it was in the reading order then.
pub data Removal { index: Size, entry: Entry }

// The selected entry's comment, as it's being worked on.
pub data CurrentComment {
  // This holds its text, with its cursor and its undo steps.
  editor: Editor,
  findings: Frozen<Findings>,
  selected_phrase: Size = 0,
}

// Each entry starts afresh, so that an undo can't bring back another entry's words.
fn CurrentComment.new(evening: Evening, review: Review, index: Size) -> CurrentComment {
  CurrentComment {
    editor: Editor.with_text(evening.entries.get(index)?.comment else "", []),
    findings: findings_for(review, index),
  }
}

fn findings_for(review: Review, index: Size) -> Frozen<Findings> {
  // No entry goes without its findings, not even the last.
  claim if index < review.passages.size { identical(result.value, Findings(review, index)) }

  Frozen.of(if index < review.passages.size { Findings(review, index) } else { Findings {} })
}

pub type App {
  pub readonly evening: Evening,
  pub readonly review: Review,
  pub readonly last_export: LastExport,
  // These can still be brought back. The latest is last.
  pub readonly removals: List<Removal> = [],
  // This is 0 while there are no entries.
  pub readonly selected: Size,
  pub readonly current: CurrentComment,
  pub readonly clipboard: Clipboard = Clipboard.new(),
  // The view edits the draft or the choice that this holds.
  pub dialog: Dialog? = none,
  // Where the list of the evening's phrases was left, and so will reopen.
  last_list_row: Size = 0,
}
  // All that's shown is about the selected entry, in the evening as it is now.
  claim @selected == 0 or @selected < @evening.entries.size
  claim @review.is_of(@evening)
  claim identical(@current.findings, findings_for(@review, @selected))
  claim if @evening.entries.get(@selected) is some(entry) {
    @current.editor.text() == entry.comment
  }

  // With no entries, the editor is ready for the first entry that's added.
  claim if @evening.entries.is_empty() { @current.editor.text() == "" }

  // Nothing but an export changes what's known of the last one.
  claim every method except [export] { identical(@last_export, old @last_export) }

  // Nor can anything else make an evening count as exported.
  claim every method except [export] { @evening.was_exported == old @evening.was_exported }

  // Whatever is done in between, each removed entry's place will be there when its turn comes.
  claim every at, removal in @removals {
    removal.index < @evening.entries.size + @removals.size - at
  }

  // Nothing else loses or changes an entry that's away.
  claim every method except [remove_entry, bring_back, toggle_keep] { @removals == old @removals }

  // What was cut outlasts all that's done outside a comment.
  claim every method except [write] { identical(@clipboard, old @clipboard) }

// Starts at the first entry that has no comment, or asks for titles if there are no entries.
pub fn App.new(take evening: Evening, take last_export: LastExport = :untried) -> App {
  claim result.evening == old evening

  selected = evening.entries.find_where(entry => not entry.is_written()) else 0
  review = Review(evening)
  current = CurrentComment(evening, review, selected)
  var app = App { evening, review, last_export, selected, current }
  if app.evening.entries.is_empty() { app.open_add_entries() }
  app
}

pub fn App.entry(self) -> read Entry? { @evening.entries.get(@selected) }

// Does nothing if there's no such entry, as before the first or after the last.
pub fn App.select(edit self, index: Int) {
  claim @evening == old @evening
  claim @selected == if 0 <= index < @evening.entries.size { index } else { old @selected }

  if 0 <= index < @evening.entries.size and index != @selected {
    @selected = index
    @current = CurrentComment(@evening, @review, index)
  }
}

pub fn App.select_phrase(edit self, index: Size) { @current.selected_phrase = index }

// Selects the place's entry, and puts the cursor at its start.
pub fn App.go_to(edit self, place: Place) {
  require place.entry < @evening.entries.size

  claim @evening == old @evening and @selected == place.entry

  @select(place.entry)
  @current.editor.set_cursor(place.span.start)
}

// Makes a change that can affect any comment's findings, such as one to the titles or the terms.
fn App.review_all(edit self, take changed: Evening) {
  proved require keeps_comments(changed.entries, @evening.entries)
  proved require every entry in changed.entries[@evening.entries.size..] { entry.comment == "" }
  proved require changed.was_exported == @evening.was_exported

  claim @evening == old changed and @selected == old @selected

  @evening = changed
  @review = Review(@evening)
  @current.findings = findings_for(@review, @selected)
}

// Each comment is still at its place in the reading order.
spec fn keeps_comments(after: [Entry], before: [Entry]) -> Bool {
  before.size <= after.size
    and every index, entry in before { after[index].comment == entry.comment }
}

// Passes the editor to `change`, which returns whether it did anything, and keeps what it wrote.
pub fn App.write(edit self, change: fn(edit Editor, edit Clipboard) -> Bool) -> Bool {
  require @selected < @evening.entries.size

  // What's in the editor goes under the selected entry's title, and nowhere else.
  claim @selected == old @selected and @evening.has_settings_of(old @evening)
  claim @evening.entries == (old @evening.entries).with_item_at(@selected, Entry {
    ..(old @evening.entries)[@selected],
    comment: @current.editor.text(),
  })

  is_handled = change(edit @current.editor, edit @clipboard)
  comment = @current.editor.text()
  if comment != @evening.entries[@selected].comment {
    @evening.set_comment(@selected, comment)
    @review.set_comment(@selected, @evening.entries[@selected])
    @current.findings = findings_for(@review, @selected)
  }

  is_handled
}

pub fn App.is_export_out_of_date(self) -> Bool {
  // There's no warning just if there has been no export, or the last had these very words.
  claim result != (@last_export is :untried or @last_export.vouches_for(@evening.entries))

  @last_export.is_out_of_date(@evening.entries)
}

// If the export doesn't finish, a dialog asks for consent or says what went wrong, and this returns
// false.
pub fn App.export(edit self, consent: Consent, then: AfterExport, write_files: Exporter) -> Bool {
  claim @evening.entries == old @evening.entries and @evening.has_settings_of(old @evening)
  claim @evening.was_exported == if result { some(true) } else { old @evening.was_exported }

  // A question changes nothing. After a failure, no edit can take the warning away.
  claim if result {
    @last_export.vouches_for(@evening.entries)
  } else if @dialog is some(:replace_files(..)) {
    identical(@last_export, old @last_export)
  } else {
    @last_export is :unfinished
  }

  write_files(@evening, export_permission.decide(consent, @evening, @last_export)) catch e {
    match e {
      InTheWay(file) => @open(:replace_files(file.name, then))
      io.Error(reason) => {
        @last_export = :unfinished
        @open(:export_failed("{reason}"))
      }
    }

    return false
  }

  @evening.was_exported = true
  @last_export = LastExport.of(@evening.entries)
  true
}

pub fn App.open(edit self, dialog: Dialog) {
  claim @evening == old @evening

  @dialog = dialog
}

pub fn App.open_add_entries(edit self) { @open(:add_entries(list_editor([]))) }

pub fn App.open_rename(edit self) { @open(:rename(@evening.entries[@selected].title)) }

pub fn App.open_terms(edit self) { @open(:terms(list_editor(@evening.terms))) }

pub fn App.open_watched_words(edit self) {
  @open(:watched_words(list_editor(@evening.watched_words)))
}

pub fn App.open_habits(edit self) { @open(:habits(Frozen.of(all_habits(@review)))) }

pub fn App.open_phrases(edit self) {
  @open(:phrases(OpenList {
    rows: Frozen.of(phrase_list.rows(@review)),
    chosen_row: @last_list_row,
  }))
}

// Each item ends with a line break, so that the cursor starts on a new line.
fn list_editor(items: [Text]) -> Editor {
  Editor.with_text(items.map(item => "{item}\n").join(""), [])
}

// Keeps the row's phrase for just its entries, or withdraws it altogether if the row is kept.
pub fn App.toggle_keep(edit self, row: Row) {
  claim @evening.entries.size == old @evening.entries.size
    and @evening.has_settings_of(old @evening)
  claim every index, entry in @evening.entries {
    entry.differs_only_in(row.keys, (old @evening.entries)[index])
      and entry.kept.has(row.keys)
        == (not row.is_kept(old @evening.entries) and row.places.any(place => place.entry == index))
  }

  // An entry that's away loses that keep, and nothing else.
  claim @removals.size == old @removals.size and every at, removal in @removals {
    removal.index == (old @removals)[at].index
      and removal.entry.differs_only_in(row.keys, (old @removals)[at].entry)
      and not removal.entry.kept.has(row.keys)
  }

  var changed = copy @evening
  entries = if row.is_kept(@evening.entries) { [] } else { row.entries() }
  changed.keep(row.keys, entries)
  @review_all(changed)

  // Otherwise, bringing an entry back would revive a keep that has been withdrawn or replaced.
  for edit removal in @removals { removal.entry.withdraw_keep(row.keys) }
}

// Closes the dialog, and keeps what was typed into it.
pub fn App.accept_dialog(edit self) {
  claim keeps_comments(@evening.entries, old @evening.entries)
  claim every index, entry in old @evening.entries {
    index == old @selected or @evening.entries[index] == entry
  }

  // No entry gains or loses a keep, and a new one has none.
  claim every index, entry in @evening.entries {
    if (old @evening.entries).get(index) is some(before) {
      entry.kept == before.kept
    } else {
      entry.kept.is_empty()
    }
  }

  // Each dialog changes only what it's for.
  claim old @dialog is some(:add_entries(_) | :rename(_))
    or @evening.entries == old @evening.entries
  claim old @dialog is some(:rename(_)) or (old @evening.entries).is_prefix_of(@evening.entries)
  claim old @dialog is some(:terms(_)) or @evening.terms == old @evening.terms
  claim old @dialog is some(:watched_words(_))
    or @evening.watched_words == old @evening.watched_words
  claim @evening.min_words == old @evening.min_words

  dialog = @dialog.take() else return
  match dialog {
    :add_entries(draft) => @add_entries(draft.text())
    :rename(draft) => @rename(draft)
    :terms(draft) => {
      var changed = copy @evening
      changed.terms = tidy_lines(draft.text())
      @review_all(changed)
    }
    :watched_words(draft) => {
      var changed = copy @evening
      changed.watched_words = tidy_lines(draft.text())
      @review_all(changed)
    }
    :remove
      | :replace_files(..)
      | :exported
      | :export_failed(_)
      | :quit
      | :habits(_)
      | :phrases(_) => {}
  }
}

// Closes the dialog, and drops anything that was typed into it.
pub fn App.dismiss_dialog(edit self) {
  claim @evening == old @evening

  if @dialog is some(:phrases(list)) { @last_list_row = list.chosen_row }
  @dialog = none
}

// For when the program is stopped. Like Esc, this keeps what's in a list, but not a new title.
pub fn App.close_dialog_to_stop(edit self) {
  claim (old @evening.entries).is_prefix_of(@evening.entries)

  if @dialog is some(:rename(_)) { @dismiss_dialog() } else { @accept_dialog() }
}

// Adds an entry for each line of the draft, at the end of the reading order.
fn App.add_entries(edit self, draft: Str) {
  claim (old @evening.entries).is_prefix_of(@evening.entries)
  claim every entry in @evening.entries[(old @evening.entries.size)..] { entry.kept.is_empty() }
  claim @evening.has_settings_of(old @evening)

  var changed = copy @evening
  for title in tidy_lines(draft) { changed.add(title) }
  @review_all(changed)
}

// A blank draft leaves the title as it was.
fn App.rename(edit self, draft: Str) {
  title = tidy_lines(draft).first() else return
  var changed = copy @evening
  changed.rename(@selected, title)
  @review_all(changed)
}

// Swaps the selected entry with the one at `index`, if there is one, and keeps it selected.
pub fn App.move_to(edit self, index: Int) {
  claim is_permutation(@evening.entries, old @evening.entries)
  claim @entry() == (old self).entry()
  claim every other, entry in old @evening.entries {
    other == index or other == old @selected or @evening.entries[other] == entry
  }

  claim @evening.has_settings_of(old @evening)

  if 0 <= index < @evening.entries.size {
    @evening.swap(@selected, index)
    @review.swap(@selected, index)
    @selected = index
    @current.findings = findings_for(@review, index)
  }
}

pub fn App.remove_entry(edit self) {
  claim @evening.entries == (old @evening.entries).without(old @selected)
  claim @evening.has_settings_of(old @evening)
  claim @removals
    == old @removals
      + [Removal { index: old @selected, entry: (old @evening.entries)[old @selected] }]

  @removals.push(Removal { index: @selected, entry: @evening.entries[@selected] })
  @evening.remove(@selected)
  if @selected > 0 and @selected == @evening.entries.size { @selected -= 1 }
  @review = Review(@evening)
  @current = CurrentComment(@evening, @review, @selected)
}

// Undoes the latest removal, if there is one, and selects its entry.
pub fn App.bring_back(edit self) {
  claim if (old @removals).last() is some(latest) {
    @removals + [latest] == old @removals
      and @selected == latest.index
      and @evening.entries[@selected] == latest.entry
      and @evening.entries.without(@selected) == old @evening.entries
      and @evening.has_settings_of(old @evening)
  } else {
    identical(self, old self)
  }

  removal = @removals.pop() else return
  @evening.insert(removal.index, removal.entry)
  @selected = removal.index
  @review = Review(@evening)
  @current = CurrentComment(@evening, @review, @selected)
}

// Removing an entry and bringing it straight back leaves the evening just as it was. This is here
// only for its claim, which can't make those calls itself.
pub fn removal_is_undone(before: App) -> Bool {
  require before.selected < before.evening.entries.size

  claim result

  var after = copy before
  after.remove_entry()
  after.bring_back()
  after.evening == before.evening
    and after.selected == before.selected
    and after.removals == before.removals
}

// Does nothing if that would make runs shorter than one word.
pub fn App.change_min_words(edit self, change: Int) {
  claim @evening.entries == old @evening.entries
  claim @evening.terms == old @evening.terms
    and @evening.watched_words == old @evening.watched_words

  min_words = @evening.min_words.checked_add(change) else return
  var changed = copy @evening
  changed.min_words = MinWords.of(min_words) else return
  @review_all(changed)
}
