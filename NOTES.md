# Notes

## Open questions about the spec
None.

## Rules that must always hold
1. Every run of at least the chosen number of words that two of my comments share is found, whatever its case and punctuation. It's reported at its full length, and only if both comments really have it. Kept or not, it's in the evening's list.
2. My technical terms never count as repetition, and nor do picture titles. The exception is another entry's title of one or two words, where one of them begins with a small letter, so that such a title never hides a repeat between two other pictures.
3. Keeping never hides a repeat unless I kept those very words for both of those pictures.
4. A habit in a nearby entry never weighs less than the same habit further off.
5. What I write stays under the title that I wrote it for, and is there when I come back. When I quit, my evening is on disk or printed.
6. Saving never destroys comments that came from elsewhere.
7. A removed entry comes back with exactly the title and comment that it had, and no other entry's title or comment changes. Bringing it straight back leaves the evening just as it was.
8. Each slip has its own entry's comment, and nobody else's.
9. My script and slips are written only when I ask, and an evening's first export never replaces or removes one without asking me.
10. If I've exported and no warning shows, the last export had every title and comment as it is now, in this order.

## Other rules
### Words and runs
- A word is a stretch of letters and digits. An apostrophe inside one is dropped, even if it's typed as an accent, so "it's" and "it´s" are "its". Any other punctuation separates words, so "f/2.8" is three words.
- "&" is punctuation, and isn't the word "and". So "light & shade" differs from "light and shade", and the term "black and white" doesn't let off "black & white".
- Text without spaces, such as Japanese, has a whole clause as one word.
- Accents matter, and so do endings: "leading line" and "leading lines" are two terms.
- A run may cross the end of a sentence or a paragraph.
- A comment is compared with later ones too, but not with itself.
- The panel with the other comment shows as much as fits, around the first shared run, and doesn't scroll. To read the rest, go to that entry.

### Titles and terms
- A title's or a term's words add nothing to a run's count, and don't cut it. So with 4 chosen, "the depth of field is" isn't reported, and "a clever use of depth of field here" is reported whole.
- A word of a run counts only if it's let off in neither comment.
- A number or an author that's pasted with a title is part of that title. So a picture called "12 Mist over the Long Water" doesn't let off "Mist over the Long Water".
- A word that begins with a digit, like "50mm", doesn't begin with a small letter.
- Two entries may have the same title. It's then each one's own, and is let off in both comments whatever its case.
- A new evening starts with a dozen common photographic terms, which can be removed.

### Habits
- Adjectives are English. They're recognized by a built-in list (src/adjectives.txt) and by endings such as -ful and -ous, with no regard for grammar.
- An adjective that's listed as a term is no longer tracked, and stops counting in runs too.
- Each line of the watched words is one adjective, so "eye-catching" doesn't make a habit of "eye".
- A habit weighs once for each other comment that has it, however often it's there.
- An opening is a comment's first two words that count. A title or a term among them stands for any, so "Red Kite is a" and "Old Pier is a" open alike.

### The evening's list, and keeps
- Runs with the same words make one row, whose entries are those that share it at that full length. Among rows with as many entries, longer ones come first, and then the one that's read out earlier.
- The chosen entry is the row's last whenever the list opens or another row is chosen. Until quitting, the list reopens at the row number that was last chosen, or at its last row if it's now shorter.
- `k` keeps a row's phrase in place of any entries that it was kept for before. A row is kept if all its runs are, and there `k` withdraws the keep from every entry, even one that no longer has the phrase.
- A comment whose runs are all kept has no closest comment, and the panel says why. Tab still shows a kept phrase's nearest comment, scrolled to the run but with no yellow.

### Editing
- New entries go at the end, and removing one asks first. A removed entry isn't saved while it's away, so a kill loses it.
- A click in the reading order chooses an entry. The wheel does so only while the focus is there, and never while a comment is being written.
- Ctrl-Z works only in a comment. It never brings back an entry, and never suspends the program.
- A dialog's cuts are its own. They don't replace the text that was cut from a comment, and Ctrl-Y there doesn't put that in.
- What's typed into a dialog is saved only once it's accepted, so a kill loses it. Ctrl-C or a closed terminal accepts it, except in a rename, which it cancels.
- U+000B, U+000C, U+0085, U+2028 and U+2029 become ordinary line breaks as they're pasted into a comment or a list, and spaces in a rename. Other pasted control characters are kept, in the slips too.

### Saving
- Changes are saved to evening.json every half second, and on the way out.
- Saves go to the folder's name as it was given. They don't follow a folder that's renamed, or make a missing one again.
- On opening, an evening.json that can't be understood is refused and left alone. So is an evening that's open in another window.

### Exporting
- Slips are numbered by reading order, and an export removes any slips/slip-NNN.txt past the last entry. An entry with no comment gets a slip with just its title.
- Each export is recorded in last-export.json, and fails if it can't be. Handouts whose record is missing or damaged count as out of date. An export that can't write at all, even on the way out, changes nothing on disk, so reopening goes by the export before it.
- evening.json says whether its evening has ever been exported, since last-export.json may be another evening's. An export replaces files without asking only if it has, and the last export is recorded as finished. A file from an earlier version doesn't say, and counts as exported if it has at least half of the recorded entries, word for word.
