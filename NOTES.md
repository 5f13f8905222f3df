# Notes

## Open questions about the spec
None.

## Rules that must always hold
1. Every run of at least the chosen number of words that two of my comments share is found, whatever its case and punctuation.
2. A run is reported at its full length, and only if both comments really have it.
3. My technical terms never count as repetition, and nor do picture titles, except another entry's title of one or two words where one of them begins with a small letter.
4. A habit in a nearby entry never weighs less than the same habit further off.
5. Each slip has its own entry's comment, and nobody else's.
6. What I write stays under the title that I wrote it for, and is there when I come back.
7. A title of one or two words, written in small letters, never hides a repeat between two other pictures.
8. If I've exported and no warning shows, the last export had every title and comment as it is now, in this order.
9. My script and slips are written only when I ask.
10. Keeping never hides a repeat unless I kept those very words for both of those pictures.
11. Every shared run, kept or not, is in the evening's list at its full length.
12. An entry comes back with exactly the title and comment that it had, and no other entry's title or comment changes.
13. Removing an entry and bringing it straight back leaves the evening just as it was.
14. An evening's first export never replaces or removes a script or slip without asking.
15. Saving never destroys comments that came from elsewhere, and when I quit, my evening is on disk or printed.

## Other rules
- A word is a stretch of letters and digits. An apostrophe inside one is dropped, even if it's typed as an accent, so "it's" and "it´s" are "its". Any other punctuation separates words, so "well-seen" is "well seen", and "f/2.8" is three words.
- Accents matter, and so do endings: "leading line" and "leading lines" are two terms.
- A run may cross the end of a sentence or a paragraph.
- A title's or a term's words add nothing to a run's count, and don't cut it. So with 4 chosen, "the depth of field is" isn't reported, and "a clever use of depth of field here" is reported whole.
- The closest comment is the earlier one that shares the most words with this one in runs that aren't kept. The nearest in the reading order breaks a tie.
- A comment is compared with later ones too, but not with itself. If no earlier one shares such a run, the closest later one is shown, and is labeled so.
- The panel with the other comment shows as much as fits, around the first shared run, and doesn't scroll. To read the rest, go to that entry.
- A title or a term is let off only where all of it appears, with or without an 's after it. A word of a run counts only if it's let off in neither comment, both toward the chosen number and toward the closest comment.
- A word that begins with a digit, like "50mm", doesn't begin with a small letter.
- If two entries have the same title, it's each one's own, and is let off in both comments whatever its case.
- A new evening starts with a dozen common photographic terms, which can be removed.
- Adjectives are English. They're recognized by a built-in list (src/adjectives.txt) and by endings such as -ful and -ous, with no regard for grammar. Listing one as a term stops it from being tracked.
- Each line of the watched words is one adjective, tracked only where all of it appears. So "eye-catching" doesn't make a habit of "eye".
- A habit weighs once for each other comment that has it, however often it's there.
- An opening is a comment's first two words that count. A title or a term among them stands for any, so "Red Kite is a" and "Old Pier is a" open alike.
- In the evening's list, runs with the same words make one row, whose entries are those that share it at that full length. Rows with more entries come first, then longer ones, then the one that's read out earlier.
- The chosen entry is the row's last whenever the list opens or another row is chosen. Until quitting, the list reopens at the same row number, or at its last row if it's now shorter. Opening it while it's empty doesn't change that number.
- `k` keeps a row's phrase for just the entries now on it, in place of any that it was kept for before. On a kept row it withdraws the keep from every entry, even one that no longer has the phrase.
- A run is kept if exactly its words are kept for both its entries, and a row is if all its runs are. A kept run earns no `!` and isn't put on yellow, in either comment.
- A comment whose runs are all kept has no closest comment, and the panel says why. Tab still shows a kept phrase's nearest comment, scrolled to the run but with no yellow.
- Keeps are saved in evening.json, each with its entry, and outlast their runs. They change nothing in the script or slips, and never make them out of date.
- New entries go at the end. Two may have the same title.
- A click in the reading order chooses an entry. The wheel does so only while the focus is there, and never while a comment is being written.
- Ctrl-Z reaches back only to when the entry was selected or brought back, and never brings back an entry. Outside a comment it does nothing, and it never suspends the program.
- A dialog's cuts are its own. They don't replace the text that was cut from a comment, and Ctrl-Y there doesn't put that in.
- Removing an entry asks first. Until quitting, `u` in the reading order brings back the removed entries, the latest first, each at the number that it had. They aren't saved while they're away, so a kill loses them too.
- An entry comes back with its keeps, except for a phrase that `k` has withdrawn, or has kept for just other entries, while it was away.
- Changes are saved to evening.json every half second, and on the way out. If that fails, a warning stays until a save works, and if the last one fails, the evening is printed.
- Saves go to the folder's name as it was given. They don't follow a folder that's renamed, or make a missing one again.
- What's typed into a dialog is saved only once it's accepted, so a kill loses it. Ctrl-C or a closed terminal accepts it, except in a rename, which leaves the title as it was.
- On opening, an evening.json that can't be understood is refused and left alone. So is an evening that's open in another window.
- Each export is recorded in last-export.json, and fails if it can't be. Handouts whose record is missing or damaged count as out of date. An export that can't write at all, even on the way out, changes nothing on disk, so reopening goes by the export before it.
- evening.json says whether its evening has ever been exported, since last-export.json may be another evening's. An export replaces files without asking only if it has, and the last export is recorded as finished. A file from an earlier version doesn't say, and counts as exported if it has at least half of the recorded entries, word for word.
- An export replaces the old script and slips, with any edits made to them by hand, and removes any slips/slip-NNN.txt past the last entry.
- U+000B, U+000C, U+0085, U+2028 and U+2029 become ordinary line breaks as they're pasted into a comment or a list, and spaces in a rename. Comments that were saved with them stay as they are. Other pasted control characters are kept, in the slips too.
- Slips are numbered by reading order. An entry with no comment gets a slip with just its title.
