# Fresh Words
A terminal editor for a judge who writes many short critiques, all to be read aloud in one evening. As you type, it highlights the runs of words that you've used on someone else, and shows the closest earlier comment. It also tracks pet adjectives and repeated openings. When you're done, it writes a reading script and a slip for each entry.

    stet build
    tmp/main spring-open

`spring-open` is the evening's folder, which is created if it's missing. Type or paste the pictures' titles, press Esc, and then Enter to write the first comment. Your work is saved as you type. Run the same command to carry on.

## The screen
| In a comment | Means |
|-|-|
| On yellow | A run of words that another comment has too, unless you've kept it |
| Bold magenta | A pet adjective |
| Underlined cyan | A repeated opening |
| Green italics | A title or a technical term, which doesn't count |

Runs are compared without their case or punctuation, and a hyphen or a dot is taken as a space. So "over-exposed" matches "over exposed", but differs from "overexposed".

In another entry's comment, a title of one or two words is ordinary words wherever one of them begins with a small letter. So "the light" and "The eye" count, while "Red Kite" and "Red Kite's" don't. That has a limit: with a picture called "Light", "Light" at the start of a sentence is taken for the title. A title in its own entry's comment, a longer title and a term never count, whatever their case.

In the reading order, `!` marks a comment that shares a run that isn't kept, `✓` one that doesn't, and `·` an entry that has no comment yet.

Each other comment with the same adjective or opening weighs 4 if it's next door in the reading order, 3 or 2 if it's two or three away, and 1 further off. They're highlighted from a total of 4. "Habits here" lists as many as fit, heaviest first, and `h` lists them all.

Once you've exported, "Script and slips are out of date" shows on the last row whenever the titles, the comments or their order differ from those last exported, even after you reopen the evening. It goes when you export again, or put things back as they were. After an export that failed or was cut short, or one made by an earlier version, it shows until one succeeds. Terms, watched words, the run length, keeps and your own edits to the exported files make no difference to it. Ctrl-C and a closed terminal never export or ask.

## If evening.json changes while it's open
A sync or a restore may replace the file. So at every save, and on the way out, anything in it that this window didn't last read or write is first kept beside it, byte for byte, as evening-other-N.json, with the lowest free N. Then your evening is saved. The last row names the latest copy until you quit, and then each copy is named on the terminal.

Nothing is merged. To open a copy, put it in a new folder under the name evening.json:

    mkdir other
    cp spring-open/evening-other-1.json other/evening.json
    tmp/main other

A copy that isn't a whole evening is refused, so read that one in a text editor.

A missing evening.json is written again. If the file can't be read or kept, or the folder is missing, nothing is overwritten, and "Not saved" shows until a save works. If it still fails on the way out, the evening is printed.

The limits:
- Another program's change at the very instant of saving, between the last look at the file and its replacement, can still be lost. If that program is still writing the file, the copy has only what it had written by then.
- The file is looked at only when saving and on the way out. If it's replaced twice in between, just the later version is kept. If it's replaced or deleted, and then the program is killed before it saves, your evening isn't written again.
- An evening that's printed to a terminal that has been closed is lost.

## The first export
If an evening's first export would replace or remove a script.txt, a slips.html or a slips/slip-NNN.txt, it asks first, and names one of them. Enter or Esc goes back with nothing touched, and Tab and then Enter goes ahead. Later exports replace those files without asking, along with any edits of yours. It asks again if it can't tell whose they are, as after a failed export.

## Keeping the repeats that you mean
`p` lists the whole evening's shared phrases, with those in the most entries first. Each row is one line. Below the list are as much of the chosen row's phrase as fits in five lines, its entries, and the one that Enter will open.

`k` keeps a phrase for just the entries now on its row. Between those it earns no `!`, isn't on yellow and doesn't choose the closest comment, though "Shared phrases" still lists it. If another entry gets the phrase, or the run grows or shrinks, it's flagged again. Keeps are saved with the evening, follow their entries, and still hold if a run goes away and comes back. An earlier version of the program can't open an evening that this one has saved.

## Bringing back an entry
`u` in the reading order brings back the entry that you removed last, with its title, comment and keeps, at the number that it had. Press it again for the one before, and so on. It undoes nothing else, so if you've pressed `k` on a phrase in between, the entry comes back without that keep. Once you quit, a removed entry is gone for good.

## Moving text between comments
Cut it, go to the other comment, and press Ctrl-Y, as often as you like. There are two limits:
- Only the last cut is held, and only until you quit. Each cut replaces the one before, unless it cuts nothing, so move a comment one paragraph at a time.
- Ctrl-Z reaches back only to when you selected the entry, or brought it back. Once you've been to another entry, it can't undo a cut.

## Keys
| In the reading order | |
|-|-|
| Up, Down, Enter | Choose an entry, and write its comment |
| `a`, `r`, Delete | Add titles, rename the entry, remove it |
| `u` | Bring back the entry that was removed last. The help shows it just when there is one |
| `[`, `]` | Move the entry earlier or later |
| `+`, `-` | Choose how many words make a run (4 at first) |
| `t`, `w` | Edit the technical terms, or more words to watch as adjectives |
| `h` | List the habits of the whole evening |
| `p` | List the shared phrases of the whole evening |
| `n` | Go to the next entry with `!`, going round from the end |
| `x` | Export script.txt, a file for each slip in slips/, and slips.html to print and cut apart. It says how many entries still have `!` |
| `q` | Quit. If the script and slips are out of date, it asks first: Enter quits without exporting, Tab and then Enter exports and quits, and Esc goes back |

| In the list of phrases | |
|-|-|
| Up, Down | Choose a row |
| Left, Right | Choose one of its entries |
| Enter | Write that entry's comment, with the cursor at the phrase |
| `k` | Keep the phrase, or withdraw the keep |
| Esc | Close the list |

| In a comment | |
|-|-|
| Page Down, Page Up | Go to the next or previous entry |
| Tab | Go to "Shared phrases", which shows the nearest comment that has the chosen phrase |
| Ctrl-U, Ctrl-K | Cut back to the start of the paragraph, or on to its end. At its end, Ctrl-K cuts the line break |
| Ctrl-W, Alt-Backspace | Cut the word before the cursor. So does Ctrl-Backspace, in some terminals |
| Alt-D | Cut the word after the cursor |
| Ctrl-Y | Put in the text that was cut last, from any comment |
| Ctrl-Z, Ctrl-R | Undo, redo |
| Esc | Go back to the reading order |

| In "Shared phrases" | |
|-|-|
| Tab | Go to the next phrase, round from the last to the first |
| Up, Down | Choose a phrase |
| Esc, Shift-Tab | Go back to the comment |

## What's proved
These rules are proved for any evening, within three limits:
- They start from the words that a comment, title or term is split into. Splitting text into words, ignoring case and punctuation, and spotting an 's or a small first letter are only tested.
- They're about what the program works out. That each key does its job, and that the screen shows the result, are only tested.
- None of them says that the program can't crash.

The rules:
- **Titles and terms.** A word doesn't count if it's inside a whole title or term, even one with an 's after it or a full stop in the middle. Every other word counts. There's one exception: another entry's title of one or two words does count where the comment begins either word with a small letter, unless it's also a term.
- **Runs.** Every run that the selected comment shares with another is found, with its place in both, if enough of its words count. Each run that's found is really shared, has enough words that count, and can't be made longer at either end. In the selected comment, all of each run that isn't kept is on yellow, and nothing else is.
- **The evening's list.** When the list opens, every run, kept or not, is on a row that has exactly its words and names its entry. A row names only entries that share that very run, and has its first place in each. That no two rows are alike, their order, and that the list stays true while it's open, are only tested.
- **Keeps.** A run is kept exactly when those very words are kept for both of its entries. `k` either keeps the phrase for just the row's entries or withdraws it from all, and changes no other keep, title, comment or setting. Which of the two it does is only tested, and so is the word "kept" beside a row. Typing, renaming, moving and removing leave each remaining entry its own keeps, and a new entry has none.
- **The marks.** An entry gets `!` exactly when it shares a run that isn't kept, and the total at the top counts those entries. `n` finds the next of them, going round, or stays put if there's no other.
- **The closest comment.** It's the earlier comment that shares the most words, and the nearest in a tie. If no earlier one shares a run, it's chosen among the later ones in the same way. Kept runs are left out, and so is a word that doesn't count in one of the two comments.
- **Habits.** Each of the selected comment's habits is weighed by every other comment that has it, however far away. A use never weighs less for being nearer, and a use next door weighs more than any further off, and is enough for a highlight. Just the habits that weigh 4 or more are highlighted, except where yellow covers them. A word that doesn't count is never a pet adjective, and a watched one such as "eye-catching" is tracked just where all of it appears. Which other words are adjectives, finding openings, the exact weights and the list under `h` are only tested.
- **Keeping up.** After every change, you're editing the selected entry's comment, and its runs, its habits, its closest comment and all the marks are those of the evening as it now is.
- **Edits.** Typing changes only the selected entry's comment. Renaming changes no comment and no other entry. Adding, moving or removing an entry keeps every remaining title with its comment. None of those changes the terms, the watched words or the run length, and changing those settings changes no entry. Stopping the program with a dialog open changes no entry that was there. What becomes of a pasted line break is only tested.
- **Cut text.** Nothing that you do outside a comment changes the text that was cut last. What each key cuts, and that Ctrl-Y puts it in, are only tested.
- **Bringing back.** A removed entry is set aside whole, with its number. Nothing changes it there, except that `k` takes away its keep of that phrase. Bringing back undoes just the latest removal, once: that very entry returns at that number and is selected, and the other entries, their order and the settings stay as they are. With nothing to bring back, nothing changes. Removing an entry and bringing it straight back leaves the evening just as it was. That quitting forgets the removed entries is only tested.
- **The export.** If it succeeds, it has saved a slip file for each entry, with exactly its own title and comment. The script has every comment that isn't blank, under its number and title, and slips.html has a box for every slip. It saves no other file but last-export.json, and removes only slips that are numbered past the last entry. The rest is only tested: that a box in slips.html holds its slip's words and no others, that the script and slips.html are in order and have nothing more, that no two slips have the same file name, and that all the old ones are removed.
- **The first export.** Nothing that you do in the editor makes an evening count as exported, except an export that finishes. An export that hasn't been told that it may replace files writes nothing unless it has found no file at any name that it would write. When it's told so, looking for the slips that it would remove, and judging an evening from an earlier version, are only tested. A file that arrives in the middle of an export isn't noticed.
- **The out-of-date warning.** It shows unless no export is known of, or the last one finished with exactly these titles and comments in this order. It goes by the record of that export, so it doesn't notice if you change or delete the files. An export marks its record as unfinished before it touches the script or a slip, and as finished only once they've all been written. Noticing that an export failed, reading the record back, the question on quitting, and that nothing is exported unless you ask, are only tested. So is a kill, a power cut or a failing disk during an export.
- **Saving.** A save counts as done only if writing that very evening succeeded. Before a save writes over what it has found in evening.json, it copies that to a new file, byte for byte, unless this window has itself loaded, copied or tried to write those very bytes. The save on the way out is skipped only if the evening is unchanged, and the file has just been found unchanged too. When it saves, that last look at the file, the copies' names, the warnings, the printing, and that the file reads back, are only tested, including with a full disk, a power cut, a kill and a second copy of the program.

For evenings of seventy comments, src/whole_evening.tests compares each entry's screen, with its marks and highlights, against a plain version that shares no code with the program. It does so after opening, after edits and after keeping, and compares the evening's list too. On smaller evenings, it also does so as entries are removed and brought back.

Seventy comments of 150 words open in about 50 ms, and a key takes 5 ms to reach the screen, with or without thousands of keeps. Opening, `p`, `k`, `u`, and changing the titles, terms or run length, compare every pair of comments, which takes about 3 seconds for 700.
