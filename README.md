# Fresh Words
Fresh Words is a terminal editor for a camera club's judge, who writes many short comments that will all be read aloud in one evening. As you type, it highlights the runs of words that you've already used on someone else, and shows the closest earlier comment. It also tracks pet adjectives and repeated openings. When you're done, it writes a reading script, and a slip for each entry.

## A first evening
Build the program, and give it a folder for the evening. It creates the folder if that's missing.

    stet build
    tmp/main spring-open

1. Type `Old Pier`, `Red Kite` and `Dawn`, with Enter after each, and then press Esc. You could paste a list of titles instead.
2. Press Enter, and write Old Pier's comment: `A calm scene, and the eye is led along the rail.`
3. Press Page Down, and write Red Kite's: `Sharp feathers, and the eye is led to the beak.` The words "and the eye is led" turn yellow, both entries get a `!`, and the panels below say where you've used them:

       Shared phrases: 1
       5 words: “and the eye is led” also in 1

       Closest earlier: 1. Old Pier
       A calm scene, and the eye is led along the rail.

4. Press Ctrl-W seven times to cut the last seven words, and type `the wings point to the beak.` The yellow goes, and both entries get a `✓`.
5. Press Page Down, and write Dawn's comment: `Worth the early start.`
6. Press Esc to leave the comment, `x` to export, Enter to close the message, and `q` to quit.

The folder now has a file for each slip in slips/, a page called slips.html to print and cut apart, and this script.txt:

    1 of 3: Old Pier

    A calm scene, and the eye is led along the rail.


    2 of 3: Red Kite

    Sharp feathers, and the wings point to the beak.


    3 of 3: Dawn

    Worth the early start.

Your work is saved in evening.json as you type. Run `tmp/main spring-open` again to carry on.

## Keys
| In the reading order | |
|-|-|
| Up, Down, Enter | Choose an entry, and write its comment. |
| `a`, `r`, Delete | Add titles, rename the entry, or remove it. |
| `u` | Bring back the entry that was removed last. The help shows this key only when there is one. |
| `[`, `]` | Move the entry earlier or later. |
| `n` | Go to the next entry with `!`, going round from the end. |
| `p` | List the whole evening's shared phrases. |
| `h` | List the whole evening's pet adjectives and repeated openings. |
| `t`, `w` | Edit the technical terms, or more words to watch as adjectives. |
| `+`, `-` | Choose how many words make a run, which is 4 at first. |
| `x` | Export the script and slips. It says how many entries still have `!`. |
| `q` | Quit. If the script and slips are out of date, it asks first. Enter quits without exporting, Tab and then Enter exports and quits, and Esc goes back. |

| In a comment | |
|-|-|
| Page Down, Page Up | Go to the next or previous entry. |
| Esc | Go back to the reading order. |
| Tab | Go to "Shared phrases", which shows the nearest comment that has the chosen phrase. There, Up and Down choose a phrase, Tab goes round them, and Esc or Shift-Tab comes back. |
| Ctrl-Z, Ctrl-R | Undo or redo, as far back as when you selected the entry or brought it back. |
| Ctrl-W, Alt-Backspace | Cut the word before the cursor. So does Ctrl-Backspace, in some terminals. |
| Alt-D | Cut the word after the cursor. |
| Ctrl-U, Ctrl-K | Cut back to the start of the paragraph, or on to its end. At its end, Ctrl-K cuts the line break. |
| Ctrl-Y | Put in the text that was cut last, from any comment, as often as you like. |

| In the list of phrases | |
|-|-|
| Up, Down | Choose a row. Those with the most entries come first. Below the list are up to five lines of its phrase, its entries, and the one that Enter will open. |
| Left, Right | Choose one of its entries. |
| Enter | Write that entry's comment, with the cursor at the phrase. |
| `k` | Keep a phrase that you mean to repeat, or withdraw the keep. |
| Esc | Close the list. |

Only the last cut is held, and only until you quit. Each cut replaces the one before, unless it cuts nothing, so move a comment one paragraph at a time.

`u` brings an entry back with its title, comment and keeps, at the number that it had, and you can press it again for the one before. If you've pressed `k` on a phrase in between, the entry comes back without that keep. Once you quit, a removed entry is gone for good.

## What counts as a repeat
| In a comment | What it means |
|-|-|
| On yellow | Another comment has this run of words too, and you haven't kept it. |
| Bold magenta | This is a pet adjective. |
| Underlined cyan | This is a repeated opening. |
| Green italics | This is a title or a technical term, which doesn't count. |

In the reading order, `!` marks a comment that shares a run that isn't kept, `✓` one that doesn't, and `·` an entry that has no comment yet.

Runs are compared without their case or punctuation, and a hyphen or a dot is taken as a space. So "over-exposed" matches "over exposed", but differs from "overexposed". The closest comment is the earlier one that shares the most words that count, in runs that aren't kept, and the nearest in a tie. If no earlier one shares such a run, a later one is chosen in the same way, and is labeled so.

A title or a term doesn't count wherever all of it appears, whatever its case, and even with an 's after it or a full stop in the middle. The exception is another entry's title of one or two words, which does count wherever one of them begins with a small letter, unless it's also a term. So "the light" and "The eye" count, while "Red Kite" and "Red Kite's" don't. With a picture called "Light", though, "Light" at the start of a sentence is taken for the title.

`k` keeps a phrase for just the entries that are now on its row. Between those it earns no `!` and isn't on yellow, though it's still listed. If another entry gets the phrase, or the run grows or shrinks, it's flagged again. Keeps are saved with the evening, follow their entries, and still hold if a run goes away and comes back.

Pet adjectives and repeated openings are called habits. Each other comment with the same habit weighs 4 if it's next door in the reading order, 3 or 2 if it's two or three away, and 1 further off. A habit is highlighted from a total of 4, and "Habits here" lists as many as fit, heaviest first.

## Keeping your work safe
Once you've exported, "Script and slips are out of date" shows whenever the titles, the comments or their order differ from those last exported, even after you reopen the evening. It also shows after an export that failed, was cut short or was made by an earlier version, until one succeeds. Settings and keeps make no difference to it, and it doesn't notice if you change or delete the exported files. Ctrl-C and a closed terminal never export or ask.

If an evening's first export would replace or remove a script.txt, a slips.html or a slips/slip-NNN.txt, it asks first, and names one of them. Enter or Esc goes back with nothing touched, and Tab and then Enter goes ahead. Later exports replace those files without asking, along with any edits of yours. It asks again if it can't tell whose they are, as after a failed export. A file that arrives in the middle of an export isn't noticed.

A sync or a restore may replace evening.json while it's open. Before saving over such a file, or on the way out, the program keeps it byte for byte as evening-other-N.json, with the lowest free N. The last row names the latest copy, and each one is named on the terminal when you quit. Nothing is merged. To open a copy, put it in a new folder as evening.json, or use a text editor if it isn't a whole evening:

    mkdir other
    cp spring-open/evening-other-1.json other/evening.json
    tmp/main other

A missing evening.json is written again. If the file can't be read or kept, or the folder is missing, nothing is overwritten. After any failure, "Not saved" shows until a save works. If saving still fails on the way out, the evening is printed. Saving has these limits:
- Another program's change at the very instant of saving, between the last look at the file and its replacement, can be lost. If that program is still writing the file, the copy has only what it had written by then.
- The file is looked at only when saving and on the way out. If it's replaced twice in between, just the later version is kept. If it's replaced or deleted, and then the program is killed before it saves, your evening isn't written again.
- An evening that's printed to a terminal that has been closed is lost.
- An earlier version of the program can't open an evening that this one has saved.

## What's proved, and what's only tested
The proofs hold for any evening, and are about what the program works out. That each key does its job, and that the screen shows the result, are only tested. So are splitting text into words, ignoring case and punctuation, and spotting an 's or a small first letter. Nothing proves that the program can't crash.

- **Runs.** Every run that the selected comment shares is found at its full length, if enough of its words count, and nothing else is. Just those that aren't kept are on yellow. Which words count, the `!` marks and their total, `n` and the closest comment all follow the rules above, and the findings keep up with every change.
- **The list of phrases.** When it opens, every run is on a row with exactly its words, and a row names only entries that share that run, at its first place. That no two rows are alike, their order, and that the list stays true while it's open, are only tested.
- **Keeps.** A run is kept exactly when those very words are kept for both entries. `k` keeps the phrase for just the row's entries or withdraws it from all, and no edit passes a keep to another entry. Which of the two `k` does, and the word "kept" beside a row, are only tested.
- **Habits.** Every other comment that has a habit adds to its weight, a nearer one never adds less, and one next door adds most. Just the habits that weigh 4 or more are highlighted, except under yellow. A word that doesn't count is never a pet adjective, and a watched one is tracked just where all of it appears. Which other words are adjectives, finding openings, the exact weights and the list under `h` are only tested.
- **Edits.** Typing changes only the selected comment, and renaming only its title. Adding, moving and removing keep each remaining title with its comment, and `u` undoes just the latest removal. Nothing outside a comment changes the last cut. What each key cuts, that Ctrl-Y puts it in, pasted line breaks, and that quitting forgets removed entries, are only tested.
- **The export.** If it succeeds, each entry has a slip file with exactly its own title and comment, the script has every comment that isn't blank, and slips.html has a box for every slip. It saves no other file but last-export.json, and removes only slips past the last entry. That a box holds just its slip's words, that the script and slips.html are in order and have nothing more, that slips' file names differ, and that all the old ones go, are only tested.
- **The first export.** Only an export that finishes makes an evening count as exported in the editor. Without permission, an export writes nothing unless it has found no file at any name that it would write. Deciding whether it has permission, looking for slips that it would remove, and judging an evening from an earlier version, are only tested.
- **The out-of-date warning.** It shows unless no export is known of, or the last one is recorded as finished with exactly these titles and comments in this order. The record says so only once every file is written. Noticing a failed export, reading the record back, the question on quitting, that nothing is exported unless you ask, and a kill, a power cut or a failing disk during an export, are only tested.
- **Saving.** A save counts only if that very evening was written. It first copies what it found in evening.json, unless this window has loaded, copied or tried to write those very bytes. The last save is skipped only if the evening is unchanged, and the file was just found unchanged too. When it saves, that last look, the copies' names, the warnings, the printing, and that the file reads back, are only tested, including with a full disk, a power cut, a kill and a second window.

The tests also compare every screen of an evening of seventy comments with a plain version that shares no code with the program. Run `stet prove` and `stet test --scripts` to check all this. AGENTS.md says where each rule's code and tests are, and NOTES.md has the finer rules.

Seventy comments of 150 words open in about 50 ms, and a key takes 5 ms to reach the screen, with or without thousands of keeps. Opening, `p`, `k`, `u`, and changing the titles, terms or run length, compare every pair of comments, which takes about 3 seconds for 700.
