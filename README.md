# Fresh Words
A terminal editor for a judge who writes many short critiques, all to be read aloud in one evening. As you type, it highlights the runs of words that you've used on someone else, and shows the closest earlier comment. It also tracks pet adjectives and repeated openings. When you're done, it writes a reading script and a slip for each entry.

    stet build
    tmp/main spring-open

`spring-open` is the evening's folder, which is created if it's missing. Type or paste the pictures' titles, press Esc, and then Enter to write the first comment. Your work is saved as you type. Run the same command to carry on.

## The screen
| In a comment | Means |
|-|-|
| On yellow | A run of words that another comment has too, unless you've kept it |
| Bold magenta | A pet adjective |
| Underlined cyan | A repeated opening |
| Green italics | A title or a technical term, which doesn't count |

Runs are compared without their case or punctuation, and a hyphen or a dot is taken as a space. So "over-exposed" matches "over exposed", but differs from "overexposed".

In another entry's comment, a title of one or two words is ordinary words wherever one of them begins with a small letter. So "the light" and "The eye" count, while "Red Kite" and "Red Kite's" don't. That has a limit: with a picture called "Light", "Light" at the start of a sentence is taken for the title. A title in its own entry's comment, a longer title and a term never count, whatever their case.

In the reading order, `!` marks a comment that shares a run that isn't kept, `✓` one that doesn't, and `·` an entry that has no comment yet.

Each other comment with the same adjective or opening weighs 4 if it's next door in the reading order, 3 or 2 if it's two or three away, and 1 further off. They're highlighted from a total of 4. "Habits here" lists as many as fit, heaviest first, and `h` lists them all.

Once you've exported, "Script and slips are out of date" shows on the last row whenever the titles, the comments or their order differ from those last exported, even after you reopen the evening. It goes when you export again, or put things back as they were. After an export that failed or was cut short, or one made by an earlier version, it shows until one succeeds. Terms, watched words, the run length, keeps and your own edits to the exported files make no difference to it. Ctrl-C and a closed terminal never export or ask.

## Keeping the repeats that you mean
`p` lists the whole evening's shared phrases, with those in the most entries first. Each row is one line. Below the list are as much of the chosen row's phrase as fits in five lines, its entries, and the one that Enter will open.

`k` keeps a phrase for just the entries now on its row. Between those it earns no `!`, isn't on yellow and doesn't choose the closest comment, though "Shared phrases" still lists it. If another entry gets the phrase, or the run grows or shrinks, it's flagged again. Keeps are saved with the evening, follow their entries, and still hold if a run goes away and comes back. An earlier version of the program can't open an evening that this one has saved.

## Bringing back an entry
`u` in the reading order brings back the entry that you removed last, with its title, comment and keeps, at the number that it had. Press it again for the one before, and so on. It undoes nothing else, so if you've pressed `k` on a phrase in between, the entry comes back without that keep. Once you quit, a removed entry is gone for good.

## Keys
| In the reading order | |
|-|-|
| Up, Down, Enter | Choose an entry, and write its comment |
| `a`, `r`, Delete | Add titles, rename the entry, remove it |
| `u` | Bring back the entry that was removed last. The help shows it just when there is one |
| `[`, `]` | Move the entry earlier or later |
| `+`, `-` | Choose how many words make a run (4 at first) |
| `t`, `w` | Edit the technical terms, or more words to watch as adjectives |
| `h` | List the habits of the whole evening |
| `p` | List the shared phrases of the whole evening |
| `n` | Go to the next entry with `!`, going round from the end |
| `x` | Export script.txt, a file for each slip in slips/, and slips.html to print and cut apart. It says how many entries still have `!` |
| `q` | Quit. If the script and slips are out of date, it asks first: Enter quits without exporting, Tab and then Enter exports and quits, and Esc goes back |

| In the list of phrases | |
|-|-|
| Up, Down | Choose a row |
| Left, Right | Choose one of its entries |
| Enter | Write that entry's comment, with the cursor at the phrase |
| `k` | Keep the phrase, or withdraw the keep |
| Esc | Close the list |

| In a comment | |
|-|-|
| Page Down, Page Up | Go to the next or previous entry |
| Tab | Step through the shared phrases, with the nearest comment that has each |
| Ctrl-Z, Ctrl-R | Undo, redo |
| Esc | Go back to the reading order |

## What's proved
These hold for any evening, and are about the calls that return. None says that the program can't panic. They start from the words that each comment, title and term is split into. That those come in order is proved, but splitting text into words, ignoring case and punctuation, and spotting an 's or a small first letter are only tested.

- **Titles and terms.** A word is let off exactly when it's inside a whole title or term of the evening, which may have an 's after it. The one exception is a title of one or two words, of which one begins with a small letter. That lets nothing off, unless it's the entry's own title or is also a term.
- **Runs.** Every run that the selected comment shares with any other, and that has at least the chosen number of words that count, becomes a phrase, with its place in both comments. Each phrase is really shared, has that many words that count, and can't be made longer at either end. The highlights that are worked out for the comment put all of every phrase on yellow, unless all its runs are kept, and nothing else.
- **The evening's list.** When it's worked out, every run, kept or not, is on a row that has exactly its words and names its entry, at that run or an earlier one. A row names only entries that share just those words, each at such a run. That no two rows are alike, their order, that the open list stays true, and the word "kept" on the screen are only tested.
- **Keeps.** A run counts as kept exactly when those very words are kept for both of its entries. Otherwise the test behind `!` is true of both. `k` keeps the phrase for just the row's entries, or for none if they all had it, and changes no other keep, title, comment or setting. Typing, renaming, moving and removing leave each remaining entry its own keeps, and a new entry has none.
- **The marks.** The test behind `!` is true of exactly the entries that share a run that isn't kept, and the total at the top counts them. The search behind `n` finds the next of those, going round, or stays put if there's no other.
- **The closest comment.** Kept runs are left out. If any earlier comment shares a run, the one chosen is the earlier one that shares the most words, and the nearest in a tie. If none does, it's chosen among the later ones in the same way. A word that's let off in either comment isn't counted.
- **Habits.** Each of the selected comment's habits is weighed by every other comment that has it, however far away. A use never weighs less for being nearer, and a use next door weighs more than any further off, and is enough for a highlight. Just the heavy habits are highlighted, unless a phrase on yellow covers them. A word that's let off is never a pet adjective, and a watched one such as "eye-catching" is tracked just where all of it appears. Which other words are adjectives, finding openings, the exact weights and the list under `h` are only tested.
- **Nothing is out of date.** After every change, the editor holds the selected entry's comment, and all of the above is about the evening as it now is.
- **Edits.** Typing changes only the selected entry's comment. Renaming changes no comment and no other entry, and leaving a dialog open on the way out changes no entry that was there. Adding, moving or removing an entry keeps every remaining title with its comment. None of those changes the terms, the watched words or the run length, and changing those changes no entry. That each key does its job, and what becomes of a pasted line break, are only tested.
- **Bringing back.** Removing an entry sets it aside whole, with its number. Nothing changes it there, except that `k` takes away its keep of that phrase. Bringing back undoes just the latest removal, once: that very entry returns at that number and is selected, and the other entries, their order and the settings stay as they are. With nothing to bring back, nothing changes. Removing an entry and bringing it straight back leaves the evening just as it was. That `u` does this and no other key does, the help, and that quitting forgets the entries, are only tested.
- **The export.** If it succeeds, it has saved each entry's slip, which is exactly its own title and comment, a script that has every comment that isn't blank under its number and title, and a sheet that has a box for every slip. Apart from its record in last-export.json, it saves no other file, and it only removes slips that are numbered past the last entry. That no two slips have the same file name, that all the old ones are removed, the order of the script and the sheet, that they have nothing more, and what a box looks like, with its escaping, are only tested.
- **The warning.** The test behind it is false just if no export is known of, or the last finished with exactly these titles and comments in this order. Only an export changes what's known. It marks its record as unfinished before it touches a handout, and records the entries only once they've all been written. That the editor notices an export's failure, reading the record back, the question on quitting, and that nothing is exported unless you ask, are only tested. So is a kill, a power cut or a failing disk during an export.
- **Saving.** A save counts as done only if writing that very evening succeeded. When it saves, and that the file reads back, are only tested, including with a full disk, a power cut, a kill and a second copy of the program.

Drawing is only tested. For evenings of seventy comments, src/whole_evening.tests compares each entry's screen, with its marks and highlights, against a plain version that shares no code with the program. It does so after opening, after edits and after keeping, and compares the evening's list too. On smaller evenings, it also does so as entries are removed and brought back.

Seventy comments of 150 words open in about 50 ms, and a key takes 5 ms to reach the screen, with or without thousands of keeps. Opening, `p`, `k`, `u`, and changing the titles, terms or run length, compare every pair of comments, which takes about 3 seconds for 700.
