# Fresh Words
A terminal editor for a judge who writes many short critiques, all to be read aloud in one evening. As you type, it highlights the runs of words that you've used on someone else, and shows the closest earlier comment. It also tracks pet adjectives and repeated openings. When you're done, it writes a reading script and a slip for each entry.

    stet build
    tmp/main spring-open

`spring-open` is the evening's folder, which is created if it's missing. Type or paste the pictures' titles, press Esc, and then Enter to write the first comment. Your work is saved as you type. Run the same command to carry on.

## The screen
| In a comment | Means |
|-|-|
| On yellow | A run of words that another comment has too |
| Bold magenta | A pet adjective |
| Underlined cyan | A repeated opening |
| Green italics | A title or a technical term, which doesn't count |

In the reading order, `!` marks a comment that shares a run, `✓` one that doesn't, and `·` an entry that has no comment yet.

Each other comment with the same adjective or opening weighs 4 if it's next door in the reading order, 3 or 2 if it's two or three away, and 1 further off. All are listed under "Habits here", heaviest first, and they're highlighted from a total of 4.

## Keys
| In the reading order | |
|-|-|
| Up, Down, Enter | Choose an entry, and write its comment |
| `a`, `r`, Delete | Add titles, rename the entry, remove it |
| `[`, `]` | Move the entry earlier or later |
| `+`, `-` | Choose how many words make a run (4 at first) |
| `t`, `w` | Edit the technical terms, or more words to watch as adjectives |
| `h` | List the habits of the whole evening |
| `x` | Export script.txt, a file for each slip in slips/, and slips.html to print and cut apart |
| `q` | Quit |

| In a comment | |
|-|-|
| Page Down, Page Up | Go to the next or previous entry |
| Tab | Step through the shared phrases, with the nearest comment that has each |
| Ctrl-Z, Ctrl-R | Undo, redo |
| Esc | Go back to the reading order |

## What's proved
- **Runs.** Given two comments' words, every shared run with at least the chosen number of words that count is found. Each run that's found is really shared, has that many, and can't be made longer at either end. Splitting text into words, marking titles and terms, comparing each comment with all the others, and the highlighting are only tested.
- **The closest comment.** If any earlier comment was found to share a run, the one chosen is earlier, and no earlier one shares more words. Counting those words and breaking ties are only tested.
- **Neighbors.** A use of a habit never weighs less for being nearer, and a use next door weighs more than any further off. Recognizing adjectives and openings is only tested.
- **Slips.** A slip's text is exactly its own entry's title and comment. Writing the slips to their files, the printable sheet and the script are only tested.
- **Edits.** Changing a comment or a title changes no other entry. Adding, moving or removing an entry keeps every remaining title with its comment. That the keys act on the entry that's shown is only tested.

Saving is only tested, including with a full disk, a power cut, a kill and a second copy of the program.

Seventy comments of 150 words open in about 40 ms, and a key takes 1 ms. Opening, and changing the titles, terms or run length, compare every pair of comments, which takes about 2 seconds for 700.
