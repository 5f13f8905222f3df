# Reviews
Nothing below is still open. The bug and questions 4, 5, 8 and 9 are fixed, and the owner has settled the other questions as the program has them.

## 2027-01-07, at 5c3ab3d
I read all the code, and drove the built program in a terminal. I tried:
- Odd text: accents typed two ways, ligatures, other scripts, control characters and HTML. Titles that are everyday words, and terms across a full stop.
- Keeping, removing and bringing back together, and the mouse behind a dialog.
- An evening.json that's empty, cut short, linked, replaced or deleted. A second copy through a link, a closed terminal, a failed export, and one evening inside another.
- 6,000 random keys, clicks and pastes, with resizing. It didn't crash or report an error.
- 70 comments of 600 words, 300 of 150, 70 identical ones, and runs of one word. Opening, `p`, `k`, `h` and `x` each took under half a second.

I found one bug, and no wrong answer about runs, keeps, slips or `u`.

### Bug: comments are lost without warning if evening.json changes while the evening is open
Each case starts with `tmp/main spring` open on an evening that has comments.

| Input | What the program did |
|-|-|
| Rename the folder to `old`. In a second window run `tmp/main spring`, add "Heron", write its comment and quit. Type " More." in a comment in the first window. | It wrote the first evening over the new one, so Heron and its comment are gone. `old` doesn't get " More.". Neither window warned or refused. |
| Replace spring/evening.json with a copy that has other comments, as a sync from a laptop or a restored backup does. Type one letter in a comment. | It overwrote the file, with no warning and no copy left of those comments. |
| Delete spring/evening.json, wait two seconds, and press `q`. | It showed every comment and no warning, exited with 0, and left the folder empty. The whole evening is gone. |

The right answer is that no comment is lost without a warning. Rule 6 in NOTES.md says that what I write "is there when I come back", and README.md that "your work is saved as you type". In the first two cases, the other comments should survive, or the judge should be asked. In the third, the evening should be on disk after quitting, or else be printed as it is when a save fails.

### For the owner to decide
I saw each of these. They're documented or could be meant, but could hurt.

1. **Should a term be let off across a full stop?** With the starting terms, "The swan is pure white. Balance is good." and "This bird is pure white. Balance is off." both get `✓`. They share five words, but two are taken for "white balance".
2. **Should a title hide a repeat between other pictures?** With a picture called "Light", two other comments that both say "Light falls across it." aren't flagged. A picture called "I" does the same to "Here I like the sky" and "So I like the sky". One called "In the Light" hides "patch in the light distracts".
3. **Should a short title count when it's quoted exactly?** With a picture called "Morning mist", "Compare with Morning mist here." and "Not as with Morning mist here." are flagged, because of the small m. So are comments that quote "Côte d'Azur". SPEC.md says that titles don't count.
4. **Should a second Tab go to the next phrase?** README.md says that Tab steps through the phrases, but it's Up and Down that do, and neither it nor the help says so. A second Tab goes to the reading order, where letters are commands. Typing on with "Excellent" then exports at its x, which replaces any hand edits to script.txt without asking.
5. **Should Ctrl-Z in the reading order suspend the program?** It's a natural key to press after removing the wrong entry. The editor vanishes, and running it again says "that evening is open in another window". Only `fg` gets back to it, and to `u`.
6. **Should missing handouts count as out of date?** Export, delete script.txt, slips.html and slips/, and reopen. No warning shows.
7. **Should spellings that sound the same match?** A run is cut where one comment has "over-exposed", "H.D.R." or "ISO 3,200" and the other has "overexposed", "HDR" or "ISO 3200". Text without spaces, such as Japanese, has a whole clause as one word, so two identical comments of two sentences aren't flagged.

## 2027-01-07, second review, at fcd8d1f
I read the program's code, and drove the built program in a terminal, looking where the first review didn't. I tried:
- The editing keys: undo, redo, cutting and putting back, the edges of a comment, and typing ahead of the screen.
- Pastes from a spreadsheet, with bytes that aren't UTF-8, sent as keys, and into the reading order.
- Typing while the window shrinks to one cell, dialogs in a small window, and a title or a run that's too long for its panel.
- Suspending before a save, and then `fg`, `bg`, `kill` or closing the terminal. The last words were saved each time.
- A save that fails and then works, and one that's still failing on quitting.
- Over twenty ways to name the folder, a folder that holds other files, a linked slips/, and an evening.json edited by hand. `spring/.` and the linked slips/ are refused, with a message.
- 960 random steps of writing, adding, renaming, moving, removing, `u`, changing settings and reopening, against a model of my own. The marks agreed after every step, and the saved entries, script and both kinds of slip at the end of each of 12 evenings.
- Typing in an evening of 70 comments of 600 words. A key took 8 ms, or about 20 ms with runs of one word.

I found no new bug. The code hasn't changed since the first review, so its bug and its questions are still open.

### For the owner to decide
I saw each of these. They're documented or could be meant, but could hurt. The numbers go on from the list above.

8. **Should text that's cut survive a change of entry?** At the end of a comment, Ctrl-U cuts its whole last paragraph, and Ctrl-Y puts it back. So one might use them to move a comment that's under the wrong title. But after Ctrl-U and Page Down, Ctrl-Y gives nothing, and back in the first entry neither Ctrl-Y nor Ctrl-Z does. The text is gone for good. NOTES.md gives the limit on Ctrl-Z, but README.md and the help mention neither it nor those keys.
9. **Should the first export ask before it replaces files that the program didn't write?** Start a new evening in a folder that has a script.txt and a slips/slip-005.txt of your own, and add one entry. It says "Script and slips are out of date". `x` then overwrites the first file and deletes the second, without asking.
10. **Should a printed slip show its number?** With two pictures called "Untitled", both boxes in slips.html are headed just "Untitled". Once they're cut apart, only reading them against the script tells whose is whose.
11. **Should silencing a pet adjective hide repeats too?** NOTES.md says to list it as a term. Two comments that both say "Such a lovely sky." have `!`, but with "lovely" as a term they get `✓`.
12. **Should "&" be the word "and"?** It's read aloud as one, but is taken for punctuation. "Good light & shade here." and "Good light and shade here." aren't flagged. Two comments that say "It suits black & white." are, despite the term "black and white".
13. **Should a title be let off if it's pasted with a number or an author?** A spreadsheet's row becomes one title, such as "1 Last Light on the Old Pier J Smith". Two comments that name "Last Light on the Old Pier" are then flagged for it.
