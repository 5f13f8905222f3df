# Reviews

## 2027-01-07, at 5c3ab3d
I read all the code, and drove the built program in a terminal. I tried:
- Odd text: accents typed two ways, ligatures, other scripts, control characters and HTML. Titles that are everyday words, and terms across a full stop.
- Keeping, removing and bringing back together, and the mouse behind a dialog.
- An evening.json that's empty, cut short, linked, replaced or deleted. A second copy through a link, a closed terminal, a failed export, and one evening inside another.
- 6,000 random keys, clicks and pastes, with resizing. It didn't crash or report an error.
- 70 comments of 600 words, 300 of 150, 70 identical ones, and runs of one word. Opening, `p`, `k`, `h` and `x` each took under half a second.

I found one bug, and no wrong answer about runs, keeps, slips or `u`.

### Bug: comments are lost without warning if evening.json changes while the evening is open
Each case starts with `tmp/main spring` open on an evening that has comments.

| Input | What the program did |
|-|-|
| Rename the folder to `old`. In a second window run `tmp/main spring`, add "Heron", write its comment and quit. Type " More." in a comment in the first window. | It wrote the first evening over the new one, so Heron and its comment are gone. `old` doesn't get " More.". Neither window warned or refused. |
| Replace spring/evening.json with a copy that has other comments, as a sync from a laptop or a restored backup does. Type one letter in a comment. | It overwrote the file, with no warning and no copy left of those comments. |
| Delete spring/evening.json, wait two seconds, and press `q`. | It showed every comment and no warning, exited with 0, and left the folder empty. The whole evening is gone. |

The right answer is that no comment is lost without a warning. Rule 6 in NOTES.md says that what I write "is there when I come back", and README.md that "your work is saved as you type". In the first two cases, the other comments should survive, or the judge should be asked. In the third, the evening should be on disk after quitting, or else be printed as it is when a save fails.

### For the owner to decide
I saw each of these. They're documented or could be meant, but could hurt.

1. **Should a term be let off across a full stop?** With the starting terms, "The swan is pure white. Balance is good." and "This bird is pure white. Balance is off." both get `✓`. They share five words, but two are taken for "white balance".
2. **Should a title hide a repeat between other pictures?** With a picture called "Light", two other comments that both say "Light falls across it." aren't flagged. A picture called "I" does the same to "Here I like the sky" and "So I like the sky". One called "In the Light" hides "patch in the light distracts".
3. **Should a short title count when it's quoted exactly?** With a picture called "Morning mist", "Compare with Morning mist here." and "Not as with Morning mist here." are flagged, because of the small m. So are comments that quote "Côte d'Azur". SPEC.md says that titles don't count.
4. **Should a second Tab go to the next phrase?** README.md says that Tab steps through the phrases, but it's Up and Down that do, and neither it nor the help says so. A second Tab goes to the reading order, where letters are commands. Typing on with "Excellent" then exports at its x, which replaces any hand edits to script.txt without asking.
5. **Should Ctrl-Z in the reading order suspend the program?** It's a natural key to press after removing the wrong entry. The editor vanishes, and running it again says "that evening is open in another window". Only `fg` gets back to it, and to `u`.
6. **Should missing handouts count as out of date?** Export, delete script.txt, slips.html and slips/, and reopen. No warning shows.
7. **Should spellings that sound the same match?** A run is cut where one comment has "over-exposed", "H.D.R." or "ISO 3,200" and the other has "overexposed", "HDR" or "ISO 3200". Text without spaces, such as Japanese, has a whole clause as one word, so two identical comments of two sentences aren't flagged.
