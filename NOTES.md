# Notes

## Open questions about the spec
- **What is "the closest earlier one"?** It's taken to be the comment, read earlier in the evening, that shares the most words with this one in runs. It could also mean the nearest in the reading order, which here only breaks a tie.
- **How do titles and terms "not count"?** Their words add nothing toward the chosen number, but they don't cut a run in two. So with 4 chosen, "the depth of field is" isn't reported, and "a clever use of depth of field here" is reported whole.
- **Should a title that's an everyday word be let off everywhere?** It is, since the spec makes no exception. With a picture called "Light", that word counts in no comment.

## Rules that must always hold
1. Every run of at least the chosen number of words that two of my comments share is found, whatever its case and punctuation.
2. A run is reported at its full length, and only if both comments really have it.
3. Picture titles and my technical terms never count as repetition.
4. A habit in a nearby entry never weighs less than the same habit further off.
5. Each slip has its own entry's comment, and nobody else's.
6. What I write stays under the title that I wrote it for, and is there when I come back.
