# Fresh Words
A terminal editor for a judge who writes many short critiques. It shows, as you type, which phrases you've already used on someone else.
