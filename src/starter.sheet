# The sheet that a new server starts with. A rule that's left out isn't applied.
