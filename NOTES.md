# Notes

## Open questions
SPEC.md is a short brief, so these were decided here. The owner may want them otherwise.
- **How many visitors and rounds?** Two visitors among five to seven players, and three among eight or nine. Four rounds for five or six players, and three for more.
- **Who wins?** The committee, if every original gets more votes than every visitor. A tie goes to the visitors.
- **Who picks the mistake?** The server, at random. A visitor picks the source, and isn't told which feature came out wrong.
- **Do visitors know each other?** Yes, and they can whisper.

## What must always hold
1. Every copy differs from its source in exactly one feature at the moment it's made.
2. A copy that I've taken stays as it is, whatever happens to its source later. An original's list never changes.
3. My inspection tells me the truth.
4. Nobody else learns what I saw, what's on my list, whether I'm a visitor or how I voted, until the reveal. Only fellow visitors know a visitor.
5. If all the originals name exactly the originals, they win, however the visitors vote.
6. The family tree at the end shows every copy, under the list that it was really taken from.
7. Nobody can take my turn or my seat, and nobody who walks away can stall the game.
