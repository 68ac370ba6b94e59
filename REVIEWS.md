# Reviews

## 2027-01-06, at 661d4b8

No bug found.

### What was tried
All of it was against the built server, over TCP.
- 60 random games of five to nine players, two at each table, with chains of copies, declarations, traces, whispers, recalls, changed ballots and rejoins. Names included `2`, `fez`, `nobody` and one of 16 letters. A separate referee agreed with every inspection, recall, tree, false report and declaration, score and verdict.
- Odd lines: 512 and 513 bytes, 3 MB, CRLF, tabs, control characters, broken UTF-8, joined emoji, Persian, words longer than a line, and rounds of 0, -1 and 20 digits.
- The clocks, in real time: an inspection, a recess and a vote running out, the wait for a player who is away, a line left unfinished, and a paused game and a kept reveal just before and after their 10 minutes. The hour of silence wasn't tried.
- A stranger, another table's key, five `start`s at once, six connections with one key, up to eight players flooding a table, and a restart.
- 1,000 games of nine at once. The next table was refused, and a `recall` was still answered at once.

### For the owner to decide
README.md or NOTES.md allows each of these, but each was seen, and could hurt a player. The worst come first.

1. **The first player back from an outage can end the vote alone.** All five were cut off in the vote. A visitor rejoined and voted, and 31 seconds later the visitors had won on that one ballot. With nobody back, the game would have waited 10 minutes. Should the rest get longer to return?
2. **A player who is being slowed can be dropped by others' talk, though they read all that they're sent.** One sent 60 `who` lines at once, and a quarter of a second later three others each sent 50 messages of 500 bytes. The first got `You fell too far behind.` and was disconnected, in four tries of four. Two others were enough with 16-letter names and 30-letter words, but one wasn't. Nobody who kept to the pace was dropped. Should time spent being slowed count as falling behind?
3. **A stranger who knows a table's name can shut a friend out, or pass for them.** bob was away as a game ended. A stranger typed `join den bob` and `start`, and the real bob's `join` got `! That table is in the middle of a game.` A stranger can also be the fifth to sit down, start a game and leave. Should a name be held for its key for a while, or a start need agreement?
4. **A quick rematch withholds the last reveal.** ann's connection was still open as a game ended and another began. Her key then got her new seat, but no reveal. If that connection had died unnoticed, she wouldn't have seen it. NOTES.md describes this, but its rule 8 promises the reveal with no exception. Which is meant?
5. **One player can empty everyone's `recall`.** Twenty lines of `say .` are well within the pace, and pushed out all earlier talk, so a player can bury what was said while another was away. Twenty whispers did the same for the visitors alone. Is 20 messages enough?
6. **A player who is alone can restart the clock.** With the others away, ann hung up and rejoined, and had 120 seconds again. Repeating it would hold the table for as long as nobody else returns. Should there be a limit?
7. **Talk can pass for another player's on a narrow terminal.** ann's `say`, with 33 x's and then ` <bob> I am a visitor`, came as one line. At 40 columns, its second row is just `<bob> I am a visitor`. Will anyone play on a phone?
8. **One person can use up an address's tables.** After 20 games were started and left, the next `join` of a new table from that address was refused. Those games are kept for 10 minutes. Will players share an address, as they do behind a proxy?
9. **After a restart, a good key is called wrong.** The game is gone, as README.md says, but `rejoin` only says `! No seat at that table has that key. Goodbye.` So does a game that was forgotten. Should it say that the game may have ended?
