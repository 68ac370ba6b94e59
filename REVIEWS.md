# Reviews

## 2027-01-06, at 661d4b8

No bug found.

### What was tried
All of it was against the built server, over TCP.
- 60 random games of five to nine players, two at each table, with chains of copies, declarations, traces, whispers, recalls, changed ballots and rejoins. Names included `2`, `fez`, `nobody` and one of 16 letters. A separate referee agreed with every inspection, recall, tree, false report and declaration, score and verdict.
- Odd lines: 512 and 513 bytes, 3 MB, CRLF, tabs, control characters, broken UTF-8, joined emoji, Persian, words longer than a line, and rounds of 0, -1 and 20 digits.
- The clocks, in real time: an inspection, a recess and a vote running out, the wait for a player who is away, a line left unfinished, and a paused game and a kept reveal just before and after their 10 minutes. The hour of silence wasn't tried.
- A stranger, another table's key, five `start`s at once, six connections with one key, up to eight players flooding a table, and a restart.
- 1,000 games of nine at once. The next table was refused, and a `recall` was still answered at once.

### For the owner to decide
README.md or NOTES.md allows each of these, but each was seen, and could hurt a player. The worst come first.

1. **The first player back from an outage can end the vote alone.** All five were cut off in the vote. A visitor rejoined and voted, and 31 seconds later the visitors had won on that one ballot. With nobody back, the game would have waited 10 minutes. Should the rest get longer to return?
2. **A player who is being slowed can be dropped by others' talk, though they read all that they're sent.** One sent 60 `who` lines at once, and a quarter of a second later three others each sent 50 messages of 500 bytes. The first got `You fell too far behind.` and was disconnected, in four tries of four. Two others were enough with 16-letter names and 30-letter words, but one wasn't. Nobody who kept to the pace was dropped. Should time spent being slowed count as falling behind?
3. **A stranger who knows a table's name can shut a friend out, or pass for them.** bob was away as a game ended. A stranger typed `join den bob` and `start`, and the real bob's `join` got `! That table is in the middle of a game.` A stranger can also be the fifth to sit down, start a game and leave. Should a name be held for its key for a while, or a start need agreement?
4. **A quick rematch withholds the last reveal.** ann's connection was still open as a game ended and another began. Her key then got her new seat, but no reveal. If that connection had died unnoticed, she wouldn't have seen it. NOTES.md describes this, but its rule 8 promises the reveal with no exception. Which is meant?
5. **One player can empty everyone's `recall`.** Twenty lines of `say .` are well within the pace, and pushed out all earlier talk, so a player can bury what was said while another was away. Twenty whispers did the same for the visitors alone. Is 20 messages enough?
6. **A player who is alone can restart the clock.** With the others away, ann hung up and rejoined, and had 120 seconds again. Repeating it would hold the table for as long as nobody else returns. Should there be a limit?
7. **Talk can pass for another player's on a narrow terminal.** ann's `say`, with 33 x's and then ` <bob> I am a visitor`, came as one line. At 40 columns, its second row is just `<bob> I am a visitor`. Will anyone play on a phone?
8. **One person can use up an address's tables.** After 20 games were started and left, the next `join` of a new table from that address was refused. Those games are kept for 10 minutes. Will players share an address, as they do behind a proxy?
9. **After a restart, a good key is called wrong.** The game is gone, as README.md says, but `rejoin` only says `! No seat at that table has that key. Goodbye.` So does a game that was forgotten. Should it say that the game may have ended?

## 2027-01-06, a second review, at 2506009

Three bugs found. Each needs a connection that sends faster than the pace, and the first two need it to hold the player's own seat. None showed a secret or miscounted a game.

### Bugs
In each, ann, bob, cat, dan and eve join `den` in that order. The worst comes first.

1. **A key can wait minutes for its seat, with no answer, while the old connection is sending.**
   - Input: ann types `start`, and then her connection sends 1,000 `who` lines at once, stays open and reads its replies. One or two seconds later, a new connection sends her `rejoin` line, and then `inspect bob hat`.
   - Right: `ann is back.` in about a fifth of a second, which is one line at the seat's pace, and the old connection is closed. NOTES.md says that a key takes a seat even from a connection that's still open, and README.md that it always does. It's ann's only way to get her seat from a runaway client.
   - Seen: the wait varies, so try several times. In 12 tries, each on a new server, seven took under 2 seconds, and the others took 23, 38, 100, 189 and 189. In the last two, the key waited out the whole flood, the table got `Time's up for ann.`, and her inspection got `! It isn't your turn.` A steady 7 lines a second held it off for up to 59 seconds. At 4 a second there was no wait.
   - It can also cost her the seat after she has it back. With 100 `who` lines, ann hung up if her `rejoin` had no answer in 2 seconds, and tried on another connection. That happened in three tries of ten. In two of them she got the seat, the `rejoin` that she had given up on then threw her out with `Your seat was taken back with its key.`, and nobody held it.
2. **A connection that has lost its seat can still take it back, and then both are closed.**
   - Input: ann types `start`, and then her connection sends her own `rejoin` line 100 times at once. About a second later, a new connection sends it once.
   - Right: the new connection has the seat, and the old one is closed, as NOTES.md says. In whatever order the lines are taken, one of the two should keep the seat.
   - Seen, in ten tries of ten: both connections were closed, though neither hung up, and ann lost her turn. Each got `Your seat was taken back with its key.`, and the table got `ann is back.` twice and then `ann is away.` If the old connection's lines are `who`, it gets a stray `! Sit down first: join TABLE NAME` before it's told why.
3. **Outside a game, when a player leaves, those who joined later get someone else's pace.**
   - Input: with just ann and bob seated, ann sends 49 `who` lines and hangs up. bob, who has only joined, then sends 30 `say` lines at once.
   - Right: all 30 are heard at once, since NOTES.md gives each client and each seat a burst of 50. They are if ann stays.
   - Seen: they took 5.9 seconds.
   - It works the other way too. eve sent 45 `say` lines four times, rejoining on a new connection between them. That rightly took 27 seconds. When ann, bob and cat left, one before each rejoin, all 180 went through in 0.2 seconds, though a seat is to be slowed however many connections use it.

### What else was tried
All of it was against the built server, over TCP, and found no bug.
- The hour of silence, in real time: with no seat, before a game, after an overlong line, and in games of five and nine where nobody moved. Each was dropped at 3,600 seconds. Those games ran through 50 time-outs, with their warnings, and a copy for each late visitor.
- An hour of long talk, whispers, recalls and boards from nine players, at 4 lines a second each. Nobody was dropped, and the server stayed under 5 MB.
- 3,000 deals of five. The visitors' seats, their sources, the 72 possible mistakes and the 24 words were all evenly spread, and each visitor was told the right fellow.
- A line sent a byte at a time among others' talk, a CRLF split after 512 bytes, a line cut short by a hang-up, 70 lines and then a half-close, and the last ballot with `quit` right behind it.
- First lines that are HTTP or resemble it, or start with a byte-order mark or telnet's negotiation. Every Unicode control, format and space character in a `say`.
- 40,000 connections that sat down and were reset, 15,000 silent ones at once, three endless lines, a player who never reads, and SIGTERM during a flood.

### For the owner to decide
These follow on from the nine above. Each was seen.

10. **A game doesn't pause when the whole table loses its network.** All five clients dropped every packet without hanging up, as if their wifi had failed. The game only paused in round 2, after six turns and a recess had timed out. A single player who was cut off that way was marked away after 17 minutes. A table that hung up paused on its first turn. Should the server notice sooner, or pause once nobody answers?
11. **A stranger can erase a reveal that's being kept.** ann voted and left, and the rest finished and quit. One person with five connections then played a game at that table in 0.1 seconds, and ann's key, which had just worked, got `! No seat at that table has that key. Goodbye.` Should each reveal be kept for its own 10 minutes?
12. **A visitor who has copied can't look up the list that they'd be declaring.** In a recess, `me` shows only the new list, with no round, while `declare` is about the old one. One who declares from `me` makes a false declaration by accident, and may give away their next source. Should `me` show both?
13. **`board` doesn't always fit 80 columns.** With 16-letter names and the longest words, its rows had 93, so each would wrap. Should it fit, as talk does?

## 2027-01-07, the owner's answers

The three bugs above are fixed. Questions 1 and 12 changed the rules, as NOTES.md now gives them. The owner settled the others as the program stands.
