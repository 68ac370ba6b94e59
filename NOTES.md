# Notes

## Open questions
None.

## What must always hold
1. Every copy differs from its source in exactly one feature at the moment it's made.
2. A copy that I've taken stays as it is, whatever happens to its source later. An original's list never changes.
3. My inspection tells me the truth.
4. Nobody else learns what I saw, what's on my list, whether I'm a visitor or how I voted, until the reveal. Only fellow visitors know a visitor.
5. If all the originals name exactly the originals, they win, however the visitors vote.
6. The family tree at the end shows every copy, under the list that it was really taken from.
7. Nobody can take my turn or my seat, and nobody who walks away can stall the game.
8. For 10 minutes after a game that I played in, my key gets me its reveal, unless I'm playing in a later game at that table, or a later one has ended there. It never gets me another player's secrets from a game that isn't over.
9. Every line of talk names its speaker and fits in 79 bytes, and nothing that was said is lost or reordered.
10. Until the reveal, nobody else learns what I traced or that I did, and nothing that the server says of a trace or a declaration shows whether it's true.
11. My points are exactly what the real copies, the traces held at the end and the verdict earn me.
12. A declaration stays as I made it, and is shown as false exactly when it differs from the list that I wore in its round.
13. Whatever I recall was really said in this game, by that speaker, in that round and in that order.
14. Recalling changes nothing, and nobody else can tell that I did it.
15. If half the table is cut off, we get the stage's full time to come back.
16. My key gets me my seat, and a connection that has lost it can do nothing more.
17. Nobody else's lines slow me while I stay seated, and no reconnecting lets me flood the table.

## Other rules

### Lines
- Commands and names ignore case. A name is 1 to 16 ASCII letters or digits, and a round is written in digits. A line has at most 512 bytes of UTF-8, with no control characters but tabs.
- A refusal starts with `!`, is shown only to its sender, and changes nothing. The connection stays open, unless it gave a wrong key. A line that isn't in its command's form is refused for that, whoever sends it.
- `recall`, `declare`, `trace` and `untrace` work at any stage of a game, take no turn and affect no clock. Each game starts with no talk, declarations, traces or points.

### Playing
- Seats are in the order of joining, and each round starts one seat further on. Anyone can join until a game starts, and any seated player can start one.
- There are two visitors among five to seven players, and three among eight or nine. Five or six players have four rounds, and more have three.
- Nobody can inspect or copy themselves. A report has to be one of that feature's four words.
- A visitor's first copy is of an original. In each recess they have to copy exactly once before they can be ready. The copy is taken at once, so the order in which visitors copy each other matters. Fellow visitors are told the source, but not the list.
- The server picks a copy's mistake, and doesn't tell the visitor which it is. It can change or undo an earlier one, so a copy of a visitor can match the original.
- Everyone votes. A ballot names different players, may name the voter, and can be changed until the last one is in.
- The reveal's tree names those who traced each copy rightly, in seat order. Then come every false report, any false declarations by round and then seat, every ballot, everyone's points from the highest with ties in seat order, and the verdict. A total can be negative.

### Talk
- Talk is broken into lines that each start with `<name> ` or `(secret) <name> `. A line takes as many whole words as fit in 79 bytes, not counting its ending, with one space between them. A word too long for a line of its own starts a new line and fills it, without splitting a character, and what's left of it is the next word. However many lines it takes, a message counts as one for `recall` and for the pace.
- `recall` gives messages oldest first, including any that its sender missed while away. Only visitors get whispers, or have them count towards their 20. Each message is broken into lines afresh, with `[round N] ` before its `<name>`, where N is the latest round to have begun when it was said.

### Declarations and traces
- A declaration is about the list worn in the latest round to have begun, even if its maker has since copied. Its words can come in any order, and everyone gets them in the order of features. A line with a repeated feature or an unknown word is refused whole.
- From a visitor's `copy` until the next round begins, the answers to their `copy`, `me` and `rejoin` have one more line, right after `Your list:`. It's `(secret) For declaring, your list in round N was: `, and then the list that they wore in that round.
- `board` has one row for all that a player declared in a round, before that round's reports about them.
- A trace is of a round that has begun. Its NAME can't be the tracer or the SOURCE, but its SOURCE can be the tracer. `untrace` is refused if there's no such trace. A visitor gets `Only originals can do that` for either, whichever players and round they name.
- Traces can be changed even after voting, and those held at the end count, even if their owner is away or never voted. Copies made at the deal or on a time-out count like any other, and a trace of an original is wrong.
- `me` repeats a player's traces after their findings, by round and then NAME's seat. The prompt to vote is always followed by a reminder to trace, for visitors too.

### Time
- A stage is an inspection or a report, which get 2 minutes each, a recess, which gets 4, or the vote, which gets 10. A late player loses their turn or their vote, and a late visitor copies someone at random.
- If everyone who is awaited is away, the game waits only 30 seconds, from when it last awaited someone who was here, or else from when the stage began. That shorter wait doesn't apply once half or more of the table has been away at the same moment during the stage, even after they return. Each stage is judged afresh, counting those who are away as it begins.
- The table is warned 30 seconds before time runs out. It's warned again if that end moves or a player rejoins, and at once if less than 30 seconds is left.
- If the whole table is away, the game pauses, and is forgotten after 10 minutes. The first player back starts that stage's clock again, and no other return does. So a player who is alone can restart it as often as they like.

### Leaving and rejoining
- Leaving frees a seat, except during a game, when it's kept until the end. A player who rejoins a game gets what `me` and `who` would show, and then the prompt for whatever they have yet to do, or their latest ballot if they've voted.
- A key takes its seat within a second, even from a connection that's still open and sending. That connection's remaining lines go unanswered, and it's told `Your seat was taken back with its key.` and closed. Many connections with one key may have to wait for the seat's pace. They get the seat in the order that they came, so the last one keeps it, and its holder's lines wait behind them.
- `rejoin` gets a kept reveal (rule 8) from its heading to the verdict. If the key still holds a seat, it takes the seat, and between games the reveal comes just before the `At table` line. If it doesn't, the reveal is followed by the `join` line to sit down again, the connection stays open without a seat, and nobody else is told, even during a later game.

### Limits
- The server holds 1,000 tables, and one address can have opened 20 of them. An empty table that keeps a reveal counts towards both until its 10 minutes are up.
- After a burst of 50 lines, a client is slowed to 5 a second. So is a seat, however many connections use it, and joining or rejoining counts as one of its lines. A newcomer starts with as little of a burst as anyone who has left that table would have by then. That wears off in 10 seconds, or when the table closes.
- A client that falls 64 KB behind, stops reading for a minute, stops for 2 minutes in the middle of a line, or sends nothing for an hour is disconnected.
