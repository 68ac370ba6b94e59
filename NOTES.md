# Notes

## Open questions
None.

## What must always hold
1. Every copy differs from its source in exactly one feature at the moment it's made.
2. A copy that I've taken stays as it is, whatever happens to its source later. An original's list never changes.
3. My inspection tells me the truth.
4. Nobody else learns what I saw, what's on my list, whether I'm a visitor or how I voted, until the reveal. Only fellow visitors know a visitor.
5. If all the originals name exactly the originals, they win, however the visitors vote.
6. The family tree at the end shows every copy, under the list that it was really taken from.
7. Nobody can take my turn or my seat, and nobody who walks away can stall the game.
8. For 10 minutes after a game that I played in, my key gets me its reveal, unless I'm playing in a later game at that table, or a later one has ended there. It never gets me another player's secrets from a game that isn't over.
9. Every line of talk names its speaker and fits in 79 bytes, and nothing that was said is lost or reordered.
10. Until the reveal, nobody else learns what I traced or that I did, and nothing that the server says of a trace or a declaration shows whether it's true.
11. My points are exactly what the real copies, the traces held at the end and the verdict earn me.
12. A declaration stays as I made it, and is shown as false exactly when it differs from the list that I wore in its round.
13. Whatever I recall was really said in this game, by that speaker, in that round and in that order.
14. Recalling changes nothing, and nobody else can tell that I did it.
15. If half the table is cut off, we get the stage's full time to come back.
16. My key gets me my seat, and a connection that has lost it can do nothing more.
17. Nobody else's lines slow me while I stay seated, and no reconnecting lets me flood the table.

## Other rules
- Commands and names ignore case. A name is 1 to 16 ASCII letters or digits. A line has at most 512 bytes of UTF-8, with no control characters but tabs.
- A refused line starts with `!`, is shown only to its sender, and changes nothing. The connection stays open, unless it gave a wrong key.
- Lines that the table can't see and that hold a secret start with `(secret)`.
- A `say` or a `whisper` is broken into lines of at most 79 bytes, not counting the line ending. Each starts with `<name> ` or `(secret) <name> `, and takes as many whole words as fit, with one space between them. A word too long for a line of its own starts a new line and fills it, without splitting a character, and what's left of it is the next word.
- `recall` works at any stage of a game, takes no turn and affects no clock. It gives the last 20 messages since that game's `start`, oldest first, including any from while its sender was away. A message is a `say`, or for a visitor, a `say` or a `whisper`, however many lines it takes.
- Only visitors recall whispers. An original's `recall` is just as if there had been none.
- A recalled message is labelled with the latest round to have begun when it was said. It's broken into lines afresh, by the rule for talk, and each starts with `[round N] <name> ` or `(secret) [round N] <name> `, which counts towards its 79 bytes.
- Anyone can join a table whose name they know, until a game starts there. Any seated player can start one.
- Seats are in the order of joining. Each round starts one seat further on.
- There are two visitors among five to seven players, and three among eight or nine. Five or six players have four rounds, and more have three.
- Visitors know each other, and can whisper.
- Any two originals differ in at least three features. Each visitor's first copy is of an original.
- A visitor picks the source of a copy, and the server picks its mistake, at random. The visitor isn't told which feature came out wrong.
- A mistake can change or undo an earlier one, so a copy of a visitor can match the original.
- Everyone sees whom and what an inspector inspects. Nobody can inspect or copy themselves. A report has to be one of that feature's four words.
- A visitor has to copy exactly once in each recess, and can't be ready until they have. The copy is taken at once, so the order in which visitors copy each other matters. Fellow visitors are told the source, but not the list.
- `declare`, `trace` and `untrace` work at any stage of a game, take no turn and affect no clock. Each game starts with no declarations, traces or points.
- A declaration is one to six words, in any order, and everyone gets them in the order of features. It's about the list worn in the latest round to have begun, even if its maker has since copied. Each feature can be declared once a round, and a line with a repeated feature or an unknown word is refused whole.
- From a visitor's `copy` until the next round begins, the answers to their `copy`, `me` and `rejoin` have one more line, right after `Your list:`. It's `(secret) For declaring, your list in round N was: `, and then the list that they wore in that round. A copy made on a time-out doesn't bring it.
- `board` has one row for all that a player declared in a round, before that round's reports about them.
- A trace is of a round that has begun. Its NAME can't be the tracer or the SOURCE, but its SOURCE can be the tracer. An original holds one for each NAME and ROUND, and a later one replaces it, even after they've voted. `untrace` is refused if there's none.
- A visitor's `trace` or `untrace` gets `Only originals can do that`, whichever players and round it names. A line that isn't in the command's form is refused for that, whoever sends it. A round is written in digits.
- `me` and a rejoin repeat a player's traces after their findings, by round and then NAME's seat. The prompt to vote is always followed by a reminder to trace, for visitors too.
- A trace is right only if NAME's copy for that round was taken directly from SOURCE, whether by choice, at the deal or on a time-out. So a trace of an original is wrong. Traces held at the end count, even if their owner is away or never voted.
- An original gets 2 points for each right trace and loses 1 for each wrong one, so a total can be negative. A visitor gets 3 for each of their copies that nobody traced rightly. Everyone on the winning side gets 5, and points never decide which side that is.
- A ballot names as many different players as there are originals, and may name the voter. It can be changed until the last one is in. Visitors vote too.
- The committee wins if every original gets more votes than every visitor. A tie goes to the visitors.
- An inspection and a report get 2 minutes each, a recess 4 and the vote 10, with a warning 30 seconds before the end. A late player loses their turn or their vote, and a late visitor copies someone at random.
- If everyone who is awaited is away, the game waits only 30 seconds for them, with a warning. That counts from when it last awaited someone who was here, or else from when the stage began.
- Once half or more of the table has been away at the same moment during a stage, that shorter wait doesn't apply to it, even after they return. Each stage is judged afresh, counting those who are away as it begins. It still ends when everyone awaited has moved. If a shorter wait had been announced, the table is warned again 30 seconds before the new end, or at once if less is left.
- If the whole table is away, the game pauses, and is forgotten after 10 minutes. The first player back starts that stage's clock again. No other return does, though each one has the warning repeated. So a player who is alone can restart the clock as often as they like, until anyone else returns.
- Leaving frees a seat, except during a game, when it's kept until the end. A player who is away misses the talk, and a rejoin doesn't repeat it, but `recall` does.
- After the waiting line, a player who rejoins a game gets the prompt for whatever they have yet to do: inspect, report, be ready, copy or vote. One who has voted gets their latest ballot instead.
- A key takes a seat even from a connection that's still open. None of that connection's remaining lines is carried out or answered. Its last line is `Your seat was taken back with its key.`, and it's closed.
- A key gets its seat within a second, whatever the old connection is sending. Rejoining counts towards the seat's pace, so many new connections with one key may have to wait. They get the seat in the order that they came, so the last one keeps it, and its holder's lines wait behind them.
- For 10 minutes after a game ends, `rejoin` with the key of anyone who played in it gets its reveal, from its heading to the verdict. A table keeps only its latest finished game.
- If that key no longer holds a seat, the reveal is followed by the `join` line to sit down again. The connection stays open without a seat, and nobody else is told, even during a later game.
- If it still holds a seat, it takes the seat. The reveal then comes just before the `At table` line, and is left out during a later game.
- The reveal's tree names those who traced each copy rightly, in seat order. Then come every false report, any false declarations by round and then seat, every ballot, everyone's points from the highest with ties in seat order, and the verdict.
- The server holds 1,000 tables, and one address can have opened 20 of them. An empty table that keeps a reveal can be joined as usual, and counts towards both limits until its 10 minutes are up.
- After a burst of 50 lines, a client is slowed to 5 a second. So is a seat, however many connections use it, and joining or rejoining counts as one of its lines. A message counts as one line, however many it's broken into.
- A player who stays seated keeps their own pace, whoever comes or goes. A newcomer starts with as little of a burst as anyone who has left that table would have by then, so hanging up and joining again brings no fresh one. That wears off in 10 seconds, or when the table closes.
- A client that falls 64 KB behind, stops reading for a minute, stops for 2 minutes in the middle of a line, or sends nothing for an hour is disconnected.
