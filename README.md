# Copies of the Committee

A TCP server for a hidden-role game. Five to nine friends are a welcoming committee, and two or three of them are shapeshifting visitors. Everyone has a secret list of six features and manners, and a visitor's is a copy of someone else's, with one mistake. Players take turns to inspect a feature and report it, or lie, and can declare their own, or lie. Visitors copy again between rounds, and originals secretly trace each copy to its source, for points. The committee wins if the final vote puts every original above every visitor, and then the server shows who copied whom:

    The family tree of mistakes:
    ann: eyes amber, hat bowler, flower tulip, greeting bow, laugh wheeze, walk shuffle
      |- eve in round 1: eyes amber -> violet (traced by ann, dan)
      |  `- cat in round 2: walk shuffle -> waddle
      `- cat in round 3: flower tulip -> thistle

An original gets 2 points for each right trace, and loses 1 for each wrong one. A trace is right only if that round's copy was taken directly from the player that it names. A visitor gets 3 for each of their copies that nobody traced rightly, and everyone on the winning side gets 5. The reveal lists the points, after the false reports, the false declarations and the ballots.

## Running it

    stet build
    tmp/main --listen 127.0.0.1:9000

To let other machines in, listen on `0.0.0.0:9000`. Games are kept in memory, so a restart ends them, and connections aren't encrypted.

Each player connects with a line-by-line client, such as `nc` or `telnet`, and sits at the same table under a name of their own:

    join den ann

When everyone is there, someone types `start`, and the server prompts for each move. `rules` explains the game, and `help` lists the commands.

| When | Type |
|-|-|
| On your turn | `inspect bob hat`, and then `report fez` |
| In the recess between rounds | `ready`. A visitor first types `copy bob` |
| At the end | `vote ann bob dan`, with one name for each original |
| At any time in a game | `say TEXT`, `me` for your secrets, `board` for all reports and declarations, `who`. Visitors can `whisper TEXT` |
| To read back the talk, at any time | `recall`, for this game's last 20 messages, even those from while you were away. Each has its round, as in `[round 2] <bob> I don't trust eve`. Only visitors get the whispers, and nobody else is told |
| To state your own features, at any time | `declare amber fez`, with one to six words. You can declare each feature once a round. It's about the list that you wore in the latest round to have begun |
| To guess a source, at any time, as an original | `trace eve 2 bob`, if you think that eve's list in round 2 was copied from bob. Another `trace eve 2` replaces it, and `untrace eve 2` withdraws it. The last ballot ends the game, so trace before you vote |
| After being cut off | The `rejoin` line that you were given as you sat down. For 10 minutes after the game, it gets you the reveal |

Talk is broken into lines of at most 79 bytes, each marked with its speaker's name, so that on a terminal of 80 columns or more it can't pass for the server's or another player's. Narrower terminals aren't covered: they wrap those lines again, and the rest of a line has no mark.

## What's proved

The proofs are about calls that return. A command that panics is rolled back, and ends only its own connection. Reading a typed line as a command is only tested.

**Lists and copies**
- Any two originals differ in at least three features, and each visitor starts with a copy of an original. That the deal and the mistakes are random is only tested.
- Every copy differs from its source in exactly one feature when it's made.
- A copy changes nobody else's list, and no earlier copy. Nothing but copying changes a list. Roles never change during a game, and nor does an original's list.
- A visitor has exactly one copy on record for each round so far, and it's the list that they wear during that round's turns.
- The record behind the family tree files each copy under the list that it was taken from. Drawing the tree is only tested.
- An inspection finds the target's true feature. Putting it into words is only tested.

**Secrets** (src/secrecy.stet has the first five)
- Until the reveal, what you hear of another player's move is the same whatever anyone's list, findings, traces or ballot, and whatever the others' roles. An original hears nothing at all of a whisper, a copy or a `me`.
- Whether your move is refused, and in what words, depends on no secret but your own role, whether you've copied yet, and for `untrace`, your own traces. So the proof would allow a public move that only one side can make, which would give its maker away. That there's none is only tested.
- Your own move tells you only the feature that you inspect, the talk that you recall, and what `me` would show: your role, list, findings and traces, and if you're a visitor, your source and your fellows. That the fellows are the right ones is only tested.
- Nobody else, of either side, hears anything of your `trace` or `untrace`. It changes nothing that's public, and nothing in their `me`.
- A trace or a declaration gets the same answer, for every player, whether it's true or false.
- At the deal and when time runs out, each list goes only to its owner, and a late visitor's source only to the visitors. When a player rejoins, the others are only told who is back, and during a game the player gets no other seat's briefing, ballot or prompt to copy. That they get the right prompt is only tested.
- What a move or a time-out addresses to some players is made into letters for them alone, and posting a letter touches nobody else's outbox. A game hands out its reveal only once it's over, and a table never keeps an unfinished game for one.
- Only tested: that `say`, `who`, warnings and news of joining or leaving give nothing away, that the opening's letters go to the right players, that everyone gets all that they're owed, and the rest of the way from a table to a socket. How long a reply takes isn't checked at all.

**Talk**
- The lines that a message is broken into each start with the mark that they're given, and have at most 79 bytes. Between them they hold every byte that was said, apart from spaces, in order and with nothing added.
- A game starts with nothing to recall. Each `say` then becomes the latest of the 20 messages that are kept for every player, and each whisper of those kept for the visitors, with its real speaker and round. No other command, time-out or rejoin changes them. So an original never recalls a whisper, or loses a message to one.
- At any stage of a game, `recall` is taken and leaves the table exactly as it was. Nobody but its sender is answered, and the answer is made from just the messages that are kept for them. Like any line, it counts towards their pace, which isn't part of the proof.
- Only tested: that `say`, `whisper` and `recall` are all broken up in this way, with the right speaker's mark, where the lines break, and that the spaces between words are kept. So is putting the kept messages into words, in order and with their labels.

**Turns and seats**
- Only the player whose turn it is can inspect, and only the inspector can report. A move is made for the seat that its connection holds.
- During a game, only a seat's key gives it to another connection, and that key always does. A key is 16 random bytes. Finding the table, closing the old connection and slowing a seat that floods its table are only tested.

**Time**
- A game has at most 57 stages, and never goes back. A stage's clock only starts again if the whole table has been away, so a player can only gain time by rejoining while nobody else is there.
- Declaring, tracing and untracing change neither the stage, nor who is awaited, nor the clock.
- The clock gives a player who is here and is awaited the full 2, 4 or 10 minutes. The first check of the clock after that moves the game on, unless everyone is away. That the server checks every second is only tested, as are the warnings and the shorter wait for players who are away.

**Declarations, traces and points**
- A declaration is refused, whole, exactly when it would declare a feature twice in a round. Otherwise it's recorded as its maker's, for the latest round to have begun, and never changes.
- The reveal counts a declaration as false exactly when it differs from the list that its maker wore in its round.
- A trace that's taken is held as its maker's, for the players and the round that they named. It replaces their trace of that player and round, and no other, so nobody holds two. Only your own `trace` and `untrace` change your traces.
- The points list everyone once, highest first and with ties in seat order. Each total is exactly what the copies on record, the traces held at the end and the vote earn.
- Only tested: which traces are refused, the board, and the wording of all this, including the marks in the tree and the counts beside each total.

**The end**
- During the vote, any ballot that names the right number of different players is taken, and each player's latest is counted once, for the players that it names. That the vote waits for every player is only tested.
- The committee wins exactly when every original has more votes than every visitor. The originals are always dealt a majority, and a majority who all name exactly the originals always win.
- A report is only listed as false if it differs from what its inspector saw. That every false one is listed is only tested, as is the printing of the whole reveal.
- While a table is open, it keeps the latest game that ended there. For 10 minutes from the end it gives that game's reveal to every key that played in it, and to no other, and doesn't count as abandoned. Between games, a key that takes its seat back is sent that reveal.
- Only tested: that a key with no seat is sent the reveal, that it's the same text as the table got, and that an empty table is closed when the 10 minutes are up and no sooner.

## What's tested

src/room.tests plays whole random games at every size of table, in which players make any move, leave, rejoin and run out of time. For every seat, and after every event:
- Lines that aren't marked `(secret)` have to match those of a twin game with other roles, lists, sources, traces and ballots. A visitor's recall may have less of the open talk, since whispers take up some of their 20.
- Lines that are have to be exactly those that a referee works out. The referee also checks the printed mistakes and who traced them, the false reports and declarations, the tally, the points and the verdict.
- A player who rejoins has to get exactly the prompt or the ballot that the referee expects.
- A player who recalls has to get exactly the talk that the referee expects, and change nothing.
- Warnings and time-outs have to agree with a plain stopwatch, and a refused command has to change nothing.
- Time may only run out after a warning, and no sooner than the warning said.

It also plays one known deal line by line, for the exact wording of declarations, traces, points and recalls.

Other generated tests read the printed tree back into every list, follow letters from two tables into their outboxes, check what every key gets at a table that plays one game after another, and compare the lines of talk with a plain version of the rule. Tests on a simulated network cover whole games, simultaneous commands, time limits, rejoining, floods from one connection or many, a connection's limits and shutdown. test/run.stet plays twenty full games at once against the built server, with the longest talk and as many declarations and traces as a game allows, and then fetches each player's reveal with their key. It also has nine players each ask for 50 long recalls at once. Nobody has checked that the two sides are evenly matched.

## The code

From the outside in, under src/: `talk` serves a connection, `hall` holds the tables and outboxes, `room` seats players and keeps time, and `play` decides who is told what. `speech` breaks talk into lines, and `transcript` keeps the latest of it. `game` joins the public `meeting` to the secret `family`. `secrecy` holds only proofs.
