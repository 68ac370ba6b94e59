# Copies of the Committee

A TCP server for a hidden-role game. Five to nine friends are a welcoming committee, and two or three of them are shapeshifting visitors. Everyone has a secret list of six features and manners, and a visitor's is a copy of someone else's, with one mistake. Players take turns to inspect a feature and report it, or lie, and can declare their own, or lie. Visitors copy again between rounds, and originals secretly trace each copy to its source, for points. The committee wins if the final vote puts every original above every visitor, and then the server shows who copied whom:

    The family tree of mistakes:
    ann: eyes amber, hat bowler, flower tulip, greeting bow, laugh wheeze, walk shuffle
      |- eve in round 1: eyes amber -> violet (traced by ann, dan)
      |  `- cat in round 2: walk shuffle -> waddle
      `- cat in round 3: flower tulip -> thistle

An original gets 2 points for each right trace, and loses 1 for each wrong one. A trace is right only if that round's copy was taken directly from the player that it names. A visitor gets 3 for each of their copies that nobody traced rightly, and everyone on the winning side gets 5. The reveal lists the points, after the false reports, the false declarations and the ballots.

## Running it

    stet build
    tmp/main --listen 127.0.0.1:9000

To let other machines in, listen on `0.0.0.0:9000`. Games are kept in memory, so a restart ends them, and connections aren't encrypted.

Each player connects with a line-by-line client, such as `nc` or `telnet`, and sits at the same table under a name of their own:

    join den ann

When everyone is there, someone types `start`, and the server prompts for each move. `rules` explains the game, and `help` lists the commands.

| When | Type |
|-|-|
| On your turn | `inspect bob hat`, and then `report fez` |
| In the recess between rounds | `ready`. A visitor first types `copy bob` |
| At the end | `vote ann bob dan`, with one name for each original |
| At any time in a game | `say TEXT`, `me` for your secrets, `board` for all reports and declarations, `who`. Visitors can `whisper TEXT` |
| To read back the talk, at any time | `recall`, for this game's last 20 messages, even those from while you were away. Each has its round, as in `[round 2] <bob> I don't trust eve`. Only visitors get the whispers, and nobody else is told |
| To state your own features, at any time | `declare amber fez`, with one to six words. You can declare each feature once a round. It's about the list that you wore in the latest round to have begun, which `me` still shows after a visitor has copied |
| To guess a source, at any time, as an original | `trace eve 2 bob`, if you think that eve's list in round 2 was copied from bob. Another `trace eve 2` replaces it, and `untrace eve 2` withdraws it. The last ballot ends the game, so trace before you vote |
| After being cut off | The `rejoin` line that you were given as you sat down. For 10 minutes after the game, it gets you the reveal, unless you're playing in the next game there, or that one has ended too |

A game waits only 30 seconds for players who are away. But once half the table has been away at the same moment, that inspection, report, recess or vote keeps its full time.

Talk is broken into lines of at most 79 bytes, each marked with its speaker's name, so that on a terminal of 80 columns or more it can't pass for the server's or another player's. Narrower terminals aren't covered: they wrap those lines again, and the rest of a line has no mark.

## What's proved

The proofs cover commands that run to their end. One that crashes is undone, and ends only its own connection.

These are only tested, for all the rules below:
- That a typed line is read as the right command.
- That answers are put into the right words, including the board, the family tree and the rest of the reveal.
- That each player is sent all that they're owed.
- That the server takes every legal move. Where a declaration or a ballot is said to be accepted, that's proved of the game's rules, but not of the code that hands them the move.

**Lists and copies**
- Any two originals differ in at least three features, and each visitor starts with a copy of an original. That the deal and the mistakes are random is only tested.
- Every copy differs from its source in exactly one feature when it's made.
- A copy changes nobody else's list, and no earlier copy. Nothing but copying changes a list. Roles never change during a game, and nor does an original's list.
- A visitor has exactly one copy on record for each round so far, and it's the list that they wear during that round's turns.
- The record behind the family tree files each copy under the list that it was taken from.
- An inspection finds the truth about the feature that it looks at. That it looks at the player and the feature that you named is only tested.

**Secrets** (src/secrecy.stet has the first five)
- Until the reveal, what you hear of another player's move is the same whatever anyone's list, findings, traces or ballot, and whatever the others' roles. An original hears nothing at all of a whisper, a copy or a `me`.
- Whether your move is refused, and in what words, depends on no secret but your own role, whether you've copied yet, and for `untrace`, your own traces. That both sides can make every public move, so that making one gives nobody away, is only tested.
- Your own move tells you only the feature that you inspect, the talk that you recall, and what `me` would show: your role, list, findings and traces, and if you're a visitor, your source, your fellows and the list that you'd be declaring. That the fellows are the right ones is only tested.
- Nobody else, of either side, hears anything of your `trace` or `untrace`. It changes nothing that's public, and nothing in their `me`.
- A trace or a declaration gets the same answer, for every player, whether it's true or false.
- At the deal and when time runs out, each list is addressed only to its owner. If the server picks a source for a visitor who ran out of time, only the visitors are told.
- When a player rejoins, the others are only told who is back. During a game, that player gets nobody else's secrets, ballot or prompt to copy. That they get the right prompt is only tested.
- What a move or a time-out tells some players is addressed to their connections alone, and a message is queued only for the connection that it's addressed to.
- Nobody gets a game's reveal until that game is over.
- Only tested: that `say`, `who`, warnings and news of joining or leaving give nothing away, that the deal's messages go to the right connections, and the rest of a message's way to the player. How long a reply takes isn't checked at all.

**Talk**
- When a message is broken into lines, each starts with the same mark, such as `<ann> `, and has at most 79 bytes. Between them they hold every byte that was said, apart from spaces, in order and with nothing added.
- A game starts with nothing to recall. It then keeps for each player the last 20 messages that they may hear, in order, with the real speaker and round. Everyone may hear a `say`, and only visitors a whisper. So an original never recalls a whisper, or loses a message to one.
- At any stage of a game, `recall` is accepted and leaves the table exactly as it was. Nobody but its sender is answered, and the answer is made from just the messages that are kept for them. It still counts towards the limit on how fast they can send lines.
- Only tested: that `say`, `whisper` and `recall` all break their messages up in this way, with the right mark, where the lines break, and that the spaces between words are kept.

**Turns and seats**
- Only the player whose turn it is can inspect, and only the inspector can report. A move is made for the seat that its connection holds.
- During a game, only a seat's key gives it to another connection, and the table never refuses that key. A key is 16 random bytes. Finding the table is only tested.
- While a key is first in line for its seat, neither the seat's holder nor another key can use the seat's next line. That keys line up in the order that they came, and that one by itself gets the seat within a second, are only tested.
- Once a connection is marked as having lost its seat, it can't join, rejoin or do anything at a table. That it's marked, that its other lines go unanswered, and that it's told why and closed, are only tested.
- Counting a line against one player's pace changes nobody else's, and nor does admitting a newcomer. Only tested: that lines are counted against the right player, that a seat which floods its table is slowed, and that reconnecting brings no fresh burst.

**Time**
- A game has at most 57 stages, and never goes back. A stage is an inspection, a report, a recess or the vote.
- A stage's clock only starts again when a player rejoins while nobody else is connected.
- Declaring, tracing and untracing change neither the stage, nor who is awaited, nor the clock.
- If the game is waiting for a player who is connected, the stage gets its full time, counted from its start: 2 minutes to inspect, 2 to report, 4 for a recess and 10 for the vote. The first check of the clock after that moves the game on, unless everyone is away. That the server checks every second is only tested, as are the warnings and the shorter wait for players who are away.
- A stage also gets its full time once half or more of the table has been away at the same moment during it, even after they return. That the next stage is judged afresh is only tested.

**Declarations, traces and points**
- A declaration of known words is refused, whole, if it would declare a feature twice in a round. Otherwise it's accepted and recorded as its maker's, for the latest round to have begun, and never changes.
- The reveal counts a declaration as false exactly when it differs from the list that its maker wore in its round.
- The secrets that `me` is made from always include the list that your declaration would be judged by. It's a second list, with its round, just from a visitor's copy until the next round begins.
- A trace that's accepted is held as its maker's, for the players and the round that they named. Nobody holds two traces of the same player and round, and only your own `trace` and `untrace` change your traces.
- The points list everyone once, highest first and with ties in seat order. Each total is exactly what the copies on record, the traces held at the end and the vote earn.
- Only tested: which traces are refused, that a `trace` or an `untrace` leaves your other traces alone, the `traced by` marks in the tree, and the counts beside each total.

**The end**
- During the vote, any ballot that names the right number of different players is accepted, and each player's latest is counted once, for the players that it names. That the vote waits for every player is only tested.
- The committee wins exactly when every original has more votes than every visitor. The originals are always dealt a majority, and a majority who all name exactly the originals always win.
- A report is only listed as false if the word on record differs from what its inspector saw. That it's the word that they typed, and that every false report is listed, are only tested.
- While a table is open, it keeps the latest game that ended there. For 10 minutes from the end, it has that game's reveal for every key that played in it, and for no other.
- Between games, such a key is sent the reveal when it takes its seat back. A key that has a seat in a later game gets that seat, and no reveal.
- Only tested: that a key with no seat is sent the reveal, that it's the same text as the table got, and that an empty table is closed when the 10 minutes are up and no sooner.

## What's tested

src/room.tests plays whole random games at every size of table, in which players make any move, leave, rejoin and run out of time. For every seat, and after every event:
- Lines that aren't marked `(secret)` have to match those of a twin game with other roles, lists, sources, traces and ballots. A visitor's recall may have less of the open talk, since whispers take up some of their 20.
- Lines that are have to be exactly those that a referee works out. The referee also checks the printed mistakes and who traced them, the false reports and declarations, the tally, the points and the verdict.
- A player who rejoins has to get exactly the prompt or the ballot that the referee expects.
- A player who recalls has to get exactly the talk that the referee expects, and change nothing.
- Warnings and time-outs have to agree with a plain stopwatch, and a refused command has to change nothing.
- Time may only run out after a warning, just when the last warning said, and no sooner than any other did.
- A player who declares what `me` shows them must never be listed as a liar.

It also plays one known deal line by line, for the exact wording of declarations, traces, points and recalls.

Other generated tests read the printed tree back into every list, follow letters from two tables into their outboxes, check what every key gets at a table that plays one game after another, follow each player's pace as others come and go, and compare the lines of talk with a plain version of the rule. Tests on a simulated network cover whole games, simultaneous commands, time limits, outages, rejoining, floods from one connection or many, keys that race with a flood, every kind of line from a connection that has lost its seat, a connection's limits and shutdown. test/run.stet plays twenty full games at once against the built server, with the longest talk and as many declarations and traces as a game allows, and then fetches each player's reveal with their key. It also has nine players each ask for 50 long recalls at once, and takes twelve seats back from connections that have run away. Nobody has checked that the two sides are evenly matched.

## The code

From the outside in, under src/: `talk` serves a connection, `hall` holds the tables and outboxes, `room` seats players and keeps time, and `play` decides who is told what. `pacing` limits how fast each seat may send lines, `speech` breaks talk into lines, and `transcript` keeps the latest of it. `game` joins the public `meeting` to the secret `family`. `secrecy` holds only proofs.
