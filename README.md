# Copies of the Committee

This is a TCP server for a hidden-role game. Five to nine friends are a welcoming committee, and two or three of them are shapeshifting visitors. The rest are originals. Everyone has a secret list of six features and manners, and a visitor's is a copy of someone else's, with one mistake.

Players take turns to inspect one feature of another player and report it, or lie. Between rounds, the visitors copy again. The committee wins if the final vote gives every original more votes than every visitor. The server then reveals the lies, the ballots, the points and who copied whom:

    The family tree of mistakes:
    ann: eyes amber, hat bowler, flower tulip, greeting bow, laugh wheeze, walk shuffle
      |- eve in round 1: eyes amber -> violet (traced by ann, dan)
      |  `- cat in round 2: walk shuffle -> waddle
      `- cat in round 3: flower tulip -> thistle

## Run a game

Build the server and start it. To let other machines in, listen on `0.0.0.0:9000` instead.

    stet build
    tmp/main --listen 127.0.0.1:9000

Open five more terminals, one for each player, and connect from each with a line-by-line client:

    nc 127.0.0.1 9000

Type `join den ann` in the first. Then type `join den bob`, `join den cat`, `join den dan` and `join den eve` in the others, in that order. After the greeting, ann has been told this:

    You are ann. At table den: ann.
    (secret) If you're cut off during a game, type: rejoin den fa48432a992bd8a7aa28972b6265793c
    When all your friends are here, type: start
    bob sits down.
    cat sits down.
    dan sits down.
    eve sits down.

ann types `start`. A line that holds a secret starts with `(secret)`, and the rest of the table isn't sent it.

    ann calls the committee to order. 2 of you are visitors.
    (secret) You are an ORIGINAL. Your list will never change.
    (secret) Your list: eyes violet, hat bowler, flower thistle, greeting curtsy, laugh snort, walk strut.

    == Round 1 of 4 ==
    It's ann's turn.
    Your turn! Type: inspect NAME eyes|hat|flower|greeting|laugh|walk

Within two minutes, she types `inspect bob hat`. The others only get the first line of the answer.

    ann inspects bob's hat.
    (secret) You see that bob's hat is a bonnet.
    (secret) Tell the truth, or don't: report beret|bonnet|bowler|fez

She decides to lie, and types `report fez`. Everyone gets this, and bob is prompted for his turn:

    ann reports that bob's hat is a fez.
    It's bob's turn.

The keys, the roles and the lists are random, so your `(secret)` lines will differ, and bob's hat may really be a fez. If ann is a visitor, she's also told who the other one is, and whom she copied. The other lines will be as shown.

## Commands

The server prompts for each move. `rules` explains the game, and `help` lists the commands.

| When | What to type |
|-|-|
| On your turn | Type `inspect bob hat`, and then `report fez`. |
| In the recess between rounds | Type `ready`. A visitor first types `copy bob`. |
| At the end | Type `vote ann bob dan`, with one name for each original. The last ballot ends the game. |
| To talk | Type `say TEXT`. Visitors can also `whisper TEXT` to each other. |
| To look something up | `me` shows your secrets, `board` shows all reports and declarations, and `who` shows the players. `recall` repeats this game's last 20 messages. |
| To state your own features, or lie | Type `declare amber fez`, with one to six words. You can declare each feature once a round. |
| To guess a source, as an original | Type `trace eve 2 bob` if you think that eve's list in round 2 was copied directly from bob. A later `trace eve 2` replaces it, and `untrace eve 2` withdraws it. |
| After being cut off | Type the `rejoin` line that you were given as you sat down. |

An original gets 2 points for each right trace, and loses 1 for each wrong one. A visitor gets 3 for each of their copies that nobody traced rightly, and everyone on the winning side gets 5.

NOTES.md has the time limits and the finer rules.

## Limits

- Connections aren't encrypted.
- Games are kept in memory, so a restart ends them. After that, a good key is called wrong.
- A stranger who knows a table's name can take a free name there, start a game, or replace a kept reveal by finishing one.
- A lost network isn't noticed at once, so the game doesn't pause for it.
- A player who is being slowed for sending too fast can be dropped if others flood just then.
- One player's 20 messages push all others out of `recall`.
- Players who share an address share its limit of 20 tables.
- `board` can pass 80 columns once names have 10 letters.
- On a terminal of under 80 columns, talk wraps again, and can pass for the server's or another player's.

## What's proved

`stet prove --thorough` proves these rules for every command that runs to its end. They're about the game and its table, and not about reading a typed line, wording an answer or sending it.

- **Copies.** Every copy differs from its source in exactly one feature when it's made, and is kept on record unchanged, under the list that it came from. An original's list never changes, and differs from any other original's in at least three features.
- **Turns.** Only the player whose turn it is can inspect, and only the inspector can report. An inspection finds the truth about the feature that it looks at.
- **Secrets.** Until the reveal, what you hear of another player's move doesn't depend on anyone's list, findings, traces or ballot, or on the others' roles. An original hears nothing of a whisper or a copy, and nobody else hears of your trace. The answer to a trace or a declaration doesn't show whether it's true. There's no reveal until the game is over.
- **Talk.** When a message is broken into lines, each starts with the same mark and has at most 79 bytes, and nothing but spaces is lost. A game keeps for each player the last 20 messages that they may hear. `recall` leaves the table as it was, and answers only its sender.
- **Seats.** During a game, only a seat's key gives it to another connection, and the table never refuses that key.
- **Time.** A game never goes back a stage. A stage gets its full time if it's waiting for a connected player, or if half the table has been away at once during it. After that time, the next check of the clock moves the game on, unless everyone is away.
- **The end.** The committee wins exactly when every original has more votes than every visitor, so it wins if all the originals name exactly the originals. Each player's points are exactly what the copies, the traces and the vote earn. A declaration never changes, and counts as false exactly when it differs from the list that its maker wore in its round.

## What's only tested

Take everything else as only tested. Above all, that means:

- Typed lines are read rightly, every legal move is taken, and an inspection looks where it was told to.
- Answers are worded rightly, including the marks on talk, the board and the reveal, and they reach the right players.
- `say`, `who`, warnings and news of joining or leaving give nothing away.
- The deal and the mistakes are random.
- The clock is checked every second, warnings come on time, and an absent player gets a shorter wait.
- Floods are slowed, a key gets its seat promptly or its kept reveal, and a connection that loses its seat is closed.

`stet test --thorough --scripts` plays random games against an independent referee and stopwatch, runs the server on a simulated network, and plays twenty games at once against the built program. Nobody has checked whether the time that a reply takes gives anything away, or whether the two sides are evenly matched.

## The code

These modules are in src/, from the outside in.

| Module | Its job |
|-|-|
| `session` | It serves one connection, and `command` reads its lines. |
| `hall` | It holds the tables and the outboxes. `pacing` slows floods, and `seat_queues` orders the keys that are waiting for a seat. |
| `room` | It keeps one table's seats and keys. `stage_clock` times its game, `past_game` keeps the reveal, and `mail` addresses its letters. |
| `play` | It makes a move, and decides who is told what. `wording` has the sentences. |
| `game` | It joins the public `meeting` to the secret `family`. `secrecy` holds only proofs about it. |

A module's tests are beside it, and the network's are in main.tests. The helpers that tests share are in party.tests, referee.tests, random_game.tests, scripted_game.tests and known_game.tests.
