# Copies of the Committee

A TCP server for a hidden-role game. Five to nine friends are a welcoming committee, and two or three of them are shapeshifting visitors. Everyone has a secret list of six features and manners, and a visitor's is a copy of someone else's, with one mistake. Players take turns to inspect a feature and report it, or lie. Visitors copy again between rounds. The committee wins if the final vote puts every original above every visitor, and then the server shows who copied whom:

    The family tree of mistakes:
    ann: eyes amber, hat bowler, flower tulip, greeting bow, laugh wheeze, walk shuffle
      |- eve in round 1: eyes amber -> violet
      |  `- cat in round 2: walk shuffle -> waddle
      `- cat in round 3: flower tulip -> thistle

## Running it

    stet build
    tmp/main --listen 127.0.0.1:9000

To let other machines in, listen on `0.0.0.0:9000`. Games are kept in memory, so a restart ends them, and connections aren't encrypted.

Each player connects with a line-by-line client, such as `nc` or `telnet`, and sits at the same table under a name of their own:

    join den ann

When everyone is there, someone types `start`, and the server prompts for each move. `rules` explains the game, and `help` lists the commands.

| When | Type |
|-|-|
| On your turn | `inspect bob hat`, and then `report fez` |
| In the recess between rounds | `ready`. A visitor first types `copy bob` |
| At the end | `vote ann bob dan`, with one name for each original |
| At any time in a game | `say TEXT`, `me` for your secrets, `board` for all reports, `who`. Visitors can `whisper TEXT` |
| After being cut off | The `rejoin` line that you were given as you sat down |

## What's proved

- Every copy differs from its source in exactly one feature when it's made, and no visitor starts with a list of their own.
- Taking a copy changes nobody else's list, and no earlier copy. Roles never change during a game, and nor does an original's list.
- The record behind the family tree files each copy under the list that it was taken from. Drawing the tree is only tested.
- An inspection finds the target's true feature. Putting it into words is only tested.
- Of an inspection, the other players are addressed only the line that says where the inspector looked. Copies and whispers are addressed only to visitors, and a notice is only turned into letters for those it's addressed to. The game hands out its reveal only once it's over. That no other message gives a secret away, and that letters reach the right sockets, is only tested.
- Only the player whose turn it is can inspect, and only the inspector can report. Matching a connection to its seat is only tested.
- The committee wins exactly when every original has more votes than every visitor. The originals are always dealt a majority, and a majority who all name exactly the originals always win. Collecting the ballots is only tested.
- No deadline is later than its stage's time limit, and moving on always leaves that stage. That the server keeps those deadlines is only tested.

## What's tested

Generated games check that what an original overhears is the same whatever was dealt, whispered, copied or voted, and that the printed tree can be read back into every list. Tests on a simulated network cover whole games, simultaneous commands, time limits, rejoining, floods and shutdown. test/run.stet plays twenty full games at once against the built server. Nobody has checked that the two sides are evenly matched.

## The code

From the outside in, under src/: `talk` serves a connection, `hall` holds the tables and outboxes, `room` seats players and keeps time, and `play` decides who is told what. `game` joins the public `meeting` to the secret `family`.
