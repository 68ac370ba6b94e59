// These tests run the real main on a simulated network and clock, so a wait takes no time and a
// race can be repeated. Each connection is named after its player.
import tasks
import server/scenarios { checkpoint, close, send_sigterm, wait, write_bytes, write_bytes_until }
import ./command { Verb }
import ./features { Feature }
import ./help
import ./seating

const names: List<Text> = ["ann", "bob", "cat", "dan", "eve", "fay", "gus", "hal", "ivy", "jon"]

fn with_server(scenario: fn()) {
  scenarios.run(main, settings: ["--listen", "127.0.0.1:8090"], scenario)
}

// Sends a line on the named connection, which stays open, and returns what has arrived on it.
fn send(connection: Str, line: Str) -> Text {
  write_bytes(connection, "{line}\n", 200ms).bytes().utf8_lossy()
}

fn receive(connection: Str) -> Text { write_bytes(connection, "", 200ms).bytes().utf8_lossy() }

// Seats one more player at the table "den", and returns the line that would get their seat back.
fn join_with_key(name: Str) -> Text {
  after = send(name, "join den {name}").cut_text("during a game, type: ").1 else panic("no key")
  after.cut('\n').0
}

// Seats the first few of `names`, and leaves them nothing to read. Returns their `rejoin` lines.
fn gather(count: Size) -> List<Text> {
  rejoins = names[..count].map(name => join_with_key(name))
  catch_up(count)
  rejoins
}

// Like `gather`, but also starts a game.
fn begin_game(count: Size) -> List<Text> {
  rejoins = gather(count)
  _ = start_game()
  catch_up(count)
  rejoins
}

// Has ann start a game, and returns when she did.
fn start_game() -> Int {
  since = checkpoint().at
  _ = send("ann", "start")
  since
}

// Reads all that the first few of `names` have been sent.
fn catch_up(count: Size) {
  for name in names[..count] { _ = receive(name) }
}

// Asks a player for their own list, and returns the word for one feature.
fn own_feature(name: Str, feature: Str) -> Text {
  after = send(name, "me").cut_text(" {feature} ").1 else panic("no such feature")
  after.split_in(ascii_set(",.")).first() else panic("no value")
}

// Asks each player for their role, and returns the originals and the visitors.
fn roles(count: Size) -> (List<Text>, List<Text>) {
  visitors = names[..count].filter(name => send(name, "me").contains("You are a VISITOR"))
  (names[..count].filter(name => not visitors.has(name)), visitors)
}

// Plays a round's turns, but for the last few, and leaves the players nothing to read.
fn play_round(count: Size, round: Int, turns_left: Size = 0) {
  for turn in 0..count - turns_left {
    seat = (round - 1 + turn) % count
    reply = send(names[seat], "inspect {names[(seat + 1) % count]} hat\nreport fez")
    expect reply.contains("{names[seat]} reports that")
  }

  catch_up(count)
}

// Plays every round. Each visitor copies the first, who copies an original.
fn play_until_vote(count: Size, turns_left: Size = 0) {
  (originals, visitors) = roles(count)
  for round in 1..=seating.round_count(count) {
    if round > 1 {
      _ = send(visitors[0], "copy {originals[0]}")
      for name in visitors[1..] { _ = send(name, "copy {visitors[0]}") }
      for name in names[..count] { _ = send(name, "ready") }
    }

    play_round(count, round, if round == seating.round_count(count) { turns_left } else { 0 })
  }
}

// Plays a game of five to its end. ann votes first, and then hangs up unless she stays. Returns the
// lines that bob got from the heading of the reveal to the verdict, and leaves nothing to read.
fn play_to_end(ann_stays: Bool) -> Text {
  play_until_vote(5)
  _ = send("ann", "vote ann bob cat")
  if not ann_stays { close("ann") }
  for name in names[1..5] { _ = send(name, "vote ann bob cat") }

  heading = "== The lights come up ==\n"
  after = receive("bob").cut_text("eve votes.\n\n{heading}").1 else panic("no reveal")
  shown = after.strip_suffix("To play again, type: start\n") else panic("no prompt")
  expect shown.lines().last() is some(verdict) and verdict.contains(" WIN")
  catch_up(5)
  "{heading}{shown}"
}

test "players at a table hear each other, and nobody else does" with scenarios {
  with_server(() => {
    expect receive("ann") == "{help.welcome}\n"
    expect send("ann", "say hello") == "! Sit down first: join TABLE NAME\n"
    _ = gather(2)
    _ = send("cat", "join attic cat")

    expect send("ann", "say Hello there") == "<ann> Hello there\n"
    expect receive("bob") == "<ann> Hello there\n"
    expect receive("cat") == ""
    expect send("bob", "who") == "At table den: ann, bob.\n"
    expect send("bob", "join attic bob") == "! You already have a seat.\n"
  })
}

test "a newcomer is welcomed with a key, which works in capitals too" with scenarios {
  with_server(() => {
    _ = gather(1)
    for connection in ["bob", "phone"] { _ = receive(connection) }
    [seated, key_line, prompt] = send("bob", "join den bob").lines() else panic("not three lines")
    expect receive("ann") == "bob sits down.\n"
    expect seated == "You are bob. At table den: ann, bob."
    expect prompt == "When all your friends are here, type: start"

    key = key_line.strip_prefix("(secret) If you're cut off during a game, type: rejoin den ")
      else panic("no key")
    expect key.size == 32 and key.bytes.all(byte => byte is '0'..='9' | 'a'..='f')
    expect send("phone", "REJOIN DEN {key.upper_ascii()}")
      == "bob is back.\nAt table den: ann, bob.\n"
  })
}

test "padded talk can't pass for a line from the server" with scenarios {
  with_server(() => {
    _ = begin_game(5)
    pad = "\u{a0}"
    forgery = "dan reports that cat's hat is a fez."
    heard = "<bob> hm{pad.repeat(35)}\n<bob> {pad.repeat(36)}\n<bob> {pad}{forgery}\n"
    expect send("bob", "say hm{pad.repeat(72)}{forgery}") == heard
    for name in ["ann", "cat", "dan", "eve"] { expect receive(name) == heard }
  })
}

test "a whisper is broken between words, once it's over 79 bytes" with scenarios {
  with_server(() => {
    _ = begin_game(5)
    (originals, visitors) = roles(5)
    mark = "(secret) <{visitors[0]}>"
    full = "{mark}{" abcd".repeat(13)}"
    expect full.size == 79
    for (words, heard) in [(13, "{full}\n"), (14, "{full}\n{mark} abcd\n")] {
      expect send(visitors[0], "whisper{" abcd".repeat(words)}") == heard
      expect receive(visitors[1]) == heard
    }

    for name in originals { expect receive(name) == "" }
  })
}

test "a mistyped or overlong line is refused in private" with scenarios {
  with_server(() => {
    _ = gather(2)
    expect send("ann", "sya hi") == "! That isn't a command, and nobody else saw it. Try: help\n"
    expect send("ann", "say {"a".repeat(each(509, 1020, 1021, 5000))}{each("", "\r")}\nwho")
      == "! That line is too long.\nAt table den: ann, bob.\n"
    expect receive("bob") == ""
  })
}

test "only help and rules ignore extra words, and a blank line gets no answer" with scenarios {
  with_server(() => {
    _ = receive("ann")
    expect send("ann", "help me") == send("ann", "help")
    expect send("ann", "rules please") == send("ann", "rules")
    expect send("ann", "  ") == ""
    expect send("ann", "who else") == "! Type it like this: who\n"
  })
}

test "a line with several faults is refused for the first that's checked" with scenarios {
  with_server(() => {
    _ = begin_game(5)
    (originals, visitors) = roles(5)
    original = originals[0]
    visitor = visitors[0]
    nobody = "Nobody in this game is called zed."
    cases: List<(Text, Text, Text)> = [
      (original, "copy zed", nobody),
      (original, "vote zed", nobody),
      (original, "copy {original}", "Only visitors can do that. Nobody saw you try."),
      (original, "trace zed 9 zed", "{nobody} For the names, type: who"),
      (original, "untrace zed 1", "{nobody} For the names, type: who"),
      (
        original,
        "trace {original} 9 {original}",
        "Choose a round that has begun. The latest is round 1.",
      ),
      (
        original,
        "trace {original} 1 {original}",
        "Trace someone else's list. You can only be its source.",
      ),
      (visitor, "copy zed", nobody),
      (visitor, "copy {visitor}", "That's for the recess between rounds."),
    ]
    for (name, line, refusal) in cases { expect send(name, line) == "! {refusal}\n" }
  })
}

test "a player who quits a game keeps their seat and their turn" with scenarios {
  with_server(() => {
    rejoin = begin_game(5)[0]
    expect send("ann", "quit now") == "! Type it like this: quit\n"
    reply = write_bytes("ann", "quit\n", 1s)
    expect reply.bytes() == "Goodbye.\n" and reply.is_closed()
    expect receive("bob").starts_with("ann is away.\n")
    expect send("phone", rejoin)
      .ends_with("\nYour turn! Type: inspect NAME eyes|hat|flower|greeting|laugh|walk\n")
  })
}

test "a player who quits or is cut off gives up their name" with scenarios {
  with_server(() => {
    _ = gather(3)
    expect write_bytes("bob", "quit\r\n", 1s).is_closed()
    close("cat")
    expect send("cat", "join den bob").contains("You are bob. At table den: ann, bob.\n")
    expect receive("ann") == "bob leaves.\ncat leaves.\nbob sits down.\n"
  })
}

test "of players who ask for one name at once, one gets it" with scenarios {
  with_server(() => {
    replies = simulate(only: [], () => tasks.map_index(3, i => send(names[i], "join den ann")))
    expect replies.count(reply => reply.contains("You are ann.")) == 1
    expect replies.count(reply => reply.contains("! Someone at that table has that name.")) == 2
  })
}

test "a table seats nine" with scenarios {
  with_server(() => {
    _ = gather(9)
    expect send("jon", "join den jon").ends_with("! That table is full.\n")
  })
}

test "a shutdown doesn't wait for an idle player" with scenarios {
  with_server(() => {
    _ = gather(1)
    since = checkpoint()
    send_sigterm()
    expect since.exit_codes() == [0]
    elapsed_ms = checkpoint().at - since.at
    expect elapsed_ms < 1000
    expect receive("ann") == "The server is shutting down.\n"
  })
}

test "a game takes five, and then each is told their own role" with scenarios {
  with_server(() => {
    _ = gather(4)
    expect send("ann", "start") == "! A game needs at least five players.\n"
    expect send("ann", "me").starts_with("! No game has started.")
    _ = send("eve", "join den eve\nstart")

    for name in names[..4] { expect receive(name).count("Your list:") == 1 }
    briefings = names[..5].map(name => send(name, "me"))
    expect briefings.count(text => text.contains("You are a VISITOR")) == 2
    expect briefings.count(text => text.contains("You are an ORIGINAL")) == 3
    expect send("fay", "join den fay").ends_with("! That table is in the middle of a game.\n")
  })
}

test "players who all type start at once get one game" with scenarios {
  with_server(() => {
    _ = gather(5)
    replies = simulate(only: [], () => tasks.map_index(5, i => send(names[i], "start")))
    expect replies.all(reply => reply.count("Your list:") == 1)
    expect replies.count(reply => reply.contains("in the middle of a game")) == 4
  })
}

test "an inspector learns the truth, and the table hears only the report" with scenarios {
  with_server(() => {
    _ = begin_game(5)
    truth = own_feature("cat", "hat")
    lie = if truth == "fez" { "beret" } else { "fez" }
    expect send("bob", "inspect cat hat") == "! It isn't your turn.\n"
    expect send("ann", "inspect zed hat") == "! Nobody in this game is called zed.\n"
    expect send("ann", "inspect cat hat").contains("(secret) You see that cat's hat is a {truth}.")
    _ = send("ann", "report {lie}")

    heard = "ann inspects cat's hat.\nann reports that cat's hat is a {lie}.\nIt's bob's turn.\n"
    for name in names[2..5] { expect receive(name) == heard }
    expect receive("bob").starts_with("{heard}Your turn!")
    expect send("ann", "me").contains("You saw in round 1: cat's hat is a {truth}.")
    expect not send("bob", "me").contains("You saw")
    board = send("bob", "board")
    expect board.contains(lie) and not board.contains(truth)
  })
}

test "visitors whisper and copy, and the originals hear nothing" with scenarios {
  with_server(() => {
    _ = begin_game(5)
    (originals, visitors) = roles(5)
    play_round(5, 1)
    expect send(originals[0], "whisper hello?").starts_with("! Only visitors can do that.")
    _ = send(visitors[0], "whisper I'll be {originals[0]}\ncopy {originals[0]}")

    expect receive(visitors[1]) == """
      (secret) <{visitors[0]}> I'll be {originals[0]}
      (secret) {visitors[0]} copies {originals[0]}.

      """
    for name in originals { expect receive(name) == "" }
    expect Feature.all.count(feature => {
      own_feature(visitors[0], feature.name) != own_feature(originals[0], feature.name)
    }) == 1
  })
}

test "originals who vote together, and all at once, win and can play again" with scenarios {
  with_server(() => {
    count = each(5, 9)
    _ = begin_game(count)
    play_until_vote(count)
    (originals, visitors) = roles(count)
    spoiler = visitors + originals[visitors.size..]
    for name in visitors { _ = send(name, "vote {spoiler.join(" ")}") }

    replies = simulate(only: [], () => {
      tasks.map(originals, name => send(name, "vote {originals.join(" ")}") + receive(name))
    })

    expect replies.all(reply => reply.count("THE COMMITTEE WINS") == 1)
    for round in 2..=seating.round_count(count) {
      expect replies.all(reply => reply.count("- {visitors[1]} in round {round}: ") == 1)
    }

    expect send("ann", "start").contains("== Round 1 of")
  })
}

test "visitors win if they're voted in" with scenarios {
  with_server(() => {
    _ = begin_game(5)
    play_until_vote(5)
    (originals, visitors) = roles(5)
    for name in names[1..5] {
      _ = send(name, "vote {originals[0]} {originals[1]} {visitors[0]}")
    }

    expect receive("ann") == "bob votes.\ncat votes.\ndan votes.\neve votes.\n"
    expect send("ann", "vote {originals.join(" ")}")
      .contains("THE VISITORS WIN ({visitors.join(", ")}).")
  })
}

test "a silent player is warned and then passed over, however much they talk" with scenarios {
  with_server(() => {
    _ = begin_game(5)
    wait(60s)
    _ = send("ann", "say hmm")
    wait(40s)
    expect receive("cat") == "<ann> hmm\nRound 1: waiting 30 seconds more for ann to inspect.\n"
    wait(20s)
    expect receive("cat") == "Time's up for ann.\nIt's bob's turn.\n"
    expect send("ann", "inspect cat hat").ends_with("! It isn't your turn.\n")

    // The report has a limit of its own, and what's never reported stays secret.
    wait(100s)
    _ = send("bob", "inspect ann hat")
    wait(100s)
    expect send("cat", "who").ends_with("for bob to report.\n")
    wait(22s)
    expect receive("cat").starts_with("Time's up for bob.\nIt's cat's turn.\n")
    expect send("cat", "board") == "Nothing has been reported yet.\n"
  })
}

test "a recess lasts four minutes, and the vote ten" with scenarios {
  with_server(() => {
    _ = begin_game(5)
    play_round(5, 1)
    wait(3m + 50s)
    expect receive("cat").count("\n") == 1  // That's the warning.
    wait(12s)
    expect receive("cat").starts_with("Time's up for ann, bob, cat, dan, eve.\n\n== Round 2")

    for round in 2..=4 {
      play_round(5, round)
      if round < 4 { wait(4m + 1s) }
    }

    wait(9m + 50s)
    expect receive("cat").count("\n") == 1
    wait(12s)
    expect receive("cat").contains("THE VISITORS WIN")
  })
}

test "a player can't gain time by rejoining" with scenarios {
  with_server(() => {
    rejoin = begin_game(5)[0]
    for _ in 0..5 {
      wait(20s)
      close("ann")
      expect send("ann", rejoin).contains("ann is back.")
    }

    wait(10s)
    expect not receive("cat").contains("Time's up")
    wait(10s)
    expect receive("cat") == "Time's up for ann.\nIt's bob's turn.\n"
  })
}

test "a player who has hung up is only given thirty seconds" with scenarios {
  with_server(() => {
    _ = begin_game(5)
    close("ann")
    wait(28s)
    expect send("cat", "who").contains("At table den: ann (away), bob, cat, dan, eve.")
    wait(4s)
    expect receive("cat") == "Time's up for ann.\nIt's bob's turn.\n"
  })
}

test "a vote that's left waiting for someone who is away still gives a warning" with scenarios {
  with_server(() => {
    rejoin = begin_game(5)[0]
    play_until_vote(5)
    close("ann")
    wait(1m)
    for name in names[1..5] { _ = send(name, "vote ann bob cat") }

    wait(20s)
    expect receive("cat")
      .ends_with("eve votes.\nRound 4: waiting 30 seconds more for ann to vote.\n")
    expect send("ann", "{rejoin}\nvote ann bob cat").contains("The family tree of mistakes:")
  })
}

fn rejoin_line(name: Text, rejoins: [Text]) -> Text {
  rejoins[names.find(name) else panic("no such player")]
}

fn wait_until(since: Int, time: Duration) { wait(time - Duration.from_ms(checkpoint().at - since)) }

// Waits for whatever a player is sent next, which has to come this long after `since`. A time-out
// or a warning may be a second late.
fn receive_at(name: Str, since: Int, time: Duration) -> Text {
  heard = write_bytes(name, "", time + 2s).bytes().utf8_lossy()
  late_ms = checkpoint().at - since - time.ms()
  expect 0 <= late_ms <= 1200
  heard
}

test "a vote keeps its ten minutes after an outage, so one player can't end it" with scenarios {
  with_server(() => {
    rejoins = begin_game(5)
    (originals, visitors) = roles(5)
    [first, last] = visitors else panic("five players have two visitors")
    play_until_vote(5, turns_left: 1)
    var since = checkpoint().at
    _ = send("cat", "inspect ann hat\nreport fez")
    for name in originals + [last] { close(name) }
    if each(true, false) {
      close(first)
      wait(1m)
      since = checkpoint().at
      _ = send(first, rejoin_line(first, rejoins))
    }

    _ = send(first, "vote {first} {last} {originals[0]}")
    wait_until(since, 60.5s)
    awaited = names[..5].filter(name => name != first).join(", ")
    expect send(first, "who")
      .ends_with("Round 4: waiting 540 seconds more for {awaited} to vote.\n")

    ballot = "vote {originals.join(" ")}"
    for name in originals { _ = send(name, "{rejoin_line(name, rejoins)}\n{ballot}") }
    if each(true, false) {
      expect send(last, "{rejoin_line(last, rejoins)}\n{ballot}").contains("THE COMMITTEE WINS")
      return
    }

    for name in originals + [first] { _ = receive(name) }
    warning = "Round 4: waiting 30 seconds more for {last} to vote.\n"
    expect receive_at(first, since, 570s) == warning
    for name in originals { expect receive(name) == warning }
    ending = receive_at(first, since, 600s)
    expect ending.starts_with("Time's up for {last}.\n") and ending.contains("THE COMMITTEE WINS")
  })
}

test "an outage gives a turn its full time and a new warning, but not the next turn"
    with scenarios {
  with_server(() => {
    rejoins = gather(5)
    since = start_game()
    close("ann")
    warning = "Round 1: waiting 30 seconds more for ann to inspect.\n"
    wait(10s)
    expect receive("dan").ends_with(warning)
    for name in ["bob", "cat"] { close(name) }
    wait(10s)
    _ = send("cat", rejoins[2])
    expect receive("dan") == "bob is away.\ncat is away.\ncat is back.\n"

    expect receive_at("dan", since, 90s) == warning
    expect receive_at("dan", since, 120s) == "Time's up for ann.\nIt's bob's turn.\n"
    wait(2s)
    expect receive("dan").contains("seconds more for bob to inspect.")
    expect receive_at("dan", since, 150s).starts_with("Time's up for bob.\n")
  })
}

test "an outage near the end of a turn brings its new warning at once" with scenarios {
  with_server(() => {
    _ = gather(5)
    since = start_game()
    wait_until(since, 70s)
    close("ann")
    wait_until(since, 94s)
    for name in names[1..5] {
      expect receive(name).ends_with("Round 1: waiting 30 seconds more for ann to inspect.\n")
    }

    wait_until(since, 95s)
    for name in ["bob", "cat"] { close(name) }
    wait(1s)
    for name in ["dan", "eve"] {
      expect receive(name).replace("24 seconds", "25 seconds")
        == "bob is away.\ncat is away.\nRound 1: waiting 25 seconds more for ann to inspect.\n"
    }

    expect receive_at("dan", since, 120s).starts_with("Time's up for ann.\n")
  })
}

test "three of six make an outage, and two don't" with scenarios {
  with_server(() => {
    (absent, limit) = each((3, 120s), (2, 30s))
    _ = gather(6)
    since = start_game()
    for name in names[..absent] { close(name) }
    wait(limit - 20s)
    expect receive("fay").ends_with("Round 1: waiting 30 seconds more for ann to inspect.\n")
    expect receive_at("fay", since, limit).starts_with("Time's up for ann.\n")
  })
}

test "a key gets a seat back, with its secrets, and nothing else does" with scenarios {
  with_server(() => {
    rejoin = begin_game(5)[0]
    _ = send("ann", "inspect bob hat")
    briefing = send("ann", "me")
    close("ann")

    expect send("thief", "join den ann").ends_with("! That table is in the middle of a game.\n")
    for guess in ["rejoin den {"0".repeat(32)}", rejoin[..rejoin.size - 1], "rejoin attic 1"] {
      reply = write_bytes("thief", "{guess}\nme\n", 1s)
      expect reply.bytes().ends_with("has that key. Goodbye.\n") and reply.is_closed()
      close("thief")
    }

    expect send("ann", rejoin).contains(briefing)
    expect send("ann", "report fez").starts_with("ann reports that bob's hat is a fez.")
    expect receive("cat").contains("ann is away.\nann is back.\n")
  })
}

test "when a seat is taken back, only the new connection is told its secrets" with scenarios {
  with_server(() => {
    rejoin = begin_game(5)[0]
    _ = send("fay", "join attic fay")
    _ = receive("gus")
    _ = send("ann", "inspect bob hat")
    briefing = send("ann", "me")
    for name in names[1..5] { _ = receive(name) }

    expect send("phone", rejoin).contains("ann is back.\n{briefing}At table den:")
    expect receive("ann") == "Your seat was taken back with its key.\n"
    for name in names[1..5] { expect receive(name) == "ann is back.\n" }
    for name in ["fay", "gus"] { expect receive(name) == "" }
  })
}

test "a key is only good at its own table, and is lost by leaving before a game" with scenarios {
  with_server(() => {
    rejoin = join_with_key("ann")
    _ = send("bob", "join den bob")
    _ = send("fay", "join attic ann")
    expect send("thief", rejoin.replace("den", "attic")).ends_with("has that key. Goodbye.\n")
    expect send("bob", rejoin) == "! You already have a seat.\n"

    close("ann")
    expect join_with_key("ann") != rejoin
    expect send("burglar", rejoin).ends_with("has that key. Goodbye.\n")
  })
}

test "of connections that use one key at once, one keeps the seat" with scenarios {
  with_server(() => {
    rejoin = begin_game(5)[0]
    _ = simulate(only: [], () => tasks.map_index(3, i => send("phone-{i}", rejoin)))

    expect write_bytes("ann", "", 1s).is_closed()
    for i in 0..3 { _ = write_bytes("phone-{i}", "say it's me\n", 1s) }
    heard = receive("cat")
    expect heard.count("<ann> it's me") == 1 and not heard.contains("away")
  })
}

const seat_was_taken = "Your seat was taken back with its key.\n"

// Returns all that a connection is sent until the server closes it, which has to be soon.
fn last_words(connection: Str) -> Text {
  reply = write_bytes_until(connection, "", 3s, _ => false)
  expect reply.is_closed()
  reply.bytes().utf8_lossy()
}

// A connection has to be told last that it lost its seat, and never be answered as if it had none.
fn expect_seat_lost(connection: Str) {
  told = last_words(connection)
  expect told.ends_with(seat_was_taken) and not told.contains("! Sit down first")
}

test "a connection that has lost its seat can't take it back with a waiting line" with scenarios {
  with_server(() => {
    rejoin = begin_game(5)[0]
    _ = send("ann", "{rejoin}\n".repeat(100))
    wait(1s)
    expect send("phone", rejoin).contains("ann is back.")
    expect last_words("ann").ends_with("! You already have a seat.\n{seat_was_taken}")

    wait(5s)
    expect receive("bob") == "ann is back.\n"
    expect send("phone", "inspect bob hat").starts_with("ann inspects bob's hat.\n")
  })
}

test "whatever a connection had sent, it's only told that it lost its seat" with scenarios {
  with_server(() => {
    rejoins = if each(true, false) { begin_game(5) } else { gather(5) }
    rejoin = rejoins[0]
    _ = receive("phone")

    overlong = "a".repeat(600)
    lines = Verb.all.map(verb => copy verb.form)
      + [rejoin, "inspect bob hat", "", "nonsense", "\u{7}", overlong]
    unfinished: List<Text> = ["say hel", overlong]
    waiting = each(lines.map(line => "{line}\n".repeat(3)) + unfinished)

    // The blank lines use up the connection's burst, so the key comes while the rest is waiting.
    sent = "{"\n".repeat(55)}say hi\n{waiting}"
    _ = write_bytes_until("ann", sent, 5s, reply => reply.bytes().contains("<ann> hi"))
    expect send("phone", rejoin).starts_with("ann is back.\n")
    expect last_words("ann") == seat_was_taken

    expect send("phone", "say it's me") == "<ann> it's me\n"
    expect receive("bob") == "<ann> hi\nann is back.\n<ann> it's me\n"
  })
}

test "a game that everyone has left waits ten minutes for them" with scenarios {
  with_server(() => {
    rejoin = begin_game(5)[0]
    for name in names[..5] { close(name) }
    wait(9m)
    expect send("ann", rejoin).ends_with("""
      Round 1: waiting 120 seconds more for ann to inspect.
      Your turn! Type: inspect NAME eyes|hat|flower|greeting|laugh|walk

      """)

    close("ann")
    wait(9m)
    expect send("fay", "join den fay").ends_with("middle of a game.\n")
    wait(62s)
    expect send("fay", "join den fay").starts_with("You are fay. At table den: fay.")
  })
}

// Hangs up and rejoins, and returns what comes after the waiting line.
fn reminder(name: Text, rejoins: [Text]) -> Text {
  close(name)
  reply = send(name, rejoin_line(name, rejoins))
  waiting = reply.cut_text(": waiting ").1 else panic("no waiting line")
  waiting.cut('\n').1 else panic("no line ending")
}

test "a player who rejoins on their turn is told what to type" with scenarios {
  with_server(() => {
    rejoins = begin_game(5)
    expect reminder("ann", rejoins)
      == "Your turn! Type: inspect NAME eyes|hat|flower|greeting|laugh|walk\n"
    _ = send("ann", "inspect bob hat")
    expect reminder("ann", rejoins)
      == "(secret) Tell the truth, or don't: report beret|bonnet|bowler|fez\n"
    expect reminder("bob", rejoins) == ""
  })
}

test "a player who rejoins in a recess is told what they have yet to do" with scenarios {
  with_server(() => {
    rejoins = begin_game(5)
    (originals, visitors) = roles(5)
    play_round(5, 1)
    lights = "The lights go down, and the visitors copy again. Talk it over, then type: ready\n"
    expect reminder(visitors[0], rejoins) == "{lights}(secret) Choose whom to be next: copy NAME\n"
    _ = send(visitors[0], "copy {originals[0]}")
    expect reminder(visitors[0], rejoins) == lights
    expect reminder(originals[0], rejoins) == lights
    _ = send(visitors[0], "ready")
    expect reminder(visitors[0], rejoins) == ""
  })
}

test "a player who rejoins in the vote is told how to vote, or how they did" with scenarios {
  with_server(() => {
    rejoins = begin_game(5)
    play_until_vote(5)
    expect reminder("bob", rejoins) == """
      Name the 3 originals. Type: vote NAME NAME NAME
      Originals, trace before you vote: trace NAME ROUND SOURCE

      """
    _ = send("bob", "vote ann bob cat\nvote dan bob eve")
    expect reminder("bob", rejoins)
      == "(secret) You name dan, bob, eve. You can change that until everyone has voted.\n"
  })
}

const ann_is_too_late = "That game is over. To sit down again, type: join den ann\n"

test "a key gets its game's reveal for ten minutes, even if everyone has left" with scenarios {
  with_server(() => {
    rejoins = begin_game(5)
    shown = play_to_end(ann_stays: false)
    for name in names[1..5] { _ = send(name, "quit") }

    wait(9m)
    expect send("phone", rejoins[0]) == "{help.welcome}\n{shown}{ann_is_too_late}"
    expect send("phone", "who") == "! Sit down first: join TABLE NAME\n"
    expect send("phone", rejoins[0]) == "{shown}{ann_is_too_late}"
    expect send("phone", "join den ann").starts_with("You are ann. At table den: ann.\n")

    wait(2m)
    reply = write_bytes("laptop", "{rejoins[0]}\n", 1s)
    expect reply.bytes() == "{help.welcome}\n! No seat at that table has that key. Goodbye.\n"
    expect reply.is_closed()
  })
}

test "during a later game, a key gets either the old reveal or its seat" with scenarios {
  with_server(() => {
    rejoins = begin_game(5)
    shown = play_to_end(ann_stays: false)
    _ = send("fay", "join den fay\nstart")
    for name in names[1..6] { _ = receive(name) }

    expect send("phone", rejoins[0]) == "{help.welcome}\n{shown}{ann_is_too_late}"
    for name in names[1..6] { expect receive(name) == "" }

    briefing = send("bob", "me")
    expect send("laptop", rejoins[1]).starts_with(
      "{help.welcome}\nbob is back.\n{briefing}At table den: bob, cat, dan, eve, fay.\nRound 1: "
    )
    expect receive("phone") == ""
  })
}

test "between games, a seat is taken back with the reveal, if its player played" with scenarios {
  with_server(() => {
    rejoins = begin_game(5)
    shown = play_to_end(ann_stays: true)
    expect send("phone", rejoins[2])
      == "{help.welcome}\ncat is back.\n{shown}At table den: ann, bob, cat, dan, eve.\n"
    for name in ["ann", "bob", "dan", "eve"] { expect receive(name) == "cat is back.\n" }

    expect send("laptop", join_with_key("fay"))
      == "{help.welcome}\nfay is back.\nAt table den: ann, bob, cat, dan, eve, fay.\n"
  })
}

test "a player who rejoins just as the last ballot is cast sees the reveal once" with scenarios {
  with_server(() => {
    rejoins = begin_game(5)
    play_until_vote(5)
    for name in names[..4] { _ = send(name, "vote ann bob cat") }
    close("ann")

    senders: List<(Text, Text)> = [("phone", rejoins[0]), ("eve", "vote ann bob cat")]
    replies = simulate(only: [], () => tasks.map(senders, ((name, line)) => send(name, line)))
    told = replies[0] + receive("phone")
    expect told.count("== The lights come up ==") == 1
    expect told.contains("ann is back.") != told.ends_with(ann_is_too_late)
  })
}

test "players who all declare and trace at once hear only their own traces" with scenarios {
  with_server(() => {
    _ = begin_game(5)
    (originals, visitors) = roles(5)
    replies = simulate(only: [], () => tasks.map(names[..5], name => {
      send(name, "declare fez\ntrace {visitors[0]} 1 {name}") + receive(name)
    }))

    for seat, reply in replies {
      for name in names[..5] {
        expect reply.count("{name} declares for round 1: hat fez.\n") == 1
      }

      own: Text = if originals.has(names[seat]) {
        "(secret) You trace {visitors[0]} in round 1 to {names[seat]}."
      } else {
        "! Only originals can do that. Nobody saw you try."
      }

      expect reply.lines().filter(line => not line.contains(" declares ")).join("\n") == own
    }
  })
}

test "a trace that races with the last ballot counts exactly if it was taken" with scenarios {
  with_server(() => {
    _ = begin_game(5)
    play_until_vote(5)
    (originals, visitors) = roles(5)
    for name in originals + visitors[1..] { _ = send(name, "vote ann bob cat") }

    senders: List<(Text, Text)> = [
      (originals[0], "trace {visitors[0]} 2 {originals[0]}"),
      (visitors[0], "vote ann bob cat"),
    ]
    replies = simulate(only: [], () => tasks.map(senders, ((name, line)) => send(name, line)))
    told = replies[0] + receive(originals[0])
    was_taken = told.contains("(secret) You trace")
    expect told.contains("! No game has started.") != was_taken
    expect told.contains("(traced by {originals[0]})") == was_taken
    expect told.contains("1 right, 0 wrong") == was_taken
  })
}

test "a recall takes a game, and leaves out what isn't talk" with scenarios {
  with_server(() => {
    expect send("ann", "recall") == "{help.welcome}\n! Sit down first: join TABLE NAME\n"
    _ = gather(5)
    _ = send("ann", "say shall we begin")
    expect send("ann", "recall")
      == "! No game has started. When all your friends are here, type: start\n"

    expect send("ann", "start\ninspect bob hat\nreport fez\ndeclare amber")
      .ends_with("It's bob's turn.\nann declares for round 1: eyes amber.\n")
    expect send("bob", "say").ends_with("! Type it like this: say TEXT\n")
    expect send("ann", "recall") == "Nothing has been said yet.\n"
    expect send("ann", "recall 5") == "! Type it like this: recall\n"
  })
}

test "a player who rejoins isn't sent the talk that they missed, but can recall it" with scenarios {
  with_server(() => {
    rejoins = begin_game(5)
    close("dan")
    expect send("ann", "say dan has gone quiet") == "dan is away.\n<ann> dan has gone quiet\n"
    expect not send("dan", rejoins[3]).contains("quiet")
    expect send("dan", "recall") == "The latest talk:\n[round 1] <ann> dan has gone quiet\n"
  })
}

test "players who all talk and recall at once each recall just what they've heard" with scenarios {
  with_server(() => {
    _ = begin_game(5)
    replies = simulate(only: [], () => tasks.map(names[..5], name => {
      send(name, "say hi\nwhisper sh\nrecall") + receive(name)
    }))

    for reply in replies {
      expect reply.count("The latest talk:\n") == 1
      heard = reply.cut_text("The latest talk:\n").0.lines().filter(line => line.contains("> "))
      recalled = reply.lines().filter(line => line.contains("[round 1] "))
      expect recalled.join("\n").replace("[round 1] ", "") == heard.join("\n")
    }
  })
}

test "a flood of talk is slowed, and doesn't hold up anyone else" with scenarios {
  with_server(() => {
    _ = gather(2)
    _ = send("ann", "say spam\n".repeat(500))
    wait(10s)
    heard = send("bob", "who")
    expect heard.contains("At table den: ann, bob.")
    expect 90 <= heard.count("<ann> spam") <= 110
  })
}

test "a message counts as one line towards the pace, however many it's broken into" with scenarios {
  with_server(() => {
    _ = gather(1)
    expect send("ann", "say {"a".repeat(3 * 73)}\n".repeat(45)).count("<ann> ") == 3 * 45
  })
}

test "a player can't get the others dropped by rejoining to talk" with scenarios {
  with_server(() => {
    rejoin = begin_game(5)[0]
    talk = "say {"a".repeat(500)}\n".repeat(45)
    for i in 0..10 { _ = send("phone-{i}", "{rejoin}\n{talk}quit") }

    // That took a few seconds, in which cat wasn't reading.
    heard = send("cat", "who")
    expect not heard.contains("You fell too far behind.")
    expect heard.contains(", bob, cat, dan, eve.")
  })
}

// What a pest does with one new connection, after taking a seat. They don't wait for the replies.
data Pestering { lines: Int where 0 <= it <= 60, ending: Ending }

type Ending = quits | hangs_up | lingers

test "a table hears no more from a seat than its pace, however many connections use it" (
  is_playing: Bool,
  pesterings: [Pestering; 6],
) with scenarios {
  with_server(() => {
    rejoin = join_with_key("ivy")
    _ = if is_playing { begin_game(8) } else { gather(8) }
    close("ivy")
    started = checkpoint().at
    for i, pestering in pesterings {
      sit: Text = if is_playing { rejoin } else { "join den pest{i}" }
      last = if pestering.ending is :quits { "quit" } else { "" }
      _ = send("pest-{i}", "{sit}\n{"say spam\n".repeat(pestering.lines)}{last}")
      if pestering.ending is :hangs_up { close("pest-{i}") }
    }

    // Nobody else is slowed.
    heard = send("cat", "say hush\n".repeat(20))
    expect heard.count("<cat> hush") == 20

    lines = heard.count("> spam") + heard.count(" is back.") + heard.count(" sits down.")
    expect lines <= 50 + 5 * (checkpoint().at - started) / 1000 + 1
  })
}

test "a key that has to wait for its seat's pace still gets the seat, once" with scenarios {
  with_server(() => {
    rejoin = begin_game(5)[0]
    _ = send("ann", "say spam\n".repeat(50))
    _ = simulate(only: [], () => tasks.map_index(10, i => send("phone-{i}", rejoin)))

    wait(3s)
    for i in 0..10 { _ = write_bytes("phone-{i}", "say it's me\n", 1s) }
    heard = receive("cat")
    expect heard.count("ann is back.") == 10
    expect heard.count("<ann> it's me") == 1 and not heard.contains("away")
  })
}

test "a key gets its seat within a second from a connection that has run away" with scenarios {
  with_server(() => {
    rejoin = begin_game(5)[0]
    if each(true, false) {
      _ = send("ann", "who\n".repeat(1000))
    } else {
      for _ in 0..7 * 60 {
        _ = write_bytes("ann", "who\n", 1ms)
        wait(42ms)
      }
    }

    wait(each(1000ms, 1070ms, 1530ms))
    reply =
      write_bytes_until("phone", "{rejoin}\n", 1s, so_far => so_far.bytes().contains("is back."))
    expect reply.bytes().contains("ann is back.")
    expect_seat_lost("ann")
    expect send("phone", "inspect bob hat").starts_with("ann inspects bob's hat.\n")
  })
}

// A connection takes a seat that has just sent some lines, and runs away with it. Later, keys
// arrive for that seat, one after another.
data Runaway {
  lines_before: Int where 0 <= it <= 45,
  lines: [RunawayLine; 3],
  head_start_ms: Int where 0 <= it <= 1000,
  keys: Int where 1 <= it <= 4,
}

table RunawayLine | text: Str {
  who             | "who"
  talk            | "say spam"
  refused         | "ready"
  blank           | ""
}

test "keys get a seat in the order that they came, whatever its holder is sending" (
  runaway: Runaway,
) with scenarios {
  with_server(() => {
    rejoin = join_with_key("ann")
    _ = send("bob", "join den bob")
    _ = send("ann", "who\n".repeat(runaway.lines_before))
    flood = runaway.lines.map(line => "{line.text}\n").join("").repeat(100)
    _ = send("runaway", "{rejoin}\n{flood}")
    for i in 0..runaway.keys { _ = receive("phone-{i}") }
    wait(Duration.from_ms(runaway.head_start_ms))

    // Each key has a second from when it came, or from when the one before it got the seat.
    simulate(only: [], () => {
      for i in 0..runaway.keys { _ = write_bytes("phone-{i}", "{rejoin}\n", 50ms) }
      for i in 0..runaway.keys {
        previous = if i == 0 { "runaway" } else { "phone-{i - 1}" }
        since = checkpoint().at
        expect_seat_lost(previous)
        expect checkpoint().at - since < 1000
      }
    })

    _ = receive("bob")
    _ = talk_time("phone-{runaway.keys - 1}", 1)
    expect receive("bob") == "<ann> that's all from phone-{runaway.keys - 1}\n"
  })
}

test "a key that's refused doesn't stay in its seat's queue" with scenarios {
  with_server(() => {
    rejoin = begin_game(5)[0]
    for i in 0..5 { _ = receive("phone-{i}") }
    _ = send("ann", "who\n".repeat(100))
    wait(1s)

    // bob has a seat already, and sends ann's key right after the other five.
    senders = List.filled_by(5, i => "phone-{i}") + ["bob"]
    replies = tasks.map_index(senders.size, i => {
      _ = tasks.sleep(20ms * i)
      send(senders[i], rejoin)
    })

    for i in 0..4 {
      expect (replies[i] + last_words("phone-{i}")).ends_with(seat_was_taken)
    }

    heard = replies[5] + receive("bob")
    expect heard.count("! You already have a seat.\n") == 1 and heard.count("ann is back.\n") == 5
    _ = send("phone-4", "say hi")
    expect write_bytes("bob", "", 700ms).bytes() == "<ann> hi\n"
  })
}

// Sends this many lines of talk at once, and returns how long it takes to hear the last.
fn talk_time(connection: Str, lines: Size) -> Duration {
  since = checkpoint().at
  last = "> that's all from {connection}\n"
  talk = "{"say spam\n".repeat(lines - 1)}say that's all from {connection}\n"
  heard = write_bytes_until(connection, talk, 1m, reply => reply.bytes().contains(last))
  expect heard.bytes().contains(last)
  Duration.from_ms(checkpoint().at - since)
}

test "a player isn't slowed for the lines of one who left" with scenarios {
  with_server(() => {
    _ = gather(2)
    expect send("ann", "who\n".repeat(49)).count("At table den") == 49
    close("ann")
    expect receive("bob") == "ann leaves.\n"
    expect talk_time("bob", 30) < 1s
  })
}

test "a player isn't slowed for the lines of one whose seat a game's end frees" with scenarios {
  with_server(() => {
    _ = begin_game(5)
    play_until_vote(5)
    wait(10s)
    expect send("ann", "vote ann bob cat{"\nwho".repeat(49)}").count("At table den") == 49
    close("ann")
    for name in names[1..5] { _ = send(name, "vote ann bob cat") }
    expect receive("bob").contains("== The lights come up ==")
    expect talk_time("bob", 30) < 1s
  })
}

test "a newcomer starts on the pace of one who left, until that has worn off" with scenarios {
  with_server(() => {
    _ = gather(2)
    expect send("bob", "who\n".repeat(49)).count("At table den") == 49
    close("bob")
    (pause, least, most) = each((0s, 5500ms, 6500ms), (11s, 0s, 1s))
    wait(pause)
    _ = send("cat", "join den cat")
    expect least <= talk_time("cat", 30) < most
  })
}

test "a player gets no new burst by rejoining as others leave" with scenarios {
  with_server(() => {
    _ = gather(4)
    rejoin = join_with_key("eve")
    since = checkpoint().at
    _ = talk_time("eve", 45)
    do_others_leave = each(true, false)
    for i, name in names[..3] {
      if do_others_leave { close(name) }
      _ = send("phone-{i}", rejoin)
      _ = talk_time("phone-{i}", 45)
    }

    expect 26_000 <= checkpoint().at - since <= 28_000
  })
}

test "hanging up and joining again brings no new burst, under any name" with scenarios {
  with_server(() => {
    _ = gather(1)
    since = checkpoint().at
    for name in names[1..5] {
      _ = send(name, "join den {name}")
      _ = talk_time(name, 45)
      close(name)
    }

    expect 26_000 <= checkpoint().at - since <= 28_000
  })
}

test "lines that are too long are slowed like any others" with scenarios {
  with_server(() => {
    _ = gather(1)
    var refusals = send("ann", "{"a".repeat(513)}\n".repeat(120)).count("too long")
    wait(10s)
    refusals += receive("ann").count("too long")
    expect 90 <= refusals <= 110
  })
}

test "a line can have 512 bytes" with scenarios {
  with_server(() => {
    _ = gather(1)
    ending = each("", "\r")
    expect send("ann", "say {"a".repeat(508)}{ending}")
      == "{"<ann> {"a".repeat(73)}\n".repeat(6)}<ann> {"a".repeat(70)}\n"
    expect send("ann", "say {"a".repeat(509)}{ending}") == "! That line is too long.\n"
  })
}

test "a player who sends nothing for an hour is dropped, even if others talk" with scenarios {
  with_server(() => {
    _ = gather(2)
    wait(59m)
    expect send("ann", "say hello?\nwho").ends_with("At table den: ann, bob.\n")
    wait(2m)
    expect receive("bob") == "<ann> hello?\nYou've been silent for too long. Goodbye.\n"
    expect receive("ann") == "bob leaves.\n"
  })
}

test "a player who leaves a line unfinished for two minutes is dropped" with scenarios {
  with_server(() => {
    _ = gather(2)
    _ = write_bytes("bob", "say {"a".repeat(each(3, 509, 1020, 5000))}", 200ms)
    wait(115s)
    expect send("ann", "who") == "At table den: ann, bob.\n"
    wait(10s)
    expect receive("ann") == "bob leaves.\n"
  })
}

test "a player who stops reading is dropped, and the rest carry on" with scenarios {
  with_server(() => {
    _ = gather(2)
    for _ in 0..40 {
      _ = send("ann", "say {"a".repeat(500)}\n".repeat(10))
      wait(2s)
    }

    wait(60s)
    expect send("ann", "who").ends_with("At table den: ann.\n")
  })
}

test "a newcomer can read the rules and the commands, which fit a terminal" with scenarios {
  with_server(() => {
    text = send("ann", "rules\nhelp")
    expect text.contains("  hat       beret, bonnet, bowler, fez\n")
    expect text.contains("  inspect NAME FEATURE     on your turn")
    expect text.contains("  trace NAME ROUND SOURCE  originals:")
    expect text.contains("  recall                   repeat this game's latest talk")
    expect text.lines().all(line => line.size < 80)
  })
}
