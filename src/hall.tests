import clock { FakeRandom }
import random
import ./command { Move }
import ./seating { Headcount }

// Connects a client from `source`, and seats them at a table with this number.
fn Hall.seat_newcomer(edit self, source: u64, table_number: Int) -> ClientId {
  var tx = Tx.for_test()
  client = @connect(source)
  @join(edit tx, client, "t{table_number}", "p{Int(client)}")
  client
}

// The key in a player's welcome, if that's among these lines.
fn key_in(text: Str, table_name: Name) -> Text? {
  (try text.cut_text("type: rejoin {table_name} ").1).cut('\n').0
}

test "one address can open twenty tables, and join any number" {
  var hall = Hall {}, tx = Tx.for_test()
  clients = List.filled_by(20, number => hall.seat_newcomer(1, number))
  expect hall.seat_newcomer(1, 20) fails :too_many_tables
  _ = hall.seat_newcomer(2, 20)
  _ = hall.seat_newcomer(1, 20)

  hall.disconnect(edit tx, clients[0])
  _ = hall.seat_newcomer(1, 21)
}

test "the hall has a thousand tables" {
  var hall = Hall {}
  for number in 0..1000 { _ = hall.seat_newcomer(u64(number), number) }
  expect hall.seat_newcomer(1000, 1000) fails :too_many_tables
}

test "an outbox that isn't emptied is closed at its limit" {
  var hall = Hall {}, tx = Tx.for_test()
  client = hall.seat_newcomer(1, 1)
  for _ in 0..200 { hall.handle(edit tx, client, :say("a".repeat(500))) }
  outbox = hall.take_outbox(client)
  expect outbox.is_last and outbox.text.ends_with("\nYou fell too far behind.\n")
  expect outbox.text.size < 66_000
}

test "a client who has lost their seat is told so last, however far behind they were" {
  var hall = Hall {}, tx = Tx.for_test()
  client = hall.seat_newcomer(1, 1)
  key = key_in(hall.take_outbox(client).text, "t1") else panic("no key")
  for _ in 0..each(0, 119, 120, 121, 200) { hall.handle(edit tx, client, :say("a".repeat(500))) }

  phone = hall.connect(1)
  hall.rejoin(edit tx, phone, "t1", key)
  hall.handle(edit tx, phone, :say("hi"))
  outbox = hall.take_outbox(client)
  expect outbox.is_last and outbox.text.ends_with("Your seat was taken back with its key.\n")
}

// Runs one random action of a client's both in the hall and on `alone`, which is a copy of the room
// at `table_name`. Returns the letters that the copy made.
fn Hall.act(
  edit self,
  edit alone: Room,
  client: ClientId,
  table_name: Name,
  keys: [Text],
  seed: u64,
) -> List<Letter> {
  var rng = random.new(seed), tx = Tx.for_test()
  now = Clock.monotonic()
  if @table_of(client) is none {
    if rng.choice(keys) is some(key) and rng.chance(0.3) {
      @rejoin(edit tx, client, table_name, key)
      Return { displaced, letters } = alone.rejoin(client, key, now)
      previous = displaced else return letters
      return letters + [Letter { to: previous, text: "Your seat was taken back with its key." }]
    }

    with Random = FakeRandom { seed } { @join(edit tx, client, table_name, "p{Int(client)}") }
    with Random = FakeRandom { seed } { return alone.join(client, "p{Int(client)}") }
  }

  if rng.chance(0.1) {
    @disconnect(edit tx, client)
    return alone.leave(client, now)
  }

  requests: List<Request> = [:say("hi"), :start, :move(:me), :move(:whisper("sh"))]
  request = requests[rng.below(requests.size)]
  with Random = FakeRandom { seed } { @handle(edit tx, client, request) }
  with Random = FakeRandom { seed } { return alone.handle(client, request, now) }
}

test "each outbox gets its own letters from its own table, and nothing else" (seed: u32) {
  var hall = Hall {}, tx = Tx.for_test(), rng = random.new(seed), keys = List<Text>()
  var clients = List.filled_by(14, _ => hall.connect(1))
  for _ in 0..150 {
    client = clients[rng.below(clients.size)]
    table_name: Name = hall.table_of(client) else "t{rng.below(2)}"
    var alone = copy hall.tables.get(table_name)?.room else Room(table_name, 1)
    letters = hall.act(edit alone, client, table_name, keys, rng.next()) catch _ { [] }

    for edit each in clients {
      if hall.clients.has(each) {
        outbox = hall.take_outbox(each)
        own = letters.filter(letter => letter.to == each)
        expect outbox.text == own.map(letter => "{letter.text}\n").join("")
        if key_in(outbox.text, table_name) is some(key) { keys.push(key) }
        if outbox.is_last { hall.disconnect(edit tx, each) }
      }

      if not hall.clients.has(each) { each = hall.connect(1) }
    }
  }
}

// The rest of this file follows one table through several games, knowing only what its players did
// and were sent.

// Someone who sat down once, and kept their key. `rested_at` is when their pace will allow a whole
// burst again.
data Guest {
  name: Name,
  key: Text,
  client: ClientId?,
  has_seat: Bool = true,
  rested_at: MonotonicTime,
}

// A game that ended. `shown` is its reveal, as the table got it.
data Memory { shown: Text, keys: List<Text>, ended: MonotonicTime }

data Evening {
  hall: Hall = Hall {},
  guests: List<Guest> = [],
  is_playing: Bool = false,
  last_departure: MonotonicTime,
  memory: Memory? = none,
}

const heading = "== The lights come up ==\n"

fn Evening.present(self) -> List<ClientId> { @guests.filter_map(guest => guest.client) }

fn Evening.remembered(self) -> Memory? {
  if @memory is some(memory) and Clock.monotonic() - memory.ended < 10m { memory } else { none }
}

// Empties the outboxes, and notes if a game began or ended.
fn Evening.listen(edit self) {
  heard = @present().map(client => @hall.take_outbox(client).text).first() else return
  if heard.contains("calls the committee to order") { @is_playing = true }
  after = heard.cut_text(heading).1 else return
  @memory = Memory {
    shown: "{heading}{after.cut_text("To play again").0}",
    keys: @guests.filter(guest => guest.has_seat).map(guest => guest.key),
    ended: Clock.monotonic(),
  }

  @end_game()
}

fn Evening.end_game(edit self) {
  @is_playing = false
  for edit guest in @guests { guest.has_seat = guest.client is not none }
}

// Sits down under the first name that's free, which someone may have had before.
fn Evening.arrive(edit self) {
  var tx = Tx.for_test(), number = 0
  while @guests.any(guest => guest.has_seat and guest.name == "p{number}") { number += 1 }
  name: Name = "p{number}"

  // Nobody can tell whether this is someone who has just left.
  if not @hall.tables.has("den") {
    for edit guest in @guests { guest.rested_at = Clock.monotonic() }
  }

  rested_at = @guests.filter(guest => not guest.has_seat).map(guest => guest.rested_at).max()
    else Clock.monotonic()

  client = @hall.connect(1)
  @hall.join(edit tx, client, "den", name)
  key = key_in(@hall.take_outbox(client).text, "den") else panic("no key")
  @guests.push(Guest { name, key, client, rested_at })
}

fn Evening.hang_up(edit self, at: Size) {
  var tx = Tx.for_test()
  @hall.disconnect(edit tx, @guests[at].client.take() else return)
  @guests[at].has_seat = @is_playing
  @last_departure = Clock.monotonic()
}

// Everyone who is here tries each kind of move, this many times over.
fn Evening.play(edit self, laps: Int) {
  var tx = Tx.for_test()
  seated = @guests.filter(guest => guest.has_seat).map(guest => guest.name)
  players = Headcount.of(seated.size) else return
  for _ in 0..laps {
    for guest in @guests {
      client = guest.client else continue
      other = if guest.name == seated[0] { seated[1] } else { seated[0] }
      ballot = copy seated[..seating.original_count(players)]
      moves: List<Move> = [
        :inspect(other, :hat),
        :report("fez"),
        :copy(other),
        :ready,
        :vote(ballot),
      ]
      for move in moves {
        @hall.handle(edit tx, client, :move(move)) catch _ {}
      }
    }
  }
}

fn Evening.wait(edit self, time: Duration) {
  var tx = Tx.for_test()
  _ = tasks.sleep(time)
  now = Clock.monotonic()
  for table_name in @hall.tables_due(now) { @hall.tick(edit tx, table_name, now) }
  if @present() == [] and now - @last_departure >= 10m { @end_game() }
}

// Sends a guest's key on a new connection, and checks what everyone is told.
fn Evening.use_key(edit self, at: Size) {
  var tx = Tx.for_test()
  guest = @guests[at]
  shown = if @remembered() is some(game) and game.keys.has(guest.key) { game.shown } else { "" }
  before = copy @hall.tables.get("den")?.room
  client = @hall.connect(1)
  if not guest.has_seat and shown == "" {
    expect @hall.rejoin(edit tx, client, "den", guest.key) fails :wrong_key
    return
  }

  expect @hall.rejoin(edit tx, client, "den", guest.key) succeeds
  told = @hall.take_outbox(client)
  expect not told.is_last
  news = if guest.has_seat { "{guest.name} is back.\n" } else { "" }
  for other in @present().filter(each => each != guest.client) {
    expect @hall.take_outbox(other).text == news
  }

  if not guest.has_seat {
    expect told.text == "{shown}That game is over. To sit down again, type: join den {guest.name}\n"
    expect @hall.handle(edit tx, client, :who) fails :not_seated
    expect @hall.tables.get("den")?.room == before
    return
  }

  @guests[at].client = client
  if @is_playing {
    expect told.text.starts_with("{news}(secret) You are ") and not told.text.contains(heading)
  } else {
    seated = @guests.filter(each => each.has_seat).map(each => each.name)
    expect told.text == "{news}{shown}At table den: {seated.join(", ")}.\n"
  }
}

test "a key gets exactly its seat and its latest reveal, whoever comes and goes" (seed: u32) {
  with Random = FakeRandom { seed } {
    var evening = Evening { last_departure: Clock.monotonic() }
    var tx = Tx.for_test(), rng = random.new(seed)
    for _ in 0..5 { evening.arrive() }
    evening.listen()
    for _ in 0..150 {
      at = evening.guests.size - 1 - rng.below(min(evening.guests.size, 12))
      match rng.below(20) {
        0..=2 => evening.arrive() catch _ {}
        3..=4 => evening.hang_up(at)
        5 => if rng.chance(0.5) {
          for each in 0..evening.guests.size { evening.hang_up(each) }
        }
        6..=7 => if rng.choice(evening.present()) is some(client) {
          evening.hall.handle(edit tx, client, :start) catch _ {}
        }
        8..=10 => evening.play(rng.below(20))
        11..=13 => evening.wait([1s, 30s, 1m, 5m, 9m][rng.below(5)])
        else => evening.use_key(at)
      }

      evening.listen()

      // A table is kept for as long as it has a seat or a reveal, and no longer.
      expect evening.hall.tables.has("den")
        == (evening.guests.any(guest => guest.has_seat) or evening.remembered() is not none)
    }
  }
}

// A guest who is here sends this many lines at once. Each that's taken costs a fifth of a second,
// and a pace can be ten seconds behind.
fn Evening.send_lines(edit self, at: Size, lines: Size) {
  edit guest = @guests[at]
  client = guest.client else return
  now = Clock.monotonic()
  for _ in 0..lines {
    rested_at = max(guest.rested_at, now) + 200ms
    if rested_at > now + 10s {
      expect @hall.count_line(client) fails TooSoon { .. }
      return
    }

    expect @hall.count_line(client) succeeds
    guest.rested_at = rested_at
  }
}

test "a player keeps their own pace, and a newcomer gains nothing on any who left" (seed: u32) {
  with Random = FakeRandom { seed } {
    var evening = Evening { last_departure: Clock.monotonic() }
    var tx = Tx.for_test(), rng = random.new(seed)
    for _ in 0..1 + rng.below(9) { evening.arrive() }
    evening.listen()
    for _ in 0..100 {
      at = evening.guests.size - 1 - rng.below(min(evening.guests.size, 12))
      match rng.below(20) {
        0..=3 => evening.arrive() catch _ {}
        4..=6 => evening.hang_up(at)
        7 => if rng.choice(evening.present()) is some(client) {
          evening.hall.handle(edit tx, client, :start) catch _ {}
        }
        8 => evening.play(20)
        9..=11 => evening.wait([50ms, 130ms, 1s, 4s, 10m][rng.below(5)])
        12..=13 => evening.use_key(at)
        else => evening.send_lines(at, rng.below(60))
      }

      evening.listen()
    }
  }
}

test "an empty table counts towards the limits until its reveal is ten minutes old" {
  var evening = Evening { last_departure: Clock.monotonic() }, tx = Tx.for_test()
  for _ in 0..5 { evening.arrive() }
  evening.hall.handle(edit tx, evening.present()[0], :start)
  evening.play(30)
  for at in 0..5 { evening.hang_up(at) }
  for number in 1..20 { _ = evening.hall.seat_newcomer(1, number) }

  evening.wait(10m - 1s)
  expect evening.hall.seat_newcomer(1, 20) fails :too_many_tables
  evening.wait(1s)
  _ = evening.hall.seat_newcomer(1, 20)
}
