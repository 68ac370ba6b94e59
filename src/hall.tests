import clock { FakeRandom }
import random

// Connects a client from `source`, and seats them at a table with this number.
fn Hall.seat_newcomer(edit self, source: u64, table_number: Int) -> ClientId {
  var tx = Tx.for_test()
  client = @connect(source)
  @join(edit tx, client, "t{table_number}", "p{Int(client)}")
  client
}

test "one address can open twenty tables, and join any number" {
  var hall = Hall {}, tx = Tx.for_test()
  clients = List.filled_by(20, number => hall.seat_newcomer(1, number))
  expect hall.seat_newcomer(1, 20) fails :too_many_tables
  _ = hall.seat_newcomer(2, 20)
  _ = hall.seat_newcomer(1, 20)

  hall.disconnect(edit tx, clients[0])
  _ = hall.seat_newcomer(1, 21)
}

test "the hall has a thousand tables" {
  var hall = Hall {}
  for number in 0..1000 { _ = hall.seat_newcomer(u64(number), number) }
  expect hall.seat_newcomer(1000, 1000) fails :too_many_tables
}

test "an outbox that isn't emptied is closed at its limit" {
  var hall = Hall {}, tx = Tx.for_test()
  client = hall.seat_newcomer(1, 1)
  for _ in 0..200 { hall.handle(edit tx, client, :say("a".repeat(500))) }
  outbox = hall.take_outbox(client)
  expect outbox.is_last and outbox.text.ends_with("\nYou fell too far behind.\n")
  expect outbox.text.size < 66_000
}

// Runs one random action of a client's both in the hall and on `alone`, which is a copy of the room
// at `table_name`. Returns the letters that the copy made.
fn Hall.act(
  edit self,
  edit alone: Room,
  client: ClientId,
  table_name: Name,
  keys: [Text],
  seed: u64,
) -> List<Letter> fails Refusal {
  var rng = random.new(seed), tx = Tx.for_test()
  now = Clock.monotonic()
  if @clients.at(client).table_name is none {
    if rng.choice(keys) is some(key) and rng.chance(0.3) {
      @rejoin(edit tx, client, table_name, key)
      Return { displaced, letters } = alone.rejoin(client, key, now)
      previous = displaced else return letters
      return letters + [Letter { to: previous, text: "Your seat was taken back with its key." }]
    }

    with Random = FakeRandom { seed } { @join(edit tx, client, table_name, "p{Int(client)}") }
    with Random = FakeRandom { seed } { return alone.join(client, "p{Int(client)}") }
  }

  if rng.chance(0.1) {
    @disconnect(edit tx, client)
    return alone.leave(client, now)
  }

  requests: List<Request> = [:say("hi"), :start, :move(:me), :move(:whisper("sh"))]
  request = requests[rng.below(requests.size)]
  with Random = FakeRandom { seed } { @handle(edit tx, client, request) }
  with Random = FakeRandom { seed } { return alone.handle(client, request, now) }
}

test "each outbox gets its own letters from its own table, and nothing else" (seed: u32) {
  var hall = Hall {}, tx = Tx.for_test(), rng = random.new(seed), keys = List<Text>()
  var clients = List.filled_by(14, _ => hall.connect(1))
  for _ in 0..150 {
    client = clients[rng.below(clients.size)]
    table_name: Name = hall.clients.at(client).table_name else "t{rng.below(2)}"
    var alone = copy hall.rooms.get(table_name) else Room(table_name, 1)
    letters = hall.act(edit alone, client, table_name, keys, rng.next()) catch _ { [] }

    for edit each in clients {
      if hall.clients.has(each) {
        outbox = hall.take_outbox(each)
        own = letters.filter(letter => letter.to == each)
        expect outbox.text == own.map(letter => "{letter.text}\n").join("")
        if outbox.text.cut_text("type: rejoin {table_name} ").1 is some(rest) {
          keys.push(rest.cut('\n').0)
        }

        if outbox.is_last { hall.disconnect(edit tx, each) }
      }

      if not hall.clients.has(each) { each = hall.connect(1) }
    }
  }
}
