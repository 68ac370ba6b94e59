// Connects a client from `source`, and seats them at a table with this number.
fn Hall.seat_newcomer(edit self, source: u64, table_number: Int) -> ClientId {
  var tx = Tx.for_test()
  client = @connect(source)
  @join(edit tx, client, "t{table_number}", "p{Int(client)}")
  client
}

test "one address can open twenty tables, and join any number" {
  var hall = Hall {}, tx = Tx.for_test()
  clients = List.filled_by(20, number => hall.seat_newcomer(1, number))
  expect hall.seat_newcomer(1, 20) fails :too_many_tables
  _ = hall.seat_newcomer(2, 20)
  _ = hall.seat_newcomer(1, 20)

  hall.disconnect(edit tx, clients[0])
  _ = hall.seat_newcomer(1, 21)
}

test "the hall has a thousand tables" {
  var hall = Hall {}
  for number in 0..1000 { _ = hall.seat_newcomer(u64(number), number) }
  expect hall.seat_newcomer(1000, 1000) fails :too_many_tables
}

test "an outbox that isn't emptied is closed at its limit" {
  var hall = Hall {}, tx = Tx.for_test()
  client = hall.seat_newcomer(1, 1)
  for _ in 0..200 { hall.handle(edit tx, client, :say("a".repeat(500))) }
  outbox = hall.take_outbox(client)
  expect outbox.is_last and outbox.text.ends_with("\nYou fell too far behind.\n")
  expect outbox.text.size < 66_000
}
