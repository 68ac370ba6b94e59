// The state that all connections share: every table, and an outbox for each client. A change runs
// on a draft, so a command that's refused, or that panics, leaves everything as it was.
import shared_state { SharedState, Table, Tx, Visitor }
import tasks
import ./command { Name, Request }
import ./mail { Letter }
import ./pacing { Paces, TooSoon }
import ./refusal { Refusal }
import ./room { Return, Room }
import ./roster { ClientId }
import ./seat_queues { SeatQueues }
import ./wording

const max_tables = 1000

// A table outlives its connections, so the listener can't limit it.
const max_tables_per_source = 20
const max_outbox_size = 64 << 10  // A client that falls further behind than this is disconnected.
const mail_added = tasks.Notify.new()

// A client's seat was taken back with its key, so nothing more that they send counts.
pub data SeatLost {}

pub shared port SharedHall = SharedState<Hall>

// What a client has yet to be sent. If `is_last` is set, its connection ends after that.
pub data Outbox { text: Text = "", is_last: Bool = false }

type Place = standing | seated(table_name: Name) | displaced

// `source` stands for the address that the client connects from.
data Client { source: u64, outbox: Outbox = Outbox {}, place: Place = :standing }

// The paces are outside the room, since they change with lines that leave the room just as it was,
// such as a `recall`.
data OpenTable { room: Room, paces: Paces }

pub type Hall {
  clients: Table<ClientId, Client> = Table(),
  tables: Table<Name, OpenTable> = Table(),

  // For each open table where a key has been used. A change copies each row that it edits, so if
  // these were in `tables`, joining or leaving a queue would copy a whole room.
  queues: Table<Name, SeatQueues> = Table(),
  next_client: Int = 0,
}

fn Hall.visit_tables(edit self, edit visitor: Visitor) {
  @clients.visit(edit visitor)
  @tables.visit(edit visitor)
  @queues.visit_with_rows(edit visitor, SeatQueues.visit_tables)
}

pub fn new() -> SharedState<Hall> { shared_state.new(Hall {}, Hall.visit_tables) }

// Wakes a client's task when its outbox has something to send.
pub fn doorbell(client: ClientId) -> tasks.Notify { mail_added.derive(Int(client)) }

pub fn Hall.connect(edit self, source: u64) -> ClientId {
  client = ClientId(@next_client)
  @next_client += 1
  @clients.put(client, Client { source })
  client
}

pub fn Hall.disconnect(edit self, edit tx: Tx, client: ClientId) {
  // A cleanup that's interrupted runs again, so the client may be gone already.
  place = (@clients.get(client) else return).place
  @clients.remove(client)
  :seated(table_name) = place else return
  now = Clock.monotonic()
  letters = @tables.at_to_edit(table_name).room.leave(client, now)
  if @tables.at(table_name).room.is_abandoned(now) { @close_table(table_name) }
  @post(edit tx, letters)
}

pub fn Hall.has_lost_seat(self, client: ClientId) -> Bool {
  @clients.at(client).place is :displaced
}

// Where a client's command is carried out, or none if they have yet to sit down.
fn Hall.table_of(self, client: ClientId) -> Name? fails SeatLost {
  match @clients.at(client).place {
    :standing => none
    :seated(table_name) => table_name
    :displaced => fail SeatLost {}
  }
}

pub fn Hall.join(edit self, edit tx: Tx, client: ClientId, table_name: Name, name: Name)
    fails Refusal | SeatLost {
  claim if (old self).has_lost_seat(client) { fails SeatLost and identical(self, old self) }

  if @table_of(client) is not none { fail Refusal.already_seated }
  if not @tables.has(table_name) { @open_table(table_name, @clients.at(client).source) }
  edit open = @tables.at_to_edit(table_name)
  seated = open.room.names()
  letters = open.room.join(client, name)
  open.paces.admit(name, seated, Clock.monotonic())
  @clients.at_to_edit(client).place = :seated(table_name)
  @post(edit tx, letters)
}

fn Hall.open_table(edit self, table_name: Name, source: u64) fails Refusal {
  opened = @tables.count((_, each) => each.room.opened_by == source)
  if @tables.size() >= max_tables or opened >= max_tables_per_source {
    fail Refusal.too_many_tables
  }

  paces = Paces(Clock.monotonic())
  @tables.put(table_name, OpenTable { room: Room(table_name, source), paces })
}

fn Hall.close_table(edit self, table_name: Name) {
  @tables.remove(table_name)
  @queues.remove(table_name)
}

pub fn Hall.rejoin(edit self, edit tx: Tx, client: ClientId, table_name: Name, key: Str)
    fails Refusal | SeatLost {
  claim if (old self).has_lost_seat(client) { fails SeatLost and identical(self, old self) }

  if @table_of(client) is not none { fail Refusal.already_seated }
  edit found = @tables.get_to_edit(table_name) else fail Refusal.wrong_key
  now = Clock.monotonic()
  Return { displaced, letters } = found.room.rejoin(client, key, now) catch :wrong_key {
    // A key that has lost its seat may still get a reveal. The client stays without a seat.
    recap = found.room.recap(key, now) else fail Refusal.wrong_key
    text = wording.game_is_over(recap.text, table_name, recap.name)
    return @post(edit tx, [Letter { to: client, text }])
  }

  @clients.at_to_edit(client).place = :seated(table_name)
  @post(edit tx, letters)
  if displaced is some(previous) { @dismiss(edit tx, previous) }
}

// Tells a client that they've lost their seat, even if their outbox is full, and then nothing more.
fn Hall.dismiss(edit self, edit tx: Tx, client: ClientId) {
  edit dismissed = @clients.at_to_edit(client)
  dismissed.place = :displaced
  dismissed.outbox.text.add("{wording.seat_was_taken}\n")
  dismissed.outbox.is_last = true
  tx.wake_all(doorbell(client))
}

pub fn Hall.handle(edit self, edit tx: Tx, client: ClientId, request: Request)
    fails Refusal | SeatLost {
  claim if (old self).has_lost_seat(client) { fails SeatLost and identical(self, old self) }

  table_name = @table_of(client) else fail Refusal.not_seated
  letters = @tables.at_to_edit(table_name).room.handle(client, request, Clock.monotonic())
  @post(edit tx, letters)
}

// Counts a line against the seat that a client holds, so that nobody can flood a table.
pub fn Hall.count_line(edit self, client: ClientId) fails TooSoon {
  // A client who only got a reveal has no seat, and the table heard nothing.
  :seated(table_name) = @clients.at(client).place else return
  sender = @tables.at(table_name).room.name_of(client)
  @count_line_of_seat(client, table_name, sender)
}

// While keys are waiting for a seat, its next line is kept for the first of them.
fn Hall.count_line_of_seat(edit self, client: ClientId, table_name: Name, sender: Name)
    fails TooSoon {
  // Nobody who came after a waiting key, or who holds the seat, can use up that key's line.
  claim if (old @queues).get(table_name)?.first(sender) is some(first) and first != client {
    fails and identical(self, old self)
  }

  if @queues.get(table_name)?.first(sender) is some(first) and first != client {
    // By then the seat has a line for that key, and the queue can have moved up.
    fail TooSoon { pause: pacing.time_per_line }
  }

  @tables.at_to_edit(table_name).paces.count_line(sender, Clock.monotonic())
}

// Puts a client in the queue for the seat that has their key, if there is one.
pub fn Hall.join_queue(edit self, client: ClientId, table_name: Name, key: Str) {
  name = @tables.get(table_name)?.room.name_with_key(key) else return
  @queues.get_or_insert(table_name, SeatQueues()).join(client, name)
}

pub fn Hall.leave_queue(edit self, client: ClientId, table_name: Name) {
  if edit @queues.get_to_edit(table_name) is some(queues) { queues.leave(client) }
}

pub fn Hall.tables_due(self, now: MonotonicTime) -> List<Name> {
  @tables.keys_where((_, each) => each.room.is_due(now) or each.room.is_abandoned(now))
}

pub fn Hall.tick(edit self, edit tx: Tx, table_name: Name, now: MonotonicTime) {
  // It may have closed since it was listed.
  edit due = @tables.get_to_edit(table_name) else return
  if due.room.is_abandoned(now) { return @close_table(table_name) }
  letters = due.room.tick(now)
  @post(edit tx, letters)
}

pub fn Hall.has_mail(self, client: ClientId) -> Bool { @clients.at(client).outbox.text != "" }

pub fn Hall.take_outbox(edit self, client: ClientId) -> Outbox {
  replace(edit @clients.at_to_edit(client).outbox, Outbox {})
}

fn Hall.post(edit self, edit tx: Tx, letters: [Letter]) {
  for letter in letters { @deliver(edit tx, letter) }
}

fn Hall.deliver(edit self, edit tx: Tx, letter: Letter) {
  // A letter is put in no outbox but its addressee's.
  claim every client: ClientId {
    if client != letter.to { @clients.get(client) == (old @clients).get(client) }
  }

  edit outbox = @clients.at_to_edit(letter.to).outbox
  if outbox.is_last { return }
  outbox.is_last = outbox.text.size + letter.text.size >= max_outbox_size
  outbox.text.add(if outbox.is_last { wording.too_far_behind } else { letter.text })
  outbox.text.add("\n")
  tx.wake_all(doorbell(letter.to))
}
