// The connections that have sent a seat's key and have yet to get the seat, in the order that they
// came. Rejoining counts as one of the seat's lines, so without a queue, a holder who keeps using
// them all up could keep a key out.
import shared_state { KeyQueue, Table, Visitor }
import ./command { Name }
import ./roster { ClientId }

// One table's queues, by the name of each seat's player. A queue can hold thousands, so it's of a
// kind that a change doesn't copy.
pub type SeatQueues { waiting: Table<Name, KeyQueue<ClientId>> = Table() }

pub fn SeatQueues.new() -> SeatQueues { SeatQueues {} }

pub fn SeatQueues.visit_tables(edit self, edit visitor: Visitor) {
  @waiting.visit_with_rows(edit visitor, KeyQueue.visit)
}

pub fn SeatQueues.first(self, name: Name) -> ClientId? { @waiting.get(name)?.first() }

pub fn SeatQueues.join(edit self, client: ClientId, name: Name) {
  @waiting.get_or_insert(name, KeyQueue()).push_back(client)
}

pub fn SeatQueues.leave(edit self, client: ClientId) {
  for name in @waiting.keys_where((_, queue) => queue.has(client)) {
    @waiting.at_to_edit(name).remove(client)
    if @waiting.at(name).is_empty() { @waiting.remove(name) }
  }
}
