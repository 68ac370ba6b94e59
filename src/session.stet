// Serves one connection: it runs each line as a command, and sends what's in the client's outbox.
import clock
import net
import rate_limit { Bucket }
import shared_state { Tx }
import tasks
import server/listener
import ./command { Command, Name }
import ./hall { Hall, SeatLost, SharedHall }
import ./help
import ./pacing { TooSoon, pace }
import ./refusal { Refusal }
import ./roster { ClientId }
import ./wording

const max_line_size = 512

pub const options: listener.Options = listener.Options {
  idle_timeout: 1h,  // Friends may sit for a long time while they wait for the last of them.
  read_timeout: 2m,
  shutdown_timeout: 4s,
  files_per_connection: 0,
  memory_per_connection: 96 << 10,  // This allows for a full outbox.
  limits: tasks.Limits { cpu: :per_slice(10s), memory: 4 << 20 },
}

// However the connection ends, even in a panic, its Visit is dropped, and that runs the cleanup.
unique type Visit { client: ClientId } cleanup disconnect(client)

fn disconnect(client: ClientId) {
  shared_state.change(SharedHall, (state, tx) => state.disconnect(edit tx, client))
}

pub fn handle_connection(edit connection: listener.Connection) {
  source = connection.source()
  visit = Visit { client: shared_state.change(SharedHall, (state, _) => state.connect(source)) }
  var allowance = Bucket.full(pace, Clock.monotonic())
  connection.send("{help.welcome}\n")
  loop {
    outbox = shared_state.change(SharedHall, (state, _) => state.take_outbox(visit.client))
    connection.send(outbox.text)
    if outbox.is_last { return }

    connection.mark_idle()  // A shutdown doesn't wait for a connection that is between commands.
    next = answer_line(edit connection, edit allowance, visit.client) catch SeatLost(_) {
      continue  // The outbox says so, and is the last.
    }

    if next is :hang_up { return }
  }
}

fn answer_line(
  edit connection: listener.Connection,
  edit allowance: Bucket,
  client: ClientId,
) -> Next {
  {
    line = next_line(edit connection, edit allowance, client) else return :carry_on
    run(edit connection, client, command.parse(line))
  } catch Refusal(refusal) {
    // People type these lines, so a mistake doesn't cost them their connection. A guess at a key
    // does.
    connection.send("{wording.refused(refusal)}\n")
    if refusal is :wrong_key { :hang_up } else { :carry_on }
  }
}

// Returns none if there's mail to send before a line has arrived. Every line counts against the
// allowance, even one that's too long.
fn next_line(
  edit connection: listener.Connection,
  edit allowance: Bucket,
  client: ClientId,
) -> List<u8>? {
  line = connection.read_line_or(
    max_line_size,
    hall.doorbell(client),
    () => shared_state.read(SharedHall, state => state.has_mail(client)),
  ) catch :too_long {
    skip_long_line(edit connection, client)
    keep_pace(edit connection, edit allowance, client)
    fail Refusal.line_too_long
  }

  if line is not none { keep_pace(edit connection, edit allowance, client) }
  line
}

// The line may never end, so this gives up if the client loses their seat.
fn skip_long_line(edit connection: listener.Connection, client: ClientId) {
  while not has_lost_seat(client) {
    // One byte is left, so that the line still counts as unfinished.
    connection.skip(connection.buffered().find_or_end('\n') - 1)
    _ = connection.read_line_or(
      max_line_size,
      hall.doorbell(client),
      () => has_lost_seat(client),
    ) catch :too_long {
      continue
    }

    return
  }
}

// Waits until a line may be run, which it never may if the client has lost their seat by then.
fn keep_pace(edit connection: listener.Connection, edit allowance: Bucket, client: ClientId) {
  while allowance.try_take(pace, Clock.monotonic()) is :wait(pause) { hold(edit connection, pause) }
  if has_lost_seat(client) { fail SeatLost {} }
}

fn has_lost_seat(client: ClientId) -> Bool {
  shared_state.read(SharedHall, state => state.has_lost_seat(client))
}

fn hold(edit connection: listener.Connection, pause: Duration) {
  connection.flush()
  if tasks.sleep(pause) is not :woke { fail listener.EndReason.draining }
}

type Next = carry_on | hang_up

fn run(edit connection: listener.Connection, client: ClientId, given: Command) -> Next {
  match given {
    :blank => {}
    :help => connection.send("{help.commands()}\n")
    :rules => connection.send("{help.rules()}\n")
    :quit => {
      connection.send("{wording.goodbye}\n")
      return :hang_up
    }
    :join(table_name, name) => from_seat(
      edit connection,
      client,
      (state, tx) => state.join(edit tx, client, table_name, name),
    )
    :rejoin(table_name, key) => rejoin(edit connection, client, table_name, key)
    :at_table(request) =>
      from_seat(edit connection, client, (state, tx) => state.handle(edit tx, client, request))
  }

  :carry_on
}

// However a rejoin ends, its place in the queue is given up.
unique type QueuedKey { client: ClientId, table_name: Name } cleanup leave_queue(client, table_name)

fn leave_queue(client: ClientId, table_name: Name) {
  shared_state.change(SharedHall, (state, _) => state.leave_queue(client, table_name))
}

fn rejoin(edit connection: listener.Connection, client: ClientId, table_name: Name, key: Str) {
  connection.flush()  // Once it's queued, a client that isn't reading mustn't hold up the rest.
  queued = QueuedKey { client, table_name }
  shared_state.change(SharedHall, (state, _) => state.join_queue(queued.client, table_name, key))
  from_seat(edit connection, client, (state, tx) => state.rejoin(edit tx, client, table_name, key))
}

// Runs a command at the pace of the seat that it's made from, or that it takes. If it's too soon,
// the change is dropped, and made again after a pause.
fn from_seat(
  edit connection: listener.Connection,
  client: ClientId,
  act: pure fn(edit Hall, edit Tx) fails Refusal | SeatLost allowing clock.Rerunnable,
) {
  loop {
    return shared_state.change(SharedHall, (state, tx) => {
      act(edit state, edit tx)
      state.count_line(client)
    }) catch TooSoon(soon) {
      hold(edit connection, soon.pause)
      continue
    }
  }
}

// The listener calls this whenever a connection ends, unless handle_connection returned normally.
pub fn send_goodbye(socket: net.Conn, reason: listener.EndReason) {
  match reason {
    :full => _ = Net.write(socket, "{wording.server_is_full}\n")
    :draining => _ = Net.write(socket, "{wording.shutting_down}\n")
    :idle => _ = Net.write(socket, "{wording.silent_too_long}\n")
    :too_long | :stopped(_) | :closed | :aborted => {}
  }
}
