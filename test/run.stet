// Checks the built server on real sockets: as many full tables as one address may open all play a
// whole game at once, with the longest talk and every declaration and trace that a game allows.
// Then each player leaves and fetches the reveal with their key, and one client sends a huge line.
// Next, a full table fills its talk with the messages that take most lines, and floods `recall`.
// Last, keys take seats back from connections that have run away.
//
// It's given the program's path in PROGRAM, and a free port in PORT.
import exec
import net
import settings
import tasks
import server/listener { Connection }

const table_count = 20
const names: List<Text> = ["ann", "bob", "cat", "dan", "eve", "fay", "gus", "hal", "ivy"]
const longest_message: Text = "\u{1f47d}".repeat(127)

// What one player got from a game. `shown` is its reveal, and `bytes_heard` counts its talk.
data Played { rejoin: Text = "", shown: List<Text> = [], bytes_heard: Int = 0 }

fn main() {
  program = Env.get("PROGRAM") else panic("PROGRAM isn't set")
  port = settings.port("PORT") else panic("PORT isn't set")
  command = exec.any_program(program, ["--listen", "127.0.0.1:{port}"])
  :started(server) = exec.start(command, exec.Start { output: :pipe, error: :inherit })
    else panic("the server didn't start")
  if Exec.stream(server, :output)?.next() is none { panic("the server didn't start") }

  games = tasks.map_index(table_count * names.size, at => {
    socket = net.connect("127.0.0.1", port)
    var connection = listener.wrap_outgoing(socket.id(), 30s)
    play(edit connection, "t{at / names.size}", at % names.size)
  })

  for game in games {
    copies_shown = game.shown.count(line => line.contains("- ") and line.contains(" in round "))
    if copies_shown != 3 * 3 { panic("a family tree is incomplete") }
    if game.bytes_heard != names.size * longest_message.size { panic("some talk was lost") }
    check_points(game.shown)
    fetch_reveal(port, game)
  }

  send_huge_line(port)
  _ = tasks.map_index(names.size, seat => flood_with_recalls(port, seat))
  _ = tasks.map_index(12, number => take_seat_from_runaway(port, number))
  if exec.stop(server, :term, 10s) is not :exited(0) { panic("the server didn't stop cleanly") }
}

// Answers each prompt until the game ends.
fn play(edit connection: Connection, table_name: Str, seat: Int) -> Played {
  neighbor = names[(seat + 1) % names.size]
  var game = Played {}, is_visitor = false
  connection.send("join {table_name} {names[seat]}\n")
  loop {
    line = connection.read_line(1000).utf8_lossy()
    if line.starts_with("! ") { panic("a move was refused") }
    if line.contains("You are a VISITOR") { is_visitor = true }
    if line.cut_text("during a game, type: ").1 is some(rejoin) { game.rejoin = rejoin }
    if line.starts_with("To play again") { return game }
    if line == "== The lights come up ==" or game.shown != [] { game.shown.push(line) }
    if line.starts_with("<") {
      if line.size > 79 { panic("a line of talk is too long") }
      game.bytes_heard += line.size - "<ann> ".size
    }

    if line.starts_with("You are ") and line.count(",") == names.size - 1 {
      connection.send("start\n")
    } else if line.strip_prefix("== Round ") is some(rest) {
      connection.send("declare violet bonnet thistle curtsy cackle shuffle\n")
      if not is_visitor { trace_everyone(edit connection, seat, rest.cut(' ').0) }
    } else if line.starts_with("Your turn!") {
      connection.send("inspect {neighbor} hat\nreport fez\n")
    } else if line == "== Recess ==" {
      connection.send(if is_visitor { "copy {neighbor}\nready\n" } else { "ready\n" })
    } else if line == "== The vote ==" {
      connection.send("say {longest_message}\nboard\nvote {names[..6].join(" ")}\n")
    }
  }
}

// Traces each other player to their neighbor, whom a visitor copies in every recess.
fn trace_everyone(edit connection: Connection, tracer: Int, round: Str) {
  for seat, name in names {
    if seat != tracer {
      connection.send("trace {name} {round} {names[(seat + 1) % names.size]}\n")
    }
  }
}

// All six originals hold 24 traces, and get the same ones right.
fn check_points(shown: [Text]) {
  traced = shown.count(line => line.contains(" (traced by "))
  if traced < 3 * 2 { panic("a right trace isn't marked") }
  if shown.count(line => line.ends_with(", {traced} right, {24 - traced} wrong)")) != 6 {
    panic("some traces weren't counted")
  }
}

fn fetch_reveal(port: net.Port, game: Played) {
  socket = net.connect("127.0.0.1", port)
  var connection = listener.wrap_outgoing(socket.id(), 30s)
  connection.send("{game.rejoin}\n")
  while connection.read_line(1000) != game.shown[0] {}
  for line in game.shown[1..] {
    if connection.read_line(1000) != line { panic("a kept reveal isn't what the table got") }
  }
}

fn send_huge_line(port: net.Port) {
  socket = net.connect("127.0.0.1", port)
  var connection = listener.wrap_outgoing(socket.id(), 30s)
  connection.send("say {"a".repeat(20 << 20)}\nquit\n")
  while connection.read_line(1000) != "! That line is too long." {}
  if connection.read_line(1000) != "Goodbye." { panic("the next line wasn't read") }
}

// No two of these words fit on one recalled line, after the longest name.
const most_lines: Text = "{"a {"b".repeat(49)} ".repeat(9)}a"

// Sits at a table that's open already, since this address can't open another.
fn flood_with_recalls(port: net.Port, seat: Int) {
  socket = net.connect("127.0.0.1", port)
  var connection = listener.wrap_outgoing(socket.id(), 30s)
  connection.send("join t0 {names[seat].pad_end(16, 'x')}\n")

  words_each = most_lines.words().count()
  var words_heard = 0
  while words_heard < 3 * names.size * words_each {
    line = connection.read_line(1000).utf8_lossy()
    if line.starts_with("<") { words_heard += line.count(" ") }
    if line.starts_with("You are ") and line.count(",") == names.size - 1 {
      connection.send("start\n")
    } else if line.starts_with("== Round ") {
      connection.send("say {most_lines}\n".repeat(3))
    }
  }

  connection.send("recall\n".repeat(50))
  for _ in 0..50 {
    while connection.read_line(1000) != "The latest talk:" {}
    for _ in 0..20 * words_each {
      if not connection.read_line(79).starts_with("[round 1] <") { panic("a recall is incomplete") }
    }
  }
}

// Which of two waiting connections wakes first is up to the real clock, so this is tried at several
// tables, each a little later.
fn take_seat_from_runaway(port: net.Port, number: Int) {
  old_socket = net.connect("127.0.0.1", port)
  var runaway = listener.wrap_outgoing(old_socket.id(), 30s)
  runaway.send("join t{1 + number} zed\n{"who\n".repeat(1000)}")
  var rejoin = ""
  while rejoin == "" {
    line = runaway.read_line(1000).utf8_lossy()
    if line.cut_text("during a game, type: ").1 is some(rest) { rejoin = rest }
  }

  _ = tasks.sleep(1s + 83ms * number)
  new_socket = net.connect("127.0.0.1", port)
  var phone = listener.wrap_outgoing(new_socket.id(), 30s)
  sent = Clock.monotonic()
  phone.send("{rejoin}\n")
  while phone.read_line(1000) != "zed is back." {}
  if Clock.monotonic() - sent > 1s { panic("a key waited over a second for its seat") }

  while runaway.read_line(1000) != "Your seat was taken back with its key." {}
  _ = runaway.read_line(1000) catch :closed { return }
  panic("a connection was answered after it lost its seat")
}
