// committee --listen HOST:PORT
//
// Hosts games of Copies of the Committee, for players with a plain line-by-line client.

import cli
import net
import tasks
import server/listener
import ./hall { SharedHall }
import ./secrecy
import ./session
import ./timekeeper

data Options is cli.Cli {
  listen: net.Address,  // where players connect
}

// The exit code is 2 for a bad option, and 1 for any other failure.
fn main() {
  Options { listen: address } = cli.read<Options>("committee")
  with SharedHall = hall.new() {
    has_listened = listener.serve(
      address.host,
      address.port,
      session.options,
      port => Console.line("listening on {address.line_with_port(port)}"),
      connection => session.handle_connection(edit connection),
      session.send_goodbye,
      background: timekeeper.run,
    )
    if not has_listened { tasks.quit(1) }
  }
}
