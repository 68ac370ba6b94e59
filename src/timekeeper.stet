// Keeps the games moving when players don't.
import shared_state
import tasks
import ./hall { SharedHall }

pub fn run() {
  while tasks.sleep(1s) is :woke {
    now = Clock.monotonic()
    for table_name in shared_state.read(SharedHall, state => state.tables_due(now)) {
      // A bug at one table mustn't stop the server.
      tasks.isolated(() => {
        shared_state.change(SharedHall, (state, tx) => state.tick(edit tx, table_name, now))
      }) catch why {
        Log.line("couldn't keep time at a table: {why}")
      }
    }
  }
}
