// Checks the built server's exit code when it can't start: 2 for a bad option, and 1 for an address
// that's in use.
//
// It's given the program's path in PROGRAM, and a free port in PORT.
import exec
import settings

fn main() {
  program = Env.get("PROGRAM") else panic("PROGRAM isn't set")
  port = settings.port("PORT") else panic("PORT isn't set")
  expect_exit(exec.any_program(program, []), 2)
  expect_exit(exec.any_program(program, ["--port", "1"]), 2)

  listen = exec.any_program(program, ["--listen", "127.0.0.1:{port}"])
  :started(server) = exec.start(listen, exec.Start { output: :pipe, error: :inherit })
    else panic("the server didn't start")
  if Exec.stream(server, :output)?.next() is none { panic("the server didn't start") }
  expect_exit(listen, 1)
  if exec.stop(server, :term, 10s) is not :exited(0) { panic("the server didn't stop cleanly") }
}

fn expect_exit(command: exec.Command, code: Int) {
  if exec.run(command, timeout: 30s).status != :exited(code) { panic("the exit code is wrong") }
}
