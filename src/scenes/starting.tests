// Starting the server.
import server/scenarios { run_command }
import ../main { with_server }

with scenarios

test "a bad option exits with 2 and a port in use with 1, with nothing on standard output" {
  (arguments, code) = each(("", 2), ("--listen nonsense", 2), ("--listen 127.0.0.1:8090", 1))
  with_server(() => {
    ended = run_command(arguments)
    expect ended.exit_code == code and ended.stdout == ""
  })
}
