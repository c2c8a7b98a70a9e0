// hotel --listen HOST:PORT
//
// Runs the Revolving Door Hotel, which players reach with a plain line-by-line client.
import cli
import net
import tasks
import server/listener
import ./clockwork
import ./floor
import ./guests
import ./hotel
import ./session
import ./state { Shared }

data Options is cli.Cli {
  listen: net.Address,  // where players connect
}

// Nothing else moves a guest, turns a door, ends a job or pays a tip, so no command gets past the
// claims of these functions.
claim never uses floor.Floor.new except [state.new, state.State.tidy_if_empty]
claim never uses floor.Floor.put except [floor.Floor.new, hotel.Hotel.enter]
claim never uses floor.Floor.walk except [hotel.Hotel.step]
claim never uses floor.Floor.swap except [hotel.Hotel.change_places]
claim never uses hotel.Hotel.change_places except [hotel.Hotel.swap]
claim never uses hotel.Hotel.swap except [state.State.swap]
claim never uses floor.Floor.turn except [hotel.Hotel.turn]
claim never uses hotel.Hotel.turn except [hotel.Hotel.step, hotel.Hotel.run_motors]

claim never uses floor.Floor.leave except [
  hotel.Hotel.deliver,
  hotel.Hotel.make_way,
  state.State.give_up,
  state.State.check_out,
]

claim never uses hotel.Hotel.make_way except [state.State.take_job]
claim never uses hotel.Hotel.ready_suitcases except [hotel.Hotel.push]
claim never uses hotel.Hotel.forget_helper except [state.State.check_out]
claim never uses guests.Guests.tip except [state.State.run, state.State.run_motors]

// The exit code is 2 for a bad option, and 1 for any other failure.
fn main() {
  Options { listen: address } = cli.read<Options>("hotel")
  with Shared = state.new(Random.below(1 << 32)) {
    has_listened = listener.serve(
      address.host,
      address.port,
      session.options,
      port => Console.line("listening on {address.line_with_port(port)}"),
      connection => session.handle_connection(edit connection),
      session.send_goodbye,
      background: clockwork.run,
    )
    if not has_listened { tasks.quit(1) }
  }
}
