// The state that all connections share, and what each command does to it. A change runs on a draft,
// so if it panics, the state stays as it was and the other connections carry on.
import shared_state { SharedState, Tx, Visitor }
import ./commands { Command }
import ./guests { Guests }
import ./names { Name }

pub shared port Shared = SharedState<State>

pub type State { pub guests: Guests = Guests() }

fn State.visit_tables(edit self, edit visitor: Visitor) { @guests.visit_tables(edit visitor) }

pub fn new() -> SharedState<State> { shared_state.new(State {}, State.visit_tables) }

pub fn State.check_out(edit self, name: Name) { @guests.check_out(name) }

// Carries out a guest's command, and returns the reply.
pub fn State.run(edit self, edit tx: Tx, name: Name, command: Command) -> Text {
  match command {
    :who => @guests.names().join("\n")
    :say(speech) => {
      @guests.tell_others(edit tx, name, "{name} says: {speech}")
      "You say: {speech}"
    }
    :help => commands.help
    :quit => "Do come round again."
  }
}
