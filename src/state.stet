// The state that all connections share, and what each command does to it. A change runs on a draft,
// so if it panics, the state stays as it was and the other connections carry on.
import shared_state { SharedState, Tx, Visitor }
import ./commands { Command }
import ./guests { Guests }
import ./hotel { Hotel }
import ./jobs { Board }
import ./names { Name }
import ./picture
import ./plan

pub shared port Shared = SharedState<State>

pub type State { pub guests: Guests = Guests(), hotel: Hotel, board: Board }

fn State.visit_tables(edit self, edit visitor: Visitor) { @guests.visit_tables(edit visitor) }

pub fn new(seed: Int) -> SharedState<State> {
  shared_state.new(State { hotel: Hotel(plan.drawing), board: Board(seed) }, State.visit_tables)
}

pub fn State.check_out(edit self, name: Name) {
  @hotel.return_to_lobby(name)
  @guests.check_out(name)
}

// Carries out a guest's command, and returns the reply.
pub fn State.run(edit self, edit tx: Tx, name: Name, command: Command) -> Text {
  match command {
    :jobs => @list_jobs()
    :take_job(number) => @take_job(edit tx, name, number)
    :give_up => @give_up(name)
    :look => look(@hotel, name)
    :who => @guests.names().join("\n")
    :say(speech) => {
      @guests.tell_others(edit tx, name, "{name} says: {speech}")
      "You say: {speech}"
    }
    :help => "{commands.help}\n{picture.legend}"
    :quit => "Do come round again."
  }
}

fn look(seen: Hotel, name: Name) -> Text {
  map = picture.draw(seen, name)
  errand = seen.errands.get(name) else return "{map}\nYou're in the lobby. Type 'take' for a job."
  suitcase = seen.floor.places[:suitcase(name)]
  "{map}\n{errand.job}\nYou're at {seen.square_of(name)}. Your suitcase is at {suitcase}."
}

fn State.list_jobs(self) -> Text { @board.jobs.map(job => "{job}").join("\n") }

fn State.take_job(edit self, edit tx: Tx, name: Name, number: Int?) -> Text {
  position = @board.jobs.find_where(job => number is none or number == job.number)
    else return "That job isn't on the board. Type 'jobs' to see which are."
  job = @board.jobs[position]
  @hotel.enter(name, job) catch refusal {
    return match refusal {
      :has_a_job => "You have a job already. Deliver it, or 'give up'."
      :entrances_full => "Every way in from the lobby is crowded. Try again in a moment."
    }
  }

  @replace_job(edit tx, position)
  look(@hotel, name)
}

fn State.replace_job(edit self, edit tx: Tx, position: Size) {
  job = @board.replace(position)
  for name in @guests.names() {
    if @hotel.is_in_lobby(name) { @guests.tell(edit tx, name, "New on the board! {job}") }
  }
}

fn State.give_up(edit self, name: Name) -> Text {
  claim @hotel.is_in_lobby(name)

  if @hotel.is_in_lobby(name) { return "You're in the lobby already." }
  @hotel.return_to_lobby(name)
  "A porter takes your suitcase, and shows you back to the lobby.\n{@list_jobs()}"
}
