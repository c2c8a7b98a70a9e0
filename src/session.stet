// Handles one connection: it checks the guest in, answers each line, and passes on their news.
import net
import rate_limit { Bucket, BucketLimit }
import shared_state
import tasks
import server/listener { Connection, EndReason }
import ./commands
import ./guests
import ./names { Name }
import ./state { Shared }

const max_line_size = 256

// Nobody types this fast, but a script could otherwise drown out everyone else.
const pace = BucketLimit { n: 10, per: 1s, burst: 50 }

const introduction = """
  Every wall here is a wing of a revolving door.
  Get a suitcase to its room, and you're tipped. It follows you as you walk,
  but pushing a door takes both hands: go back for it, or let a wing sweep it.
  Type 'jobs' to read the board, 'take' to start, or 'help' for the rest.
  """

pub const options: listener.Options = listener.Options {
  max_connections: 500,
  memory_per_connection: 64 << 10,
  idle_timeout: 15m,
  write_timeout: 15m,  // With less, others could end a connection by filling it with talk.
  shutdown_timeout: 4s,
  limits: tasks.Limits { cpu: :per_slice(10s), memory: 64 << 20 },
}

// However the connection ends, even in a panic, its Stay is dropped and the guest checks out.
unique type Stay { name: Name } cleanup check_out(name)

fn check_out(name: Name) {
  shared_state.change(Shared, (state, tx) => state.check_out(edit tx, name))
}

pub fn handle_connection(edit connection: Connection) {
  var allowance = first_allowance(Clock.monotonic())
  stay = check_in(edit connection, edit allowance) else return
  reply(edit connection, "Welcome, {stay.name}. {introduction}")
  loop {
    line = next_line(edit connection, stay.name) catch :too_long {
      until_closing(edit connection, (edit open) => open.skip_line())
      keep_pace(edit connection, edit allowance)
      reply(edit connection, "A line can have {max_line_size} bytes at most.")
      continue
    }

    keep_pace(edit connection, edit allowance)
    command = commands.parse(line) else {
      reply(edit connection, "I beg your pardon? Type 'help' for the commands.")
      continue
    }

    answer = shared_state.change(Shared, (state, tx) => {
      state.answer(edit tx, stay.name, command, Clock.monotonic())
    })

    reply(edit connection, answer)
    if command is :quit { return }
  }
}

// This is just one line, for the name. A burst has to be saved up, or reconnecting would renew it.
fn first_allowance(now: MonotonicTime) -> Bucket {
  var allowance = Bucket.full(pace, now)
  for _ in 1..pace.burst { _ = allowance.try_take(pace, now) }
  allowance
}

// Call this once a line has arrived. If it were paid for ahead, it would add to a saved burst.
fn keep_pace(edit connection: Connection, edit allowance: Bucket) {
  while allowance.try_take(pace, Clock.monotonic()) is :wait(delay) {
    until_closing(edit connection, _ => {
      if tasks.sleep(delay) is not :woke { fail EndReason.draining }
    })
  }
}

// Every wait for a line or for the pace goes through here. A shutdown would otherwise answer all
// the lines that have arrived, and wait for the rest of one that's half typed.
fn until_closing<R: Owned>(
  edit connection: Connection,
  wait: fn(edit Connection) -> R fails EndReason,
) -> R {
  connection.flush()  // A read would do this too, but it mustn't be cut short.
  connection.mark_idle()
  if listener.is_draining() { fail EndReason.draining }
  tasks.cancel_when(
    () => wait(edit connection) catch :idle {
      // A read that's canceled looks like one that timed out.
      fail if tasks.is_canceled() { EndReason.draining } else { EndReason.idle }
    },
    () => _ = Signal.wait_for_term(),
  )
}

// An empty line ends each reply.
fn reply(edit connection: Connection, text: Str) { connection.send("{text}\n\n") }

// Returns none if they quit instead.
fn check_in(edit connection: Connection, edit allowance: Bucket) -> Stay? {
  reply(edit connection, "This is the Revolving Door Hotel. What name, please?")
  loop {
    line = until_closing(edit connection, (edit open) => open.read_line(max_line_size))
    keep_pace(edit connection, edit allowance)
    name = names.parse(line.utf8_lossy()) else {
      reply(edit connection, "A name is 1 to 16 letters from A to Z. What name, please?")
      continue
    }

    // Quit is reserved too, so this has to come first.
    if names.means_quit(name) {
      reply(edit connection, commands.farewell)
      return none
    }

    if names.is_reserved(name) {
      reply(edit connection, "That name is reserved. What other name, please?")
      continue
    }

    if shared_state.change(Shared, (state, _) => state.check_in(name)) { return Stay { name } }

    reply(edit connection, "{name} is already staying here. What other name, please?")
  }
}

// Sends the guest's news until they've typed a line.
fn next_line(edit connection: Connection, name: Name) -> Text {
  loop {
    if has_news(name) {
      connection.send(shared_state.change(Shared, (state, _) => state.take_news(name)))
    }

    line = until_closing(edit connection, (edit open) => {
      open.read_line_or(max_line_size, guests.bell(name), () => has_news(name))
    })

    if line is some(bytes) { return bytes.utf8_lossy() }
  }
}

fn has_news(name: Name) -> Bool {
  shared_state.read(Shared, state => state.guests.has_news(name))
}

// The listener calls this whenever a connection ends, unless handle_connection returned normally.
pub fn send_goodbye(socket: net.Conn, reason: EndReason) {
  match reason {
    :full => _ = Net.write(socket, "No vacancies. Please try later.\n")
    :draining => _ = Net.write(socket, "The hotel is closing. Goodbye.\n")
    :idle => _ = Net.write(socket, "You dozed off, and have been checked out.\n")
    :too_long => _ = Net.write(socket, "That line is too long. Goodbye.\n")
    :stopped(_) | :closed | :aborted => {}
  }
}
