// The state that all connections share, and what each command does to it. A change runs on a draft,
// so if it panics, the state stays as it was and the other connections carry on. All the wording
// is in replies.stet and narration.stet.
part promises

import shared_state { SharedState, Tx, Visitor }
import ./commands { Action, Command }
import ./floor { SwapRefusal }
import ./grid { Direction }
import ./guests { Guests }
import ./hotel { Call, Event, Hotel, Report }
import ./jobs { Board, Choice }
import ./names { Name }
import ./narration
import ./pay
import ./plan
import ./replies

pub shared port Shared = SharedState<State>

pub type State { pub readonly guests: Guests = Guests(), pub readonly hotel: Hotel, board: Board }
  // Whatever brought a guest and their suitcase to the room, the delivery has been noticed.
  claim @hotel.nobody_is_at_their_room()
  // Whatever brought a guest or their suitcase onto row 8, their minute has started.
  claim @hotel.all_on_row_8_are_timed()
  // Whoever has a job or is due a share is checked in, so a newcomer to a name inherits neither.
  claim every name: Name { @hotel.is_in_lobby(name) or @guests.has(name) }
  claim every courier: Name {
    every helper: Name {
      if @hotel.is_helper(courier, helper) { @guests.has(helper) }
    }
  }

fn State.visit_tables(edit self, edit visitor: Visitor) { @guests.visit_tables(edit visitor) }

pub fn new(seed: Int) -> SharedState<State> {
  shared_state.new(State { hotel: Hotel(plan.drawing), board: Board(seed) }, State.visit_tables)
}

// Returns false if the name is taken.
pub fn State.check_in(edit self, name: Name) -> Bool { @guests.check_in(name) }

pub fn State.take_news(edit self, name: Name) -> Text { @guests.take_news(name) }

pub fn State.check_out(edit self, edit tx: Tx, name: Name) {
  claim never panics except [shared_state.Table.remove]
  claim @hotel.is_in_lobby(name) and not @guests.has(name)

  @call_off(edit tx, name)
  @hotel.forget_helper(name)
  @guests.check_out(name)
}

// All that a connection does for one line. News from before the command goes ahead of its reply.
pub fn State.answer(
  edit self,
  edit tx: Tx,
  name: Name,
  command: Command,
  now: MonotonicTime,
) -> Text {
  news = @guests.take_news(name)
  news + @run(edit tx, name, command, now)
}

// Carries out a guest's command, and returns the reply.
fn State.run(edit self, edit tx: Tx, name: Name, command: Command, now: MonotonicTime) -> Text {
  proved require @guests.has(name)
  claim if command is :act(:preview(_)) | :news {
    identical(self, old self) and identical(tx, old tx)
  }

  claim if command is :give_up {
    every other: Name {
      @hotel.job_of(other) == if other == name { none } else { (old @hotel).job_of(other) }
    }
  }

  claim if command is :take_job(_) { (old @hotel).only_makes_way(name, now, @hotel) }
  claim (old @hotel).backdates_no_minute(now, @hotel)
  claim if command is not :act(:swap(_)) { State.swap never called }
  claim if command is :say(_) { @guests.has_only_heard_talk_since(old @guests) }
  claim if command is not :act(:go(_)) { (old @hotel).readies_nothing(@hotel) }
  claim pay.fits_command(old self, name, command, self)

  match command {
    :act(action) => @act(edit tx, name, action, now)
    :jobs => replies.list_jobs(@board)
    :take_job(choice) => @take_job(edit tx, name, choice, now)
    :give_up => @give_up(edit tx, name)
    :look => replies.look(@hotel, name)
    :doors => narration.of_machinery(@hotel.floor, name)
    :who => replies.list_guests(@guests, @hotel)
    :say(speech) => {
      @guests.post_talk(edit tx, name, narration.of_speech(speech, name))
      replies.said(speech)
    }
    :news => replies.about_news
    :help => replies.help()
    :quit => commands.farewell
  }
}

fn State.act(edit self, edit tx: Tx, name: Name, action: Action, now: MonotonicTime) -> Text {
  claim pay.fits_command(old self, name, :act(action), self)
  claim if action is not :go(_) { (old @hotel).readies_nothing(@hotel) }
  claim (old @hotel).backdates_no_minute(now, @hotel)
  claim if action is :preview(_) { identical(self, old self) and identical(tx, old tx) }

  // From the lobby, a path or a swap pays nothing.
  proof pay.witness(self, :walker(name), [], self)
  proof pay.witness(self, :swap_or_motor, [], self)
  if @hotel.is_in_lobby(name) { return replies.in_the_lobby }
  match action {
    :go(path) => @go(edit tx, name, path, now)
    :preview(path) => @preview(name, path)
    :swap(direction) => @swap(edit tx, name, direction, now)
    :drop => {
      @hotel.set_towing(name, false)
      replies.dropped
    }
    :grab => {
      @hotel.set_towing(name, true)
      replies.grabbed
    }
    :wedge(direction) => {
      door = @hotel.wedge(name, direction) catch why {
        return narration.of_wedge_refusal(why, name)
      }

      narration.of_wedge(door, name, name)
    }
    :unwedge => {
      @hotel.unwedge(name)
      replies.unwedged
    }
    :kick(direction) => {
      event = @hotel.kick(name, direction) catch why {
        return narration.of_wedge_refusal(why, name)
      }

      announce(edit @guests, edit tx, [event], name)
      narration.of_event(event, name)
    }
  }
}

fn State.go(edit self, edit tx: Tx, name: Name, path: [Direction], now: MonotonicTime) -> Text {
  claim pay.is_for_finished_jobs(old self, :walker(name), self)
  claim (old @hotel).backdates_no_minute(now, @hotel)
  claim (old self).preview(name, path)
    == "If you did that now:\n{result}\nThat was a preview. Nothing has moved."

  report = @hotel.go(name, path)
  reply = replies.recount(@hotel, report, name)
  settle(edit @hotel, edit @guests, edit tx, report.events, name, now)
  if report.call is some(call) { @pass_on_call(edit tx, name, call) }
  proof pay.witness(old self, :walker(name), report.events, self)
  reply
}

// A call counts as talk, so that repeating it can't drown out news of the game.
fn State.pass_on_call(edit self, edit tx: Tx, caller: Name, call: Call) {
  claim @guests.has_only_heard_talk_since(old @guests)

  @guests.post_talk(edit tx, caller, narration.of_call(call, caller))
}

// Makes the real move on a copy of the hotel, so that the two can't disagree.
fn State.preview(self, name: Name, path: [Direction]) -> Text {
  var imagined = copy @hotel
  report = imagined.go(name, path)
  replies.preview(imagined, report, name)
}

fn State.swap(
  edit self,
  edit tx: Tx,
  name: Name,
  direction: Direction,
  now: MonotonicTime,
) -> Text {
  proved require not @hotel.is_in_lobby(name)
  claim pay.is_for_finished_jobs(old self, :swap_or_motor, self)
  claim (old @hotel).readies_nothing(@hotel)
  claim (old @hotel).backdates_no_minute(now, @hotel)

  // A swap that's refused changes nothing, and the reply says why.
  claim every why: SwapRefusal {
    if (old @hotel.floor).refuses_swap(name, direction, why) {
      identical(self, old self)
        and identical(tx, old tx)
        and result == narration.of_swap_refusal(why)
    }
  }

  events = @hotel.swap(name, direction) catch why {
    proof pay.witness(old self, :swap_or_motor, [], self)
    return narration.of_swap_refusal(why)
  }

  reply = replies.recount(@hotel, Report { events }, name)
  settle(edit @hotel, edit @guests, edit tx, events, name, now)
  reply
}

pub fn State.run_motors(edit self, edit tx: Tx, now: MonotonicTime) {
  claim pay.is_for_finished_jobs(old self, :swap_or_motor, self)
  claim (old @hotel).backdates_no_minute(now, @hotel)

  events = @hotel.run_motors()
  settle(edit @hotel, edit @guests, edit tx, events, none, now)
}

// Trunks can be left where they jam every door that leads to them, which no guest can undo.
pub fn State.tidy_if_empty(edit self) {
  // Nothing shifts around a guest, and nobody loses a job or a tip.
  claim every name: Name { (old @hotel).is_in_lobby(name) or identical(self, old self) }

  claim identical(@guests, old @guests) and identical(@board, old @board)

  if @hotel.errands.is_empty() { @hotel = Hotel(plan.drawing) }
}

// Finishes a path, a swap or a beat of the motors: it starts the minutes, pays the tips and passes
// on the news. Word the reply before this, as a preview has to, since a preview is never settled.
// It isn't a method, because State's claims don't hold until it's done.
fn settle(
  edit moved: Hotel,
  edit everyone: Guests,
  edit tx: Tx,
  events: [Event],
  actor: Name?,
  now: MonotonicTime,
) {
  moved.start_minutes(now)
  pay_tips(edit everyone, events)
  announce(edit everyone, edit tx, events, actor)
}

fn pay_tips(edit everyone: Guests, events: [Event]) {
  claim everyone.has_same_names(old everyone)
  claim every name: Name {
    everyone.earnings(name) == (old everyone).earnings(name) + pay.income(events, name)
  }

  for event in events {
    if event is :delivered(payee, _, dollars) | :shared(_, payee, dollars) {
      everyone.tip(payee, dollars)
    }
  }
}

// Tells each guest what has happened to them. The actor reads it in their reply, and is none for
// the motors.
fn announce(edit everyone: Guests, edit tx: Tx, events: [Event], actor: Name?) {
  claim everyone.has_same_names(old everyone) and everyone.has_same_earnings(old everyone)

  for event in narration.without_earlier_rides(events) {
    invariant everyone.has_same_names(old everyone)

    if narration.concerns(event) is some(name) and name != actor {
      everyone.post_game_news(edit tx, name, narration.of_event(event, name))
    }
  }
}

fn State.take_job(edit self, edit tx: Tx, name: Name, choice: Choice, now: MonotonicTime) -> Text {
  proved require @guests.has(name)
  claim @guests.has_same_earnings(old @guests) and (old @hotel).readies_nothing(@hotel)
  claim (old @hotel).only_makes_way(name, now, @hotel)
  claim (old @hotel).backdates_no_minute(now, @hotel)

  // A guest in the lobby gets the job that they ask for, and those who linger can't prevent it.
  spec can_get_in = (old @hotel).has_a_way_in() or (old @hotel).all_on_row_8_linger(now)
  claim if (old @hotel).is_in_lobby(name) and can_get_in {
    every position, job in old @board.jobs {
      if (old @board).is_chosen(position, choice) {
        @hotel.job_of(name) == job and every posted in @board.jobs { posted.number != job.number }
      }
    }
  }

  position = @board.find(choice) else return narration.no_such_job
  job = @board.jobs[position]
  events = if @hotel.is_in_lobby(name) { @call_porter(edit tx, name, now) } else { [] }
  @hotel.enter(name, job, now) catch why { return narration.of_entry_refusal(why) }
  @replace_job(edit tx, position)
  replies.recount(@hotel, Report { events }, name)
}

// Returns the shares that are lost with the jobs that it ends. One may be the newcomer's.
fn State.call_porter(edit self, edit tx: Tx, newcomer: Name, now: MonotonicTime) -> List<Event> {
  claim @guests.has_same_names(old @guests) and @guests.has_same_earnings(old @guests)
  claim (old @hotel).only_clears_way(now, @hotel) and (old @hotel).readies_nothing(@hotel)
  claim if (old @hotel).has_a_way_in() or (old @hotel).all_on_row_8_linger(now) {
    @hotel.has_a_way_in()
  }

  before = @hotel
  var events = List<Event>()
  for name in @hotel.make_way(now) {
    @guests.post_game_news(edit tx, name, narration.of_porter(newcomer))
    events.append(before.lost_shares(name))
  }

  announce(edit @guests, edit tx, events, newcomer)
  events
}

pub fn State.replace_oldest_job(edit self, edit tx: Tx) { @replace_job(edit tx, 0) }

fn State.replace_job(edit self, edit tx: Tx, position: Size) {
  proved require position < @board.jobs.size
  claim @guests.has_same_earnings(old @guests)
  claim every job in @board.jobs { job.number != (old @board.jobs)[position].number }

  job = @board.replace(position)
  for name in @guests.names() {
    if @hotel.is_in_lobby(name) {
      @guests.post_game_news(edit tx, name, narration.of_new_job(job))
    }
  }
}

fn State.give_up(edit self, edit tx: Tx, name: Name) -> Text {
  claim never panics
  claim @hotel.is_in_lobby(name)

  if @hotel.is_in_lobby(name) { return replies.in_the_lobby_already }
  @call_off(edit tx, name)
  replies.gave_up(@board)
}

// Ends the guest's job without a delivery, if they have one.
fn State.call_off(edit self, edit tx: Tx, name: Name) {
  claim never panics

  events = @hotel.lost_shares(name)
  prove every event in events {
    narration.concerns(event) is some(helper) and @guests.has(helper)
  }

  announce(edit @guests, edit tx, events, name)
  @hotel.return_to_lobby(name)
}
