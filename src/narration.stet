// Puts what happened, or why it was refused, into words for one reader.
import ./floor { Floor, Jam, SwapRefusal, Thing }
import ./grid { Pivot }
import ./hotel { Call, EntryRefusal, Event, Hotel, Report, Stop, WedgeRefusal }
import ./jobs { Job }
import ./names { Name }

pub fn of_report(report: Report, reader: Name) -> List<Text> {
  var lines = report.events
    .filter(event => not is_private(event) or concerns(event) == reader)
    .map(event => of_event(event, reader))
  if report.stop is some(stop) { lines.push(of_stop(stop, reader)) }
  if report.call is not none { lines.push("You call for a shove.") }
  lines
}

pub fn of_speech(speech: Str, speaker: Name) -> Text { "{speaker} says: {speech}" }

pub fn of_new_job(job: Job) -> Text { "New on the board! {job}" }

// What a guest hears when they're sent back.
pub fn of_porter(newcomer: Name) -> Text {
  "A porter shows you back to the lobby, to let {newcomer} in."
}

// What everyone but the caller hears.
pub fn of_call(call: Call, caller: Name) -> Text {
  var shoves = ""
  for at, (door, spin) in call.shoves {
    if at > 0 {
      shoves.add(if at < call.shoves.size - 1 { ", " } else { " or " })
    }

    shoves.add("{door} {spin}")
  }

  "{caller} offers ${call.offer} for a shove: {shoves}."
}

pub fn of_event(event: Event, reader: Name) -> Text {
  match event {
    :pushed(door, spin, []) => "Door {door} turns {spin}."
    :pushed(door, spin, linked) =>
      "Door {door} turns {spin}, and its gears turn {linked.map(pivot => "{pivot}").join(", ")}."
    :carried(pusher, thing, to) => {
      cause: Text = match pusher {
        none => "A motor"
        some(name) if name == reader => "Your push"
        some(name) => "{name}'s push"
      }

      "{cause} carries {of_thing(thing, reader)} to {to}."
    }
    :swapped(swapper, thing, _) if swapper == reader =>
      "You change places with {of_thing(thing, reader)}."
    :swapped(swapper, thing, to) => {
      subject = if thing is :guest(_) { "You're" } else { "It's" }
      "{swapper} changes places with {of_thing(thing, reader)}. {subject} at {to}."
    }
    :kicked(kicker, owner, door) => {
      subject = if kicker == reader { "You kick" } else { "{kicker} kicks" }
      "{subject} {whose(owner, reader)} wedge out of door {door}."
    }
    :readied(_) => "Your grand suitcase is ready for its room."
    :helped(courier, _) => "Your shove earns you a share of {courier}'s tip."
    :called_off(courier, _) => "{courier}'s grand job is off, so there's no share."
    :delivered(name, job, kept) => {
      courier = of_guest(name, reader)
      "Delivered! Room {job.room.number} sends {courier} back to the lobby with a ${kept} tip."
    }
    :shared(courier, _, dollars) => "{courier} has delivered. Your share is ${dollars}."
  }
}

// Returns the guest who has to hear of the event, even if it wasn't their doing.
pub fn concerns(event: Event) -> Name? {
  match event {
    :carried(_, :guest(name) | :suitcase(name), _) | :kicked(_, name, _) | :delivered(name, _, _) =>
      name
    :swapped(_, :guest(name) | :suitcase(name), _) => name
    :readied(name) | :helped(_, name) | :called_off(_, name) | :shared(_, name, _) => name
    :carried(_, :trunk(_), _) | :swapped(_, :trunk(_), _) | :pushed(_, _, _) => none
  }
}

// A path can carry someone hundreds of times, and only where it leaves them is news.
pub fn without_earlier_rides(events: [Event]) -> List<Event> {
  claim never panics
  claim every event in result { events.has(event) }

  // Of each thing's rides, just the last is left. All the other events are too, in order.
  claim every thing: Thing {
    rides_of(result, thing) == rides_of(events, thing).last_items(1)
  }

  claim all_but_rides(result) == all_but_rides(events)

  var news = List<Event>()
  for at, event in events {
    invariant every thing: Thing {
      if events[at..].any(later => carries(later, thing)) {
        rides_of(news, thing).is_empty()
      } else {
        rides_of(news, thing) == rides_of(events[..at], thing).last_items(1)
      }
    }

    if event is :carried(_, thing, _) and events[at + 1..].any(later => carries(later, thing)) {
      continue
    }

    news.push(event)
  }

  news
}

fn carries(event: Event, thing: Thing) -> Bool {
  event is :carried(_, carried, _) and carried == thing
}

spec fn rides_of(events: [Event], thing: Thing) -> [Event] {
  events.filter(event => event is :carried(_, rider, _) and rider == thing)
}

spec fn all_but_rides(events: [Event]) -> [Event] {
  events.filter(event => event is not :carried(_, _, _))
}

// Only the guest whom it concerns reads of such an event, whoever caused it.
fn is_private(event: Event) -> Bool {
  event is :readied(_) | :helped(_, _) | :called_off(_, _) | :shared(_, _, _)
}

fn of_stop(stop: Stop, reader: Name) -> Text {
  match stop {
    :outside_wall => "That's the outside wall, which is the only one that doesn't turn."
    :occupied(thing) => "You bump into {of_thing(thing, reader)}."
    :jammed(jam) => "Jammed! {of_jam(jam, reader)}"
    :motor_driven(door) => "Door {door} only turns by its motor."
    :too_heavy(door, none) =>
      "Door {door} is too heavy for one. Get someone to shove an H door too."
    :too_heavy(door, some(name)) =>
      "Door {door} is too heavy for one, and {name} is shoving against you."
  }
}

fn of_jam(jam: Jam, reader: Name) -> Text {
  match jam {
    :wedge(door, owner) => of_wedge(door, owner, reader)
    :trunk(door, square) => "Door {door} can't shift the trunk at {square}."
    :collision(door, swept, against, square) => {
      obstacle = "{of_thing(against, reader)} at {square}"
      "Door {door} would sweep {of_thing(swept, reader)} into {obstacle}."
    }
  }
}

// Describes each group of geared doors, and each motor.
pub fn of_machinery(seen: Floor, reader: Name) -> Text {
  var lines = List<Text>()
  for group in seen.groups().sorted_by(group => Int(group.mark)) {
    pivots = seen.pivots_of(group)
    spins = pivots.map(pivot => "{pivot} {seen.doors[pivot].geared(:clockwise)}").join(", ")
    match group.drive {
      :hand if pivots.size == 1 => {}
      :hand => lines.push("{group.mark}  {spins}")
      :heavy => lines.push("{group.mark}  {spins} (takes two)")
      :motor => {
        lines.push("{group.mark}  {spins}, by motor")
        if seen.jam(hotel.motor_turn(group)) is some(jam) {
          lines.push("   Jammed! {of_jam(jam, reader)}")
        }
      }
    }
  }

  "The doors on a line turn together. A push can also turn them all in reverse.\n{lines.join("\n")}"
}

// This follows the guest's name, or "You're".
pub fn whereabouts(seen: Hotel, name: Name) -> Text {
  errand = seen.errands.get(name) else return "in the lobby"
  side = errand.lean else return "at {seen.square_of(name)}"
  "at {seen.square_of(name)}, leaning {side.spin} on door {side.pivot}"
}

pub fn of_wedge(door: Pivot, owner: Name, reader: Name) -> Text {
  "Door {door} is held by {whose(owner, reader)} wedge."
}

pub const no_such_job = "That job isn't on the board. Type 'jobs' to see which are."

pub fn of_entry_refusal(refusal: EntryRefusal) -> Text {
  match refusal {
    :has_a_job => "You have a job already. Deliver it, or 'give up'."
    :entrances_full => "Every way in from the lobby is crowded. Try again in a moment."
  }
}

pub fn of_wedge_refusal(refusal: WedgeRefusal, reader: Name) -> Text {
  match refusal {
    :no_door => "No door reaches that side of your square."
    :already_wedged(door, owner) => "There's no need. {of_wedge(door, owner, reader)}"
    :not_wedged(door) => "Door {door} isn't wedged."
  }
}

pub fn of_swap_refusal(refusal: SwapRefusal) -> Text {
  match refusal {
    :nobody_there => "There's nobody there to swap with."
    :behind_a_wing(door) => "You can't swap through a wing of door {door}."
  }
}

fn of_thing(thing: Thing, reader: Name) -> Text {
  match thing {
    :guest(name) => of_guest(name, reader)
    :suitcase(name) => "{whose(name, reader)} suitcase"
    :trunk(_) => "a trunk"
  }
}

fn of_guest(name: Name, reader: Name) -> Text {
  if name == reader { "you" } else { name }
}

fn whose(name: Name, reader: Name) -> Text {
  if name == reader { "your" } else { "{name}'s" }
}
