// What the rules report of a command or a motor. state.stet pays the tips and sends the news that
// these call for, and narration.stet words them.
part of hotel

pub type Event =
  | pushed(door: Pivot, spin: Spin, linked: List<Pivot>)
  | carried(pusher: Name?, thing: Thing, to: Square)  // With no pusher, a motor did it.
  | swapped(swapper: Name, thing: Thing, to: Square)
  | kicked(kicker: Name, owner: Name, door: Pivot)
  | readied(courier: Name)
  | helped(courier: Name, helper: Name)
  | called_off(courier: Name, helper: Name)
  | delivered(name: Name, job: Job, kept: Int)  // They keep what's left of the tip.
  | shared(courier: Name, helper: Name, dollars: Int)

// All that a reply has to tell: what happened, what stopped a path, and any call for a shove.
pub data Report { events: List<Event> = [], stop: Stop? = none, call: Call? = none }
