// Steps, pushes and motors.
part of hotel

// Why a step wasn't taken.
pub type Stop =
  | outside_wall
  | occupied(Thing)
  | jammed(Jam)
  | motor_driven(Pivot)
  | too_heavy(door: Pivot, opponent: Name?)

// Follows the path until it ends, a step is stopped or the guest's suitcase is delivered.
pub fn Hotel.go(edit self, name: Name, path: [Direction]) -> Report {
  claim never panics

  // No delivery is missed, even partway along the path, and no job ends without its tip.
  claim if (old self).nobody_is_at_their_room() { @nobody_is_at_their_room() }
  claim pay.accounts_for_jobs(old self, result.events, self)
  claim pay.accounts_for_shares(old self, :walker(name), result.events, self)
  claim before Hotel.step(so_far, _, _) {
    if (old self).nobody_is_at_their_room() { so_far.nobody_is_at_their_room() }
  }

  // A waiting suitcase isn't delivered, and nobody gets a share in it, unless a step readies it.
  claim (old self).owes_it_to_steps(result.events, self)

  // A minute lasts through the path just if no step leaves its guest with nothing on row 8.
  claim (old self).carries_minutes_through_steps(self)
  claim (old self).backdates_no_minute(none, self)

  // It takes the guest's steps in order, and stops early for no other reason.
  claim before Hotel.step(_, walker, direction) {
    walker == name and path.get(Hotel.step.calls.size) == direction and Hotel.step never failed
  }

  claim if result.stop is some(stop) {
    any Hotel.step failed why { why == stop }
  } else {
    Hotel.step never failed and (Hotel.step.calls.size == path.size or @is_in_lobby(name))
  }

  var events = List<Event>()
  for done, direction in path {
    invariant Hotel.step.calls.size == done and Hotel.step never failed
    invariant if (old self).nobody_is_at_their_room() { @nobody_is_at_their_room() }
    invariant pay.accounts_for_jobs(old self, events, self)
    invariant pay.accounts_for_shares(old self, :walker(name), events, self)
    invariant (old self).owes_it_to_steps(events, self)
    invariant (old self).carries_minutes_through_steps(self)
    invariant every other: Name {
      if @is_waiting(other) { (old self).is_waiting(other) }
    }

    invariant every other: Name {
      other == name or @lean_of(other) is none or (old self).lean_of(other) is not none
    }

    if @is_in_lobby(name) { break }
    happened = @step(name, direction) catch stop {
      return Report { events, stop, call: @call_for_a_shove(name, stop) }
    }

    events.append(happened)
    events.append(@deliver())
  }

  Report { events }
}

// A step into a wing is a push.
fn Hotel.step(edit self, name: Name, direction: Direction) -> List<Event> fails Stop {
  proved require not @is_in_lobby(name)
  claim if fails { identical(@floor, old @floor) }
  claim if fails Stop(stop) { (old self).stops_step(name, direction, stop) }
  claim if succeeds { (old self).steps_into(name, direction, @floor) }
  claim (old self).carries_minutes_into(self)
  claim every other: Name { @job_of(other) == (old self).job_of(other) }
  claim if succeeds {
    every event in result { not pay.is_payment(event) }
  }

  // A guest is left leaning just when their push on a heavy door is stopped.
  spec wing = (old @floor).wing((old self).square_of(name), direction)
  spec is_heavy = wing is some(side) and (old @floor).doors.get(side.pivot)?.group.drive == :heavy
  claim @lean_of(name) == if fails and is_heavy { wing } else { none }
  claim if fails or wing is none {
    every other: Name {
      other == name or @lean_of(other) == (old self).lean_of(other)
    }
  }

  claim every other: Name {
    other == name or @lean_of(other) is none or @lean_of(other) == (old self).lean_of(other)
  }

  // Only a push that turns the heavy doors readies a suitcase, or makes anyone a helper.
  claim if succeeds and wing is some(side) {
    (old self).readies_by_push(name, side, self)
  } else {
    (old self).readies_nothing(self)
  }

  edit errand = @errands[name]
  errand.lean = none
  @floor.walk(name, direction, errand.is_towing) catch obstacle {
    match obstacle {
      :outside_wall => fail Stop.outside_wall
      :occupied(thing) => fail Stop.occupied(thing)
      :wing(side) => {
        proof own_lean_is_ignored(self, old self, name, side)
        return @push(name, side)
      }
    }
  }

  track_minutes(edit @errands, [:guest(name)], @floor)
  []
}

// Pushing takes both hands, so the suitcase only comes along if a wing sweeps it.
fn Hotel.push(edit self, name: Name, side: Side) -> List<Event> fails Stop {
  proved require not @is_in_lobby(name) and @floor.can_push(@square_of(name), side)
  claim if fails { identical(@floor, old @floor) }
  claim if fails Stop(stop) { (old self).stops_push(name, side, stop) }
  claim if succeeds { (old self).is_pushed_into(name, side, @floor) }
  claim (old self).carries_minutes_into(self)
  claim every other: Name { @job_of(other) == (old self).job_of(other) }
  claim if succeeds {
    every event in result { not pay.is_payment(event) }
  }

  spec is_heavy = (old @floor).doors.get(side.pivot)?.group.drive == :heavy
  claim if succeeds { @lean_of(name) is none }
  claim if fails {
    every other: Name {
      @lean_of(other) == if other == name and is_heavy { side } else { (old self).lean_of(other) }
    }
  }

  claim every other: Name {
    other == name or @lean_of(other) is none or @lean_of(other) == (old self).lean_of(other)
  }

  claim if succeeds { (old self).readies_by_push(name, side, self) }
  claim if fails { (old self).readies_nothing(self) }

  door = @floor.doors[side.pivot]
  team = @gather_team(name, side)
  turn = Turn { group: door.group, spin: door.geared(side.spin), pushers: @squares_of(team) }
  proof team_asks_for_turn(old self, name, side, team, turn)
  rides = @turn(turn, name) catch jam { fail Stop.jammed(jam) }
  linked = @floor.pivots_of(turn.group).filter(pivot => pivot != side.pivot)
  readied = if door.group.drive is :heavy { @ready_suitcases(rides, team) } else { [] }
  [Event.pushed(side.pivot, side.spin, linked)] + rides + readied
}

// Returns the guests who make a push, if they're enough. Whoever pushes a heavy door leans on it,
// and is joined by those who are shoving the same way.
fn Hotel.gather_team(edit self, name: Name, side: Side) -> List<Name> fails Stop {
  proved require not @is_in_lobby(name) and @floor.can_push(@square_of(name), side)
  claim identical(@floor, old @floor)
  claim (old self).only_leans(name, side, self)
  claim every other: Name {
    other == name or @lean_of(other) == (old self).lean_of(other)
  }

  claim if fails Stop(stop) { (old self).stops_push(name, side, stop) }
  claim if succeeds {
    (old self).is_team(name, side, result) and has_no_repeats(result)
  }

  claim if succeeds { (old self).is_strong_enough(name, side) }

  door = @floor.doors[side.pivot]
  match door.group.drive {
    :hand => [name]
    :motor => fail Stop.motor_driven(side.pivot)
    :heavy => {
      @errands[name].lean = side
      spin = door.geared(side.spin)
      team = @leaning(door.group, spin)
      proof two_are_enough(old self, name, side, team)
      if team.size < 2 {
        fail Stop.too_heavy(side.pivot, @leaning(door.group, grid.opposite(spin)).first())
      }

      team
    }
  }
}

fn Hotel.squares_of(self, guests: [Name]) -> List<Square> {
  proved require every name in guests { not @is_in_lobby(name) }
  claim every thing, square in @floor.places {
    result.has(square) == (thing is :guest(name) and guests.has(name))
  }

  guests.map(name => @square_of(name))
}

// Returns the guests who are trying to turn the group that way, at any of its doors.
fn Hotel.leaning(self, group: Group, spin: Spin) -> List<Name> {
  claim every name: Name { result.has(name) == @is_shoving(name, group, spin) }
  claim has_no_repeats(result)

  @errands.filter_map((name, errand) => {
    side = try errand.lean
    door = @floor.doors[side.pivot]
    if door.group == group and door.geared(side.spin) == spin { name } else { none }
  })
}

// Gives each motor a quarter turn. One that's jammed tries again next time, and `doors` says why.
pub fn Hotel.run_motors(edit self) -> List<Event> {
  claim never panics

  // No delivery is missed, even between two motors, and no job ends without its tip.
  claim if (old self).nobody_is_at_their_room() { @nobody_is_at_their_room() }
  claim pay.accounts_for_jobs(old self, result, self)
  claim pay.accounts_for_shares(old self, :swap_or_motor, result, self)
  claim (old self).backdates_no_minute(none, self)

  // A motor neither readies a grand suitcase nor delivers one that's waiting.
  claim (old self).readies_nothing(self)
  claim every name: Name {
    if (old self).is_waiting(name) { @is_waiting(name) }
  }

  claim before Hotel.turn(so_far, _, _) {
    if (old self).nobody_is_at_their_room() { so_far.nobody_is_at_their_room() }
  }

  // Each motor is tried once, and no other door is. A reversed door goes against the turn's spin.
  claim before Hotel.turn(_, turn, pusher) {
    (old @floor).motors().get(Hotel.turn.calls.size) == turn.group
      and turn.spin is :clockwise
      and turn.pushers.is_empty()
      and pusher is none
  }

  claim Hotel.turn.calls.size == (old @floor).motors().size

  var events = List<Event>()
  for group in @floor.motors() {
    rides = @turn(motor_turn(group), none) catch Jam(_) { continue }
    events.append(rides)
    events.append(@deliver())
  }

  events
}

pub fn motor_turn(group: Group) -> Turn { Turn { group, spin: :clockwise } }

fn Hotel.turn(edit self, turn: Turn, pusher: Name?) -> List<Event> fails Jam {
  claim if fails { identical(self, old self) }
  claim if fails Jam(jam) { @floor.is_real(turn, jam) }
  claim if succeeds { (old @floor).turns_into(turn, @floor) }
  claim (old self).carries_minutes_into(self)
  claim every other: Name { @job_of(other) == (old self).job_of(other) }
  claim if succeeds {
    every event in result { not pay.is_payment(event) }
  }

  claim (old self).readies_nothing(self)
  claim if succeeds {
    every name: Name {
      carries_suitcase(result, name)
        == (@floor.places.get(:suitcase(name)) != (old @floor).places.get(:suitcase(name)))
    }
  }

  // A guest stops leaning just when they, or their wing, are taken away.
  claim if succeeds {
    every name, errand in old @errands {
      stays = errand.lean is some(side)
        and (old @floor).doors.get(side.pivot)?.group != turn.group
        and @floor.places.get(:guest(name)) == (old @floor).places.get(:guest(name))
      @lean_of(name) == if stays { errand.lean } else { none }
    }
  }

  before = @floor.places
  @floor.turn(turn)
  moved = what_moved(before, @floor.places)
  end_leans(edit @errands, moved, turn.group, @floor)
  track_minutes(edit @errands, moved, @floor)
  moved.map(thing => Event.carried(pusher, thing, @floor.places[thing]))
}

fn what_moved(before: Map<Thing, Square>, after: Map<Thing, Square>) -> List<Thing> {
  proved require every thing: Thing { before.has(thing) == after.has(thing) }
  claim every thing: Thing { result.has(thing) == (after.get(thing) != before.get(thing)) }

  after.filter((thing, square) => square != before[thing]).keys()
}

// Ends the lean of each guest who has been moved, or whose door is in the group that has turned.
fn end_leans(edit errands: Map<Name, Errand>, moved: [Thing], turned: Group, seen: Floor) {
  proved require every _, errand in errands {
    if errand.lean is some(side) { seen.doors.has(side.pivot) }
  }

  claim never panics
  claim every name: Name { errands.has(name) == (old errands).has(name) }
  claim every name, was in old errands {
    ends = was.lean is some(side)
      and (moved.has(:guest(name)) or seen.doors.get(side.pivot)?.group == turned)
    errands.get(name) == if ends { Errand { ..was, lean: none } } else { was }
  }

  for name, edit errand in errands {
    side = errand.lean else continue
    if moved.has(:guest(name)) or seen.doors[side.pivot].group == turned { errand.lean = none }
  }
}

pub fn Hotel.set_towing(edit self, name: Name, is_towing: Bool) {
  proved require not @is_in_lobby(name)

  @errands[name].is_towing = is_towing
}
