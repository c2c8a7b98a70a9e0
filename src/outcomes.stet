// What a move has to do. These terms are only for claims, so keep them apart from the code.
part of hotel

spec fn Hotel.steps_into(self, name: Name, direction: Direction, next: Floor) -> Bool {
  errand = @errands.get(name) else return false
  start = @floor.places.get(:guest(name)) else return false
  match @floor.wing(start, direction) {
    some(side) => @is_pushed_into(name, side, next)
    none => @floor.walks_into(name, direction, errand.is_towing, next)
  }
}

spec fn Hotel.stops_step(self, name: Name, direction: Direction, stop: Stop) -> Bool {
  start = @floor.places.get(:guest(name)) else return false
  end = start.next(direction) else return stop is :outside_wall
  if @floor.wing(start, direction) is some(side) { return @stops_push(name, side, stop) }

  stop is :occupied(thing)
    and @floor.places.get(thing) == end
    and floor.is_someone_elses(thing, name)
}

// The guests who have moved have stopped leaning, and each minute has been tracked. That's all that
// has changed of any errand.
spec fn Hotel.swaps_into(self, name: Name, direction: Direction, next: Hotel) -> Bool {
  (any partner: Thing { @floor.swaps_into(name, direction, partner, next.floor) })
    and every guest, errand in @errands {
      stays = next.floor.places.get(:guest(guest)) == @floor.places.get(:guest(guest))
      next.errands.get(guest) == Errand {
        ..errand,
        lean: if stays { errand.lean } else { none },
        minute: minute_after_move(errand.minute, next.is_on_row_8(guest)),
      }
    }
}

// The door turns the way that it was pushed, with its whole group, and takes the pusher along.
spec fn Hotel.is_pushed_into(self, name: Name, side: Side, next: Floor) -> Bool {
  opaque

  @floor.doors.get(side.pivot) is some(door)
    and next.doors.get(side.pivot)?.wings == door.wings.turned(side.spin)
    and @floor.places.get(:guest(name)) is some(from)
    and next.places.get(:guest(name)) is some(to)
    and grid.is_quarter_turn(side.pivot, side.spin, from, to)
    and @is_strong_enough(name, side)
    and any turn: Turn {
      @asks_for(name, side, turn) and @floor.turns_into(turn, next)
    }
}

// The reason that's given for refusing a push is true.
spec fn Hotel.stops_push(self, name: Name, side: Side, stop: Stop) -> Bool {
  opaque

  door = @floor.doors.get(side.pivot) else return false
  match stop {
    :motor_driven(pivot) => pivot == side.pivot and door.group.drive is :motor
    :too_heavy(pivot, opponent) => {
      against = grid.opposite(door.geared(side.spin))
      pivot == side.pivot
        and door.group.drive is :heavy
        and not @is_strong_enough(name, side)
        and (opponent is not some(other)
          or (other != name and @is_shoving(other, door.group, against)))
    }
    :jammed(jam) => {
      @is_strong_enough(name, side)
        and any turn: Turn { @asks_for(name, side, turn) and @floor.is_real(turn, jam) }
    }
    :outside_wall | :occupied(_) => false
  }
}

spec fn Hotel.is_strong_enough(self, name: Name, side: Side) -> Bool {
  door = @floor.doors.get(side.pivot) else return false
  match door.group.drive {
    :hand => true
    :motor => false
    :heavy => any other, _ in @errands {
      other != name and @is_shoving(other, door.group, door.geared(side.spin))
    }
  }
}

// The turn is of the door's group, in the direction of the push, and by just those who are pushing.
spec fn Hotel.asks_for(self, name: Name, side: Side, turn: Turn) -> Bool {
  opaque

  @floor.doors.get(side.pivot) is some(door)
    and turn.group == door.group
    and door.geared(turn.spin) == side.spin
    and every thing, square in @floor.places {
      turn.pushers.has(square)
        == (thing is :guest(other) and (other == name or @helps(other, turn)))
    }
}

// The team is the pusher and, at a heavy door, everyone who was shoving the same way.
spec fn Hotel.is_team(self, name: Name, side: Side, team: [Name]) -> Bool {
  door = @floor.doors.get(side.pivot) else return false
  team.has(name) and every other: Name {
    is_helping =
      door.group.drive is :heavy and @is_shoving(other, door.group, door.geared(side.spin))
    team.has(other) == (other == name or is_helping)
  }
}

// The pusher leans on the wing if its door is heavy. Nothing else has changed of any errand.
spec fn Hotel.only_leans(self, name: Name, side: Side, next: Hotel) -> Bool {
  is_heavy = @floor.doors.get(side.pivot)?.group.drive == :heavy
  every other: Name {
    if other == name and is_heavy and @errands.get(name) is some(errand) {
      next.errands.get(name) == Errand { ..errand, lean: side }
    } else {
      next.errands.get(other) == @errands.get(other)
    }
  }
}

spec fn Hotel.helps(self, name: Name, turn: Turn) -> Bool {
  turn.group.drive is :heavy and @is_shoving(name, turn.group, turn.spin)
}

pub spec fn Hotel.lean_of(self, name: Name) -> Side? { @errands.get(name)?.lean }

spec fn Hotel.is_shoving(self, name: Name, group: Group, spin: Spin) -> Bool {
  @errands.get(name) is some(errand)
    and errand.lean is some(side)
    and @floor.doors.get(side.pivot) is some(door)
    and door.group == group
    and door.geared(spin) == side.spin
}

proof fn own_lean_is_ignored(a: Hotel, b: Hotel, name: Name, side: Side) {
  require identical(a.floor, b.floor)
  require every other: Name {
    other == name or a.errands.get(other) == b.errands.get(other)
  }

  claim every stop: Stop {
    if a.stops_push(name, side, stop) { b.stops_push(name, side, stop) }
  }

  claim every next: Floor {
    if a.is_pushed_into(name, side, next) { b.is_pushed_into(name, side, next) }
  }

  prove a.is_strong_enough(name, side) == b.is_strong_enough(name, side)
  prove every turn: Turn {
    if a.asks_for(name, side, turn) { b.asks_for(name, side, turn) }
  }
}

proof fn two_are_enough(hotel: Hotel, name: Name, side: Side, team: [Name]) {
  require hotel.floor.doors.get(side.pivot)?.group.drive == :heavy
  require hotel.is_team(name, side, team) and has_no_repeats(team)
  claim hotel.is_strong_enough(name, side) == (team.size >= 2)
}

proof fn team_asks_for_turn(hotel: Hotel, name: Name, side: Side, team: [Name], turn: Turn) {
  require hotel.is_team(name, side, team)
  require hotel.floor.doors.get(side.pivot) is some(door)
    and turn.group == door.group
    and turn.spin == door.geared(side.spin)
  require every thing, square in hotel.floor.places {
    turn.pushers.has(square) == (thing is :guest(other) and team.has(other))
  }

  claim hotel.asks_for(name, side, turn)
  claim if hotel.floor.places.get(:guest(name)) is some(square) { turn.pushers.has(square) }
}
