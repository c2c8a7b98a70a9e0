// Turning a group of doors: what it sweeps along, and what jams it.
part of floor

// A quarter turn of a whole group. `pushers` has the squares of the guests who are pushing, each of
// whom follows their wing round.
pub data Turn { group: Group, spin: Spin, pushers: List<Square> = [] }

pub type Jam =
  | wedge(door: Pivot, owner: Name)
  | trunk(door: Pivot, square: Square)  // A trunk is too heavy for a wing to sweep.
  | collision(door: Pivot, swept: Thing, against: Thing, square: Square)

// A door taking something to the next square.
pub data Ride { door: Pivot, to: Square }

// Returns none if whatever is on the square would stay there.
pub fn Floor.ride(self, turn: Turn, from: Square) -> Ride? {
  claim if result is some(ride) { @carries(turn, ride.door, from, ride.to) }
  claim (result is none) == @leaves_alone(turn, from)

  for pivot, door in @doors {
    if door.group != turn.group or not pivot.touches(from) { continue }

    spin = door.geared(turn.spin)
    if turn.pushers.has(from) or door.wings.sweep(pivot, spin, from) {
      return Ride { door: pivot, to: pivot.carry(from, spin) }
    }
  }

  none
}

// Returns what would stop the turn, if anything would.
pub fn Floor.jam(self, turn: Turn) -> Jam? {
  claim if result is some(jam) { @is_real(turn, jam) }
  claim if result is none {
    every jam: Jam { not @is_real(turn, jam) }
  }

  claim if result is none {
    every _, from in @places {
      every _, square in @places {
        if @ride(turn, from) is some(ride) and ride.to == square { @ride(turn, square) is not none }
      }
    }
  }

  for pivot, door in @doors {
    if door.group == turn.group and @wedges.get(pivot) is some(owner) {
      return :wedge(pivot, owner)
    }
  }

  for thing, from in @places {
    ride = @ride(turn, from) else continue
    if thing is :trunk(_) { return :trunk(ride.door, from) }

    against = @thing_at(ride.to) else continue
    if @ride(turn, ride.to) is none { return :collision(ride.door, thing, against, ride.to) }
  }

  none
}

pub fn Floor.turn(edit self, turn: Turn) fails Jam {
  // A jam changes nothing, and the cause that it names is really there.
  claim if fails { identical(self, old self) }
  claim if fails Jam(jam) { (old self).is_real(turn, jam) }
  claim identical(@wedges, old @wedges)

  // No cause of a jam is overlooked.
  claim if succeeds {
    every jam: Jam { not (old self).is_real(turn, jam) }
  }

  // Every door of the group turns, and no other.
  claim if succeeds {
    every pivot, door in old @doors { @doors.get(pivot) == door.after_turn(turn.group, turn.spin) }
  }

  claim every pivot: Pivot { @doors.has(pivot) == (old @doors).has(pivot) }

  // Nothing appears, vanishes or passes through a wing.
  claim every thing: Thing { @places.has(thing) == (old @places).has(thing) }
  claim if succeeds {
    every thing, from in old @places { (old self).keeps_clear_of_wings(turn, from, @places[thing]) }
  }

  claim if succeeds { (old self).turns_into(turn, self) }

  if @jam(turn) is some(jam) { fail jam }

  places = @places_after(turn)
  @doors = @doors_after(turn)
  @places = places
}

fn Floor.places_after(self, turn: Turn) -> Map<Thing, Square> {
  proved require @jam(turn) is none
  claim every thing: Thing { result.has(thing) == @places.has(thing) }
  claim every thing, from in @places { @keeps_clear_of_wings(turn, from, result[thing]) }
  claim every thing, square in result {
    every other, other_square in result { thing == other or square != other_square }
  }

  prove every _, from in @places { @keeps_clear_of_wings(turn, from, @landing(turn, from)) } by {
    landing_is_clear(self, turn, from)
  }

  prove every _, a in @places {
    every _, b in @places { a == b or @landing(turn, a) != @landing(turn, b) }
  } by {
    rides_never_merge(self, turn, a, b)
  }

  var places = @places
  for _, edit square in places { square = @landing(turn, square) }
  prove every thing, square in places {
    @places.get(thing) is some(from) and square == @landing(turn, from)
  }

  places
}

fn Floor.landing(self, turn: Turn, from: Square) -> Square { @ride(turn, from)?.to else from }

fn Floor.doors_after(self, turn: Turn) -> Map<Pivot, Door> {
  claim every pivot: Pivot { result.has(pivot) == @doors.has(pivot) }
  claim every pivot, door in @doors { result.get(pivot) == door.after_turn(turn.group, turn.spin) }
  claim gears_are_apart(result)

  var turned = @doors
  for _, edit door in turned { door = door.after_turn(turn.group, turn.spin) }
  turned
}

// All that a turn does, as one term for the claims of `turn`'s callers.
pub spec fn Floor.turns_into(self, turn: Turn, next: Floor) -> Bool {
  opaque

  (every jam: Jam { not @is_real(turn, jam) })
    and (every pivot: Pivot { next.doors.has(pivot) == @doors.has(pivot) })
    and (every pivot, door in @doors {
      next.doors.get(pivot) == door.after_turn(turn.group, turn.spin)
    })
    and (every thing: Thing { next.places.has(thing) == @places.has(thing) })
    and (every thing, from in @places {
      next.places.get(thing) is some(to) and @keeps_clear_of_wings(turn, from, to)
    })
    and identical(next.wedges, @wedges)
}

// The door is turning, and takes whatever is on `from` round to `to`.
pub spec fn Floor.carries(self, turn: Turn, pivot: Pivot, from: Square, to: Square) -> Bool {
  @doors.get(pivot) is some(door)
    and disturbs(turn, pivot, door, from)
    and grid.is_quarter_turn(pivot, door.geared(turn.spin), from, to)
}

pub spec fn Floor.leaves_alone(self, turn: Turn, square: Square) -> Bool {
  every pivot, door in @doors { not disturbs(turn, pivot, door, square) }
}

// One of the door's wings passes over the square, or someone is pushing it from there.
spec fn disturbs(turn: Turn, pivot: Pivot, door: Door, square: Square) -> Bool {
  is_swept = any arm: Direction {
    door.wings.has(arm) and grid.passes_over(pivot, arm, door.geared(turn.spin), square)
  }

  door.group == turn.group and (is_swept or (pivot.touches(square) and turn.pushers.has(square)))
}

// Either no wing comes by and the thing stays put, or it goes round at the same pace as one door,
// and no other door that's turning can reach the two squares.
pub spec fn Floor.keeps_clear_of_wings(self, turn: Turn, from: Square, to: Square) -> Bool {
  if from == to { return @leaves_alone(turn, from) }

  not @leaves_alone(turn, from) and every pivot, door in @doors {
    if door.group == turn.group and (pivot.touches(from) or pivot.touches(to)) {
      @carries(turn, pivot, from, to)
    }
  }
}

pub spec fn Floor.is_real(self, turn: Turn, jam: Jam) -> Bool {
  match jam {
    :wedge(pivot, owner) => @wedges.get(pivot) == owner and @doors.get(pivot)?.group == turn.group
    :trunk(pivot, square) => {
      (any thing, place in @places { thing is :trunk(_) and place == square })
        and @doors.get(pivot) is some(door)
        and disturbs(turn, pivot, door, square)
    }
    :collision(pivot, swept, against, square) => {
      @places.get(swept) is some(from)
        and @carries(turn, pivot, from, square)
        and @places.get(against) == square
        and @leaves_alone(turn, square)
    }
  }
}

proof fn rides_never_merge(floor: Floor, turn: Turn, a: Square, b: Square) {
  claim if floor.ride(turn, a) is some(ride) and floor.ride(turn, b)?.to == ride.to { a == b }
}

proof fn landing_is_clear(floor: Floor, turn: Turn, from: Square) {
  claim floor.keeps_clear_of_wings(turn, from, floor.landing(turn, from))
}
