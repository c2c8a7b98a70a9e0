// Wedges. A guest picks a door by a side of their square, whether or not a wing is closing it.
part of hotel

pub type WedgeRefusal = no_door | already_wedged(door: Pivot, owner: Name) | not_wedged(Pivot)

pub fn Hotel.wedge(edit self, name: Name, direction: Direction) -> Pivot fails WedgeRefusal {
  proved require not @is_in_lobby(name)
  claim succeeds
    == (@square_of(name).side(direction) is some(side)
      and @floor.doors.has(side.pivot)
      and not (old @floor).wedges.has(side.pivot))
  claim if fails { identical(self, old self) }

  // The guest's wedge moves to the door on that side, and everyone else's stays in.
  claim if succeeds { @square_of(name).side(direction)?.pivot == result }
  claim if succeeds { @floor.wedges.get(result) == name }
  claim if succeeds {
    every pivot: Pivot {
      pivot == result or @floor.wedges.get(pivot) == (old @floor).strangers_wedge(name, pivot)
    }
  }

  door = @door_beside(name, direction)
  if @floor.wedges.get(door) is some(owner) { fail WedgeRefusal.already_wedged(door, owner) }
  @floor.wedge(name, door)
  door
}

// The owner can take their wedge back from anywhere.
pub fn Hotel.unwedge(edit self, name: Name) {
  claim every pivot: Pivot {
    @floor.wedges.get(pivot) == (old @floor).strangers_wedge(name, pivot)
  }

  @floor.unwedge(name)
}

// Anyone beside a door can kick its wedge out, so that nobody can lock a door for good.
pub fn Hotel.kick(edit self, name: Name, direction: Direction) -> Event fails WedgeRefusal {
  proved require not @is_in_lobby(name)
  claim succeeds
    == (@square_of(name).side(direction) is some(side) and (old @floor).wedges.has(side.pivot))
  claim if fails { identical(self, old self) }

  // Just the wedge on that side comes out, and the event names its owner.
  claim if succeeds {
    result is :kicked(kicker, owner, door)
      and kicker == name
      and @square_of(name).side(direction)?.pivot == door
      and (old @floor).wedges.get(door) == owner
      and every pivot: Pivot {
        @floor.wedges.get(pivot)
          == if pivot == door { none } else { (old @floor).wedges.get(pivot) }
      }
  }

  door = @door_beside(name, direction)
  owner = @floor.wedges.get(door) else fail WedgeRefusal.not_wedged(door)
  @floor.unwedge(owner)
  :kicked(name, owner, door)
}

fn Hotel.door_beside(self, name: Name, direction: Direction) -> Pivot fails WedgeRefusal {
  proved require not @is_in_lobby(name)

  side = @square_of(name).side(direction) else fail WedgeRefusal.no_door
  if not @floor.doors.has(side.pivot) { fail WedgeRefusal.no_door }
  side.pivot
}
