// Wedges. A guest picks a door by a side of their square, whether or not a wing is closing it.
part of hotel

pub type WedgeRefusal = no_door | already_wedged(door: Pivot, owner: Name) | not_wedged(Pivot)

pub fn Hotel.wedge(edit self, name: Name, direction: Direction) -> Pivot fails WedgeRefusal {
  door = @door_beside(name, direction)
  if @floor.wedges.get(door) is some(owner) { fail WedgeRefusal.already_wedged(door, owner) }
  @floor.wedge(name, door)
  door
}

// The owner can take their wedge back from anywhere.
pub fn Hotel.unwedge(edit self, name: Name) { @floor.unwedge(name) }

// Anyone beside a door can kick its wedge out, so that nobody can lock a door for good.
pub fn Hotel.kick(edit self, name: Name, direction: Direction) -> Event fails WedgeRefusal {
  door = @door_beside(name, direction)
  owner = @floor.wedges.get(door) else fail WedgeRefusal.not_wedged(door)
  @floor.unwedge(owner)
  :kicked(name, owner, door)
}

fn Hotel.door_beside(self, name: Name, direction: Direction) -> Pivot fails WedgeRefusal {
  side = @square_of(name).side(direction) else fail WedgeRefusal.no_door
  if not @floor.doors.has(side.pivot) { fail WedgeRefusal.no_door }
  side.pivot
}
