// A revolving door, and how it's linked to others.
import ./grid { Direction, Pivot, Spin, Square }

pub data Wings { north: Bool = false, east: Bool = false, south: Bool = false, west: Bool = false }

pub fn Wings.has(self, arm: Direction) -> Bool {
  match arm {
    :north => @north
    :east => @east
    :south => @south
    :west => @west
  }
}

pub fn Wings.turned(self, spin: Spin) -> Wings {
  claim every arm: Direction { result.has(arm.turned(spin)) == @has(arm) }

  match spin {
    :clockwise => Wings { north: @west, east: @north, south: @east, west: @south }
    :counterclockwise => Wings { north: @east, east: @south, south: @west, west: @north }
  }
}

// Whether a quarter turn takes one of these wings across the square.
pub fn Wings.sweep(self, pivot: Pivot, spin: Spin, square: Square) -> Bool {
  claim result == any arm: Direction { @has(arm) and grid.passes_over(pivot, arm, spin, square) }

  pivot.touches(square) and @has(pivot.heading(square, spin).turned(spin).turned(spin))
}

pub type Drive = hand | heavy | motor

// Doors that are geared together have the same Group. `mark` stands for its doors on the map.
pub data Group { id: Int, mark: Char, drive: Drive }

pub data Door { wings: Wings, group: Group, is_reversed: Bool }

// Converts the group's spin to this door's, or the other way round.
pub fn Door.geared(self, spin: Spin) -> Spin {
  if @is_reversed { grid.opposite(spin) } else { spin }
}

// The door as it is after `group` has made a quarter turn, which may not concern it.
pub fn Door.after_turn(self, group: Group, spin: Spin) -> Door {
  claim result.group == @group and result.is_reversed == @is_reversed
  claim if @group != group { result == self }
  claim if @group == group {
    every arm: Direction {
      result.wings.has(arm.turned(if @is_reversed { grid.opposite(spin) } else { spin }))
        == @wings.has(arm)
    }
  }

  if @group == group { Door { ..self, wings: @wings.turned(@geared(spin)) } } else { self }
}
