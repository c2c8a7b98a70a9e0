const a1 = Square { x: 0, y: 0 }
const corner_door = Pivot { x: 1, y: 1 }

expect "{Square { x: 13, y: 7 }} {corner_door}" == "n8 a1:b2"
expect a1.next(each(:north, :west)) is none
expect "{corner_door.carry(a1, :clockwise)}" == "b1"
expect "{corner_door.carry(a1, :counterclockwise)}" == "a2"
expect a1.side(:east) == Side { pivot: corner_door, arm: :north, spin: :clockwise }

test "a side is the same from both squares, and crossing it goes round its door" {
  for square in squares() {
    for direction in Direction.all {
      side = square.side(direction) else continue
      next = side.pivot.carry(square, side.spin)
      expect square.next(direction) == next

      back = direction.turned(:clockwise).turned(:clockwise)
      expect next.side(back) == Side { ..side, spin: opposite(side.spin) }
    }
  }
}
