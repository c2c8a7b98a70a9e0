expect Wings { north: true, east: true }.turned(:clockwise) == Wings { east: true, south: true }

test "a wing sweeps only the square that it turns toward" {
  wings = Wings { north: true }
  pivot = Pivot { x: 1, y: 1 }
  square = Square { x: each(0..3), y: each(0..3) }
  expect wings.sweep(pivot, :clockwise, square) == ("{square}" == "b1")
  expect wings.sweep(pivot, :counterclockwise, square) == ("{square}" == "a1")
}

test "a reversed door turns against its group, and ignores other groups" {
  group = Group { id: 1, mark: '1', drive: :hand }
  door = Door { wings: Wings { north: true }, group, is_reversed: true }
  expect door.after_turn(group, :clockwise).wings == Wings { west: true }
  expect door.after_turn(Group { ..group, id: 2 }, :clockwise) == door
}
