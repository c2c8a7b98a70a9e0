const drawing = """
  +------------------------------------
  | . | .   .   .   .   .   .   .   .
  |   1---    1       o       o       M
  | .  ###  . | .
  """

expect find(drawing, '#') == [Square { x: 1, y: 1 }]

test "digits gear doors together, and the second one is reversed" {
  [first, second, lone, other_lone, motor] = read_doors(drawing).values() else panic("five doors")
  expect first.wings == Wings { north: true, east: true } and second.wings == Wings { south: true }
  expect first.group == second.group and not first.is_reversed and second.is_reversed
  expect lone.group != other_lone.group and motor.group.drive is :motor
}
