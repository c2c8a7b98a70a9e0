import ./sketches { ann, anns_suitcase, bo, bos_suitcase, sketch, where_are }

const corner = """
  +----------------
  | A | B   b   .
  |   o
  | a   .  ###
  """

test "walls, wings and other people's places stop a step" {
  var floor = sketch(corner)
  expect floor.walk("Ann", each(:north, :west), true) fails :outside_wall
  expect floor.walk("Ann", :east, true) fails :wing(_)
  expect floor.walk("Bo", :west, true) fails :wing(_)

  floor.walk("Bo", :south, true)
  expect floor.walk("Bo", :west, true) fails :occupied(:suitcase("Ann"))
  floor.walk("Ann", :south, true)
  expect floor.walk("Bo", :west, true) fails :occupied(:guest("Ann"))
}

test "a suitcase follows only if it's towed" {
  var floor = sketch(corner)
  is_towing = each(true, false)
  floor.walk("Bo", :south, is_towing)
  expect where_are(floor, [bo, bos_suitcase]) == if is_towing { "b2 b1" } else { "b2 c1" }
}

test "a suitcase isn't towed through a wing" {
  var floor = sketch("""
    +--------
    | a | A
    |   o
    """)
  floor.walk("Ann", :east, true)
  expect where_are(floor, [ann, anns_suitcase]) == "c1 a1"
}

test "a guest changes places with their own suitcase, or with a trunk" {
  var floor = sketch(corner)
  floor.walk("Bo", :east, true)
  expect where_are(floor, [bo, bos_suitcase]) == "c1 b1"
  floor.walk("Bo", :south, true)
  expect where_are(floor, [bo, :trunk(0), bos_suitcase]) == "c2 c1 b1"
}

test "a swap moves just the guest and the other guest or suitcase" {
  var floor = sketch("""
    +----------------
    | a   A   B   b
    """)
  expect floor.swap("Ann", :east) == bo
  expect where_are(floor, [anns_suitcase, bo, ann, bos_suitcase]) == "a1 b1 c1 d1"
  expect floor.swap("Ann", :east) == bos_suitcase
  expect where_are(floor, [anns_suitcase, bo, bos_suitcase, ann]) == "a1 b1 c1 d1"
}

test "a guest can't swap with the wall, an empty square, a trunk or their own suitcase" {
  wing = each(" ", "|")
  before = sketch("""
    +----------------
    | a {wing} A  ###
    |   o
    """)
  var floor = copy before
  expect floor.swap("Ann", each(Direction.all)) fails :nobody_there
  expect floor == before
}

test "a swap doesn't go through a wing, or push it" {
  before = sketch("""
    +--------
    | A | B
    |---o
    | b   a
    """)
  var floor = copy before
  expect floor.swap("Ann", each(:east, :south)) fails :behind_a_wing(Pivot { x: 1, y: 1 })
  expect floor == before
}

// Turns the group of the door at a1:b2.
fn Floor.turn_corner(edit self, spin: Spin, pushers: [Thing] = []) {
  group = @doors[Pivot { x: 1, y: 1 }].group
  @turn(Turn { group, spin, pushers: pushers.map(pusher => @places[pusher]) })
}

test "a pusher follows their wing, and a geared door sweeps a stranger the other way" {
  var floor = sketch("""
    +------------------------
    | A | .   B | .   . | b
    |   1       1       o
    """)
  floor.turn_corner(:clockwise, [ann])
  expect floor == sketch("""
    +------------------------
    | .   A   .   .   . | b
    |   1--- ---1       o
    | .   .   B
    """)
}

test "a full door goes round with everyone in it" {
  var floor = sketch("""
    +--------
    | A | a
    |---o---
    | b | B
    """)
  floor.turn_corner(:clockwise, [ann])
  expect where_are(floor, [ann, anns_suitcase, bo, bos_suitcase]) == "b1 b2 a2 a1"
}

test "a distant suitcase jams the whole group" {
  before = sketch("""
    +----------------
    | A | .   B | .
    |   1       1
    | .   .   b
    """)
  var floor = copy before
  expect floor.turn_corner(:clockwise, [ann]) fails :collision(
    Pivot { x: 3, y: 1 },
    :guest("Bo"),
    :suitcase("Bo"),
    Square { x: 2, y: 1 },
  )
  expect floor == before
}

test "a trunk jams a wing that comes toward it, and not one that goes away" {
  var floor = sketch("""
    +--------
    | . |###
    |   o
    """)
  expect floor.turn_corner(:clockwise) fails :trunk(Pivot { x: 1, y: 1 }, Square { x: 1, y: 0 })
  floor.turn_corner(:counterclockwise)
  expect where_are(floor, [:trunk(0)]) == "b1"
}

test "of several causes of a jam, a wedge is named first, even at the last door" {
  var floor = sketch("""
    +------------------------
    | . |###  B | b   . | .
    |   1       1       1
    | .   .   a
    """)
  last_door = Pivot { x: 5, y: 1 }
  floor.wedge("Bo", last_door)
  expect floor.turn_corner(:clockwise) fails :wedge(last_door, "Bo")
  floor.unwedge("Bo")
  expect floor.turn_corner(:clockwise) fails :trunk(_, _) | :collision(_, _, _, _)
}
