import ./sketches { ann, anns_suitcase, bo, bos_suitcase, sketch, where_are }

const corner = """
  +----------------
  | A | B   b   .
  |   o
  | a   .  ###
  """

test "walls, wings and other people's places stop a step" {
  var floor = sketch(corner)
  expect floor.walk("Ann", each(:north, :west), true) fails :outside_wall
  expect floor.walk("Ann", :east, true) fails :wing(_)
  expect floor.walk("Bo", :west, true) fails :wing(_)

  floor.walk("Bo", :south, true)
  expect floor.walk("Bo", :west, true) fails :occupied(:suitcase("Ann"))
  floor.walk("Ann", :south, true)
  expect floor.walk("Bo", :west, true) fails :occupied(:guest("Ann"))
}

test "a suitcase follows only if it's towed" {
  var floor = sketch(corner)
  is_towing = each(true, false)
  floor.walk("Bo", :south, is_towing)
  expect where_are(floor, [bo, bos_suitcase]) == if is_towing { "b2 b1" } else { "b2 c1" }
}

test "a suitcase isn't towed through a wing" {
  var floor = sketch("""
    +--------
    | a | A
    |   o
    """)
  floor.walk("Ann", :east, true)
  expect where_are(floor, [ann, anns_suitcase]) == "c1 a1"
}

test "a guest changes places with their own suitcase, or with a trunk" {
  var floor = sketch(corner)
  floor.walk("Bo", :east, true)
  expect where_are(floor, [bo, bos_suitcase]) == "c1 b1"
  floor.walk("Bo", :south, true)
  expect where_are(floor, [bo, :trunk(0), bos_suitcase]) == "c2 c1 b1"
}
