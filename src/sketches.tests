// Helpers for tests that draw a corner of the floor.
import ./blueprint
import ./floor { Floor, Thing }

pub const ann = Thing.guest("Ann")
pub const bo = Thing.guest("Bo")
pub const cy = Thing.guest("Cy")
pub const anns_suitcase = Thing.suitcase("Ann")
pub const bos_suitcase = Thing.suitcase("Bo")

// Tests that have no clock count from this.
pub const dawn = MonotonicTime.distant_past()

// A, B and C are Ann, Bo and Cy, and a, b and c are their suitcases.
pub fn sketch(drawing: Str) -> Floor {
  var sketched = Floor(drawing)
  guests = [('A', ann), ('B', bo), ('C', cy)]
  suitcases = [('a', anns_suitcase), ('b', bos_suitcase), ('c', Thing.suitcase("Cy"))]
  for (mark, thing) in guests[..] + suitcases {
    for square in blueprint.find(drawing, Char(mark)) { sketched.put(thing, square) }
  }

  sketched
}

// Returns their squares, as in "a1 b2".
pub fn where_are(sketched: Floor, things: [Thing]) -> Text {
  things.map(thing => "{sketched.places[thing]}").join(" ")
}
