import ./jobs { Job }
import ./sketches { dawn }

test "the map reads back as the floor that it shows" {
  opening_day = Hotel(plan.drawing)
  without_labels = draw(opening_day, "Ann").lines()[1..].map(line => line[2..]).join("\n")
  expect Floor(without_labels) == opening_day.floor
}

test "a guest can tell their own suitcase and room from other people's" {
  var shown = Hotel("")
  shown.enter("Annabel", Job { number: 1, contents: "bees", room: plan.rooms[4], tip: 8 }, dawn)
  shown.enter("Bo", Job { number: 2, contents: "hats", room: plan.rooms[5], tip: 6 }, dawn)
  map = draw(shown, "Bo")
  expect map.lines()[0] == "    a   b   c   d   e   f   g   h   i   j   k   l   m   n"
  expect map.lines()[2] == "1 |301  .   .   .  <*>  .   .   .   .  303  .   .   .  304|"
  expect map.lines()[16] == "8 | .   .   .   .   @  [@] Ann [A]  .   .   .   .   .   . |"
}
