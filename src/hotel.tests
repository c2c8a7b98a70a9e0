import ./plan
import ./sketches { ann, anns_suitcase, where_are }

// It goes to e1.
const job = Job { number: 1, contents: "bees", room: plan.rooms[5], tip: 7 }

test "a guest enters beside their suitcase, for one job at a time" {
  var hotel = Hotel(plan.drawing)
  hotel.enter("Ann", job)
  expect where_are(hotel.floor, [ann, anns_suitcase]) == "g8 h8"
  expect hotel.enter("Ann", job) fails :has_a_job

  hotel.return_to_lobby("Ann")
  expect hotel == Hotel(plan.drawing)
}

test "nobody enters while the south wall is lined with guests" {
  var hotel = Hotel("")
  for name in ["A", "B", "C", "D", "E", "F", "G"] { hotel.enter(name, job) }
  expect hotel.enter("Ann", job) fails :entrances_full

  hotel.return_to_lobby("C")
  hotel.enter("Ann", job)
}
