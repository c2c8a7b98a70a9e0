import random { Rng }
import ./plan
import ./sketches { ann, anns_suitcase, bo, bos_suitcase, cy, dawn, sketch, where_are }

// It goes to e1.
const job = Job { number: 1, contents: "bees", room: plan.rooms[5], tip: 7 }

test "a guest enters beside their suitcase, for one job at a time" {
  var hotel = Hotel(plan.drawing)
  hotel.enter("Ann", job, dawn)
  expect where_are(hotel.floor, [ann, anns_suitcase]) == "g8 h8"
  expect hotel.enter("Ann", job, dawn) fails :has_a_job

  hotel.return_to_lobby("Ann")
  expect hotel == Hotel(plan.drawing)
}

test "nobody enters while the south wall is lined with guests" {
  var hotel = Hotel("")
  for name in ["A", "B", "C", "D", "E", "F", "G"] { hotel.enter(name, job, dawn) }
  expect hotel.enter("Ann", job, dawn) fails :entrances_full

  hotel.return_to_lobby("C")
  hotel.enter("Ann", job, dawn)
}

// Each guest in the drawing is out on `job`.
fn staged(drawing: Str) -> Hotel {
  sketched = sketch(drawing)
  var errands = Map<Name, Errand>()
  for thing in sketched.places.keys() {
    if thing is :guest(name) { errands[name] = Errand { job, taken_at: dawn } }
  }

  Hotel { floor: sketched, errands }
}

const first_door = Pivot { x: 1, y: 1 }
const second_door = Pivot { x: 3, y: 1 }

test "pushing a reversed door turns it the way that it's pushed, and leaves the suitcase behind" {
  var hotel = staged("""
    +----------------
    | B | b   A | .
    |   1       1
    | .   .   a
    """)
  report = hotel.go("Ann", [:east])
  expect report.events[0] == :pushed(second_door, :clockwise, [first_door])
  expect report.events.has(:carried("Ann", bo, Square { x: 0, y: 1 }))
  expect where_are(hotel.floor, [ann, anns_suitcase, bo, bos_suitcase]) == "d1 c2 a2 b1"
}

test "a path ends at the first step that's stopped" {
  var hotel = staged("""
    +------------
    | . | A   a
    |   M
    """)
  expect hotel.go("Ann", [:west, :south]) == Report { stop: :motor_driven(first_door) }
  expect hotel.go("Ann", [:east, :north, :south]).stop == :outside_wall
  expect where_are(hotel.floor, [ann]) == "c1"
}

test "a delivery needs the suitcase too, and happens once" {
  var hotel = staged("""
    +----------------
    | .   .   a   A
    """)
  hotel.set_towing("Ann", false)
  expect hotel.go("Ann", [:east, :west]) == Report {}
  hotel.set_towing("Ann", true)
  expect hotel.go("Ann", [:east, :west, :east]) == Report { events: [:delivered("Ann", job, 7)] }
  expect hotel.is_in_lobby("Ann")
}

test "a suitcase on the mat isn't delivered through a wing" {
  var hotel = staged("""
    +--------------------------------
    | .   .   .   .   a | .   A
    |                   o
    """)
  expect hotel.go("Ann", [:west]) == Report {}
  expect hotel.go("Ann", [:south, :west]).events == [:delivered("Ann", job, 7)]
}

test "a stranger's push can finish a delivery" {
  var hotel = staged("""
    +------------------------
    | A | a   .   b   .   B
    |   1               1---
    """)
  expect hotel.go("Ann", [:east]).events.last() == :delivered("Bo", job, 7)
}

test "one push can finish two deliveries" {
  var hotel = staged("""
    +------------------------
    | A | .   a   b   .   B
    |   1               1---
    """)
  anns_job = Job { ..job, number: 2, room: plan.Room { ..job.room, mat: Square { x: 1, y: 0 } } }
  hotel.errands["Ann"].job = anns_job
  deliveries = hotel.go("Ann", [:east, :south]).events.filter(event => event is :delivered(_, _, _))
  expect deliveries == [:delivered("Ann", anns_job, 7), :delivered("Bo", job, 7)]
  expect hotel.floor.places.is_empty()
}

test "a wedge holds the whole group until it's moved, taken back, kicked out or its owner leaves" {
  var hotel = staged("""
    +--------------------
    | A | .   .   .
    |   1       1
    | a   .   .   B   b
    |               o
    """)
  expect hotel.wedge("Bo", :north) == second_door
  expect hotel.go("Ann", [:east]) == Report { stop: :jammed(:wedge(second_door, "Bo")) }
  expect hotel.wedge("Bo", :west) fails :already_wedged(_, "Bo")
  expect hotel.wedge("Ann", :north) fails :no_door
  expect hotel.kick("Ann", :east) fails :not_wedged(_)

  match each(0..4) {
    0 => _ = hotel.wedge("Bo", :south)
    1 => hotel.unwedge("Bo")
    2 => _ = hotel.kick("Bo", :north)
    else => hotel.return_to_lobby("Bo")
  }

  expect hotel.go("Ann", [:east]).stop is none
}

test "a wedge stays in when another is moved, taken back, kicked out or its owner leaves" {
  var hotel = staged("""
    +--------------------
    | A | .   .   .
    |   o       o
    | a   .   C   B   b
    |               o
    | .   .   c
    """)
  expect hotel.wedge("Ann", :east) == first_door and hotel.wedge("Bo", :north) == second_door
  match each(0..4) {
    0 => _ = hotel.wedge("Bo", :south)
    1 => hotel.unwedge("Bo")
    2 => expect hotel.kick("Cy", :north) == :kicked("Cy", "Bo", second_door)
    else => hotel.return_to_lobby("Bo")
  }

  expect not hotel.floor.wedges.has(second_door)
  expect hotel.wedge("Cy", :south) fails :no_door
  expect hotel.go("Ann", [:east]) == Report { stop: :jammed(:wedge(first_door, "Ann")) }
}

const heavy_doors = """
  +----------------
  | A | .   . | B
  |   H       H---
  | a   .   b   .
  """

test "two guests turn the heavy doors by shoving with the gears, even at different doors" {
  var hotel = staged(heavy_doors)
  for _ in 0..2 {
    expect hotel.go("Ann", [:east]) == Report { stop: :too_heavy(first_door, none) }
  }

  expect hotel.go("Bo", [:west]).stop is none
  expect where_are(hotel.floor, [ann, bo]) == "b1 c1"
  expect hotel.errands.all((_, errand) => errand.lean is none)
}

test "a shove against the gears doesn't help" {
  var hotel = staged(heavy_doors)
  _ = hotel.go("Ann", [:east])
  expect hotel.go("Bo", [:south]) == Report { stop: :too_heavy(second_door, "Ann") }
}

test "someone who shoves the other way doesn't stop two others" {
  var hotel = staged("""
    +------------------------
    | A | .   . | B   . | C
    |   H       H       H
    | a   .   b   .   c
    """)
  expect hotel.go("Cy", [:west]).stop == :too_heavy(Pivot { x: 5, y: 1 }, none)
  expect hotel.go("Ann", [:east]).stop == :too_heavy(first_door, "Cy")
  expect hotel.go("Bo", [:west]).stop is none
  expect where_are(hotel.floor, [ann, bo, cy]) == "b1 c1 f2"
  expect hotel.errands.all((_, errand) => errand.lean is none)
}

test "a heavy door only jams once two guests shove, and they go on leaning" {
  var hotel = staged(heavy_doors)
  _ = hotel.wedge("Bo", :west)
  before = copy hotel.floor
  expect hotel.go("Ann", [:east]) == Report { stop: :too_heavy(first_door, none) }
  expect hotel.go("Bo", [:west]) == Report { stop: :jammed(:wedge(second_door, "Bo")) }
  expect hotel.floor == before

  hotel.unwedge("Bo")
  (name, direction) = each(("Ann", Direction.east), ("Bo", Direction.west))
  expect hotel.go(name, [direction]).stop is none
  expect where_are(hotel.floor, [ann, bo]) == "b1 c1"
}

test "even a step that's refused ends a lean" {
  var hotel = staged(heavy_doors)
  _ = hotel.go("Ann", [:east])
  expect hotel.go("Ann", [:north]) == Report { stop: :outside_wall }
  expect hotel.go("Bo", [:west]) == Report { stop: :too_heavy(second_door, none) }
}

test "a guest who has left the door doesn't help" {
  var hotel = staged(heavy_doors)
  _ = hotel.go("Ann", [:east])
  if each(true, false) { _ = hotel.go("Ann", [:south]) } else { hotel.return_to_lobby("Ann") }
  expect hotel.go("Bo", [:west]) == Report { stop: :too_heavy(second_door, none) }
}

test "a guest who is swept away stops leaning" {
  var hotel = staged("""
    +------------
    | a   .   b
    |   H
    | . | A | B
    |       o
    """)
  _ = hotel.go("Ann", [:west])
  expect hotel.errands["Ann"].lean is not none
  _ = hotel.go("Bo", [:west])
  expect where_are(hotel.floor, [ann]) == "b3" and hotel.errands["Ann"].lean is none
}

test "a motor can finish a delivery, even while another is jammed" {
  var hotel = staged("""
    +------------------------
    | . |###  .   a   .   A
    |   M               M---
    """)
  jammed = hotel.floor.doors[first_door]
  expect hotel.run_motors() == [:carried(none, ann, job.room.mat), :delivered("Ann", job, 7)]
  expect hotel.floor.doors[first_door] == jammed
}

// Everyone has been where they are since they took their job.
fn standing_still(seen: Floor, take errands: Map<Name, Errand>) -> Hotel {
  for name, edit errand in errands {
    if has_a_thing_on_row_8(seen, name) { errand.minute = :since(errand.taken_at) }
  }

  Hotel { floor: seen, errands }
}

// Each mark is a square of row 8, on a floor with no doors. A is a guest, a is their suitcase,
// and # is a trunk. What's left out is on row 7. A took a job at dawn, B a second later, and so on.
fn lined_up(row: Str) -> Hotel {
  var lined = Floor(""), errands = Map<Name, Errand>()
  if row.find('#') is some(x) { lined.put(:trunk(0), Square { x, y: 7 }) }
  for order, letter in "ABCDEFGHIJKLMN".bytes {
    name: Name = "{Char(letter)}"
    if not row.upper_ascii().has(letter) { continue }
    errands[name] = Errand { job, taken_at: dawn + order * 1s }
    for (thing, mark) in [
      (Thing.guest(name), letter),
      (Thing.suitcase(name), letter.lower_ascii()),
    ] {
      lined.put(thing, row.find(mark).map(x => Square { x, y: 7 }) else Square { x: order, y: 6 })
    }
  }

  standing_still(lined, errands)
}

fn sent_back_from(row: Str, since_dawn: Duration) -> Text {
  var hotel = lined_up(row)
  hotel.make_way(dawn + since_dawn).sorted().join("")
}

test sent_back_from {
  "GgFfEeAaBbCcDd", 60s - 1us => ""
  "GgFfEeAaBbCcDd", 60s       => "A"
  "GgFfEeAaBbCc..", 1h        => ""
  "ABCDEFGHIJKLMm", 1h        => "M"
  "ABCDEFGHIJKLM.", 1h        => "M"
  "ABCDEFGHIJKLMm", 61s       => "AB"
  "ACBDEFGHIJKLMN", 61s       => ""
  "BCDEFGHIJKLMNA", 1h        => "AN"
  "BCDEFGHIJKLNAM", 1h        => "AM"
  "BCDEFGHIJKLMAN", 1h        => "AM"
  "A#BbCcDdEeFfGg", 1h        => "B"
}

// Fills most of row 8 with up to nine guests' things, who took their jobs ten seconds apart.
fn random_crowd(edit rng: Rng) -> Hotel {
  var crowded = Floor(plan.drawing.replace("###", " . ")), errands = Map<Name, Errand>()
  for group in crowded.groups() {
    for _ in 0..rng.below(3) { crowded.turn(Turn { group, spin: :clockwise }) }
  }

  var names: List<Name> = ["A", "B", "C", "D", "E", "F", "G", "H", "I"]
  rng.shuffle(edit names)
  var things = List.filled_by(rng.below(4), number => Thing.trunk(number))
  for order, name in names[..5 + rng.below(5)] {
    errands[name] = Errand { job, taken_at: dawn + (8 - order) * 10s }
    things += [:guest(name), :suitcase(name)]
  }

  var squares = copy grid.squares().last_items(max(grid.width, things.size + rng.below(2)))
  rng.shuffle(edit squares)
  for at, thing in things { crowded.put(thing, squares[at]) }
  standing_still(crowded, errands)
}

fn Hotel.without(self, guests: [Name]) -> Hotel {
  var rest = copy self
  for name in guests { rest.return_to_lobby(name) }
  rest
}

// Each guest on row 8 came back onto it up to a minute after they took their job.
fn Hotel.stagger_minutes(edit self, edit rng: Rng) {
  for _, edit errand in @errands {
    if errand.minute is :since(start) { errand.minute = :since(start + rng.below(7) * 10s) }
  }
}

// A slow model of the porter, which tries every set of lingering guests. A minute counts from
// coming onto row 8, and when a job was taken only breaks ties.
fn fewest_to_go(hotel: Hotel, now: MonotonicTime) -> List<Name> {
  var sets: List<List<Name>> = [[]]
  for name in hotel.errands.keys().sorted_by(name => hotel.errands[name].taken_at) {
    rows = [Thing.guest(name), :suitcase(name)].map(thing => hotel.floor.places[thing].y + 1)
    if rows.has(8) and hotel.errands[name].minute is :since(start) and start + 1m <= now {
      sets += sets.map(set => set + [name])
    }
  }

  sets.sort_by(set => (set.size, set.map(name => hotel.errands[name].taken_at)))
  sets.first_where(set => hotel.without(set).entrance() is not none) else []
}

test "a porter sends back whom the model does, as if they had given up" {
  have_wandered = each(false, true)
  var rng = random.new(each(0..4)), sizes = Set<Int>()
  for _ in 0..40 {
    var crowd = random_crowd(edit rng)
    if have_wandered { crowd.stagger_minutes(edit rng) }
    for seconds in 70..=140 by 10 {
      now = dawn + seconds * 1s
      expected = fewest_to_go(crowd, now)
      var hotel = copy crowd
      expect hotel.make_way(now).sorted() == expected.sorted()
      expect hotel == crowd.without(expected)
      sizes.add(expected.size)
    }
  }

  expect sizes == Set.of([0, 1, 2])
}

const grand_job = Job { ..job, tip: 28, is_grand: true }

// These guests are out on `grand_job` instead.
fn staged_grand(drawing: Str, couriers: [Name]) -> Hotel {
  var hotel = staged(drawing)
  for name in couriers { hotel.errands[name].job = grand_job }
  hotel
}

test "one turn can ready two suitcases, whose guests help each other" {
  var hotel = staged_grand(
    """
      +----------------
      | A | a   b | B
      |   H       H
      """,
    ["Ann", "Bo"],
  )
  _ = hotel.go("Ann", [:east])
  expect hotel.go("Bo", [:west]).events.last_items(4)
    == [:readied("Ann"), :helped("Ann", "Bo"), :readied("Bo"), :helped("Bo", "Ann")]
}

test "the heavy doors don't ready a suitcase that they miss, or an ordinary one" {
  var hotel = staged_grand(
    """
      +----------------
      | A | .   b | B
      |   H       H
      | a
      """,
    ["Ann"],
  )
  _ = hotel.go("Ann", [:east])
  expect hotel.go("Bo", [:west]).events[1..].all(event => event is :carried(_, _, _))
  expect where_are(hotel.floor, [ann, anns_suitcase, bos_suitcase]) == "b1 a2 c2"
  expect hotel.errands["Ann"].is_waiting()
  expect hotel.errands.all((_, errand) => errand.helpers.is_empty())
}

test "no other door readies a suitcase" {
  mark = each("o", "1", "M")
  var hotel = staged_grand(
    """
      +--------
      | A | a
      |   {mark}
      """,
    ["Ann"],
  )
  _ = if mark == "M" { hotel.run_motors() } else { hotel.go("Ann", [:east]).events }
  expect where_are(hotel.floor, [anns_suitcase]) == "b2" and hotel.errands["Ann"].is_waiting()
}

// What a delivery pays to its guest, and then to each helper.
fn divided(tip: Int, helpers: Size) -> List<Int> {
  names: List<Name> = ["Bo", "Cy", "Di", "Ed"]
  errand = Errand { job: Job { ..grand_job, tip }, taken_at: dawn, helpers: names[..helpers] }
  errand.payments("Ann").filter_map(event => {
    if event is :delivered(_, _, dollars) | :shared(_, _, dollars) { dollars } else { none }
  })
}

test divided {
  28, 0 => [28]
  28, 1 => [21, 7]
  28, 2 => [22, 3, 3]
  24, 3 => [18, 2, 2, 2]
  12, 4 => [12, 0, 0, 0, 0]
}

test "one line can ready a suitcase and deliver it, and only pays those who shoved that way" {
  var hotel = staged_grand(
    """
      +--------------------------------
      | B | .   C | .   .   .   b   c
      |   H       H       H
      | .   .   .   .   a | A
      """,
    ["Ann"],
  )
  for (name, direction) in [("Cy", Direction.east), ("Bo", Direction.east)] {
    expect hotel.go(name, [direction]).stop is some(:too_heavy(_, _))
  }

  expect hotel.go("Ann", [:west, :east, :north]).events.last_items(4) == [
    :readied("Ann"),
    :helped("Ann", "Bo"),
    :delivered("Ann", grand_job, 21),
    :shared("Ann", "Bo", 7),
  ]
}

test "a guest calls from a reversed door, against an opponent, with their suitcase at another" {
  var hotel = staged_grand(
    """
      +----------------
      | . | A   . | B
      |   H       H
      | b   a
      """,
    ["Bo"],
  )
  expect hotel.go("Ann", [:west]) == Report { stop: :too_heavy(first_door, none) }
  expect hotel.go("Bo", [:west]) == Report {
    stop: :too_heavy(second_door, "Ann"),
    call: Call { offer: 7, shoves: [(first_door, :clockwise), (second_door, :counterclockwise)] },
  }
}

// Ann leans on the first door and Bo on the second, and her wedge keeps them from turning.
fn both_leaning() -> Hotel {
  var hotel = staged("""
    +----------------
    | . | A   B | C
    |   H       H---
    | a   b   .   c
    """)
  expect hotel.go("Ann", [:west]).stop == :too_heavy(first_door, none)
  _ = hotel.wedge("Ann", :west)
  expect hotel.go("Bo", [:east]).stop is not none
  expect hotel.leaners() == ["Ann", "Bo"]
  hotel
}

fn Hotel.leaners(self) -> List<Name> {
  @errands.filter((_, errand) => errand.lean is not none).keys()
}

test "a swap ends the lean of each guest that it moves, and not of a suitcase's owner" {
  var with_guest = both_leaning(), with_suitcase = both_leaning()
  _ = with_guest.swap("Ann", :east)
  _ = with_suitcase.swap("Ann", :south)
  expect with_guest.leaners().is_empty() and with_suitcase.leaners() == ["Bo"]
}

test "a swap that's refused doesn't even end a lean" {
  var hotel = both_leaning()
  expect hotel.swap("Bo", each(:north, :south)) fails :nobody_there
  expect hotel.swap("Bo", :east) fails :behind_a_wing(second_door)
  expect hotel == both_leaning()
}

// Who delivers when Ann swaps to the east, on a first row with no doors. Both are going to e1.
fn delivered_by_swap(row: Str) -> Text {
  var hotel = staged("\n{row}")
  events = hotel.swap("Ann", :east)
  couriers = events.filter_map(event => if event is :delivered(name, _, 7) { name } else { none })
  expect couriers.all(name => hotel.is_in_lobby(name))
  couriers.join(" ")
}

test delivered_by_swap {
  "| b   .   .   A   B   a" => "Ann"
  "| .   .   a   A   B   b" => ""
  "| a   .   .   b   A   B" => "Bo"
  "| a   .   .   B   A   b" => "Bo"
  "| a   .   B   .   A   b" => ""
}

test "one swap can finish two deliveries" {
  var hotel = staged("""
    +------------------------
    | .   .   b   A   B   a
    """)
  d1 = Square { x: 3, y: 0 }
  bos_job = Job { ..job, number: 2, room: plan.Room { ..job.room, mat: d1 } }
  hotel.errands["Bo"].job = bos_job
  expect hotel.swap("Ann", :east)
    == [:swapped("Ann", bo, d1), :delivered("Ann", job, 7), :delivered("Bo", bos_job, 7)]
  expect hotel.floor.places.is_empty()
}

test "a swap beside a heavy door neither readies a waiting suitcase nor delivers it" {
  var hotel = staged_grand(
    """
      +------------------------
      | a   .   .   B   A   b
      |                   H---
      """,
    ["Bo"],
  )
  expect hotel.swap("Ann", :east) == [:swapped("Ann", bos_suitcase, job.room.mat)]
  expect hotel.errands["Bo"].is_waiting()
}
