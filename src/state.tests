// Whole games on the real plan.
import random { Rng }
import ./floor { Turn }
import ./grid { Square }
import ./sketches { dawn }

fn opening_day(seed: Int, arrivals: [Name]) -> State {
  var state = State { hotel: Hotel(plan.drawing), board: Board(seed) }
  for name in arrivals { expect state.guests.check_in(name) }
  state
}

fn State.obey(edit self, name: Name, command: Command, now: MonotonicTime = dawn) -> Text {
  var tx = Tx.for_test()
  @run(edit tx, name, command, now)
}

fn State.preview_and_go(edit self, name: Name, path: [Direction]) -> Text {
  preview = @obey(name, :act(:preview(path)))
  reply = @obey(name, :act(:go(path)))
  expect preview == "If you did that now:\n{reply}\nThat was a preview. Nothing has moved."
  reply
}

fn random_command(edit rng: Rng) -> Command {
  path = List.filled_by(1 + rng.below(4), _ => Direction.all[rng.below(4)])
  match rng.below(40) {
    0 => :give_up
    1 => :act(:drop)
    2 | 3 => :act(:grab)
    4 | 5 => :act(:wedge(path[0]))
    6 | 7 => :act(:unwedge)
    8 | 9 => :act(:kick(path[0]))
    10..=14 => :take_job(:oldest_ordinary)
    15..=19 => :act(:go([:north]))
    else => :act(:go(path))
  }
}

fn expect_consistent(seen: Hotel, name: Name) {
  errand = seen.errands.get(name)
  is_out = errand is not none
  expect seen.floor.places.has(:guest(name)) == is_out
  expect seen.floor.places.has(:suitcase(name)) == is_out
  expect seen.floor.wedges.count((_, owner) => owner == name) <= if is_out { 1 } else { 0 }
  if errand?.lean is some(side) {
    expect Direction.all.any(direction => seen.floor.wing(seen.square_of(name), direction) == side)
  }
}

test "in a milling crowd, previews come true and everyone can give up" {
  crowd: List<Name> = ["Ann", "Bo", "Cy", "Di", "Ed", "Flo", "Gus", "Hal", "Ivy", "Jo"]
  seed = each(0..4)
  var state = opening_day(seed, crowd), rng = random.new(seed), tx = Tx.for_test(), jams = 0
  for _ in 0..60 {
    for name in crowd {
      command = random_command(edit rng)
      reply = match command {
        :act(:go(path)) if not state.hotel.is_in_lobby(name) => state.preview_and_go(name, path)
        else => state.obey(name, command)
      }

      if reply.contains("Jammed!") { jams += 1 }
      for guest in crowd { expect_consistent(state.hotel, guest) }
    }

    state.run_motors(edit tx, dawn)
  }

  expect jams > 0
  for name in crowd { _ = state.obey(name, :give_up) }
  expect state.hotel.floor.places.all((thing, _) => thing is :trunk(_))
}

data Route { hotel: Hotel, actions: List<Action>, estimate: Int }

fn is_more_promising(a: Route, b: Route) -> Bool { a.estimate < b.estimate }

fn surroundings(seen: Hotel, square: Square) -> (Square, List<Bool>) {
  (square, Direction.all.map(direction => seen.floor.wing(square, direction) is none))
}

// Searches for a way to deliver Ann's suitcase, with no help from other guests or the motors.
fn find_route(start: Hotel) -> List<Action>? {
  mat = start.errands["Ann"].job.room.mat
  var routes = Heap<Route>(), tried = Set<List<(Square, List<Bool>)>>()
  routes.push(Route { hotel: start, actions: [], estimate: 0 }, is_more_promising)
  loop {
    route = try routes.pop(is_more_promising)
    for is_towing in [true, false] {
      for direction in Direction.all {
        var next = route.hotel
        next.set_towing("Ann", is_towing)
        if next.go("Ann", [direction]).stop is not none { continue }

        grip: Action = if is_towing { :grab } else { :drop }
        actions = route.actions + [grip, :go([direction])]
        if next.is_in_lobby("Ann") { return actions }

        (guest, suitcase) = (next.square_of("Ann"), next.floor.places[:suitcase("Ann")])
        if tried.add([surroundings(next, guest), surroundings(next, suitcase)]) {
          estimate = actions.size + 4 * (suitcase.distance(mat) + guest.distance(suitcase))
          routes.push(Route { hotel: next, actions, estimate }, is_more_promising)
        }
      }
    }
  }
}

test "on opening day, a lone guest can reach any room" {
  var start = Hotel(plan.drawing)
  start.enter("Ann", jobs.Job { number: 1, contents: "bees", room: each(plan.rooms), tip: 7 }, dawn)
  expect find_route(start) is not none
}

test "a lone guest can deliver job after job, to every room, and is tipped once for each" {
  set_time_limit(120s)
  var state = opening_day(1, ["Ann", "Bo"]), tx = Tx.for_test(), earned = 0, rooms = Set<Int>()
  while rooms.size < plan.rooms.size {
    job = state.board.jobs.filter(posted => not posted.is_grand)[0]
    _ = state.obey("Ann", :take_job(:number(job.number)))
    route = find_route(state.hotel) else panic("there's no way to the room")
    for action in route { _ = state.obey("Ann", :act(action)) }

    earned += job.tip
    expect state.obey("Bo", :who)
      == "Ann is in the lobby, with ${earned} in tips.\nBo is in the lobby, with $0 in tips."
    rooms.add(job.room.number)
    state.run_motors(edit tx, dawn)
  }
}

test "a motor turns its door the way that `doors` says" {
  (door, spin) = each(
    (grid.Pivot { x: 4, y: 2 }, grid.Spin.clockwise),
    (grid.Pivot { x: 2, y: 6 }, grid.Spin.counterclockwise),
  )
  var state = opening_day(1, ["Ann"]), tx = Tx.for_test()
  expect state.obey("Ann", :doors).contains("{door} {spin}, by motor")
  before = state.hotel.floor.doors[door].wings
  state.run_motors(edit tx, dawn)
  expect state.hotel.floor.doors[door].wings == before.turned(spin)
}

test "the tip goes to the guest with the job, whoever pushed" {
  var state = opening_day(1, ["Ann", "Bo"]), tx = Tx.for_test()
  job = state.board.jobs[0]
  delivery = Event.delivered("Bo", job, job.tip)
  settle(edit state.hotel, edit state.guests, edit tx, [delivery], "Ann", dawn)
  expect state.guests.tips("Bo") == job.tip and state.guests.tips("Ann") == 0
  expect state.guests.take_news("Bo").starts_with("* Delivered!")
}

test "a guest hears where a stranger has swept their suitcase, ahead of their next reply" {
  var state = opening_day(1, ["Ann", "Bo"]), tx = Tx.for_test()
  ride = Event.carried("Ann", :suitcase("Bo"), Square { x: 1, y: 2 })
  settle(edit state.hotel, edit state.guests, edit tx, [ride], "Ann", dawn)
  expect state.answer(edit tx, "Bo", :say("Hey"), dawn)
    == "* Ann's push carries your suitcase to b3.\nYou say: Hey"
}

test "the best tipped guest is listed first, and ties go by name" {
  var state = opening_day(1, ["Bo", "Cy", "Ann"])
  state.guests.tip("Cy", 3)
  expect state.obey("Bo", :who).lines().map(line => line.cut(' ').0) == ["Cy", "Ann", "Bo"]
}

test "a guest is told whether their suitcase will follow" {
  var state = opening_day(1, ["Ann"])
  expect state.obey("Ann", :take_job(:oldest_ordinary)).ends_with("Your suitcase is in tow at h8.")
  _ = state.obey("Ann", :act(:drop))
  expect state.obey("Ann", :act(:go([:west]))).ends_with("Your suitcase is dropped at h8.")
  _ = state.obey("Ann", :act(:grab))
  expect state.obey("Ann", :look).ends_with("You're at f8. Your suitcase is out of reach at h8.")
}

// What the guest is sent ahead of their next reply.
fn State.catch_up(edit self, name: Name) -> List<Text> {
  @guests.take_news(name).lines().map(line => Text(line))
}

fn is_talk(line: Str) -> Bool {
  line.contains(" says: ") or line == "* You missed some talk."
}

test "a guest hears just the same news of the game, however much the others say" {
  crowd: List<Name> = ["Ann", "Bo", "Cy", "Di"]
  seed = each(0..4)
  var quiet = opening_day(seed, crowd), noisy = opening_day(seed, crowd)
  var rng = random.new(seed), tx = Tx.for_test()
  for _ in 0..60 {
    for _ in 0..[0, 1, 30, 100][rng.below(4)] {
      _ = noisy.obey(crowd[rng.below(4)], :say("x".repeat(252 - rng.below(100))))
    }

    for name in crowd {
      command = if rng.below(4) == 0 {
        Command.give_up
      } else if quiet.hotel.is_in_lobby(name) {
        :take_job(:oldest_ordinary)
      } else {
        random_command(edit rng)
      }

      expect noisy.obey(name, command) == quiet.obey(name, command)
    }

    quiet.run_motors(edit tx, dawn)
    noisy.run_motors(edit tx, dawn)
    reader = crowd[rng.below(4)]
    expect noisy.catch_up(reader).filter(line => not is_talk(line)) == quiet.catch_up(reader)
  }
}

// Types each line, and returns the last reply.
fn State.play(edit self, name: Name, lines: [Str], now: MonotonicTime = dawn) -> Text {
  var reply = ""
  for line in lines {
    reply = @obey(name, commands.parse(line) else panic("it's no command"), now)
  }

  reply
}

// Ann has a grand job for $28 at j1. Bo's shove has readied it, and he's back in the lobby.
fn after_bos_shove(others: [Name]) -> State {
  var state = opening_day(11, ["Ann", "Bo"] + others)
  _ = state.play("Ann", ["take grand", "enneweenwnee"])
  _ = state.play("Bo", ["take", "wwnwnne", "give up"])
  expect state.hotel.errands["Ann"].helpers == ["Bo"]
  state
}

test "a helper is told once when a porter ends a grand job, in their reply if they called him" {
  crowd: List<Name> = ["Cy", "Di", "Ed", "Flo"]
  newcomer: Name = each("Bo", "Ivy")
  var state = after_bos_shove(crowd + ["Ivy"])
  expect state.play("Ann", ["nnesssssse"]).contains("You're at m8.")
  for name in crowd { _ = state.play(name, ["take"], dawn + 30s) }
  _ = state.catch_up("Bo")

  no_share = "Ann's grand job is off, so there's no share."
  reply = state.play(newcomer, ["take"], dawn + 60s)
  expect state.hotel.is_in_lobby("Ann") and state.guests.tips("Bo") == 0
  expect reply.count(no_share) == if newcomer == "Bo" { 1 } else { 0 }
  expect state.catch_up("Bo").count(line => line == "* {no_share}")
    == if newcomer == "Bo" { 0 } else { 1 }
}

test "a call that's repeated can't drown out news of the game" {
  var state = opening_day(11, ["Ann", "Bo"]), tx = Tx.for_test()
  _ = state.play("Ann", ["take grand", "enneweenwnee"])
  for _ in 0..250 {
    expect state.play("Ann", ["e"]).contains("You call for a shove.")
  }

  state.replace_oldest_job(edit tx)
  heard = state.catch_up("Bo").last_items(2).map(line => Text(line.cut(':').0))
  expect heard == ["* You missed some talk.", "* New on the board! Job 7"]
}

test "`help` explains grand jobs" {
  var state = opening_day(1, ["Ann"])
  help = state.obey("Ann", :help)
  expect ["take grand", "heavy door", "a quarter of the tip"].all(words => help.contains(words))
}

test "`help` explains `swap`" {
  var state = opening_day(1, ["Ann"])
  expect state.obey("Ann", :help).contains("swap SIDE      change places with another guest")
}

test "a guest hears of a swap and then of the delivery that it finishes, and gets the tip" {
  var state = State { ..opening_day(1, ["Ann", "Bo"]), hotel: Hotel("") }
  room = plan.Room { number: 1, mat: Square { x: 6, y: 6 }, tip: 7 }
  _ = state.play("Ann", ["take"])
  state.hotel.enter("Bo", jobs.Job { number: 9, contents: "bees", room, tip: 7 }, dawn)
  _ = state.play("Bo", ["new"])
  expect state.play("Ann", ["n", "swap w", "swap w"]).lines().last_items(4)[..2]
    == ["You change places with Bo.", "Delivered! Room 1 sends Bo back to the lobby with a $7 tip."]
  expect state.catch_up("Bo").last_items(2) == [
    "* Ann changes places with you. You're at f7.",
    "* Delivered! Room 1 sends you back to the lobby with a $7 tip.",
  ]

  expect state.guests.tips("Bo") == 7 and state.guests.tips("Ann") == 0
}

// Guests come in beside the heavy doors, so random steps often shove them.
const heavy_row = "\n".repeat(13) + """
  | .   .   .   .   . | .   . | .   . | .
  |                   H---    H       H---
  | .   .   .   .   .   .   . | .   .   .
  """

// A slow model of tips. It goes by the doors and the squares, and not by the events.
data Ledger {
  tips: Map<Name, Int> = Map(),
  helpers: Map<Name, Set<Name>> = Map(),  // for each grand job whose suitcase has been swept
}

// Follows one step or swap on a floor whose doors are all heavy.
fn Ledger.follow(edit self, before: Hotel, walker: Name, direction: Direction, after: Hotel) {
  if after.floor.doors != before.floor.doors {
    wing = before.floor.wing(before.square_of(walker), direction) else panic("nobody pushed")
    door = before.floor.doors[wing.pivot]
    spin = door.geared(wing.spin)
    team = before.errands.keys().filter(name => {
      name == walker
        or (before.errands[name].lean is some(side)
          and before.floor.doors[side.pivot].geared(spin) == side.spin)
    })

    for name, errand in before.errands {
      suitcase = before.floor.places[:suitcase(name)]
      is_swept = before.floor.ride(Turn { group: door.group, spin }, suitcase) is not none
      if errand.job.is_grand and is_swept and not @helpers.has(name) {
        @helpers[name] = Set.of(team.filter(other => other != name))
      }
    }
  }

  for name, errand in before.errands {
    if not after.is_in_lobby(name) { continue }
    expect @helpers.has(name) == errand.job.is_grand
    helpers = @helpers.swap_remove(name) else Set()
    @tips[name] += errand.job.tip
    for helper in helpers {
      @tips[helper] += errand.job.tip / (4 * helpers.size)
      @tips[name] -= errand.job.tip / (4 * helpers.size)
    }
  }
}

test "a crowd that shoves, gives up and reconnects at random is tipped as the model says" {
  set_time_limit(120s)
  crowd: List<Name> = ["Ann", "Bo", "Cy", "Di", "Ed"]
  may_swap = each(false, true)
  var rng = random.new(each(0..4)), tx = Tx.for_test(), shared_tips = 0, delivered_by_swaps = 0
  var state = State { ..opening_day(1, crowd), hotel: Hotel(heavy_row) }
  var ledger = Ledger { tips: Map.of(crowd, name => (name, 0)) }

  // Random swaps end leans and strand suitcases, so about half as many grand jobs get done.
  rounds = if may_swap { 40_000 } else { 20_000 }
  for number in 0..rounds {
    name = crowd[rng.below(crowd.size)]
    if state.hotel.is_in_lobby(name) {
      room = plan.Room { number: 1, mat: Square { x: 4 + rng.below(6), y: 6 }, tip: 7 }
      job = jobs.Job { number, contents: "bees", room, tip: 28, is_grand: rng.below(4) > 0 }
      state.hotel.enter(name, job, dawn) catch _ {}  // The way in may be crowded.
    } else if rng.below(100) == 0 {
      state.check_out(edit tx, name)
      expect state.guests.check_in(name)
      ledger.tips[name] = 0
      ledger.helpers.swap_remove(name)
      for _, edit helpers in ledger.helpers { helpers.swap_remove(name) }
    } else if state.hotel.square_of(name).y < 5 or not (3 <= state.hotel.square_of(name).x <= 10) {
      _ = state.obey(name, :give_up)
      ledger.helpers.swap_remove(name)
    } else {
      (before, direction) = (copy state.hotel, Direction.all[rng.below(4)])
      _ = state.preview_and_go(name, [direction])
      ledger.follow(before, name, direction, state.hotel)
    }

    if may_swap and not state.hotel.is_in_lobby(name) {
      (before, direction) = (copy state.hotel, Direction.all[rng.below(4)])
      delivered_by_swaps += state.obey(name, :act(:swap(direction))).count("Delivered!")
      ledger.follow(before, name, direction, state.hotel)
    }

    expect crowd.all(guest => state.guests.tips(guest) == ledger.tips[guest])
    shared_tips += state.catch_up(name).count(line => line.contains("Your share is"))
  }

  expect shared_tips > 10
  if may_swap { expect delivered_by_swaps > 0 }
}

// Guests come in beside these doors, so steps, pushes and the motor take them off row 8 and back.
const doors_by_the_lobby = "\n".repeat(13) + """
  | .   .   .   .   . | .   . | .   . | .
  |                   o---    M       o---
  | .   .   .   .   .   .   .   .   .   .
  """

// A slow model of lingering. It looks at the squares after every step, swap and turn.
data Watch { on_row_8_since: Map<Name, MonotonicTime> = Map() }

fn Watch.look(edit self, seen: Hotel, now: MonotonicTime) {
  var found = Map<Name, MonotonicTime>()
  for thing, square in seen.floor.places {
    if thing is :guest(name) | :suitcase(name) and "{square}".ends_with("8") {
      found[name] = @on_row_8_since.get(name) else now
    }
  }

  @on_row_8_since = found
}

fn Watch.follow(edit self, take seen: Hotel, name: Name, path: [Direction], now: MonotonicTime) {
  for direction in path {
    if seen.go(name, [direction]).stop is not none { return }
    @look(seen, now)
  }
}

fn Watch.lingerers(self, now: MonotonicTime) -> List<Name> {
  @on_row_8_since.filter((_, since) => since + 1m <= now).keys()
}

// A porter only sends back those whom the model has seen lingering, and does if that's enough.
// Returns how many went.
fn Watch.check_porter(self, take state: State, now: MonotonicTime) -> Int {
  (before, lingerers) = (copy state.hotel, @lingerers(now))
  reply = state.obey("Zoe", :take_job(:oldest_ordinary), now)
  gone = before.errands.keys().filter(name => state.hotel.is_in_lobby(name))
  expect gone.all(name => lingerers.has(name))

  var cleared = copy before, has_room = true
  for name in lingerers { cleared.return_to_lobby(name) }
  cleared.enter("Zoe", state.board.jobs[0], now) catch _ { has_room = false }
  expect reply.contains("is crowded") == not has_room
  gone.size
}

test "a porter only ends a job after a whole minute on row 8, however its guest got there" {
  set_time_limit(120s)
  crowd: List<Name> = ["Ann", "Bo", "Cy", "Di", "Ed", "Flo", "Gus", "Hal", "Ivy", "Jo"]
  drawing: Str = each(plan.drawing, doors_by_the_lobby)
  var state = State { ..opening_day(1, crowd + ["Zoe"]), hotel: Hotel(drawing) }
  var rng = random.new(each(0..4)), tx = Tx.for_test(), watch = Watch {}, now = dawn, sent_back = 0
  for _ in 0..2000 {
    name = crowd[rng.below(crowd.size)]
    path = List.filled_by(1 + rng.below(4), _ => Direction.all[rng.below(4)])
    if state.hotel.is_in_lobby(name) {
      _ = state.obey(name, :take_job(:oldest_ordinary), now)
    } else {
      match rng.below(10) {
        0 => state.run_motors(edit tx, now)
        1 => _ = state.obey(name, :give_up, now)
        2 => _ = state.obey(name, :act([Action.drop, :grab, :preview(path)][rng.below(3)]), now)
        3..=5 => _ = state.obey(name, :act(:swap(path[0])), now)
        else => {
          watch.follow(state.hotel, name, path, now)
          _ = state.obey(name, :act(:go(path)), now)
        }
      }
    }

    watch.look(state.hotel, now)
    now += rng.below(4) * 1s
    for delay in [0s, 30s, 59s, 60s] { sent_back += watch.check_porter(state, now + delay) }
  }

  expect sent_back > 100
}

// Guests come in beside these doors, and a path can go round and round the two that aren't heavy.
const roundabouts = "\n".repeat(13) + """
  | .   .   .   .   . | .   . | .   . | .
  |                ---o--- ---H--- ---o---
  | .   .   .   .   . | .   . | .   . | .
  """

// A slow model of a path's news. It types one step a line, and strikes out each line about being
// carried when there's another about the same thing.
fn news_step_by_step(take state: State, walker: Name, path: [Direction]) -> Map<Name, List<Text>> {
  var heard = Map.of(state.guests.names(), name => (name, List<Text>()))
  for direction in path {
    var tried = copy state.hotel
    is_stopped = tried.go(walker, [direction]).stop is not none
    _ = state.obey(walker, :act(:go([direction])))
    for name, edit lines in heard {
      for line in state.catch_up(name) {
        for words in [" carries you to ", " carries your suitcase to "] {
          if line.contains(words) { lines.retain(earlier => not earlier.contains(words)) }
        }

        lines.push(line)
      }
    }

    if is_stopped or state.hotel.is_in_lobby(walker) { break }
  }

  heard
}

test "of any path, a guest hears just their last ride and their suitcase's, among all other news" {
  set_time_limit(120s)
  crowd: List<Name> = ["Ann", "Bo", "Cy", "Di", "Ed"]
  var state = State { ..opening_day(1, crowd), hotel: Hotel(roundabouts) }
  var rng = random.new(each(0..4)), longest_ride = 0, mixed_news = 0
  for number in 0..3000 {
    walker = crowd[rng.below(crowd.size)]
    if state.hotel.is_in_lobby(walker) {
      room = plan.Room { number: 1, mat: Square { x: 3 + rng.below(8), y: 6 }, tip: 7 }
      job = jobs.Job { number, contents: "bees", room, tip: 28, is_grand: rng.below(2) == 0 }
      state.hotel.enter(walker, job, dawn) catch _ {}  // The way in may be crowded.
    } else if state.hotel.square_of(walker).y < 5 or rng.below(20) == 0 {
      _ = state.obey(walker, :give_up)
    } else {
      // It mostly turns the same way at each step, which is how to go round a door.
      var path = List.filled(1, Direction.all[rng.below(4)])
      spin = grid.Spin.all[rng.below(2)]
      for _ in 0..[0, 1, 3, 9, 255][rng.below(5)] {
        last = path[path.size - 1]
        path.push(if rng.below(30) > 0 { last.turned(spin) } else { Direction.all[rng.below(4)] })
      }

      for name in crowd { _ = state.catch_up(name) }
      expected = news_step_by_step(state, walker, path)
      reply = state.obey(walker, :act(:go(path)))
      for name in crowd {
        news = state.catch_up(name)
        expect news == expected[name]
        longest_ride = max(longest_ride, reply.count(" carries {name} to "))
        if 0 < news.count(line => line.contains(" carries ")) < news.size { mixed_news += 1 }
      }
    }
  }

  expect longest_ride > 20 and mixed_news > 0
}
