// A scene runs the real main on a simulated network and clock, so a wait takes no time and a race
// can be repeated. scenes/ has a file of them for each topic, and these are the helpers that
// several topics share.
import random
import server/scenarios { close, wait, write_bytes }
import ./blueprint
import ./grid { Direction }
import ./plan

with scenarios

pub const goodbye = "The hotel is closing. Goodbye."
pub const in_the_lobby = "You're in the lobby. Type 'jobs', or 'take' one."
pub const not_a_name = "A name is 1 to 16 letters from A to Z. What name, please?"
pub const reserved_reply = "That name is reserved. What other name, please?"
pub const too_long = "A line can have 256 bytes at most."
pub const waiting = "It has yet to be swept by a heavy door."

pub fn with_server(scenario: fn()) {
  scenarios.run(main, settings: ["--listen", "127.0.0.1:8090"], scenario)
}

// Sends a line on the named connection, which stays open, and returns what arrives.
pub fn send(connection: Str, line: Str) -> Text {
  write_bytes(connection, "{line}\n", 1s).bytes().utf8_lossy().trim_end()
}

pub fn receive(connection: Str) -> Text {
  write_bytes(connection, "", 200ms).bytes().utf8_lossy().trim_end()
}

// Returns the lines of the reply, without any news that came with it.
pub fn ask(name: Str, line: Str) -> List<Text> {
  send(name, line).lines().filter(heard => not heard.starts_with("* ")).map(heard => Text(heard))
}

pub fn check_in(name: Str) {
  expect receive(name).ends_with("What name, please?")
  expect send(name, name).starts_with("Welcome, {name}.")
}

// The first guest enters at g8, and the second at e8, each with a suitcase to the east.
pub fn start_jobs(guests: [Str]) {
  for name in guests {
    check_in(name)
    expect send(name, "take").contains("Your suitcase is in tow")
  }
}

// Where `who` says that everyone is, as in "Ann g8, Bo lobby".
pub fn roll_call(asker: Str) -> Text {
  lines = ask(asker, "who")
  lines.map(line => line.cut(',').0.replace(" is at", "").replace(" is in the", "")).join(", ")
}

// The map that the guest is shown, as a blueprint.
pub fn look_around(name: Str) -> Text { ask(name, "look")[1..].map(row => row[2..]).join("\n") }

// The guest's map without the motors' doors, which turn with nobody's help.
pub fn layout_seen_by(name: Str) -> Text {
  planned = plan.drawing.lines()
  var layout = ""
  for y, row in look_around(name).lines() {
    for x, mark in row.char_list() {
      is_on_a_motor = [-1, 0, 1].any(dy => {
        [-3, -2, -1, 0, 1, 2, 3].any(dx => planned.get(y + dy)?.get(x + dx) == 'M')
      })

      layout.push_char(if is_on_a_motor { ' ' } else { mark })
    }

    layout.push('\n')
  }

  layout
}

test "a preview shows the move without making it, or troubling anyone" {
  with_server(() => {
    start_jobs(["Ann", "Bo"])
    _ = send("Bo", "n")
    before = send("Ann", "look")
    preview = send("Ann", "preview nw")
    expect send("Ann", "look") == before and receive("Bo") == ""
    expect preview
      == "If you did that now:\n{send("Ann", "nw")}\nThat was a preview. Nothing has moved."
  })
}

test "a jam names the wedge's owner, who hears when it's kicked out" {
  with_server(() => {
    start_jobs(["Ann", "Bo"])
    _ = send("Bo", "ne")
    expect send("Bo", "wedge e") == "Door f6:g7 is held by your wedge."
    expect send("Ann", "nw").contains("Jammed! Door f6:g7 is held by Bo's wedge.")
    expect send("Ann", "look").count("X") == 1
    expect send("Ann", "kick w") == "You kick Bo's wedge out of door f6:g7."
    expect receive("Bo") == "* Ann kicks your wedge out of door f6:g7."

    expect send("Ann", "w").contains("Your push carries Bo to f6.")
    expect receive("Bo") == "* Ann's push carries you to f6."
  })
}

test "a jam against a trunk names the door and the trunk's square" {
  with_server(() => {
    start_jobs(["Ann", "Bo"])
    reply = send("Bo", "nn")
    expect reply.lines().has("Jammed! Door d6:e7 can't shift the trunk at e6.")
    expect reply.contains("You're at e7.")
  })
}

test "a motor carries a guest every five seconds, unless it's wedged" {
  with_server(() => {
    start_jobs(["Ann"])
    expect send("Ann", "nn").contains("You're at g6.")
    wait(5s)
    expect receive("Ann") == "* A motor carries you to g5."

    _ = send("Ann", "wedge e")
    wait(10s)
    expect receive("Ann") == ""
    expect send("Ann", "doors").contains("Jammed! Door g5:h6 is held by your wedge.")

    _ = send("Ann", "unwedge")
    wait(5s)
    expect receive("Ann") == "* A motor carries you to h5."
  })
}

test "of two who step onto one square at once, one gets there" {
  with_server(() => {
    start_jobs(["Ann", "Bo"])
    _ = send("Ann", "nww")
    _ = send("Bo", "w")
    moves = [("Ann", "w"), ("Bo", "n")]
    replies = simulate(only: [], () => tasks.map(moves, ((name, step)) => send(name, step)))
    expect replies.count(reply => reply.contains("You're at d7.")) == 1
    expect replies.count(reply => reply.contains("You bump into")) == 1
  })
}

test "two guests meet at the heavy doors and shove together" {
  with_server(() => {
    start_jobs(["Ann", "Bo"])
    expect send("Bo", "nwnnn").contains("Door d4:e5 is too heavy for one.")
    _ = send("Ann", "nn")
    wait(5s)  // A motor takes her on to g5.
    expect send("Ann", "who").contains("Bo is at d5, leaning clockwise on door d4:e5")
    expect send("Ann", "ne")
      .contains("g3:h4 turns counterclockwise, and its gears turn d4:e5, j4:k5.")
    expect receive("Bo") == "* Ann's push carries you to d4."
  })
}

fn trunks_in(drawing: Str) -> Text {
  blueprint.find(drawing, '#').map(square => "{square}").join(" ")
}

// This takes all three trunks to the northeast corner, where they jam every door that leads to them
// or to rooms 202 and 304.
const barricade = """
  nwwwnnwnnwwsssseeenwnnnwsswssseeeenneswneswnesswwnnwnwwsseeenwnwswsseeeennesswnwes
  wneenwwwnwwsseseeeenwwseenwwseennwsenwseewwneeseeswwwneeeswwwneeeswwneeeeswwwneees
  ewwwneeeeswwwneeesenswwwwneeenesswwwnwnwnnnnneesssesssesennwwwseeenwsnnwnwnnesssss
  seennnnwwssssennweennwnwsssesnnwsssennnnnnwssssenennnnwwssssseennnwssenwwnnwsseenn
  eswwwnneeseswneswswnnenwwsseensswnnneswnessenwwswnesewwnenesessswnnwwnneeswnese
  """

test "a guest can't leave rooms walled off for good" {
  with_server(() => {
    check_in("Bo")
    start_jobs(["Ann"])
    _ = send("Ann", "drop\n{barricade}\nquit")
    wait(1s)
    expect trunks_in(look_around("Bo")) == "l1 m2 m3"
    wait(2m)
    expect trunks_in(look_around("Bo")) == "c3 k3 e6"
  })
}

// state.tests shows that every room can be reached in that layout.
test "whatever guests do, the floor is as on opening day two minutes after they've left it" {
  var rng = random.new(each(0..8))
  steps = List.filled_by(100, _ => Direction.all[rng.below(4)].name)
  with_server(() => {
    check_in("Cy")
    opening_day = layout_seen_by("Cy")
    start_jobs(["Ann", "Bo"])
    _ = send("Ann", steps[..50].join("\n"))
    _ = send("Bo", steps[50..].join("\n"))
    wait(10s)
    close("Ann")
    _ = send("Bo", "give up")
    expect layout_seen_by("Cy") != opening_day
    wait(2m)
    expect layout_seen_by("Cy") == opening_day
  })
}

test "the floor isn't tidied around a guest" {
  with_server(() => {
    start_jobs(["Ann"])
    expect send("Ann", "wwnwn").contains("Door d6:e7 turns")
    before = layout_seen_by("Ann")
    wait(5m)
    expect layout_seen_by("Ann") == before
  })
}

const five_guests: List<Str> = ["Ann", "Bo", "Cy", "Di", "Ed"]
const crowded = "Every way in from the lobby is crowded. Try again in a moment."

test "five guests who stand still only shut a sixth out for a minute" {
  with_server(() => {
    check_in("Flo")
    start_jobs(five_guests)
    _ = receive("Flo")
    wait(55s)
    expect send("Flo", "take") == crowded
    expect roll_call("Flo") == "Ann g8, Bo e8, Cy i8, Di b8, Ed l8, Flo lobby"

    wait(10s)
    expect send("Flo", "take").ends_with("You're at g8. Your suitcase is in tow at h8.")
    expect receive("Ann")
      .starts_with("* A porter shows you back to the lobby, to let Flo in.\n* New on the board!")
    expect receive("Bo") == ""
    expect send("Ann", "who").starts_with("Ann is in the lobby, with $0 in tips.")
    expect roll_call("Flo") == "Ann lobby, Bo e8, Cy i8, Di b8, Ed l8, Flo g8"
  })
}

test "a porter sends nobody back for a `take` that's wrong, or that has a way in" {
  with_server(() => {
    check_in("Flo")
    start_jobs(five_guests)
    wait(65s)
    expect send("Flo", "take 999").contains("That job isn't on the board.")
    expect send("Bo", "take").starts_with("You have a job already.")
    expect roll_call("Flo") == "Ann g8, Bo e8, Cy i8, Di b8, Ed l8, Flo lobby"

    _ = send("Ed", "give up")
    _ = send("Flo", "take")
    expect roll_call("Flo") == "Ann g8, Bo e8, Cy i8, Di b8, Ed lobby, Flo l8"
  })
}

test "a porter counts the minute from a guest's present job" {
  with_server(() => {
    check_in("Flo")
    start_jobs(five_guests)
    wait(30s)
    _ = send("Ann", "give up")
    expect send("Ann", "take").contains("You're at g8.")
    wait(35s)
    expect send("Flo", "take").ends_with("You're at e8. Your suitcase is in tow at f8.")
    expect roll_call("Flo") == "Ann g8, Bo lobby, Cy i8, Di b8, Ed l8, Flo e8"
  })
}

test "a guest whose suitcase is swapped onto row 8 has a minute, and then the earliest job goes" {
  with_server(() => {
    start_jobs(["Ann"])
    expect send("Ann", "wwnw").ends_with("You're at d7. Your suitcase is in tow at e7.")
    wait(65s)
    start_jobs(["Bo", "Cy", "Di", "Ed", "Flo"])
    expect send("Cy", "swap n").contains("You change places with Ann's suitcase.")
    check_in("Gus")
    expect send("Gus", "take") == crowded
    expect roll_call("Gus") == "Ann d7, Bo g8, Cy e7, Di i8, Ed b8, Flo l8, Gus lobby"

    wait(65s)
    _ = send("Gus", "take")
    expect roll_call("Gus") == "Ann lobby, Bo g8, Cy e7, Di i8, Ed b8, Flo l8, Gus d8"
  })
}

test "a path that leaves row 8 and comes back starts the minute again" {
  with_server(() => {
    start_jobs(["Ann"])
    wait(65s)
    expect send("Ann", "wwnwse").ends_with("You're at e8. Your suitcase is in tow at d8.")
    start_jobs(five_guests[1..])
    check_in("Flo")
    expect send("Flo", "take") == crowded
    expect roll_call("Flo").starts_with("Ann e8,")
  })
}

test "neither a preview nor moving along row 8 starts the minute again" {
  with_server(() => {
    start_jobs(["Ann"])
    wait(65s)
    _ = send("Ann", "preview wwnwse")
    expect send("Ann", "ww").ends_with("You're at e8. Your suitcase is in tow at f8.")
    start_jobs(five_guests[1..])
    check_in("Flo")
    expect send("Flo", "take").contains("You're at e8.")
    expect roll_call("Flo").starts_with("Ann lobby,")
  })
}

test "the minute goes on while a guest's suitcase stays on row 8 without them" {
  with_server(() => {
    start_jobs(five_guests)
    wait(30s)
    expect send("Ann", "n").ends_with("You're at g7. Your suitcase is out of reach at h8.")
    expect send("Ann", "s").contains("You're at g8.")
    wait(35s)
    check_in("Flo")
    _ = send("Flo", "take")
    expect roll_call("Flo") == "Ann lobby, Bo e8, Cy i8, Di b8, Ed l8, Flo g8"
  })
}

test "a porter takes a guest's wedge and suitcase too" {
  with_server(() => {
    check_in("Flo")
    start_jobs(five_guests)
    _ = send("Ann", "wedge n")
    expect ["Ann", "[A]", "X"].all(mark => send("Flo", "look").contains(mark))
    wait(65s)
    reply = send("Flo", "take")
    expect reply.contains("[@]") and not ["Ann", "[A]", "X"].any(mark => reply.contains(mark))
  })
}

test "a porter passes over a guest whose going wouldn't be enough" {
  with_server(() => {
    check_in("Gus")
    start_jobs(["Ann"])
    _ = send("Ann", "drop")
    expect send("Ann", "wwn").ends_with("You're at e7. Your suitcase is dropped at h8.")
    start_jobs(["Bo", "Cy", "Di", "Ed", "Flo"])
    expect roll_call("Gus") == "Ann e7, Bo f8, Cy i8, Di d8, Ed b8, Flo l8, Gus lobby"
    wait(65s)
    expect send("Gus", "take").ends_with("You're at f8. Your suitcase is in tow at g8.")
    expect roll_call("Gus") == "Ann e7, Bo lobby, Cy i8, Di d8, Ed b8, Flo l8, Gus f8"
  })
}

test "newcomers who arrive at once each take a lingering guest's place, and not each other's" {
  newcomers: List<Str> = ["Flo", "Gus", "Hal", "Ivy", "Jo", "Kit"]
  with_server(() => {
    for name in newcomers { check_in(name) }
    start_jobs(five_guests)
    wait(65s)
    replies = simulate(only: [], () => tasks.map(newcomers, name => send(name, "take")))
    expect replies.count(reply => reply.contains("Your suitcase is in tow")) == 5
    expect replies.count(reply => reply.contains(crowded)) == 1
    for name in five_guests { expect receive(name).count("A porter shows you back") == 1 }
  })
}

// Ann takes the grand job, and Bo and Cy are in the lobby. The motors first turn at five seconds.
fn with_grand_job(scenario: fn()) {
  Random.below.answer_next(11)  // This seeds the board.
  with_server(() => {
    for name in ["Ann", "Bo", "Cy"] { check_in(name) }
    expect send("Ann", "take grand").lines().last_items(3) == [
      "Job 5: a grand suitcase of top hats to room 303 at j1, for $28. It takes two.",
      "You're at g8. Your suitcase is in tow at h8.",
      waiting,
    ]

    for name in ["Bo", "Cy"] {
      expect receive(name).starts_with("* New on the board! Job 6:")
    }

    scenario()
  })
}

const ready = "Your grand suitcase is ready for its room."
const calls = "You call for a shove."
const earns_a_share = "Your shove earns you a share of Ann's tip."

test "a grand suitcase isn't delivered while it's waiting, and the path goes on" {
  with_grand_job(() => {
    expect send("Ann", "preview enneweeenensnnenwnwww").contains("You're at i1.")
    expect send("Ann", "enneweeenensnnenwnww")
      .ends_with("You're at j1. Your suitcase is in tow at k1.\n{waiting}")
    expect send("Ann", "who").starts_with("Ann is at j1, with $0 in tips.")
  })
}

test "a shove readies a grand suitcase, though a preview of it doesn't" {
  with_grand_job(() => {
    _ = send("Ann", "enneweenwnee")
    _ = send("Bo", "take")
    reply = send("Bo", "wwnwnnn")
    expect reply.contains("and Ann is shoving against you.") and not reply.contains(calls)
    preview = send("Bo", "preview e")
    expect preview.lines().has(earns_a_share) and not preview.contains(ready)
    expect receive("Ann") == "" and send("Ann", "look").ends_with(waiting)

    expect preview
      == "If you did that now:\n{send("Bo", "e")}\nThat was a preview. Nothing has moved."
    expect receive("Ann").lines()
      == ["* Bo's push carries you to k4.", "* Bo's push carries your suitcase to j4.", "* {ready}"]

    expect not send("Ann", "look").contains(waiting)
  })
}

test "a shove that jams doesn't ready a grand suitcase, and the next one is waiting again" {
  with_grand_job(() => {
    _ = send("Ann", "enneweenwnee")
    _ = send("Ann", "wedge e")
    _ = send("Bo", "take")
    expect send("Bo", "wwnwnne").contains("Jammed! Door j4:k5 is held by Ann's wedge.")
    jammed = send("Ann", "e")
    expect jammed.contains("Jammed!") and jammed.ends_with(waiting) and not jammed.contains(calls)
    _ = send("Ann", "unwedge")
    expect send("Bo", "e").lines().has(earns_a_share)
    expect send("Ann", "give up").contains(ready)
    expect send("Ann", "take grand").ends_with(waiting)
  })
}

const no_share = "Ann's grand job is off, so there's no share."

// Ann leans on door j4:k5, and Bo's shove readies her suitcase.
fn bo_shoves_with_ann() {
  _ = send("Ann", "enneweenwnee")
  _ = send("Bo", "take")
  expect send("Bo", "wwnwnne").lines().has(earns_a_share)
  expect receive("Cy").contains("Ann offers $7")
}

// Ann stands beside door j4:k5, and Bo and Cy ready her suitcase without her.
fn bo_and_cy_shove() {
  expect not send("Ann", "enneweenwne").contains("leaning")
  _ = send("Bo", "take")
  _ = send("Bo", "wwnwnne")
  _ = send("Cy", "take")
  expect send("Cy", "nwwnnn").lines().has(earns_a_share)
  expect receive("Bo").ends_with("* {earns_a_share}")
}

// Everyone's tips, as in "Ann $21, Bo $7".
fn tips_seen_by(name: Str) -> Text {
  lines = ask(name, "who")
  lines.map(line => "{line.cut(' ').0} {line.split(' ').list().last_items(3)[0]}").join(", ")
}

test "a helper hears that a grand job is off, however its guest leaves it" {
  with_grand_job(() => {
    bo_shoves_with_ann()
    leaving = each("give up", "quit", "hang up")
    if leaving == "hang up" {
      close("Ann")
    } else {
      expect not send("Ann", leaving).contains("share")
    }

    expect receive("Bo") == "* {no_share}" and not receive("Cy").contains("share")
    expect tips_seen_by("Bo") == "{if leaving == "give up" { "Ann $0, " } else { "" }}Bo $0, Cy $0"
  })
}

test "whoever takes a helper's name doesn't hear that the job is off" {
  with_grand_job(() => {
    bo_and_cy_shove()
    close("Cy")
    check_in("Cy")
    _ = send("Ann", "give up")
    expect receive("Bo") == "* {no_share}" and receive("Cy") == ""
  })
}

const way_home = "nnessswswnwnnenwen"

// Ann walks from k4 to her room, and is told of this tip.
fn ann_goes_home(tip: Int) {
  reply = send("Ann", way_home)
  expect reply.lines().has("Delivered! Room 303 sends you back to the lobby with a ${tip} tip.")
  expect not reply.contains("share")
}

test "a helper is paid a quarter of the tip, even after giving up their own job" {
  with_grand_job(() => {
    bo_shoves_with_ann()
    _ = send("Bo", "give up")
    expect send("Ann", "preview {way_home}").contains("with a $21 tip.") and receive("Bo") == ""
    ann_goes_home(21)
    expect receive("Bo") == "* Ann has delivered. Your share is $7."
    expect tips_seen_by("Cy") == "Ann $21, Bo $7, Cy $0"
  })
}

test "two helpers' shares are rounded down, and the job's guest gets the rest" {
  with_grand_job(() => {
    bo_and_cy_shove()
    ann_goes_home(22)
    for name in ["Bo", "Cy"] {
      expect receive(name).ends_with("* Ann has delivered. Your share is $3.")
    }

    expect tips_seen_by("Cy") == "Ann $22, Bo $3, Cy $3"
  })
}

test "a helper who disconnects leaves their share to the others, and not to their name" {
  with_grand_job(() => {
    bo_and_cy_shove()
    _ = send("Cy", "quit")
    close("Cy")
    check_in("Cy")
    if each(false, true) {
      _ = send("Bo", "quit")
      ann_goes_home(28)
      expect receive("Cy") == "" and tips_seen_by("Cy") == "Ann $28, Cy $0"
    } else {
      ann_goes_home(21)
      expect receive("Cy") == "" and tips_seen_by("Cy") == "Ann $21, Bo $7, Cy $0"
    }
  })
}

test "a later turn adds no helpers" {
  with_grand_job(() => {
    bo_shoves_with_ann()
    _ = send("Bo", "give up")
    _ = send("Cy", "take")
    leaning = send("Ann", "s")
    expect leaning.contains("too heavy for one") and not leaning.contains(calls)
    reply = send("Cy", "nwwnnn")
    expect reply.contains("carries Ann to k5.") and reply.contains("carries Ann's suitcase to k4.")
    expect not reply.contains("share")
    _ = send("Cy", "give up")
    reply_to_ann = send("Ann", "ennnwsenssnwnnw")
    expect reply_to_ann.contains("with a $21 tip.") and not reply_to_ann.contains(ready)
    expect tips_seen_by("Cy") == "Ann $21, Bo $7, Cy $0"
  })
}

test "the whole tip is paid once, even if a helper disconnects just as it's delivered" {
  with_grand_job(() => {
    bo_and_cy_shove()
    lines = [("Ann", way_home), ("Cy", "quit")]
    replies = simulate(only: [], () => tasks.map(lines, ((name, line)) => send(name, line)))
    expect tips_seen_by("Bo")
      == if replies[0].contains("with a $22 tip.") { "Ann $22, Bo $3" } else { "Ann $21, Bo $7" }
  })
}

test "a guest who leans with their waiting suitcase at a heavy door calls everyone for a shove" {
  with_grand_job(() => {
    expect send("Ann", "preview enneweenwnee").lines().has(calls)
    expect receive("Bo") == "" and receive("Cy") == ""
    expect send("Ann", "enneweenwnee").lines().last_items(5) == [
      "Door j4:k5 is too heavy for one. Get someone to shove an H door too.",
      calls,
      "Job 5: a grand suitcase of top hats to room 303 at j1, for $28. It takes two.",
      "You're at j4, leaning clockwise on door j4:k5. Your suitcase is out of reach at j5.",
      waiting,
    ]

    offer = "* Ann offers $7 for a shove:"
    for name in ["Bo", "Cy"] {
      expect receive(name) == "{offer} g3:h4 clockwise, d4:e5 counterclockwise or j4:k5 clockwise."
    }

    expect send("Ann", "s").lines().has(calls)
    for name in ["Bo", "Cy"] {
      expect receive(name)
        == "{offer} g3:h4 counterclockwise, d4:e5 clockwise or j4:k5 counterclockwise."
    }

    expect receive("Ann") == ""
  })
}

test "a guest whose suitcase is far from the heavy doors makes no call" {
  with_grand_job(() => {
    reply = send("Ann", "nenenen")
    expect reply.contains("Door j4:k5 is too heavy for one.") and reply.contains(" at h8.")
    expect not reply.contains(calls) and receive("Bo") == ""
  })
}

// Row 8 has Bo at e8, his suitcase, Ann at g8 and hers. Cy is in the lobby, and has read his news.
fn with_neighbors(anns_take: Str, scenario: fn()) {
  with_server(() => {
    for name in ["Ann", "Bo", "Cy"] { check_in(name) }
    expect send("Ann", anns_take).contains("You're at g8. Your suitcase is in tow at h8.")
    expect send("Bo", "take").ends_with("You're at e8. Your suitcase is in tow at f8.")
    _ = receive("Cy")
    scenario()
  })
}

test "a guest swaps with a suitcase that a step bumps into, and just its owner hears" {
  with_neighbors("take", () => {
    bumped = send("Ann", "w").lines().last_items(3).map(line => Text(line))
    expect bumped[0] == "You bump into Bo's suitcase."
    reply = send("Ann", "swap w")
    job = bumped[1]
    expect reply.ends_with("{job}\nYou're at f8. Your suitcase is out of reach at h8.")
    expect reply == send("Ann", "look").replace(job, "You change places with Bo's suitcase.\n{job}")
    expect receive("Bo") == "* Ann changes places with your suitcase. It's at g8."
    expect receive("Cy") == ""
  })
}

test "a guest swaps with another, who needn't agree" {
  with_neighbors("take", () => {
    _ = send("Ann", "swap w")
    _ = receive("Bo")
    reply = send("Ann", "SWAP West")
    expect reply.lines().has("You change places with Bo.") and reply.contains("You're at e8.")
    expect receive("Bo") == "* Ann changes places with you. You're at f8."
    expect send("Bo", "look").ends_with("You're at f8. Your suitcase is in tow at g8.")
  })
}

const nobody_there = "There's nobody there to swap with."

test "a swap with nobody moves nothing, and nobody hears of it" {
  with_neighbors("take", () => {
    before = layout_seen_by("Ann")
    for side in ["n", "e", "s"] { expect send("Ann", "swap {side}") == nobody_there }
    expect layout_seen_by("Ann") == before and receive("Bo") == "" and receive("Cy") == ""
  })
}

test "a swap leaves both guests' suitcases where they are" {
  with_neighbors("take", () => {
    expect send("Ann", "n").contains("You're at g7.") and send("Bo", "ee").contains("You're at g8.")
    expect send("Bo", "swap n").ends_with("You're at g7. Your suitcase is out of reach at f8.")
    expect receive("Ann") == "* Bo changes places with you. You're at g8."
    expect send("Ann", "look").ends_with("Your suitcase is in tow at h8.")
  })
}

test "a swap leaves wedges and towing as they were" {
  with_neighbors("take", () => {
    for line in ["wedge n", "drop", "swap w"] { _ = send("Ann", line) }
    expect send("Ann", "swap e").ends_with("You're at g8. Your suitcase is dropped at h8.")
    expect send("Ann", "n").contains("Jammed! Door g7:h8 is held by your wedge.")
    expect send("Bo", "look").ends_with("Your suitcase is in tow at f8.")
  })
}

test "a swap takes a job and one side, and has no preview" {
  with_neighbors("take", () => {
    expect send("Cy", "swap w") == in_the_lobby
    for line in ["swap", "swap ww", "swap Bo", "preview swap w"] {
      expect send("Ann", line) == "I beg your pardon? Type 'help' for the commands."
    }
  })
}

test "the reply to a swap says that a grand suitcase is still waiting" {
  with_neighbors("take grand", () => {
    expect send("Ann", "swap w")
      .ends_with("You're at f8. Your suitcase is out of reach at h8.\n{waiting}")
  })
}

test "a swap through a wing is refused, and the reply names the door" {
  with_neighbors("take", () => {
    _ = send("Ann", "enw")
    expect send("Bo", "ee").contains("You're at g8.")
    expect send("Bo", "swap n") == "You can't swap through a wing of door g7:h8."
    expect receive("Ann") == "" and roll_call("Cy") == "Ann g7, Bo g8, Cy lobby"
  })
}

test "of two who swap with each other at once, one does, and the other then meets a suitcase" {
  with_neighbors("take", () => {
    _ = send("Bo", "e")
    swaps = [("Ann", "swap w"), ("Bo", "swap e")]
    replies = simulate(only: [], () => tasks.map(swaps, ((name, line)) => send(name, line)))
    if replies[0].contains("You change places with Bo.") {
      expect replies[1].contains("You change places with Ann's suitcase.")
      expect roll_call("Cy") == "Ann f8, Bo h8, Cy lobby"
    } else {
      expect replies[0].contains("You change places with Bo's suitcase.")
      expect roll_call("Cy") == "Ann e8, Bo g8, Cy lobby"
    }
  })
}
