// A scene runs the real main on a simulated network and clock, so a wait takes no time and a race
// can be repeated. scenes/ has a file of them for each topic, and these are the helpers that
// several topics share.
import server/scenarios { close, write_bytes }
import ./plan

with scenarios

pub const goodbye = "The hotel is closing. Goodbye."
pub const in_the_lobby = "You're in the lobby. Type 'jobs', or 'take' one."
pub const not_a_name = "A name is 1 to 16 letters from A to Z. What name, please?"
pub const reserved_reply = "That name is reserved. What other name, please?"
pub const too_long = "A line can have 256 bytes at most."
pub const waiting = "It has yet to be swept by a heavy door."

pub fn with_server(scenario: fn()) {
  scenarios.run(main, settings: ["--listen", "127.0.0.1:8090"], scenario)
}

// Sends a line on the named connection, which stays open, and returns what arrives.
pub fn send(connection: Str, line: Str) -> Text {
  write_bytes(connection, "{line}\n", 1s).bytes().utf8_lossy().trim_end()
}

pub fn receive(connection: Str) -> Text {
  write_bytes(connection, "", 200ms).bytes().utf8_lossy().trim_end()
}

// Returns the lines of the reply, without any news that came with it.
pub fn ask(name: Str, line: Str) -> List<Text> {
  send(name, line).lines().filter(heard => not heard.starts_with("* ")).map(heard => Text(heard))
}

pub fn check_in(name: Str) {
  expect receive(name).ends_with("What name, please?")
  expect send(name, name).starts_with("Welcome, {name}.")
}

// The first guest enters at g8, and the second at e8, each with a suitcase to the east.
pub fn start_jobs(guests: [Str]) {
  for name in guests {
    check_in(name)
    expect send(name, "take").contains("Your suitcase is in tow")
  }
}

// Where `who` says that everyone is, as in "Ann g8, Bo lobby".
pub fn roll_call(asker: Str) -> Text {
  lines = ask(asker, "who")
  lines.map(line => line.cut(',').0.replace(" is at", "").replace(" is in the", "")).join(", ")
}

// The map that the guest is shown, as a blueprint.
pub fn look_around(name: Str) -> Text { ask(name, "look")[1..].map(row => row[2..]).join("\n") }

// The guest's map without the motors' doors, which turn with nobody's help.
pub fn layout_seen_by(name: Str) -> Text {
  planned = plan.drawing.lines()
  var layout = ""
  for y, row in look_around(name).lines() {
    for x, mark in row.char_list() {
      is_on_a_motor = [-1, 0, 1].any(dy => {
        [-3, -2, -1, 0, 1, 2, 3].any(dx => planned.get(y + dy)?.get(x + dx) == 'M')
      })

      layout.push_char(if is_on_a_motor { ' ' } else { mark })
    }

    layout.push('\n')
  }

  layout
}

// Ann takes the grand job, and Bo and Cy are in the lobby. The motors first turn at five seconds.
fn with_grand_job(scenario: fn()) {
  Random.below.answer_next(11)  // This seeds the board.
  with_server(() => {
    for name in ["Ann", "Bo", "Cy"] { check_in(name) }
    expect send("Ann", "take grand").lines().last_items(3) == [
      "Job 5: a grand suitcase of top hats to room 303 at j1, for $28. It takes two.",
      "You're at g8. Your suitcase is in tow at h8.",
      waiting,
    ]

    for name in ["Bo", "Cy"] {
      expect receive(name).starts_with("* New on the board! Job 6:")
    }

    scenario()
  })
}

const ready = "Your grand suitcase is ready for its room."
const calls = "You call for a shove."
const earns_a_share = "Your shove earns you a share of Ann's tip."

test "a grand suitcase isn't delivered while it's waiting, and the path goes on" {
  with_grand_job(() => {
    expect send("Ann", "preview enneweeenensnnenwnwww").contains("You're at i1.")
    expect send("Ann", "enneweeenensnnenwnww")
      .ends_with("You're at j1. Your suitcase is in tow at k1.\n{waiting}")
    expect send("Ann", "who").starts_with("Ann is at j1, with $0 in tips.")
  })
}

test "a shove readies a grand suitcase, though a preview of it doesn't" {
  with_grand_job(() => {
    _ = send("Ann", "enneweenwnee")
    _ = send("Bo", "take")
    reply = send("Bo", "wwnwnnn")
    expect reply.contains("and Ann is shoving against you.") and not reply.contains(calls)
    preview = send("Bo", "preview e")
    expect preview.lines().has(earns_a_share) and not preview.contains(ready)
    expect receive("Ann") == "" and send("Ann", "look").ends_with(waiting)

    expect preview
      == "If you did that now:\n{send("Bo", "e")}\nThat was a preview. Nothing has moved."
    expect receive("Ann").lines()
      == ["* Bo's push carries you to k4.", "* Bo's push carries your suitcase to j4.", "* {ready}"]

    expect not send("Ann", "look").contains(waiting)
  })
}

test "a shove that jams doesn't ready a grand suitcase, and the next one is waiting again" {
  with_grand_job(() => {
    _ = send("Ann", "enneweenwnee")
    _ = send("Ann", "wedge e")
    _ = send("Bo", "take")
    expect send("Bo", "wwnwnne").contains("Jammed! Door j4:k5 is held by Ann's wedge.")
    jammed = send("Ann", "e")
    expect jammed.contains("Jammed!") and jammed.ends_with(waiting) and not jammed.contains(calls)
    _ = send("Ann", "unwedge")
    expect send("Bo", "e").lines().has(earns_a_share)
    expect send("Ann", "give up").contains(ready)
    expect send("Ann", "take grand").ends_with(waiting)
  })
}

const no_share = "Ann's grand job is off, so there's no share."

// Ann leans on door j4:k5, and Bo's shove readies her suitcase.
fn bo_shoves_with_ann() {
  _ = send("Ann", "enneweenwnee")
  _ = send("Bo", "take")
  expect send("Bo", "wwnwnne").lines().has(earns_a_share)
  expect receive("Cy").contains("Ann offers $7")
}

// Ann stands beside door j4:k5, and Bo and Cy ready her suitcase without her.
fn bo_and_cy_shove() {
  expect not send("Ann", "enneweenwne").contains("leaning")
  _ = send("Bo", "take")
  _ = send("Bo", "wwnwnne")
  _ = send("Cy", "take")
  expect send("Cy", "nwwnnn").lines().has(earns_a_share)
  expect receive("Bo").ends_with("* {earns_a_share}")
}

// Everyone's tips, as in "Ann $21, Bo $7".
fn tips_seen_by(name: Str) -> Text {
  lines = ask(name, "who")
  lines.map(line => "{line.cut(' ').0} {line.split(' ').list().last_items(3)[0]}").join(", ")
}

test "a helper hears that a grand job is off, however its guest leaves it" {
  with_grand_job(() => {
    bo_shoves_with_ann()
    leaving = each("give up", "quit", "hang up")
    if leaving == "hang up" {
      close("Ann")
    } else {
      expect not send("Ann", leaving).contains("share")
    }

    expect receive("Bo") == "* {no_share}" and not receive("Cy").contains("share")
    expect tips_seen_by("Bo") == "{if leaving == "give up" { "Ann $0, " } else { "" }}Bo $0, Cy $0"
  })
}

test "whoever takes a helper's name doesn't hear that the job is off" {
  with_grand_job(() => {
    bo_and_cy_shove()
    close("Cy")
    check_in("Cy")
    _ = send("Ann", "give up")
    expect receive("Bo") == "* {no_share}" and receive("Cy") == ""
  })
}

const way_home = "nnessswswnwnnenwen"

// Ann walks from k4 to her room, and is told of this tip.
fn ann_goes_home(tip: Int) {
  reply = send("Ann", way_home)
  expect reply.lines().has("Delivered! Room 303 sends you back to the lobby with a ${tip} tip.")
  expect not reply.contains("share")
}

test "a helper is paid a quarter of the tip, even after giving up their own job" {
  with_grand_job(() => {
    bo_shoves_with_ann()
    _ = send("Bo", "give up")
    expect send("Ann", "preview {way_home}").contains("with a $21 tip.") and receive("Bo") == ""
    ann_goes_home(21)
    expect receive("Bo") == "* Ann has delivered. Your share is $7."
    expect tips_seen_by("Cy") == "Ann $21, Bo $7, Cy $0"
  })
}

test "two helpers' shares are rounded down, and the job's guest gets the rest" {
  with_grand_job(() => {
    bo_and_cy_shove()
    ann_goes_home(22)
    for name in ["Bo", "Cy"] {
      expect receive(name).ends_with("* Ann has delivered. Your share is $3.")
    }

    expect tips_seen_by("Cy") == "Ann $22, Bo $3, Cy $3"
  })
}

test "a helper who disconnects leaves their share to the others, and not to their name" {
  with_grand_job(() => {
    bo_and_cy_shove()
    _ = send("Cy", "quit")
    close("Cy")
    check_in("Cy")
    if each(false, true) {
      _ = send("Bo", "quit")
      ann_goes_home(28)
      expect receive("Cy") == "" and tips_seen_by("Cy") == "Ann $28, Cy $0"
    } else {
      ann_goes_home(21)
      expect receive("Cy") == "" and tips_seen_by("Cy") == "Ann $21, Bo $7, Cy $0"
    }
  })
}

test "a later turn adds no helpers" {
  with_grand_job(() => {
    bo_shoves_with_ann()
    _ = send("Bo", "give up")
    _ = send("Cy", "take")
    leaning = send("Ann", "s")
    expect leaning.contains("too heavy for one") and not leaning.contains(calls)
    reply = send("Cy", "nwwnnn")
    expect reply.contains("carries Ann to k5.") and reply.contains("carries Ann's suitcase to k4.")
    expect not reply.contains("share")
    _ = send("Cy", "give up")
    reply_to_ann = send("Ann", "ennnwsenssnwnnw")
    expect reply_to_ann.contains("with a $21 tip.") and not reply_to_ann.contains(ready)
    expect tips_seen_by("Cy") == "Ann $21, Bo $7, Cy $0"
  })
}

test "the whole tip is paid once, even if a helper disconnects just as it's delivered" {
  with_grand_job(() => {
    bo_and_cy_shove()
    lines = [("Ann", way_home), ("Cy", "quit")]
    replies = simulate(only: [], () => tasks.map(lines, ((name, line)) => send(name, line)))
    expect tips_seen_by("Bo")
      == if replies[0].contains("with a $22 tip.") { "Ann $22, Bo $3" } else { "Ann $21, Bo $7" }
  })
}

test "a guest who leans with their waiting suitcase at a heavy door calls everyone for a shove" {
  with_grand_job(() => {
    expect send("Ann", "preview enneweenwnee").lines().has(calls)
    expect receive("Bo") == "" and receive("Cy") == ""
    expect send("Ann", "enneweenwnee").lines().last_items(5) == [
      "Door j4:k5 is too heavy for one. Get someone to shove an H door too.",
      calls,
      "Job 5: a grand suitcase of top hats to room 303 at j1, for $28. It takes two.",
      "You're at j4, leaning clockwise on door j4:k5. Your suitcase is out of reach at j5.",
      waiting,
    ]

    offer = "* Ann offers $7 for a shove:"
    for name in ["Bo", "Cy"] {
      expect receive(name) == "{offer} g3:h4 clockwise, d4:e5 counterclockwise or j4:k5 clockwise."
    }

    expect send("Ann", "s").lines().has(calls)
    for name in ["Bo", "Cy"] {
      expect receive(name)
        == "{offer} g3:h4 counterclockwise, d4:e5 clockwise or j4:k5 counterclockwise."
    }

    expect receive("Ann") == ""
  })
}

test "a guest whose suitcase is far from the heavy doors makes no call" {
  with_grand_job(() => {
    reply = send("Ann", "nenenen")
    expect reply.contains("Door j4:k5 is too heavy for one.") and reply.contains(" at h8.")
    expect not reply.contains(calls) and receive("Bo") == ""
  })
}

// Row 8 has Bo at e8, his suitcase, Ann at g8 and hers. Cy is in the lobby, and has read his news.
fn with_neighbors(anns_take: Str, scenario: fn()) {
  with_server(() => {
    for name in ["Ann", "Bo", "Cy"] { check_in(name) }
    expect send("Ann", anns_take).contains("You're at g8. Your suitcase is in tow at h8.")
    expect send("Bo", "take").ends_with("You're at e8. Your suitcase is in tow at f8.")
    _ = receive("Cy")
    scenario()
  })
}

test "a guest swaps with a suitcase that a step bumps into, and just its owner hears" {
  with_neighbors("take", () => {
    bumped = send("Ann", "w").lines().last_items(3).map(line => Text(line))
    expect bumped[0] == "You bump into Bo's suitcase."
    reply = send("Ann", "swap w")
    job = bumped[1]
    expect reply.ends_with("{job}\nYou're at f8. Your suitcase is out of reach at h8.")
    expect reply == send("Ann", "look").replace(job, "You change places with Bo's suitcase.\n{job}")
    expect receive("Bo") == "* Ann changes places with your suitcase. It's at g8."
    expect receive("Cy") == ""
  })
}

test "a guest swaps with another, who needn't agree" {
  with_neighbors("take", () => {
    _ = send("Ann", "swap w")
    _ = receive("Bo")
    reply = send("Ann", "SWAP West")
    expect reply.lines().has("You change places with Bo.") and reply.contains("You're at e8.")
    expect receive("Bo") == "* Ann changes places with you. You're at f8."
    expect send("Bo", "look").ends_with("You're at f8. Your suitcase is in tow at g8.")
  })
}

const nobody_there = "There's nobody there to swap with."

test "a swap with nobody moves nothing, and nobody hears of it" {
  with_neighbors("take", () => {
    before = layout_seen_by("Ann")
    for side in ["n", "e", "s"] { expect send("Ann", "swap {side}") == nobody_there }
    expect layout_seen_by("Ann") == before and receive("Bo") == "" and receive("Cy") == ""
  })
}

test "a swap leaves both guests' suitcases where they are" {
  with_neighbors("take", () => {
    expect send("Ann", "n").contains("You're at g7.") and send("Bo", "ee").contains("You're at g8.")
    expect send("Bo", "swap n").ends_with("You're at g7. Your suitcase is out of reach at f8.")
    expect receive("Ann") == "* Bo changes places with you. You're at g8."
    expect send("Ann", "look").ends_with("Your suitcase is in tow at h8.")
  })
}

test "a swap leaves wedges and towing as they were" {
  with_neighbors("take", () => {
    for line in ["wedge n", "drop", "swap w"] { _ = send("Ann", line) }
    expect send("Ann", "swap e").ends_with("You're at g8. Your suitcase is dropped at h8.")
    expect send("Ann", "n").contains("Jammed! Door g7:h8 is held by your wedge.")
    expect send("Bo", "look").ends_with("Your suitcase is in tow at f8.")
  })
}

test "a swap takes a job and one side, and has no preview" {
  with_neighbors("take", () => {
    expect send("Cy", "swap w") == in_the_lobby
    for line in ["swap", "swap ww", "swap Bo", "preview swap w"] {
      expect send("Ann", line) == "I beg your pardon? Type 'help' for the commands."
    }
  })
}

test "the reply to a swap says that a grand suitcase is still waiting" {
  with_neighbors("take grand", () => {
    expect send("Ann", "swap w")
      .ends_with("You're at f8. Your suitcase is out of reach at h8.\n{waiting}")
  })
}

test "a swap through a wing is refused, and the reply names the door" {
  with_neighbors("take", () => {
    _ = send("Ann", "enw")
    expect send("Bo", "ee").contains("You're at g8.")
    expect send("Bo", "swap n") == "You can't swap through a wing of door g7:h8."
    expect receive("Ann") == "" and roll_call("Cy") == "Ann g7, Bo g8, Cy lobby"
  })
}

test "of two who swap with each other at once, one does, and the other then meets a suitcase" {
  with_neighbors("take", () => {
    _ = send("Bo", "e")
    swaps = [("Ann", "swap w"), ("Bo", "swap e")]
    replies = simulate(only: [], () => tasks.map(swaps, ((name, line)) => send(name, line)))
    if replies[0].contains("You change places with Bo.") {
      expect replies[1].contains("You change places with Ann's suitcase.")
      expect roll_call("Cy") == "Ann f8, Bo h8, Cy lobby"
    } else {
      expect replies[0].contains("You change places with Bo's suitcase.")
      expect roll_call("Cy") == "Ann e8, Bo g8, Cy lobby"
    }
  })
}
