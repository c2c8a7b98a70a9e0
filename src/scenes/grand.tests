// Grand jobs: sweeps, calls for a shove, and shares.
import tasks
import server/scenarios { close }
import ../main { ask, check_in, receive, send, waiting, with_server }

with scenarios

const ready = "Your grand suitcase is ready for its room."
const calls = "You call for a shove."
const earns_a_share = "Your shove earns you a share of Ann's tip."
const no_share = "Ann's grand job is off, so there's no share."
const way_home = "nnessswswnwnnenwen"

// Ann takes the grand job, and Bo and Cy are in the lobby. The motors first turn at five seconds.
fn with_grand_job(scenario: fn()) {
  Random.below.answer_next(11)  // This seeds the board.
  with_server(() => {
    for name in ["Ann", "Bo", "Cy"] { check_in(name) }
    expect send("Ann", "take grand").lines().last_items(3) == [
      "Job 5: a grand suitcase of top hats to room 303 at j1, for $28. It takes two.",
      "You're at g8. Your suitcase is in tow at h8.",
      waiting,
    ]

    for name in ["Bo", "Cy"] {
      expect receive(name).starts_with("* New on the board! Job 6:")
    }

    scenario()
  })
}

// Ann leans on door j4:k5, and Bo's shove readies her suitcase.
fn bo_shoves_with_ann() {
  _ = send("Ann", "enneweenwnee")
  _ = send("Bo", "take")
  expect send("Bo", "wwnwnne").lines().has(earns_a_share)
  expect receive("Cy").contains("Ann offers $7")
}

// Ann stands beside door j4:k5, and Bo and Cy ready her suitcase without her.
fn bo_and_cy_shove() {
  expect not send("Ann", "enneweenwne").contains("leaning")
  _ = send("Bo", "take")
  _ = send("Bo", "wwnwnne")
  _ = send("Cy", "take")
  expect send("Cy", "nwwnnn").lines().has(earns_a_share)
  expect receive("Bo").ends_with("* {earns_a_share}")
}

// Ann walks from k4 to her room, and is told of this tip.
fn ann_goes_home(tip: Int) {
  reply = send("Ann", way_home)
  expect reply.lines().has("Delivered! Room 303 sends you back to the lobby with a ${tip} tip.")
  expect not reply.contains("share")
}

// Everyone's tips, as in "Ann $21, Bo $7".
fn tips_seen_by(name: Str) -> Text {
  lines = ask(name, "who")
  lines.map(line => "{line.cut(' ').0} {line.split(' ').list().last_items(3)[0]}").join(", ")
}

test "a grand suitcase isn't delivered while it's waiting, and the path goes on" {
  with_grand_job(() => {
    expect send("Ann", "preview enneweeenensnnenwnwww").contains("You're at i1.")
    expect send("Ann", "enneweeenensnnenwnww")
      .ends_with("You're at j1. Your suitcase is in tow at k1.\n{waiting}")
    expect send("Ann", "who").starts_with("Ann is at j1, with $0 in tips.")
  })
}

test "a shove readies a grand suitcase, though a preview of it doesn't" {
  with_grand_job(() => {
    _ = send("Ann", "enneweenwnee")
    _ = send("Bo", "take")
    reply = send("Bo", "wwnwnnn")
    expect reply.contains("and Ann is shoving against you.") and not reply.contains(calls)
    preview = send("Bo", "preview e")
    expect preview.lines().has(earns_a_share) and not preview.contains(ready)
    expect receive("Ann") == "" and send("Ann", "look").ends_with(waiting)

    expect preview
      == "If you did that now:\n{send("Bo", "e")}\nThat was a preview. Nothing has moved."
    expect receive("Ann").lines()
      == ["* Bo's push carries you to k4.", "* Bo's push carries your suitcase to j4.", "* {ready}"]

    expect not send("Ann", "look").contains(waiting)
  })
}

test "a shove that jams doesn't ready a grand suitcase, and the next one is waiting again" {
  with_grand_job(() => {
    _ = send("Ann", "enneweenwnee")
    _ = send("Ann", "wedge e")
    _ = send("Bo", "take")
    expect send("Bo", "wwnwnne").contains("Jammed! Door j4:k5 is held by Ann's wedge.")
    jammed = send("Ann", "e")
    expect jammed.contains("Jammed!") and jammed.ends_with(waiting) and not jammed.contains(calls)
    _ = send("Ann", "unwedge")
    expect send("Bo", "e").lines().has(earns_a_share)
    expect send("Ann", "give up").contains(ready)
    expect send("Ann", "take grand").ends_with(waiting)
  })
}

test "a helper hears that a grand job is off, however its guest leaves it" {
  with_grand_job(() => {
    bo_shoves_with_ann()
    leaving = each("give up", "quit", "hang up")
    if leaving == "hang up" {
      close("Ann")
    } else {
      expect not send("Ann", leaving).contains("share")
    }

    expect receive("Bo") == "* {no_share}" and not receive("Cy").contains("share")
    expect tips_seen_by("Bo") == "{if leaving == "give up" { "Ann $0, " } else { "" }}Bo $0, Cy $0"
  })
}

test "whoever takes a helper's name doesn't hear that the job is off" {
  with_grand_job(() => {
    bo_and_cy_shove()
    close("Cy")
    check_in("Cy")
    _ = send("Ann", "give up")
    expect receive("Bo") == "* {no_share}" and receive("Cy") == ""
  })
}

test "a helper is paid a quarter of the tip, even after giving up their own job" {
  with_grand_job(() => {
    bo_shoves_with_ann()
    _ = send("Bo", "give up")
    expect send("Ann", "preview {way_home}").contains("with a $21 tip.") and receive("Bo") == ""
    ann_goes_home(21)
    expect receive("Bo") == "* Ann has delivered. Your share is $7."
    expect tips_seen_by("Cy") == "Ann $21, Bo $7, Cy $0"
  })
}

test "two helpers' shares are rounded down, and the job's guest gets the rest" {
  with_grand_job(() => {
    bo_and_cy_shove()
    ann_goes_home(22)
    for name in ["Bo", "Cy"] {
      expect receive(name).ends_with("* Ann has delivered. Your share is $3.")
    }

    expect tips_seen_by("Cy") == "Ann $22, Bo $3, Cy $3"
  })
}

test "a helper who disconnects leaves their share to the others, and not to their name" {
  with_grand_job(() => {
    bo_and_cy_shove()
    _ = send("Cy", "quit")
    close("Cy")
    check_in("Cy")
    if each(false, true) {
      _ = send("Bo", "quit")
      ann_goes_home(28)
      expect receive("Cy") == "" and tips_seen_by("Cy") == "Ann $28, Cy $0"
    } else {
      ann_goes_home(21)
      expect receive("Cy") == "" and tips_seen_by("Cy") == "Ann $21, Bo $7, Cy $0"
    }
  })
}

test "a later turn adds no helpers" {
  with_grand_job(() => {
    bo_shoves_with_ann()
    _ = send("Bo", "give up")
    _ = send("Cy", "take")
    leaning = send("Ann", "s")
    expect leaning.contains("too heavy for one") and not leaning.contains(calls)
    reply = send("Cy", "nwwnnn")
    expect reply.contains("carries Ann to k5.") and reply.contains("carries Ann's suitcase to k4.")
    expect not reply.contains("share")
    _ = send("Cy", "give up")
    reply_to_ann = send("Ann", "ennnwsenssnwnnw")
    expect reply_to_ann.contains("with a $21 tip.") and not reply_to_ann.contains(ready)
    expect tips_seen_by("Cy") == "Ann $21, Bo $7, Cy $0"
  })
}

test "the whole tip is paid once, even if a helper disconnects just as it's delivered" {
  with_grand_job(() => {
    bo_and_cy_shove()
    lines = [("Ann", way_home), ("Cy", "quit")]
    replies = simulate(only: [], () => tasks.map(lines, ((name, line)) => send(name, line)))
    expect tips_seen_by("Bo")
      == if replies[0].contains("with a $22 tip.") { "Ann $22, Bo $3" } else { "Ann $21, Bo $7" }
  })
}

test "a guest who leans with their waiting suitcase at a heavy door calls everyone for a shove" {
  with_grand_job(() => {
    expect send("Ann", "preview enneweenwnee").lines().has(calls)
    expect receive("Bo") == "" and receive("Cy") == ""
    expect send("Ann", "enneweenwnee").lines().last_items(5) == [
      "Door j4:k5 is too heavy for one. Get someone to shove an H door too.",
      calls,
      "Job 5: a grand suitcase of top hats to room 303 at j1, for $28. It takes two.",
      "You're at j4, leaning clockwise on door j4:k5. Your suitcase is out of reach at j5.",
      waiting,
    ]

    offer = "* Ann offers $7 for a shove:"
    for name in ["Bo", "Cy"] {
      expect receive(name) == "{offer} g3:h4 clockwise, d4:e5 counterclockwise or j4:k5 clockwise."
    }

    expect send("Ann", "s").lines().has(calls)
    for name in ["Bo", "Cy"] {
      expect receive(name)
        == "{offer} g3:h4 counterclockwise, d4:e5 clockwise or j4:k5 counterclockwise."
    }

    expect receive("Ann") == ""
  })
}

test "a guest whose suitcase is far from the heavy doors makes no call" {
  with_grand_job(() => {
    reply = send("Ann", "nenenen")
    expect reply.contains("Door j4:k5 is too heavy for one.") and reply.contains(" at h8.")
    expect not reply.contains(calls) and receive("Bo") == ""
  })
}
