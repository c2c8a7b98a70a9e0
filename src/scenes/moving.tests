// Steps, pushes, towing, previews, wedges and motors.
import tasks
import server/scenarios { wait }
import ../main { check_in, in_the_lobby, receive, send, start_jobs, with_server }

with scenarios

test "a guest in the lobby can't move, tow or wedge" {
  with_server(() => {
    check_in("Ann")
    for line in ["n", "preview n", "drop", "grab", "wedge n", "kick n"] {
      expect send("Ann", line) == in_the_lobby
    }
  })
}

test "`drop` and `grab` get the same reply when they're repeated" {
  with_server(() => {
    start_jobs(["Ann"])
    for _ in 0..2 {
      expect send("Ann", "drop") == "You let go of your suitcase. Type 'grab' to tow it again."
    }

    for _ in 0..2 {
      expect send("Ann", "grab") == "You'll tow your suitcase whenever it's within reach."
    }
  })
}

test "a preview shows the move without making it, or troubling anyone" {
  with_server(() => {
    start_jobs(["Ann", "Bo"])
    _ = send("Bo", "n")
    before = send("Ann", "look")
    preview = send("Ann", "preview nw")
    expect send("Ann", "look") == before and receive("Bo") == ""
    expect preview
      == "If you did that now:\n{send("Ann", "nw")}\nThat was a preview. Nothing has moved."
  })
}

test "a guest is told why a wedge or a kick is refused, and gets no news of their own kick" {
  with_server(() => {
    start_jobs(["Ann"])
    expect send("Ann", "kick n") == "Door g7:h8 isn't wedged."
    for line in ["wedge s", "kick s"] {
      expect send("Ann", line) == "No door reaches that side of your square."
    }

    _ = send("Ann", "wedge n")
    expect send("Ann", "wedge n") == "There's no need. Door g7:h8 is held by your wedge."
    expect send("Ann", "kick n") == "You kick your wedge out of door g7:h8."
    expect receive("Ann") == ""
    expect send("Ann", "unwedge") == "Your wedge is in your pocket."
  })
}

test "a jam names the wedge's owner, who hears when it's kicked out" {
  with_server(() => {
    start_jobs(["Ann", "Bo"])
    _ = send("Bo", "ne")
    expect send("Bo", "wedge e") == "Door f6:g7 is held by your wedge."
    expect send("Ann", "nw").contains("Jammed! Door f6:g7 is held by Bo's wedge.")
    expect send("Ann", "look").count("X") == 1
    expect send("Ann", "kick w") == "You kick Bo's wedge out of door f6:g7."
    expect receive("Bo") == "* Ann kicks your wedge out of door f6:g7."

    expect send("Ann", "w").contains("Your push carries Bo to f6.")
    expect receive("Bo") == "* Ann's push carries you to f6."
  })
}

test "a jam against a trunk names the door and the trunk's square" {
  with_server(() => {
    start_jobs(["Ann", "Bo"])
    reply = send("Bo", "nn")
    expect reply.lines().has("Jammed! Door d6:e7 can't shift the trunk at e6.")
    expect reply.contains("You're at e7.")
  })
}

test "a motor carries a guest every five seconds, unless it's wedged" {
  with_server(() => {
    start_jobs(["Ann"])
    expect send("Ann", "nn").contains("You're at g6.")
    wait(5s)
    expect receive("Ann") == "* A motor carries you to g5."

    _ = send("Ann", "wedge e")
    wait(10s)
    expect receive("Ann") == ""
    expect send("Ann", "doors").contains("Jammed! Door g5:h6 is held by your wedge.")

    _ = send("Ann", "unwedge")
    wait(5s)
    expect receive("Ann") == "* A motor carries you to h5."
  })
}

test "of two who step onto one square at once, one gets there" {
  with_server(() => {
    start_jobs(["Ann", "Bo"])
    _ = send("Ann", "nww")
    _ = send("Bo", "w")
    moves = [("Ann", "w"), ("Bo", "n")]
    replies = simulate(only: [], () => tasks.map(moves, ((name, step)) => send(name, step)))
    expect replies.count(reply => reply.contains("You're at d7.")) == 1
    expect replies.count(reply => reply.contains("You bump into")) == 1
  })
}

test "two guests meet at the heavy doors and shove together" {
  with_server(() => {
    start_jobs(["Ann", "Bo"])
    expect send("Bo", "nwnnn").contains("Door d4:e5 is too heavy for one.")
    _ = send("Ann", "nn")
    wait(5s)  // A motor takes her on to g5.
    expect send("Ann", "who").contains("Bo is at d5, leaning clockwise on door d4:e5")
    expect send("Ann", "ne")
      .contains("g3:h4 turns counterclockwise, and its gears turn d4:e5, j4:k5.")
    expect receive("Bo") == "* Ann's push carries you to d4."
  })
}
