// Changing places with another guest, or with their suitcase.
import tasks
import server/scenarios
import ../main {
  check_in, in_the_lobby, layout_seen_by, receive, roll_call, send, waiting, with_server,
}

with scenarios

const nobody_there = "There's nobody there to swap with."

// Row 8 has Bo at e8, his suitcase, Ann at g8 and hers. Cy is in the lobby, and has read his news.
fn with_neighbors(anns_take: Str, scenario: fn()) {
  with_server(() => {
    for name in ["Ann", "Bo", "Cy"] { check_in(name) }
    expect send("Ann", anns_take).contains("You're at g8. Your suitcase is in tow at h8.")
    expect send("Bo", "take").ends_with("You're at e8. Your suitcase is in tow at f8.")
    _ = receive("Cy")
    scenario()
  })
}

test "a guest swaps with a suitcase that a step bumps into, and just its owner hears" {
  with_neighbors("take", () => {
    bumped = send("Ann", "w").lines().last_items(3).map(line => Text(line))
    expect bumped[0] == "You bump into Bo's suitcase."
    reply = send("Ann", "swap w")
    job = bumped[1]
    expect reply.ends_with("{job}\nYou're at f8. Your suitcase is out of reach at h8.")
    expect reply == send("Ann", "look").replace(job, "You change places with Bo's suitcase.\n{job}")
    expect receive("Bo") == "* Ann changes places with your suitcase. It's at g8."
    expect receive("Cy") == ""
  })
}

test "a guest swaps with another, who needn't agree" {
  with_neighbors("take", () => {
    _ = send("Ann", "swap w")
    _ = receive("Bo")
    reply = send("Ann", "SWAP West")
    expect reply.lines().has("You change places with Bo.") and reply.contains("You're at e8.")
    expect receive("Bo") == "* Ann changes places with you. You're at f8."
    expect send("Bo", "look").ends_with("You're at f8. Your suitcase is in tow at g8.")
  })
}

test "a swap with nobody moves nothing, and nobody hears of it" {
  with_neighbors("take", () => {
    before = layout_seen_by("Ann")
    for side in ["n", "e", "s"] { expect send("Ann", "swap {side}") == nobody_there }
    expect layout_seen_by("Ann") == before and receive("Bo") == "" and receive("Cy") == ""
  })
}

test "a swap leaves both guests' suitcases where they are" {
  with_neighbors("take", () => {
    expect send("Ann", "n").contains("You're at g7.") and send("Bo", "ee").contains("You're at g8.")
    expect send("Bo", "swap n").ends_with("You're at g7. Your suitcase is out of reach at f8.")
    expect receive("Ann") == "* Bo changes places with you. You're at g8."
    expect send("Ann", "look").ends_with("Your suitcase is in tow at h8.")
  })
}

test "a swap leaves wedges and towing as they were" {
  with_neighbors("take", () => {
    for line in ["wedge n", "drop", "swap w"] { _ = send("Ann", line) }
    expect send("Ann", "swap e").ends_with("You're at g8. Your suitcase is dropped at h8.")
    expect send("Ann", "n").contains("Jammed! Door g7:h8 is held by your wedge.")
    expect send("Bo", "look").ends_with("Your suitcase is in tow at f8.")
  })
}

test "a swap takes a job and one side, and has no preview" {
  with_neighbors("take", () => {
    expect send("Cy", "swap w") == in_the_lobby
    for line in ["swap", "swap ww", "swap Bo", "preview swap w"] {
      expect send("Ann", line) == "I beg your pardon? Type 'help' for the commands."
    }
  })
}

test "the reply to a swap says that a grand suitcase is still waiting" {
  with_neighbors("take grand", () => {
    expect send("Ann", "swap w")
      .ends_with("You're at f8. Your suitcase is out of reach at h8.\n{waiting}")
  })
}

test "a swap through a wing is refused, and the reply names the door" {
  with_neighbors("take", () => {
    _ = send("Ann", "enw")
    expect send("Bo", "ee").contains("You're at g8.")
    expect send("Bo", "swap n") == "You can't swap through a wing of door g7:h8."
    expect receive("Ann") == "" and roll_call("Cy") == "Ann g7, Bo g8, Cy lobby"
  })
}

test "of two who swap with each other at once, one does, and the other then meets a suitcase" {
  with_neighbors("take", () => {
    _ = send("Bo", "e")
    swaps = [("Ann", "swap w"), ("Bo", "swap e")]
    replies = simulate(only: [], () => tasks.map(swaps, ((name, line)) => send(name, line)))
    if replies[0].contains("You change places with Bo.") {
      expect replies[1].contains("You change places with Ann's suitcase.")
      expect roll_call("Cy") == "Ann f8, Bo h8, Cy lobby"
    } else {
      expect replies[0].contains("You change places with Bo's suitcase.")
      expect roll_call("Cy") == "Ann e8, Bo g8, Cy lobby"
    }
  })
}
