// Lingering on row 8, and the porters who make a way in.
import tasks
import server/scenarios { wait }
import ../main { check_in, receive, roll_call, send, start_jobs, with_server }

with scenarios

const five_guests: List<Str> = ["Ann", "Bo", "Cy", "Di", "Ed"]
const crowded = "Every way in from the lobby is crowded. Try again in a moment."

test "five guests who stand still only shut a sixth out for a minute" {
  with_server(() => {
    check_in("Flo")
    start_jobs(five_guests)
    _ = receive("Flo")
    wait(55s)
    expect send("Flo", "take") == crowded
    expect roll_call("Flo") == "Ann g8, Bo e8, Cy i8, Di b8, Ed l8, Flo lobby"

    wait(10s)
    expect send("Flo", "take").ends_with("You're at g8. Your suitcase is in tow at h8.")
    expect receive("Ann")
      .starts_with("* A porter shows you back to the lobby, to let Flo in.\n* New on the board!")
    expect receive("Bo") == ""
    expect send("Ann", "who").starts_with("Ann is in the lobby, with $0 in tips.")
    expect roll_call("Flo") == "Ann lobby, Bo e8, Cy i8, Di b8, Ed l8, Flo g8"
  })
}

test "a porter sends nobody back for a `take` that's wrong, or that has a way in" {
  with_server(() => {
    check_in("Flo")
    start_jobs(five_guests)
    wait(65s)
    expect send("Flo", "take 999").contains("That job isn't on the board.")
    expect send("Bo", "take").starts_with("You have a job already.")
    expect roll_call("Flo") == "Ann g8, Bo e8, Cy i8, Di b8, Ed l8, Flo lobby"

    _ = send("Ed", "give up")
    _ = send("Flo", "take")
    expect roll_call("Flo") == "Ann g8, Bo e8, Cy i8, Di b8, Ed lobby, Flo l8"
  })
}

test "a porter counts the minute from a guest's present job" {
  with_server(() => {
    check_in("Flo")
    start_jobs(five_guests)
    wait(30s)
    _ = send("Ann", "give up")
    expect send("Ann", "take").contains("You're at g8.")
    wait(35s)
    expect send("Flo", "take").ends_with("You're at e8. Your suitcase is in tow at f8.")
    expect roll_call("Flo") == "Ann g8, Bo lobby, Cy i8, Di b8, Ed l8, Flo e8"
  })
}

test "a guest whose suitcase is swapped onto row 8 has a minute, and then the earliest job goes" {
  with_server(() => {
    start_jobs(["Ann"])
    expect send("Ann", "wwnw").ends_with("You're at d7. Your suitcase is in tow at e7.")
    wait(65s)
    start_jobs(["Bo", "Cy", "Di", "Ed", "Flo"])
    expect send("Cy", "swap n").contains("You change places with Ann's suitcase.")
    check_in("Gus")
    expect send("Gus", "take") == crowded
    expect roll_call("Gus") == "Ann d7, Bo g8, Cy e7, Di i8, Ed b8, Flo l8, Gus lobby"

    wait(65s)
    _ = send("Gus", "take")
    expect roll_call("Gus") == "Ann lobby, Bo g8, Cy e7, Di i8, Ed b8, Flo l8, Gus d8"
  })
}

test "a path that leaves row 8 and comes back starts the minute again" {
  with_server(() => {
    start_jobs(["Ann"])
    wait(65s)
    expect send("Ann", "wwnwse").ends_with("You're at e8. Your suitcase is in tow at d8.")
    start_jobs(five_guests[1..])
    check_in("Flo")
    expect send("Flo", "take") == crowded
    expect roll_call("Flo").starts_with("Ann e8,")
  })
}

test "neither a preview nor moving along row 8 starts the minute again" {
  with_server(() => {
    start_jobs(["Ann"])
    wait(65s)
    _ = send("Ann", "preview wwnwse")
    expect send("Ann", "ww").ends_with("You're at e8. Your suitcase is in tow at f8.")
    start_jobs(five_guests[1..])
    check_in("Flo")
    expect send("Flo", "take").contains("You're at e8.")
    expect roll_call("Flo").starts_with("Ann lobby,")
  })
}

test "the minute goes on while a guest's suitcase stays on row 8 without them" {
  with_server(() => {
    start_jobs(five_guests)
    wait(30s)
    expect send("Ann", "n").ends_with("You're at g7. Your suitcase is out of reach at h8.")
    expect send("Ann", "s").contains("You're at g8.")
    wait(35s)
    check_in("Flo")
    _ = send("Flo", "take")
    expect roll_call("Flo") == "Ann lobby, Bo e8, Cy i8, Di b8, Ed l8, Flo g8"
  })
}

test "a move that brings a guest onto row 8 as it takes their suitcase off is no break" {
  with_server(() => {
    start_jobs(["Ann"])
    wait(65s)
    expect send("Ann", "wwnsw").ends_with("You're at d8. Your suitcase is in tow at e8.")
    start_jobs(five_guests[1..])
    check_in("Flo")
    expect roll_call("Flo") == "Ann d8, Bo g8, Cy i8, Di b8, Ed l8, Flo lobby"
    expect send("Flo", "take").ends_with("You're at e8. Your suitcase is in tow at f8.")
    expect roll_call("Flo") == "Ann lobby, Bo g8, Cy i8, Di b8, Ed l8, Flo e8"
  })
}

test "a porter takes a guest's wedge and suitcase too" {
  with_server(() => {
    check_in("Flo")
    start_jobs(five_guests)
    _ = send("Ann", "wedge n")
    expect ["Ann", "[A]", "X"].all(mark => send("Flo", "look").contains(mark))
    wait(65s)
    reply = send("Flo", "take")
    expect reply.contains("[@]") and not ["Ann", "[A]", "X"].any(mark => reply.contains(mark))
  })
}

test "a porter passes over a guest whose going wouldn't be enough" {
  with_server(() => {
    check_in("Gus")
    start_jobs(["Ann"])
    _ = send("Ann", "drop")
    expect send("Ann", "wwn").ends_with("You're at e7. Your suitcase is dropped at h8.")
    start_jobs(["Bo", "Cy", "Di", "Ed", "Flo"])
    expect roll_call("Gus") == "Ann e7, Bo f8, Cy i8, Di d8, Ed b8, Flo l8, Gus lobby"
    wait(65s)
    expect send("Gus", "take").ends_with("You're at f8. Your suitcase is in tow at g8.")
    expect roll_call("Gus") == "Ann e7, Bo lobby, Cy i8, Di d8, Ed b8, Flo l8, Gus f8"
  })
}

test "newcomers who arrive at once each take a lingering guest's place, and not each other's" {
  newcomers: List<Str> = ["Flo", "Gus", "Hal", "Ivy", "Jo", "Kit"]
  with_server(() => {
    for name in newcomers { check_in(name) }
    start_jobs(five_guests)
    wait(65s)
    replies = simulate(only: [], () => tasks.map(newcomers, name => send(name, "take")))
    expect replies.count(reply => reply.contains("Your suitcase is in tow")) == 5
    expect replies.count(reply => reply.contains(crowded)) == 1
    for name in five_guests { expect receive(name).count("A porter shows you back") == 1 }
  })
}
