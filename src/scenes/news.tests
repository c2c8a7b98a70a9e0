// What guests hear of each other and of the game, and the command `news`.
import server/scenarios { wait }
import ../main { check_in, layout_seen_by, receive, send, start_jobs, with_server }

with scenarios

const news_reply = "News arrives by itself, on lines that begin with a star."

// Ann is at n6 with her suitcase at m6, and Bo is at m5. The motors have yet to turn.
fn with_both_at_one_door(scenario: fn()) {
  with_server(() => {
    start_jobs(["Ann", "Bo"])
    expect send("Ann", "neeseeneenssenn")
      .ends_with("You're at n6. Your suitcase is out of reach at m6.")
    expect send("Bo", "neeeneeeene").contains("You're at m5.")
    expect receive("Ann") == ""
    scenario()
  })
}

test "guests hear each other" {
  with_server(() => {
    check_in("Ann")
    check_in("Bo")
    expect send("Ann", "say Mind the door") == "You say: Mind the door"
    expect receive("Bo") == "* Ann says: Mind the door"
    expect receive("Ann") == ""
  })
}

test "a guest whose connection is full of talk still hears of a new job" {
  pause = each(0s, 2m, 14m)  // In a quiet hotel, she'd have a quarter of an hour.
  talkers: List<Str> = ["Cy", "Di", "Ed", "Flo", "Gus", "Hal", "Ivy", "Jo"]
  with_server(() => {
    for name in talkers + ["Ann", "Bo"] { check_in(name) }
    wait(5s)  // They save up a whole burst.
    for name in talkers {
      _ = send(name, "say {"x".repeat(250)}\n".repeat(49) + "quit")
    }

    _ = send("Bo", "take")
    wait(pause)
    heard = receive("Ann").lines().filter(line => not line.contains(" says: "))
    posted = List.filled_by(1 + pause / 2m, at => "* New on the board! Job {6 + at}")
    expect heard.first() == "* You missed some talk."
    expect heard[1..].map(line => Text(line.cut(':').0)) == posted
  })
}

test "a guest hears just where the longest path leaves them, and its walker reads every step" {
  with_both_at_one_door(() => {
    path = "eswn".repeat(64)
    expect send("Bo", "p {path[..252]}").count("Your push carries Ann to") == 252
    reply = send("Bo", path)
    for words in ["Door m5:n6 turns clockwise.", "carries Ann to", "carries Ann's suitcase to"] {
      expect reply.count(words) == 256
    }

    expect receive("Ann").lines()
      == ["* Bo's push carries you to n6.", "* Bo's push carries your suitcase to m6."]
  })
}

test "a guest hears of each path that carries them" {
  with_both_at_one_door(() => {
    first = "* Bo's push carries you to m6.\n* Bo's push carries your suitcase to m5."
    second = "* Bo's push carries you to m5.\n* Bo's push carries your suitcase to n5."
    (lines, news) = each(("es", "{second}"), ("e\ns", "{first}\n{second}"))
    _ = send("Bo", lines)
    expect receive("Ann") == news
  })
}

test "`news` doesn't walk, though `see` and `go news` do" {
  with_server(() => {
    start_jobs(["Ann"])
    before = layout_seen_by("Ann")
    for line in ["news", "NEWS"] {
      expect send("Ann", line) == news_reply
      expect layout_seen_by("Ann") == before
    }

    expect send("Ann", "see").contains("That's the outside wall")
    expect send("Ann", "go news").count("Door g7:h8 turns") == 2
  })
}

test "`news` gets the same reply in the lobby, and doesn't end a lean" {
  with_server(() => {
    start_jobs(["Ann"])
    check_in("Bo")
    expect send("Bo", "news") == news_reply
    _ = send("Bo", "take")
    _ = send("Bo", "nwnnn")
    expect send("Bo", "news") == news_reply
    expect send("Bo", "who").contains("Bo is at d5, leaning")
  })
}
