// How fast a connection's lines are answered.
import random { Rng }
import tasks
import server/scenarios { checkpoint, close, send_sigterm, wait, write_bytes }
import ../main { check_in, goodbye, receive, too_long, with_server }

with scenarios

// All that Ann is sent within that time of sending the lines. A scene's reads go on for 100 ms
// after a reply, so this stops the server to get an exact answer.
fn heard_within(time: Duration, lines: Str) -> Text {
  (replies, _) = tasks.all(
    () => scenarios.write_bytes_until("Ann", lines, 20s, so_far => so_far.is_closed()),
    () => {
      wait(time)
      send_sigterm()
    },
  )

  replies.bytes().utf8_lossy()
}

fn answered_within(time: Duration, lines: Str) -> Int { heard_within(time, lines).count("\n\n") }

// Returns a hundred lines of all kinds, each with its newline. The name Bo has to be taken.
fn mixed_lines(edit rng: Rng, has_name: Bool) -> List<Text> {
  var kinds: List<Text> = ["", "Bo", "give up", "take 1", "p nn", "say hi", "no such thing"]
  if has_name { kinds.push("x".repeat(257)) }  // As a name, it would end the connection.
  List.filled_by(100, _ => "{kinds[rng.below(kinds.size)]}\n")
}

test "a flood of lines is slowed, and none is lost" {
  (time, answered) = each((1050ms, 60), (5050ms, 100))
  with_server(() => {
    check_in("Ann")
    wait(5s)  // She saves up a whole burst.
    expect heard_within(time, "say hi\n".repeat(100))
      == "You say: hi\n\n".repeat(answered) + "{goodbye}\n"
  })
}

test "a guest who has been quiet has 50 lines answered at once, and the rest at ten a second" {
  (time, answered) = each((50ms, 50), (150ms, 51), (2950ms, 79), (3050ms, 80))
  with_server(() => {
    check_in("Ann")
    wait(7s)
    expect answered_within(time, "unwedge\n".repeat(80)) == answered
  })
}

test "after any long pause, just 50 lines of any kind are answered at once, and then ten a second" {
  var rng = random.new(each(0..8))
  has_name = each(false, true)
  lines = mixed_lines(edit rng, has_name)
  with_server(() => {
    check_in("Bo")
    if has_name { check_in("Ann") } else { _ = receive("Ann") }
    _ = write_bytes("Ann", lines.last_items(rng.below(5)).join(""), 1s)
    wait(6s + rng.below(60_000) * 1ms)
    _ = receive("Ann")
    tenths = rng.below(40)
    expect answered_within(tenths * 100ms + 50ms, lines.join("")) == 50 + tenths
  })
}

test "a flood of lines that are too long is slowed" {
  with_server(() => {
    check_in("Ann")

    // She has saved up two lines in the 200 ms that checking in takes.
    expect heard_within(1050ms, "{"x".repeat(257)}\n".repeat(100))
      == "{too_long}\n\n".repeat(12) + "{goodbye}\n"
  })
}

test "the pace holds for any mix of lines, with a name or without" {
  var rng = random.new(each(0..3))
  has_name = each(false, true)
  lines = mixed_lines(edit rng, has_name)
  with_server(() => {
    check_in("Bo")
    if has_name { check_in("Ann") } else { _ = receive("Ann") }
    wait(5s)  // She saves up a whole burst.
    since = checkpoint()
    replies = scenarios.write_bytes_until("Ann", lines.join(""), 20s, so_far => {
      so_far.bytes().utf8_lossy().count("\n\n") == 100
    })

    expect replies.bytes().utf8_lossy().count("\n\n") == 100
    elapsed_ms = checkpoint().at - since.at
    expect elapsed_ms >= 5000
  })
}

test "a guest can't drown out the others by reconnecting" {
  lines_per_visit = each(1, 10, 48, 70)
  aliases = each(["Bo", "Bo"], ["Bo", "Cy"])
  visits = 100.ceil_div(lines_per_visit)
  with_server(() => {
    check_in("Ann")
    since = checkpoint()
    for visit in 0..visits {
      lines = "{aliases[visit % 2]}\n{"say hi\n".repeat(lines_per_visit)}quit\n"
      _ = scenarios.write_bytes_until("script", lines, 20s, so_far => so_far.is_closed())
      close("script")
    }

    elapsed_ms = checkpoint().at - since.at
    heard = receive("Ann").count("says: hi")
    expect heard == visits * lines_per_visit
    expect heard <= 50 + elapsed_ms / 100
  })
}
