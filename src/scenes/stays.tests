// How a stay ends, and what doesn't end it.
import random
import server/scenarios { checkpoint, close, send_sigterm, wait, write_bytes }
import ../main {
  check_in, goodbye, in_the_lobby, not_a_name, receive, reserved_reply, send, start_jobs, too_long,
  with_server,
}

with scenarios

// Stops the server, which has to end well within a second, and without a warning.
fn close_the_hotel() {
  since = checkpoint()
  send_sigterm()
  elapsed_ms = checkpoint().at - since.at
  expect since.exit_codes() == [0] and elapsed_ms < 1000
  expect not since.was_logged("ran out")
}

test "a slip of the fingers doesn't end a stay" {
  with_server(() => {
    check_in("Ann")
    expect send("Ann", "dance").starts_with("I beg your pardon?")
    expect send("Ann", "x".repeat(257)) == too_long
    expect send("Ann", "who\r").starts_with("Ann")
  })
}

test "a silent guest is checked out after a quarter of an hour" {
  with_server(() => {
    check_in("Ann")
    wait(14m)
    expect not write_bytes("Ann", "", 1s).is_closed()
    wait(2m)
    expect receive("Ann").ends_with("You dozed off, and have been checked out.")
  })
}

test "a dropped connection leaves nothing on the floor" {
  with_server(() => {
    check_in("Bo")
    start_jobs(["Ann"])
    _ = send("Ann", "wedge n")
    expect ["Ann", "[A]", "X"].all(mark => send("Bo", "look").contains(mark))
    close("Ann")
    wait(1s)
    expect not ["Ann", "[A]", "X"].any(mark => send("Bo", "look").contains(mark))
  })
}

test "a shutdown says goodbye, and doesn't wait for an idle guest" {
  with_server(() => {
    check_in("Ann")
    close_the_hotel()
    expect receive("Ann") == goodbye
  })
}

test "a shutdown says goodbye to a busy guest too, and drops the lines that are waiting" {
  with_server(() => {
    for name in ["Ann", "Bo"] { check_in(name) }
    early = write_bytes("Bo", "unwedge\n".repeat(100), 400ms).bytes().utf8_lossy()
    close_the_hotel()
    heard = early + receive("Bo")
    answered = heard.count(in_the_lobby)
    expect 0 < answered < 20 and heard == "{in_the_lobby}\n\n".repeat(answered) + goodbye
    expect receive("Ann") == goodbye
  })
}

test "whatever a guest has sent, a shutdown gives whole replies and then a prompt goodbye" {
  var rng = random.new(each(0..3))
  has_name = each(true, false)
  unfinished = "x".repeat(if has_name { each(0, 5, 300) } else { each(0, 5) })
  exchanges = List.filled_by(each(0, 3, 100), number => match (has_name, rng.below(3)) {
    (false, 0) => (Text("you"), Text(reserved_reply))
    (false, _) => ("say hi", not_a_name)
    (true, 0) => ("x".repeat(257), too_long)
    (true, _) => ("say {number}", "You say: {number}")
  })

  with_server(() => {
    check_in("Ann")
    if has_name { check_in("Bo") } else { _ = receive("Bo") }
    wait(rng.below(6000) * 1ms)  // He may save up a burst.
    typed = exchanges.map(((line, _)) => "{line}\n").join("") + unfinished
    early = write_bytes("Bo", typed, (1 + rng.below(500)) * 1ms).bytes().utf8_lossy()
    close_the_hotel()

    heard = early + receive("Bo")
    replies = exchanges[..heard.count("\n\n")].map(((_, reply)) => reply)
    expect heard == (replies + [goodbye]).join("\n\n")

    // Nothing was carried out without its reply.
    talk = replies.filter_map(reply => reply.strip_prefix("You say: ").map(n => "* Bo says: {n}"))
    expect receive("Ann") == (talk + [goodbye]).join("\n")
  })
}
