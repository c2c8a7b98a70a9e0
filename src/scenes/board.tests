// The lobby's board of jobs.
import tasks
import server/scenarios { wait }
import ../main { ask, check_in, receive, send, start_jobs, with_server }

with scenarios

// The numbers of the jobs on the board, as in "1 2 3 4 5 (grand)".
fn board_seen_by(name: Str) -> Text {
  numbers = ask(name, "jobs").map(line => {
    "{line.cut(':').0[4..]}{if line.contains("a grand suitcase") { " (grand)" } else { "" }}"
  })

  numbers.join(" ")
}

test "taking a job posts another, and giving it up leads back to the lobby" {
  with_server(() => {
    check_in("Ann")
    check_in("Bo")
    expect send("Ann", "take 2").contains("Job 2: a suitcase of")
    expect receive("Bo").starts_with("* New on the board! Job 6:")
    expect send("Ann", "take 3").starts_with("You have a job already.")
    board = send("Bo", "jobs")
    expect board.lines().map(line => line[4..5]) == ["1", "3", "4", "5", "6"]

    expect send("Ann", "give up").contains("back to the lobby")
    expect send("Ann", "give up") == "You're in the lobby already."
    expect send("Ann", "take").contains("Job 1:")
  })
}

test "a guest who gives up is shown the board" {
  with_server(() => {
    start_jobs(["Ann"])
    expect send("Ann", "give up")
      == "A porter takes your suitcase, and shows you back to the lobby.\n{send("Ann", "jobs")}"
    expect board_seen_by("Ann") == "2 3 4 5 (grand) 6"
  })
}

test "of those who reach for one job at once, one gets it" {
  with_server(() => {
    guests = ["Ann", "Bo", "Cy"]
    for name in guests { check_in(name) }
    replies = simulate(only: [], () => tasks.map(guests, name => send(name, "take 3")))
    expect replies.count(reply => reply.contains("Job 3:")) == 1
    expect replies.count(reply => reply.contains("That job isn't on the board.")) == 2
  })
}

test "the lobby posts jobs even when nobody takes one" {
  with_server(() => {
    check_in("Ann")
    wait(2m)
    expect receive("Ann").starts_with("* New on the board! Job 6:")
    expect send("Ann", "take 1").starts_with("That job isn't on the board.")
  })
}

test "a bare `take` passes over the grand job, which is replaced by another" {
  with_server(() => {
    check_in("Ann")
    expect board_seen_by("Ann") == "1 2 3 4 5 (grand)"
    for number in [1, 2, 3, 4, 6] {
      expect send("Ann", "take").contains("Job {number}: a suitcase of")
      _ = send("Ann", "give up")
    }

    expect send("Ann", each("take grand", "take 5")).contains("Job 5: a grand suitcase of")
    expect board_seen_by("Ann") == "7 8 9 10 11 (grand)"
  })
}

test "a grand job that ages off is replaced by another" {
  with_server(() => {
    check_in("Ann")
    wait(11m)
    expect board_seen_by("Ann") == "6 7 8 9 10 (grand)"
  })
}
