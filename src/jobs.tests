fn has_a_fair_tip(job: Job) -> Bool {
  [0, 1, 2].any(extra => job.tip == (job.room.tip + extra) * if job.is_grand { 4 } else { 1 })
}

test "a job that's taken down makes way for a new one" (seed: Int) {
  var board = Board(seed)
  expect board.replace(1).number == 6
  expect board.jobs.map(job => job.number) == [1, 3, 4, 5, 6]
  expect board.jobs.all(job => plan.rooms.has(job.room) and has_a_fair_tip(job))
}

test "a job is replaced by one of its own kind, and a grand one tips four times as much" (
  seed: Int,
  positions: List<u8>,
) {
  var board = Board(seed)
  expect board.jobs.map(job => job.is_grand) == [false, false, false, false, true]
  for position in positions {
    was_grand = board.jobs[position % 5].is_grand
    job = board.replace(position % 5)
    expect job.is_grand == was_grand and has_a_fair_tip(job)
  }
}

const top_hats = Job { number: 5, contents: "top hats", room: plan.rooms[6], tip: 28 }

expect "{top_hats}" == "Job 5: a suitcase of top hats to room 303 at j1, for $28."

expect "{Job { ..top_hats, is_grand: true }}"
  == "Job 5: a grand suitcase of top hats to room 303 at j1, for $28. It takes two."
