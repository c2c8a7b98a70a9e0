test "a job that's taken down makes way for a new one" (seed: Int) {
  var board = Board(seed)
  expect board.replace(1).number == 6
  expect board.jobs.map(job => job.number) == [1, 3, 4, 5, 6]
  expect board.jobs.all(job => plan.rooms.has(job.room) and 0 <= job.tip - job.room.tip <= 2)
}
