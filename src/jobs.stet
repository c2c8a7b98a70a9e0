// The lobby's board of delivery jobs.
import random { Rng }
import ./plan { Room }

const board_size = 5

const contents: List<Text> = [
  "top hats", "live bees", "love letters", "left shoes", "ticking clocks", "soft cheese",
  "opera wigs", "spare doorknobs", "snow globes", "overdue books", "warm soup", "false beards",
]

pub data Job { number: Int, contents: Text, room: Room, tip: Int }

pub Job is Shown {
  fn text(self) -> Text {
    "Job {@number}: a suitcase of {@contents} to room {@room.number} at {@room.mat}, for ${@tip}."
  }
}

pub type Board { pub readonly jobs: List<Job>, last_number: Int, rng: Rng }
  claim @jobs.size == board_size
  claim every job in @jobs { job.number <= @last_number }
  claim every i in 0..@jobs.size {
    every j in 0..i { @jobs[j].number < @jobs[i].number }
  }

pub fn Board.new(seed: Int) -> Board {
  var rng = random.new(seed), jobs = List<Job>()
  for index in 0..board_size {
    invariant jobs.size == index and every at, job in jobs { job.number == at + 1 }

    jobs.push(invent(index + 1, edit rng))
  }

  Board { jobs, last_number: board_size, rng }
}

fn invent(number: Int, edit rng: Rng) -> Job {
  claim result.number == number

  room = plan.rooms[rng.below(plan.rooms.size)]
  Job { number, contents: contents[rng.below(contents.size)], room, tip: room.tip + rng.below(3) }
}

// Takes down the job at this position, and returns the new one that's posted at the end.
pub fn Board.replace(edit self, position: Size) -> Job {
  require position < @jobs.size

  // The job can't be taken again.
  claim every job in @jobs { job.number != (old @jobs)[position].number }

  @last_number += 1
  job = invent(@last_number, edit @rng)
  _ = @jobs.remove(position)
  @jobs.push(job)
  job
}
