// The lobby's board of delivery jobs.
import random { Rng }
import ./plan { Room }

const board_size = 5

const contents: List<Text> = [
  "top hats", "live bees", "love letters", "left shoes", "ticking clocks", "soft cheese",
  "opera wigs", "spare doorknobs", "snow globes", "overdue books", "warm soup", "false beards",
]

pub data Job { number: Int, contents: Text, room: Room, tip: Int, is_grand: Bool = false }

// The part of a grand job's tip that its helpers share.
pub fn Job.offer(self) -> Int { @tip / 4 }

pub Job is Shown {
  fn text(self) -> Text {
    terms = "of {@contents} to room {@room.number} at {@room.mat}, for ${@tip}."
    if @is_grand {
      "Job {@number}: a grand suitcase {terms} It takes two."
    } else {
      "Job {@number}: a suitcase {terms}"
    }
  }
}

// How a guest asks for a job.
pub type Choice = oldest_ordinary | grand | number(Int)

pub type Board { pub readonly jobs: List<Job>, last_number: Int, rng: Rng }
  claim @jobs.size == board_size
  claim @jobs.count(job => job.is_grand) == 1 and @jobs.count(job => not job.is_grand) == 4
  claim every job in @jobs { job.number <= @last_number }
  claim every i in 0..@jobs.size {
    every j in 0..i { @jobs[j].number < @jobs[i].number }
  }

pub fn Board.new(seed: Int) -> Board {
  var rng = random.new(seed), jobs = List<Job>()
  for index in 0..board_size {
    invariant jobs.size == index and every at, job in jobs { job.number == at + 1 }

    jobs.push(invent(index + 1, index == board_size - 1, edit rng))
  }

  Board { jobs, last_number: board_size, rng }
}

fn invent(number: Int, is_grand: Bool, edit rng: Rng) -> Job {
  claim result.number == number and result.is_grand == is_grand

  room = plan.rooms[rng.below(plan.rooms.size)]
  packed = contents[rng.below(contents.size)]
  tip = room.tip + rng.below(3)
  Job { number, contents: packed, room, tip: if is_grand { 4 * tip } else { tip }, is_grand }
}

// Returns the job's position, if it's on the board.
pub fn Board.find(self, choice: Choice) -> Size? {
  claim every position in 0..@jobs.size { (result == position) == @is_chosen(position, choice) }
  claim if result is some(position) { position < @jobs.size }

  // Only a job that's asked for by its number can be missing.
  claim result is not none or choice is :number(_)

  @jobs.find_where(job => match choice {
    :oldest_ordinary => not job.is_grand
    :grand => job.is_grand
    :number(number) => job.number == number
  })
}

pub spec fn Board.is_chosen(self, position: Int, choice: Choice) -> Bool {
  job = @jobs.get(position) else return false
  match choice {
    :oldest_ordinary => {
      not job.is_grand and every other in @jobs { other.is_grand or job.number <= other.number }
    }
    :grand => job.is_grand
    :number(number) => job.number == number
  }
}

// Takes down the job at this position, and returns the one of its kind that's posted at the end.
pub fn Board.replace(edit self, position: Size) -> Job {
  require position < @jobs.size

  // The job can't be taken again.
  claim every job in @jobs { job.number != (old @jobs)[position].number }

  @last_number += 1
  job = invent(@last_number, @jobs.remove(position).is_grand, edit @rng)
  @jobs.push(job)
  job
}
