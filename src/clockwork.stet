// What the hotel does by itself: its motors turn, and its lobby posts new jobs.
import shared_state { Tx }
import tasks
import ./state { Shared, State }

const motor_period = 5s
const job_period = 2m

pub fn run() {
  _ = tasks.all(
    () => repeat(motor_period, State.run_motors),
    () => repeat(job_period, State.replace_oldest_job),
  )
}

fn repeat(period: Duration, change: pure fn(edit State, edit Tx)) {
  while tasks.sleep(period) is :woke {
    tasks.isolated(() => shared_state.change(Shared, change)) catch why {
      Log.line("the clockwork missed a beat: {why}")
    }
  }
}
