// What the hotel does by itself: it runs its motors, posts new jobs and tidies its floor.
import shared_state { Tx }
import tasks
import ./state { Shared, State }

const motor_period = 5s
const job_period = 2m
const tidy_period = 2m

pub fn run() {
  _ = tasks.all(
    () => repeat(motor_period, (state, tx) => state.run_motors(edit tx, Clock.monotonic())),
    () => repeat(job_period, State.replace_oldest_job),
    () => repeat(tidy_period, (state, _) => state.tidy_if_empty()),
  )
}

fn repeat(period: Duration, change: nonblocking fn(edit State, edit Tx)) {
  while tasks.sleep(period) is :woke {
    tasks.isolated(() => shared_state.change(Shared, change)) catch why {
      Log.line("the clockwork missed a beat: {why}")
    }
  }
}
