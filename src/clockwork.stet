// What the hotel does by itself: it runs its motors, posts new jobs and tidies its floor.
import shared_state { Tx }
import tasks
import ./state { Shared, State }

const motor_period = 5s
const job_period = 2m
const tidy_period = 2m

pub fn run() {
  _ = tasks.all(
    () => repeat(motor_period, (state, tx, now) => state.run_motors(edit tx, now)),
    () => repeat(job_period, (state, tx, _) => state.replace_oldest_job(edit tx)),
    () => repeat(tidy_period, (state, _, _) => state.tidy_if_empty()),
  )
}

fn repeat(period: Duration, change: pure fn(edit State, edit Tx, MonotonicTime)) {
  while tasks.sleep(period) is :woke {
    tasks.isolated(
      () => shared_state.change(
        Shared,
        (state, tx) => change(edit state, edit tx, Clock.monotonic()),
      )
    ) catch why {
      Log.line("the clockwork missed a beat: {why}")
    }
  }
}
