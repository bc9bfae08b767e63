// Hands out numbered jobs to the lanes, and has them write their results in that order.
import tasks

pub locked port Turns = Queue { draw, is_turn_of, pass, stop }

pub type Queue { jobs: Size, drawn: Size = 0, turn: Size = 0 }

const turn_passed = tasks.Notify.new()

pub fn Queue.new(jobs: Size) -> Queue { Queue { jobs } }

pub fn Queue.draw(edit self) -> Size? {
  if @drawn >= @jobs { return none }
  @drawn += 1
  @drawn - 1
}

// Drops the jobs that haven't been drawn.
pub fn Queue.stop(edit self) { @jobs = 0 }

pub fn Queue.is_turn_of(self, job: Size) -> Bool { @turn == job }

pub fn Queue.pass(edit self) {
  @turn += 1
  turn_passed.wake_all()
}

// The wait is only canceled when another lane has failed, and that's the failure to report.
pub type Abandoned {}

pub fn wait_for(job: Size) {
  if not turn_passed.wait_until(forever, () => Turns.is_turn_of(job)) { fail Abandoned {} }
}
