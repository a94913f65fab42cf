// Shares the core between the workers that are leaving and everyone else. Losses are announced in
// turns, in which each job gets a little time, and a long turn is followed by a rest.
import tasks

const time_per_job = 20ms

// Yielding wouldn't do in place of a rest, since the runtime then hears from only a hundred or so
// sockets, and a client's may be behind thousands that have closed.
const max_rest = 200ms

const turn_ended = tasks.Notify.new()

pub shared port Turns = Schedule { ask_for_time, join, rest_if_shared, end }

default Turns = Schedule {}

type Schedule {
  began: Map<Text, MonotonicTime> = Map(),  // When each job's time in this turn began.
  is_shared: Bool = false,                  // Whether a second worker has asked for time in it.
  is_resting: Bool = false,
}

// The first task in a turn holds this. Dropping it lets the next turn begin.
pub unique type Turn { began: MonotonicTime } cleanup Turns.end()

fn Schedule.ask_for_time(edit self, job: Str) -> Bool {
  @is_shared = not @began.is_empty()
  if @is_resting { return false }
  began = @began.get(job) else return true
  Clock.monotonic() - began < time_per_job
}

fn Schedule.join(edit self, job: Str) -> Turn? {
  now = Clock.monotonic()
  is_first = @began.is_empty()
  if not @began.has(job) { @began[job] = now }
  if is_first { Turn { began: now } } else { none }
}

// A worker that's leaving by itself goes straight on to its next job.
fn Schedule.rest_if_shared(edit self) -> Bool {
  @is_resting = @is_shared
  @is_resting
}

fn Schedule.end(edit self) {
  self = Schedule {}
  turn_ended.wake_all()
}

// Runs `work` once the job has time in a turn, and then lets the other tasks run.
pub fn run<R: Owned>(job: Str, work: fn() -> R) -> R {
  _ = turn_ended.wait_until(() => Turns.ask_for_time(job))
  turn = Turns.join(job)
  outcome = work()
  _ = tasks.sleep(0s)
  if turn is some(own) {
    length = Clock.monotonic() - own.began
    if length >= time_per_job and Turns.rest_if_shared() {
      _ = tasks.sleep(min(length / 2, max_rest))
    }
  }

  outcome
}
