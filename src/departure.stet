// What happens once a client's connection has ended. Its jobs are taken one at a time, and what it
// held in each is announced as lost. Before each loss it waits for a turn, so that a crowd of
// departures holds nobody up, and for any watchers that the news would overwhelm.
import shared_state
import tasks
import server/listener
import ./audience { ClientId }
import ./broker { Shared }
import ./gate
import ./memory
import ./saving

const poll_interval = 10ms    // How often to look again at what's being waited for.
const time_to_catch_up = 1s   // How long a loss waits for clients that are behind.
const retry_pause = 1s        // How long to wait after a loss has failed, as for lack of memory.
const max_wait_for_loss = 2s  // How long a `forget` waits for its job's losses.
const time_per_job = 20ms     // How much of a turn each job gets.

// Yielding wouldn't do in place of a rest, since the runtime then hears from only a hundred or so
// sockets, and a client's may be behind thousands that have closed.
const max_rest = 200ms

const turn_ended = tasks.Notify.new()

// The clients whose connections have ended, and whose losses are still being announced.
pub shared port Departing = ClientSet { add, remove, has_any }

default Departing = ClientSet {}

type ClientSet { clients: Set<ClientId> = Set() }

fn ClientSet.add(edit self, client: ClientId) { @clients.add(client) }

fn ClientSet.remove(edit self, client: ClientId) { @clients.swap_remove(client) }

fn ClientSet.has_any(self, clients: [ClientId]) -> Bool {
  clients.any(client => @clients.has(client))
}

// Nothing else would ever release the client's tasks, so this keeps trying if it's stopped, for
// longer than a cleanup is usually given. Only a shutdown ends it early, since a restart does the
// same.
pub fn disconnect(client: ClientId) {
  Departing.add(client)
  tasks.uncanceled(forever, () => {
    while not listener.is_stopping() {
      return tasks.isolated(() => leave_every_job(client)) catch why {
        Log.line("couldn't finish a disconnect, and will try again: {why}")
        _ = tasks.sleep(retry_pause)
        continue
      }
    }
  })

  Departing.remove(client)
}

// The loss of a job's tasks has to be announced, even if that takes cutting off clients that are
// behind. They get some time first, so that those who are reading can catch up.
fn leave_every_job(client: ClientId) {
  var blocked_since: MonotonicTime? = none
  while shared_state.read(Shared, state => state.next_job(client)) is some(job) {
    may_cut_off = blocked_since is some(since) and Clock.monotonic() - since >= time_to_catch_up

    // Watchers collect each job's news, or several large jobs together would overflow an outbox.
    if in_turn(job, () => try_to_leave_next_job(client, may_cut_off)) {
      blocked_since = none
    } else {
      if listener.is_stopping() { return }
      blocked_since = blocked_since else Clock.monotonic()
      _ = tasks.sleep(poll_interval)
    }
  }

  gate.change((state, _, _) => state.remove_client(client))
}

// Returns false if that has to wait for clients that are behind, or the broker is stopping.
fn try_to_leave_next_job(worker: ClientId, may_cut_off: Bool) -> Bool {
  saving.wait_if_behind()
  if listener.is_stopping() { return false }
  is_near_limit = shared_state.read(Shared, state => state.next_loss_may_cut_off(worker))
  if is_near_limit or memory.slow_clients_block_a_loss() {
    if not may_cut_off { return false }
    memory.make_room_for_a_loss()
  }

  gate.change((state, tx, deadline) => state.leave_next_job(edit tx, deadline, worker))
  true
}

// A client that has heard of one loss shouldn't be told that the same worker is still using its
// next job. So this gives the losses of any workers that have left the job some time to come.
pub fn wait_for_losses(job: Str) {
  ends = Clock.monotonic() + max_wait_for_loss
  while Departing.has_any(shared_state.read(Shared, state => state.workers_in(job)))
      and Clock.monotonic() < ends
      and tasks.sleep(poll_interval) is :woke {
    saving.wait_if_behind()
  }
}

// Shares the core between the workers that are leaving and everyone else. Losses are announced in
// turns, in which each job gets a little time, and a long turn is followed by a rest.
pub shared port Turns = Schedule { ask_for_time, join, rest_if_shared, end }

default Turns = Schedule {}

type Schedule {
  began: Map<Text, MonotonicTime> = Map(),  // When each job's time in this turn began.
  is_shared: Bool = false,                  // Whether a second worker has asked for time in it.
  is_resting: Bool = false,
}

// The first task in a turn holds this. Dropping it lets the next turn begin.
pub unique type Turn { began: MonotonicTime } cleanup Turns.end()

fn Schedule.ask_for_time(edit self, job: Str) -> Bool {
  @is_shared = not @began.is_empty()
  if @is_resting { return false }
  began = @began.get(job) else return true
  Clock.monotonic() - began < time_per_job
}

fn Schedule.join(edit self, job: Str) -> Turn? {
  now = Clock.monotonic()
  is_first = @began.is_empty()
  if not @began.has(job) { @began[job] = now }
  if is_first { Turn { began: now } } else { none }
}

// A worker that's leaving by itself goes straight on to its next job.
fn Schedule.rest_if_shared(edit self) -> Bool {
  @is_resting = @is_shared
  @is_resting
}

fn Schedule.end(edit self) {
  self = Schedule {}
  turn_ended.wake_all()
}

// Runs `work` once the job has time in a turn, and then lets the other tasks run.
fn in_turn<R: Owned>(job: Str, work: fn() -> R) -> R {
  _ = turn_ended.wait_until(() => Turns.ask_for_time(job))
  turn = Turns.join(job)
  outcome = work()
  _ = tasks.sleep(0s)
  if turn is some(own) {
    length = Clock.monotonic() - own.began
    if length >= time_per_job and Turns.rest_if_shared() {
      _ = tasks.sleep(min(length / 2, max_rest))
    }
  }

  outcome
}
