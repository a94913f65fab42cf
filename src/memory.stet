// Keeps enough memory free to announce a departed worker's tasks as lost. Work can't be dropped to
// make room, but a watcher's backlog can, and so can a client that has stopped reading.
//
// The runtime has two limits. Long-lived memory, which is the broker's state and the connections'
// stacks, can't grow past 75%. Once all memory, with the connections' buffers, is past 80% or so,
// it stops the tasks that want more.
import net
import runtime
import shared_state
import tasks
import server/config
import ./broker { Shared }
import ./saving
import ./stalls { Stalls }

// Backlogs that come to less than this in all aren't worth cutting anyone off for.
const min_burden = 1_000

// Percentages of the limit. `config.has_memory_for_growth` allows 70% of long-lived memory.
const long_lived_for_clients = 72
const all_for_growth = 73
const all_for_clients = 76
const all_for_stalls = 79
const kept_for_watchers = 1

const bytes_per_stall = 48 << 10

// One client for each this many bytes of the limit is always let in, so that a full broker can
// still be given room.
const bytes_per_sure_client = 1 << 20

// Returns whether more data would use the room that's kept for announcing a loss, or for a restart.
pub fn is_full() -> Bool { lacks_room_for(spare_bytes() + restart_bytes()) }

// Jobs that are saved have to stop sooner, or a restart could leave their watchers no room.
pub fn is_full_of_jobs() -> Bool {
  saved = shared_state.read(Shared, state => state.footprint()) else return is_full()
  watchers = reading(:memory_limit) / 100 * kept_for_watchers
  lacks_room_for(spare_bytes() + saved.restart_bytes() + saved.table_growth() + watchers)
}

fn lacks_room_for(spare: Int) -> Bool {
  not config.has_memory_for_growth(spare) or excess(:memory, all_for_growth, spare) > 0
}

// Returns whether all of the room for a loss is gone, so that changes will soon begin to fail.
pub fn has_run_out() -> Bool { not config.has_memory_for_growth(restart_bytes()) }

// Returns whether another connection would use that room. An idle one is never cut off.
pub fn is_too_full_for_client() -> Bool {
  spare = spare_bytes() + restart_bytes()
  is_short = excess(:memory_long_lived, long_lived_for_clients, spare) > 0
    or excess(:memory, all_for_clients, spare) > 0
  is_short and reading(:handles_open) > reading(:memory_limit) / bytes_per_sure_client
}

// Returns whether clients that are behind may be what has used some of that room.
pub fn is_crowded() -> Bool {
  spare = spare_bytes()
  backlogs_crowd(spare) or stalls_to_end(spare) > 0
}

// Gets that room back, as far as cutting those clients off can.
pub fn restore_room() {
  while is_crowded() {
    if backlogs_crowd(spare_bytes()) {
      shed_one()
    } else {
      Stalls.hang_up(stalls_to_end(spare_bytes()))
      _ = tasks.sleep(stalls.settling_time)
    }
  }
}

// Does so only if all of the room is gone. Until then, a watcher may be using it to hear of a loss.
pub fn avoid_running_out() {
  while backlogs_crowd(0) { shed_one() }

  count = stalls_to_end(0)
  if count > 0 { Stalls.hang_up(count) }
}

fn spare_bytes() -> Int { shared_state.read(Shared, state => state.spare_bytes()) }

fn restart_bytes() -> Int { shared_state.read(Shared, state => state.restart_bytes()) }

// By how much the metric and `spare` more bytes are over that percentage of any memory limit.
fn excess(metric: net.Metric, percentage: Int, spare: Int) -> Int {
  limit = runtime.read(:memory_limit) else return 0
  reading(metric) + spare - limit / 100 * percentage
}

// A test's runtime doesn't know them all.
fn reading(metric: net.Metric) -> Int { runtime.read(metric) else 0 }

fn backlogs_crowd(spare: Int) -> Bool {
  shared_state.read(Shared, state => state.burden()) >= min_burden
    and not config.has_memory_for_growth(spare)
}

// About how many stalled connections stand in the way of `spare` more bytes.
fn stalls_to_end(spare: Int) -> Size {
  if Stalls.is_empty() { return 0 }
  max(excess(:memory, all_for_stalls, spare), 0).ceil_div(bytes_per_stall)
}

type Rollback {}

fn shed_one() {
  shared_state.change(Shared, (state, tx) => state.cut_off_heaviest(edit tx))

  // What a change drops is freed by the next one. This one fails, since committing even an empty
  // change panics if memory is still very short.
  shared_state.change(Shared, (_, _) => fail Rollback {}) catch Rollback(_) {}
  Stalls.note_freeing()
  _ = tasks.yield_now()

  // Waiting first, as `gate.change` does, could cut someone off after the need had passed.
  saving.wait_if_behind()
}
