// All that's refused or cut off when memory is short. The aim is to keep room to announce a
// worker's tasks as lost, and with --data, room for a restart. footprint.stet estimates those.
//
// The runtime has two limits. Long-lived memory, which is the broker's state and the connections'
// stacks, can't grow past 75%. Once all memory, with the connections' buffers, is past 80% or so,
// it stops the tasks that want more. The broker stays below both in three ways:
// - It refuses each Need as memory fills, starting with new tasks.
// - Before a loss, it cuts off the clients that are behind, if they're using the room for that.
// - Before any command or expiry, it does the same if there's no room left at all.
import net
import runtime
import shared_state
import tasks
import server/config
import ./broker { Shared }
import ./command { Command }
import ./saving
import ./stalls { Stalls }

// What can be refused. New tasks go first and then watching, or both at once without --data. The
// other two go later, and new clients are the first of those if the room for a loss is large.
pub type Need = new_tasks | watching | new_client | ongoing_work

// Percentages of the limit. `config.has_memory_for_growth` allows 70% of long-lived memory.
const all_for_growth = 73          // Tasks and watches also stop here, in case buffers are large.
const long_lived_for_clients = 72  // This is past the 70%, so a client can come and end some work.
const all_for_clients = 76         // This is past the 73%, for the same reason.
const all_for_stalls = 79          // Stalled writes end just before the runtime would stop tasks.
const kept_for_watchers = 1        // Saved jobs leave this much, for watchers after a restart.

// One client for each this many bytes of the limit is always let in, so that a full broker can
// still be given room.
const bytes_per_sure_client = 1 << 20

// Backlogs that come to less than this in all aren't worth cutting anyone off for.
const min_burden = 1_000

const bytes_per_stall = 48 << 10

// Returns the command as it's to be run, or refuses it.
pub fn admit(take asked: Command) -> Command fails broker.Refusal {
  if need_of(asked) is some(need) and not has_room_for(need) { fail broker.Refusal.full }

  // A failure can't be refused, but reasons could use up the room for a loss.
  if asked is :act(target, :give_up(_)) and not has_room_for(:new_tasks) {
    return :act(target, :give_up(""))
  }

  asked
}

// Returns none for a command that's never refused for memory, so that work can always end.
fn need_of(asked: Command) -> Need? {
  match asked {
    :start(_) | :act(_, :split(_)) => :new_tasks
    :watch(_) => :watching
    // A take may link its worker to a job, and partial progress lengthens the fractions above it.
    :act(_, :take_on) => :ongoing_work
    :act(_, action) if action.is_partial_report() => :ongoing_work
    :act(_, :report(_) | :give_up(_) | :skip) | :forget(_) | :unwatch(_) | :ping => none
  }
}

pub fn has_room_for(need: Need) -> Bool {
  spare = room_to_leave(need)
  match need {
    :new_tasks | :watching =>
      config.has_memory_for_growth(spare) and excess(:memory, all_for_growth, spare) <= 0
    // An idle client is never cut off, so this is the only chance to refuse it.
    :new_client => {
      fits = excess(:memory_long_lived, long_lived_for_clients, spare) <= 0
        and excess(:memory, all_for_clients, spare) <= 0
      fits or reading(:handles_open) <= reading(:memory_limit) / bytes_per_sure_client
    }
    :ongoing_work => config.has_memory_for_growth(spare)
  }
}

// How many bytes have to stay free besides what's needed.
fn room_to_leave(need: Need) -> Int {
  (jobs, is_saved, has_grown) =
    shared_state.read(Shared, state => (state.footprint(), state.journal.is_on, state.has_grown))

  // Until a task is added, the jobs are the ones that were restored, and the room that was kept for
  // that restart is for their clients to come back to.
  restart = if is_saved and (has_grown or need is :new_tasks) { jobs.restart_bytes() } else { 0 }
  match need {
    :new_tasks if is_saved => {
      watchers = reading(:memory_limit) / 100 * kept_for_watchers
      restart + jobs.loss_bytes() + jobs.table_growth() + watchers
    }
    :new_tasks | :watching | :new_client => restart + jobs.loss_bytes()
    :ongoing_work => restart
  }
}

// Returns whether clients that are behind may be what has used some of the room for a loss.
pub fn slow_clients_block_a_loss() -> Bool {
  spare = room_for_a_loss()
  backlogs_crowd(spare) or stalls_to_end(spare) > 0
}

// Gets that room back, as far as cutting those clients off can.
pub fn make_room_for_a_loss() {
  while slow_clients_block_a_loss() {
    if backlogs_crowd(room_for_a_loss()) {
      shed_one()
    } else {
      Stalls.hang_up(stalls_to_end(room_for_a_loss()))
      _ = tasks.sleep(stalls.settling_time)
    }
  }
}

// Does so only if all of the room is gone. Until then, a watcher may be using it to hear of a loss.
pub fn avoid_running_out() {
  while backlogs_crowd(0) { shed_one() }

  count = stalls_to_end(0)
  if count > 0 { Stalls.hang_up(count) }
}

fn room_for_a_loss() -> Int {
  shared_state.read(Shared, state => state.footprint().loss_bytes())
}

// By how much the metric and `spare` more bytes are over that percentage of any memory limit.
fn excess(metric: net.Metric, percentage: Int, spare: Int) -> Int {
  limit = runtime.read(:memory_limit) else return 0
  reading(metric) + spare - limit / 100 * percentage
}

// A test's runtime doesn't know them all.
fn reading(metric: net.Metric) -> Int { runtime.read(metric) else 0 }

fn backlogs_crowd(spare: Int) -> Bool {
  shared_state.read(Shared, state => state.audience.burden) >= min_burden
    and not config.has_memory_for_growth(spare)
}

// About how many stalled connections stand in the way of `spare` more bytes.
fn stalls_to_end(spare: Int) -> Size {
  if Stalls.is_empty() { return 0 }
  max(excess(:memory, all_for_stalls, spare), 0).ceil_div(bytes_per_stall)
}

type Rollback {}

fn shed_one() {
  shared_state.change(Shared, (state, tx) => state.audience.cut_off_heaviest(edit tx))

  // What a change drops is freed by the next one. This one fails, since committing even an empty
  // change panics if memory is still very short.
  shared_state.change(Shared, (_, _) => fail Rollback {}) catch Rollback(_) {}
  Stalls.note_freeing()
  _ = tasks.yield_now()

  // Waiting first, as `gate.change` does, could cut someone off after the need had passed.
  saving.wait_if_behind()
}
