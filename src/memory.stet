// Keeps enough memory free to announce a departed worker's tasks as lost. Work can't be dropped to
// make room, but a watcher's backlog can.
import shared_state
import tasks
import server/config
import ./broker { Shared }

// Backlogs that come to less than this in all aren't worth cutting anyone off for.
const min_burden = 1_000

// Returns whether more data would use the room that's kept for announcing a loss.
pub fn is_full() -> Bool {
  not config.has_memory_for_growth(shared_state.read(Shared, state => state.spare_bytes()))
}

// Returns whether all of that room is gone, so that changes will soon begin to fail.
pub fn has_run_out() -> Bool { not config.has_memory_for_growth() }

// Returns whether watchers' backlogs may be what has used some of that room.
pub fn is_crowded() -> Bool { has_backlogs() and is_full() }

// Gets that room back, as far as cutting off watchers can.
pub fn restore_room() {
  while is_crowded() { shed_one() }
}

// Does so only if all of the room is gone. Until then, a watcher may be using it to hear of a loss.
pub fn avoid_running_out() {
  while has_backlogs() and has_run_out() { shed_one() }
}

fn has_backlogs() -> Bool {
  shared_state.read(Shared, state => state.burden()) >= min_burden
}

type Abandoned {}

fn shed_one() {
  shared_state.change(Shared, (state, tx) => state.cut_off_heaviest(edit tx))

  // What a change drops is freed by the next one. This one fails, since committing even an empty
  // change panics if memory is still very short.
  shared_state.change(Shared, (_, _) => fail Abandoned {}) catch Abandoned(_) {}
  _ = tasks.yield_now()
}
