// The way to change the broker's state, with or without --data. It keeps a change from standing
// between earlier ones and the disk.
//
// Call `shared_state.change` directly only for a change that mustn't wait for saving, and that
// neither adds to the journal nor publishes news. There are three:
// - Taking entries out of the journal, which is the saving that this waits for (storage.stet).
// - Coming up, before there's any client or anything unsaved (storage.stet).
// - Cutting off a watcher for memory, since after a wait there may be no need (memory.stet).
import clock
import shared_state { Tx }
import ./audience { Deadline, OutOfTime }
import ./broker { Broker, Shared }
import ./saving { ReportDelay }

// Waits if saving is behind, and then makes the change. Nothing can be saved during a change, so
// `f` is given a deadline, and is dropped if it's still publishing then. It's run again, for as
// long as it takes, once nobody has been told of anything that's unsaved.
pub fn change<R: Owned, E>(
  f: pure fn(edit Broker, edit Tx, Deadline) -> R fails E | OutOfTime allowing clock.Rerunnable,
) -> R fails E {
  var deadline = saving.deadline()
  if saving.has_passed(deadline) {
    saving.wait_if_behind()
    deadline = saving.deadline()
  }

  shared_state.change(Shared, (state, tx) => f(edit state, edit tx, deadline)) catch OutOfTime(_) {
    _delay = ReportDelay()
    _ = saving.wait_until_saved(saving.entry_count())
    shared_state.change(Shared, (state, tx) => f(edit state, edit tx, none)) catch OutOfTime(_) {
      panic("there was no deadline")
    }
  }
}
