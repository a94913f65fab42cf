// The connections that are waiting for their clients to read. Each holds buffers that only ending
// it can free. This is outside the broker's state, where a change can fail if memory is short.
import tasks
import ./audience { ClientId }

const hung_up = tasks.Notify.new()

// How long it may take for memory that's being freed to show as free.
pub const settling_time = 150ms

pub shared port Stalls = Writers { add, remove, is_empty, hang_up, note_freeing }

default Stalls = Writers {}

type Writers {
  since: Map<ClientId, MonotonicTime> = Map(),
  freed_at: MonotonicTime = MonotonicTime.distant_past(),
}

fn Writers.add(edit self, client: ClientId) { @since[client] = Clock.monotonic() }

fn Writers.remove(edit self, client: ClientId) { @since.swap_remove(client) }

fn Writers.is_empty(self) -> Bool { @since.is_empty() }

// Ends the writes that have waited longest. It does nothing while memory is still being freed,
// since that may be enough.
fn Writers.hang_up(edit self, count: Size) {
  if Clock.monotonic() - @freed_at < settling_time { return }
  waits = @since.map((client, since) => (since, client)).sorted()
  for (_, client) in waits.first_items(count) { hung_up.derive(client).wake_all() }

  @note_freeing()
}

fn Writers.note_freeing(edit self) { @freed_at = Clock.monotonic() }

unique type Writing { client: ClientId } cleanup Stalls.remove(client)

// Runs a write that may have to wait. If the broker hangs up, it fails as if its time had run out.
pub fn while_writing<E>(client: ClientId, write: fn() fails E) fails E {
  Stalls.add(client)
  _writing = Writing { client }
  tasks.cancel_on_wake(hung_up.derive(client), write)
}
