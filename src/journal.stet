// The entries that are on their way to the disk. It's part of the broker's state, so a change and
// its entry are committed together or not at all. Entries are numbered from 1 in each run.
import shared_state { Queue, Tx, Visitor }
import tasks
import ./entry { Entry }

// This is woken when there's something to write, and again when someone may be waiting for it.
pub const has_work = tasks.Notify.new()

pub type Journal {
  pub readonly is_on: Bool,  // Whether the jobs are saved.
  unwritten: Queue<List<u8>> = Queue(),
  oldest: MonotonicTime = MonotonicTime.distant_past(),  // When the first of those was added.
  pub readonly count: Int = 0,  // How many entries there have been.
  pub readonly last_urgent: Int = 0,  // The state mustn't be shown until this one is saved.
}

// One that isn't on drops every entry.
pub fn Journal.new(is_on: Bool) -> Journal { Journal { is_on } }

pub fn Journal.visit_tables(edit self, edit visitor: Visitor) { @unwritten.visit(edit visitor) }

pub fn Journal.add(edit self, edit tx: Tx, entry: fn() -> Entry) {
  if not @is_on { return }
  added = entry()
  is_urgent = not (added is :acted(_, action, _) and action.is_partial_report())
  if @unwritten.is_empty() { @oldest = Clock.monotonic() }
  if is_urgent or @unwritten.is_empty() { tx.wake_all(has_work) }
  var encoded = List<u8>()
  added.add_to(edit encoded)
  @unwritten.push_back(encoded)
  @count += 1
  if is_urgent { @last_urgent = @count }
}

pub fn Journal.unwritten_since(self) -> MonotonicTime? {
  if @unwritten.is_empty() { none } else { @oldest }
}

// Removes the oldest entries, until they make a record of at least `size` bytes or none is left.
pub fn Journal.take_record(edit self, size: Int) -> List<u8> {
  var record = List<u8>()
  while record.size < size and @unwritten.pop_front() is some(next) { record.extend(next) }

  record
}
