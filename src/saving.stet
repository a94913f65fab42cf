// How far the journal has been saved, and who has to wait for that. storage.stet does the saving.
// Without --data there are no entries, so nothing here ever waits.
import shared_state
import tasks
import ./broker { Shared }
import ./journal

// How long an entry may go unsaved before all other work has to wait for it.
const max_lag = 300ms

const more_saved = tasks.Notify.new()

// This is outside the broker's state, where a change can fail if memory is short.
pub shared port Saved = Tracker {
  count,
  syncing_since,
  is_delaying_reports,
  note_written,
  note_synced,
  add_report_delays,
}

default Saved = Tracker {}

// The entries that are in the log and have yet to be synced.
data Syncing { last: Int, since: MonotonicTime }

type Tracker {
  synced: Int = 0,  // How many of the journal's entries are safe from a crash.
  syncing: Syncing? = none,
  report_delays: Int = 0,  // See ReportDelay.
}

fn Tracker.count(self) -> Int { @synced }

fn Tracker.syncing_since(self) -> MonotonicTime? { @syncing?.since }

fn Tracker.is_delaying_reports(self) -> Bool { @report_delays > 0 }

fn Tracker.note_written(edit self, last: Int, since: MonotonicTime) {
  @syncing = Syncing { last, since: @syncing?.since else since }
}

fn Tracker.note_synced(edit self, count: Int) {
  @synced = count
  if @syncing is some(entries) and entries.last <= count { @syncing = none }
  more_saved.wake_all()
}

fn Tracker.add_report_delays(edit self, count: Int) { @report_delays += count }

// While there's one of these, even a report is saved before anyone is told of it.
pub unique type ReportDelay {} cleanup Saved.add_report_delays(-1)

pub fn ReportDelay.new() -> ReportDelay {
  Saved.add_report_delays(1)
  journal.has_work.wake_all()
  ReportDelay {}
}

pub fn entry_count() -> Int { shared_state.read(Shared, state => state.journal.count) }

pub fn unwritten_since() -> MonotonicTime? {
  shared_state.read(Shared, state => state.journal.unwritten_since())
}

// Returns how many entries have to be saved before anyone is told of the state as it is now.
pub fn needed_for_state() -> Int {
  if Saved.is_delaying_reports() { return entry_count() }
  shared_state.read(Shared, state => state.journal.last_urgent)
}

// The same for the `ok` of a report that's short of its total, which gives nothing else away.
pub fn needed_for_report() -> Int {
  if Saved.is_delaying_reports() { entry_count() } else { 0 }
}

pub fn has_saved(count: Int) -> Bool { Saved.count() >= count }

// Returns false if the task was canceled first.
pub fn wait_until_saved(count: Int) -> Bool { more_saved.wait_until(() => has_saved(count)) }

// When saving will be behind, or none if everything is saved.
pub fn deadline() -> MonotonicTime? {
  (try (Saved.syncing_since() else unwritten_since())) + max_lag
}

pub fn has_passed(time: MonotonicTime?) -> Bool { time is some(past) and Clock.monotonic() > past }

pub fn is_behind() -> Bool { has_passed(deadline()) }

// Reports don't wait for their own save, and saving needs the same core as everything else. So all
// work begins here, or enough of it would keep a report from the disk for over a second. This also
// stops a slow disk from letting reports fill memory.
pub fn wait_if_behind() {
  while is_behind() and wait_until_saved(entry_count()) {}
}
