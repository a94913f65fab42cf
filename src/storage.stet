// Keeps the journal in the folder of --data. One task writes it for all the connections, so that
// the changes that arrive together share a sync.
import io
import shared_state
import tasks
import server/wal
import ./broker { Shared }
import ./entry { Entry, Replay }
import ./journal
import ./saving { Saved, entry_count, has_saved, unwritten_since }

const log_name = "jobs"
const log_files: List<Text> = ["{log_name}.0", "{log_name}.1"]
const record_size = 64 << 10

// The log is rewritten when it has doubled and grown by this much, or when half of the tasks and
// at least this many have gone.
const min_growth = 1 << 20
const min_tasks_gone = 1_000

// How long to gather reports that nobody is waiting for.
const pause = 100ms

// Locks the folder, and replays what it holds into `jobs`.
pub fn open(folder: Path, edit jobs: Replay) -> wal.Writer {
  absent = log_files.filter(name => io.stat_no_follow("{folder}/{name}") is none) catch e {
    give_up("can't use the data folder: {e}")
  }

  var log = wal.open(folder, log_name, record => jobs.add(record)) catch e {
    // It makes any file that's missing before it looks for damage.
    if e.cause is :damaged {
      for name in absent {
        io.remove("{folder}/{name}") catch why { Log.line("{why}") }
      }
    }

    give_up("can't use the data folder: {e.detail()}")
  }

  log.set_checkpoint_size(min_growth)
  log
}

// Saves the broker's changes for as long as `serve` runs, and then any that are left.
pub fn save_during(serve: fn()) {
  tasks.cancel_when(
    () => {
      if not wal.checkpoint_now() { give_up("can't save the jobs in the data folder") }
      saved_tasks = task_count()
      tasks.cancel_when(serve, () => _ = tasks.all(keep_saving, () => keep_shrinking(saved_tasks)))
      save()
      _ = wal.checkpoint_now()  // This only saves space and the next startup's time.
    },
    () => wal.run_writer(write_checkpoint, _ => true),
  )
}

// Records that the broker is listening, and calls `announce` to say so. Nothing that could fail
// may come between the two, since a write that's refused has done nothing, but one whose sync
// fails may have.
pub fn come_up(announce: fn()) {
  has_jobs = task_count() > 0
  var record = List<u8>()
  shared_state.change(Shared, (state, _) => state.come_up()).add_to(edit record)
  if has_jobs { write(record) }
  announce()
  save()
}

fn keep_saving() {
  while journal.has_work.wait_until(has_unsaved) and tasks.may_wait() {
    _ = journal.has_work.wait_until(pause, is_waited_for)
    save()

    // Damage to the last sync's records looks like a crash, so follow them with an empty one.
    if not journal.has_work.wait_until(pause, has_unsaved) { write([]) }
  }
}

// The log knows when it has grown, but not when the jobs that it holds have gone.
fn keep_shrinking(saved_tasks: Int) {
  var peak = saved_tasks
  while tasks.sleep(1s) is :woke {
    count = task_count()
    peak = max(peak, count)
    if peak - count >= max(count, min_tasks_gone) and wal.checkpoint_now() { peak = count }
  }
}

fn task_count() -> Int { shared_state.read(Shared, state => state.task_count) }

fn has_unsaved() -> Bool { not has_saved(entry_count()) }

fn is_waited_for() -> Bool {
  not has_saved(saving.needed_for_state()) or saving.is_behind()
}

fn save() {
  write_entries()
  count = entry_count()
  if not wal.wait_synced(wal.last_seq()) {
    if tasks.is_canceled() { return }
    give_up("can't save a change: the disk didn't confirm it")
  }

  Saved.note_synced(count)
}

// This doesn't wait, so when it returns, the log has every change so far.
fn write_entries() {
  Saved.note_written(entry_count(), unwritten_since() else return)

  // When memory is very short, a change that removes nothing panics. So this looks first.
  while unwritten_since() is not none {
    write(shared_state.change(Shared, (state, _) => state.journal.take_record(record_size)))
  }
}

fn write(record: [u8]) {
  _ = wal.write(record) catch e { give_up("can't save a change: {e}") }
}

// Trees never change, so the connections can carry on while these versions of them are written.
fn write_checkpoint(checkpoint: wal.Checkpoint) -> Bool {
  write_entries()
  checkpoint.set_last_seq(wal.last_seq())
  var jobs = shared_state.read(Shared, state => state.every_job()), record = List<u8>()
  expired = shared_state.read(Shared, state => state.expired)
  {
    while jobs.pop() is some((root, idle_since)) {
      entry.list_job(root.value, idle_since, next => add_entry(checkpoint, edit record, next))
    }

    if expired is some(unrestored) {
      for job in unrestored.jobs {
        entry.list_job(job.root, job.idle_since, next => add_entry(checkpoint, edit record, next))
      }
    }
  } catch Canceled(_) {
    return false
  }

  checkpoint.put(record)
  true
}

fn add_entry(checkpoint: wal.Checkpoint, edit record: List<u8>, next: Entry) {
  next.add_to(edit record)
  if record.size < record_size { return }
  checkpoint.put(record)
  record.clear()
  if not checkpoint.yield_now() { fail Canceled {} }
}

type Canceled {}

// This is like a crash, so no client hears of what wasn't saved.
fn give_up(why: LogLine) -> never {
  Log.line(why)
  tasks.quit(1)
}
