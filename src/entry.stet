// What the broker saves, and how a restart reads it back. The log is a series of records, each of
// which has whole entries, end to end. It begins with a checkpoint of every job, and then has their
// changes.
import bytes { Bytes }
import ./idle
import ./path { Name, TaskPath }
import ./task { Action, Row, SavedTask, Task }

// `idle_since` is when the job was left with no holder. It's in the same entry as the change that
// left it so, since a crash mustn't come between them.
pub type Entry is Bytes =
  | started(Name)
  | acted(TaskPath, Action, idle_since: Moment?)
  | abandoned(Name, idle_since: Moment)  // Its last holder has gone.
  | removed(Name)
  // A checkpoint lists each task after its children, and ends each job with `job`.
  | task(Row, child_count: Int)
  | job(idle_since: Moment?)
  // A broker began to listen. Jobs that had been idle since `cutoff` are gone, and the rest count
  // from `date` at the latest. It's one entry, so that a start does all of that or none.
  | came_up(date: Moment, cutoff: Moment)

pub fn Entry.add_to(self, edit record: List<u8>) { bytes.encode_to(self, edit record) }

// A checkpoint lists live tasks, and also saved ones that haven't been restored.
pub trait Listed {
  own_row(self) -> Row
  child_count(self) -> Int
  child(self, at: Int) -> read Self
}

pub Task is Listed {
  fn own_row(self) -> Row { @row() }
  fn child_count(self) -> Int { @children.size }
  fn child(self, at: Int) -> read Task { @children[at].value }
}

pub SavedTask is Listed {
  fn own_row(self) -> Row { @row }
  fn child_count(self) -> Int { @children.size }
  fn child(self, at: Int) -> read SavedTask { @children[at] }
}

// Passes `add` the entries that stand for a job in a checkpoint.
pub fn list_job<E>(root: any Listed, idle_since: Moment?, add: fn(take Entry) fails E) fails E {
  list_tasks(root, add)
  add(:job(idle_since))
}

fn list_tasks<E>(branch: any Listed, add: fn(take Entry) fails E) fails E {
  for at in 0..branch.child_count() { list_tasks(branch.child(at), add) }

  add(:task(branch.own_row(), branch.child_count()))
}

pub data SavedJob { root: SavedTask, idle_since: Moment? = none }

pub fn SavedJob.has_expired(self, cutoff: Moment) -> Bool {
  @idle_since is some(date) and date <= cutoff
}

// The jobs that the records so far come to.
pub type Replay {
  jobs: Map<Text, SavedJob> = Map(),
  orphans: List<SavedTask> = [],  // The tasks of a checkpoint whose parent has yet to come.
}

pub fn Replay.new() -> Replay { Replay {} }

// Removes a job and returns it, so that its memory can be freed as soon as it's restored.
pub fn Replay.next_job(edit self) -> SavedJob? {
  if @jobs.is_empty() { return none }
  @jobs.swap_remove(copy @jobs.key_at(@jobs.size - 1))
}

// Returns false if the record can't be read, or can't have followed those before it.
pub fn Replay.add(edit self, record: [u8]) -> Bool {
  var at = 0
  while at < record.size {
    entry = bytes.try_decode_at<Entry>(record, edit at) else return false
    if not @apply(entry) { return false }
  }

  true
}

fn Replay.apply(edit self, take entry: Entry) -> Bool {
  match take entry {
    :started(name) => @add_job(SavedJob { root: SavedTask.leaf(name, 1) })
    :acted(target, action, idle_since) => {
      edit job = @jobs.get(target[0]) else return false
      job.idle_since = idle_since
      job.root.replay(target[1..], action)
    }
    :abandoned(name, idle_since) => {
      edit job = @jobs.get(name) else return false
      job.idle_since = idle_since
      true
    }
    :removed(name) => @jobs.swap_remove(name) is not none
    :task(row, child_count) => {
      if not 0 <= child_count <= @orphans.size { return false }
      children = @orphans.split_off(@orphans.size - child_count)
      @orphans.push(SavedTask.of(row, children) else return false)
      true
    }
    :job(idle_since) => {
      root = @orphans.pop() else return false
      @orphans.is_empty() and @add_job(SavedJob { root, idle_since })
    }
    :came_up(date, cutoff) => {
      @jobs.retain((_, job) => not job.has_expired(cutoff))
      for _, edit job in @jobs { job.idle_since = idle.counts_from(job.idle_since, date) }

      true
    }
  }
}

fn Replay.add_job(edit self, take job: SavedJob) -> Bool {
  name = copy job.root.row.name
  if @jobs.has(name) { return false }
  @jobs.put(name, job)
  true
}
