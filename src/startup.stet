// How a broker with --data gets its jobs back. main takes these steps:
// 1. `storage.open` replays the folder.
// 2. `restore` builds the broker, and sets aside the jobs that have expired.
// 3. `storage.save_during` writes the folder afresh, and the port is opened.
// 4. `storage.come_up` saves the entry from `Broker.come_up`, and says that it's listening.
//
// Any step may fail, and a start that fails mustn't cost a job or any of its time. So until the
// last, the folder keeps just what was read from it, with the expired jobs and the old dates.
part of broker

// The saved jobs that had been idle since `cutoff`, and so weren't restored.
pub data Expired { cutoff: Moment, jobs: List<SavedJob> = [], task_count: Int = 0 }

// Returns a broker that keeps a journal, and has the saved jobs. It has yet to come up.
pub fn restore(take saved: Replay, keep: Duration) -> SharedState<Broker> {
  shared_state.new(Broker.restored(saved, keep), Broker.visit_tables)
}

fn Broker.restored(take saved: Replay, keep: Duration) -> Broker {
  var broker = Broker { journal: Journal(is_on: true) }, trees = List<(Moment?, Frozen<Task>)>()
  var expired = Expired { cutoff: Clock.now() - keep }
  while saved.next_job() is some(job) {
    size = job.root.size()
    broker.task_count += size
    if job.has_expired(expired.cutoff) {
      expired.task_count += size
      expired.jobs.push(job)
      continue
    }

    trees.push((job.idle_since, Frozen.of(job.root.restored())))
  }

  // The tables are filled last, or they could double where they had only grown by an eighth.
  trees.sort_by(((date, _)) => (date is none, date else Moment.epoch()))
  for (date, root) in trees {
    broker.jobs.put(root.name, Job { root, idle: :restored(date) })
    broker.idle_jobs.push_back(root.name)
  }

  broker.expired = Frozen.of(expired)
  broker
}

// Drops the jobs that had expired, and starts the time of those that were held. Returns the entry
// that says so. It isn't put in the journal, where adding one fails if memory is very short.
pub fn Broker.come_up(edit self) -> Entry {
  expired = @expired.take() else panic("a broker comes up once")
  now = Instant.now()
  @task_count -= expired.task_count
  @came_up = now
  :came_up(now.date, expired.cutoff)
}
