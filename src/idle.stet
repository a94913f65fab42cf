// How long a job has had no holder, which is what --keep goes by. A running broker counts that by
// the steady clock. Only the calendar means anything after a restart, so that's what's saved.

pub data Instant { time: MonotonicTime, date: Moment }

pub fn Instant.now() -> Instant { Instant { time: Clock.monotonic(), date: Clock.now() } }

// A job was left with no holder in this run, or was restored with the date that had been saved. It
// has no date if it was still held. Below, `came_up` is none until the restored broker listens.
pub type Idle = since(Instant) | restored(Moment?)

// A start may still fail until the broker has come up, so no restored job expires before that.
pub fn Idle.has_lasted(self, keep: Duration, came_up: Instant?) -> Bool {
  began = match self {
    :since(instant) => instant.time
    :restored(saved) => {
      startup = came_up else return false
      startup.time - (startup.date - counts_from(saved, startup.date))
    }
  }

  Clock.monotonic() - began >= keep
}

// For the same reason, the date that was read is saved unchanged until then.
pub fn Idle.date_to_save(self, came_up: Instant?) -> Moment? {
  match self {
    :since(instant) => instant.date
    :restored(saved) => if came_up is some(startup) {
      counts_from(saved, startup.date)
    } else {
      saved
    }
  }
}

// The date that a job counts from once a broker has come up. That's the startup's own if the job
// has none, or if its date seems to be ahead.
pub fn counts_from(idle_since: Moment?, startup: Moment) -> Moment {
  min(idle_since else startup, startup)
}
