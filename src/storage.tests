import system { FakeDisk }
import ./command
import ./gate
import ./saving { needed_for_report, needed_for_state }

with Fs, Disk, FileInfo, FileControl = FakeDisk.new()

fn obey(line: Str) {
  parsed = command.parse(line)
  shared_state.change(Shared, (state, tx) => state.run(edit tx, none, 1, parsed))
}

test "a change that's unwritten when a checkpoint begins isn't saved twice" {
  var jobs = Replay()
  var log = open("data", edit jobs)
  with Shared = broker.restore(jobs, forever), wal.Wal = edit log {
    tasks.cancel_when(
      () => {
        obey("start before")
        expect wal.checkpoint_now()
        obey("start after")
        save()
      },
      () => wal.run_writer(write_checkpoint, _ => true),
    )
  }

  var saved = Replay()
  wal.read("data", log_name, record => saved.add(record))
  names = List.filled_by(3, _ => saved.next_job()?.root.row.name)
  expect names == ["after", "before", none]
}

// Stands for a change that takes too long for any deadline.
fn run_slowly(line: Str) {
  parsed = command.parse(line)
  gate.change((state, tx, deadline) => {
    state.run(edit tx, deadline.map(_ => Clock.monotonic() - 1s), 2, parsed)
  })
}

fn race_slow_change() {
  for line in ["start j", "watch slow 0 1"] { obey(line) }

  save()
  obey("report j 1 3")
  expect needed_for_report() == 0
  tasks.all(
    () => {
      run_slowly("start slow")
      expect has_saved(3)
    },
    () => {
      _ = tasks.sleep(10ms)
      obey("report j 2 3")
      expect needed_for_report() == 3 and needed_for_state() == 3
      save()
    },
  )

  expect entry_count() == 4 and needed_for_report() == 0
}

test "a slow change is made once, and only when every report that was answered is saved" {
  var jobs = Replay()
  var log = open("data", edit jobs)
  with Shared = broker.restore(jobs, forever), wal.Wal = edit log {
    tasks.cancel_when(race_slow_change, () => wal.run_writer(write_checkpoint, _ => true))
  }
}

test "no change is made while an earlier one is overdue, even if it's only waiting for its sync" {
  var jobs = Replay()
  with Shared = broker.restore(jobs, forever), wal.Wal = open("data", edit jobs) {
    obey("start j")
    if each(true, false) { write_entries() }
    _ = tasks.sleep(400ms)
    expect tasks.within(1m, () => gate.change((state, _, _) => state.connect())) is :cut_short(_)
  }
}
