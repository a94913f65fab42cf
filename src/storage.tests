import system { FakeDisk }
import ./command

with Fs, Disk, FileInfo, FileControl = FakeDisk.new()

fn obey(line: Str) {
  parsed = command.parse(line)
  shared_state.change(Shared, (state, tx) => state.run(edit tx, 1, parsed))
}

test "a change that's unwritten when a checkpoint begins isn't saved twice" {
  var jobs = Replay()
  var log = open("data", edit jobs)
  with Shared = broker.restore(jobs, forever), wal.Wal = edit log {
    tasks.cancel_when(
      () => {
        obey("start before")
        expect wal.checkpoint_now()
        obey("start after")
        save()
      },
      () => wal.run_writer(write_checkpoint, _ => true),
    )
  }

  var saved = Replay()
  wal.read("data", log_name, record => saved.add(record))
  names = List.filled_by(3, _ => saved.next_job()?.root.row.name)
  expect names == ["after", "before", none]
}
