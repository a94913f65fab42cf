fn Audience.take_all(edit self, client: ClientId) -> Text {
  @take_chunk(client, @message_count(client), Int.max_value()).text
}

const started_line = "task job running 0.00% failed=0 lost=0\n"

fn watch_on(branch: TaskPath) -> Watch { Watch { branch, depth: 1, step: 1 } }

test "a client has at most 256 watches, and can still replace one" {
  var audience = Audience.new()
  for i in 0..256 { audience.watch(1, watch_on(["job-{i}"]), none) }

  audience.watch(1, watch_on(["job-0"]), none)
  expect audience.watch(1, watch_on(["another"]), none) fails :too_many_watches
}

test "a job is watched until a client's last watch on it ends" {
  var audience = Audience.new(), tx = Tx.for_test()
  started = change.added(Task.new_job("job", 9))
  audience.watch(1, watch_on(["job"]), none)
  audience.watch(1, watch_on(["job", "a"]), none)
  audience.unwatch(1, ["job", "a"])
  audience.publish(edit tx, none, started)
  expect audience.take_all(1) == started_line

  audience.unwatch(1, ["job"])
  audience.publish(edit tx, none, started)
  expect audience.message_count(1) == 0 and audience.by_job.is_empty()
  expect audience.unwatch(1, ["job"]) fails :not_watching
}

test "a client that leaves leaves nothing behind" {
  var audience = Audience.new()
  audience.watch(1, watch_on(["job"]), Frozen.of(Task.new_job("job", 9)))
  audience.watch(1, watch_on(["job", "a"]), none)
  audience.remove(1)
  expect audience.watchers.is_empty() and audience.by_job.is_empty()
}

test "a watcher that falls behind is cut off, and one that keeps up isn't" {
  var audience = Audience { max_backlog: 3 }, tx = Tx.for_test()
  for client in [1, 2] { audience.watch(client, watch_on(["job"]), none) }

  for _ in 0..each(4, 9) {
    audience.publish(edit tx, none, change.added(Task.new_job("job", 9)))
    expect audience.take_all(1) == started_line
  }

  expect audience.take_all(2) == "bye too_slow\n"
}

fn many_children() -> task.Children {
  List.filled_by(999, i => task.Child { name: "{i}", weight: 1 })
}

// A job of 1,000 tasks appears.
fn large_change() -> Change {
  change.added(Task.new_job("job", 9).apply([], 9, :split(many_children())).task)
}

test "the limit is 250,000 lines, and only those that a watcher asked for count" {
  var audience = Audience.new(), tx = Tx.for_test()
  for client in [1, 2] { audience.watch(client, watch_on(["job"]), none) }

  audience.watch(3, Watch { branch: ["job"], depth: 0, step: 1 }, none)
  news = large_change()
  for _ in 0..250 { audience.publish(edit tx, none, news) }

  // With one line sent, the first has 249,999 waiting, and the second has 250,000.
  expect audience.take_chunk(1, 1, 1).text == "task job/0 waiting 0.00% failed=0 lost=0\n"
  started = change.added(Task.new_job("job", 9))
  audience.publish(edit tx, none, started)
  expect audience.message_count(1) == 251
  expect audience.take_all(2) == "bye too_slow\n"

  audience.publish(edit tx, none, started)
  expect audience.take_all(1) == "bye too_slow\n"
  expect audience.take_all(3) == started_line.repeat(252)
}

test "the watcher with the most waiting is the first to be cut off for memory" {
  var audience = Audience.new(), tx = Tx.for_test()
  audience.watch(1, Watch { branch: ["job"], depth: 0, step: 1 }, none)
  audience.watch(2, watch_on(["job"]), none)
  audience.publish(edit tx, none, large_change())
  audience.watch(3, watch_on(["other"]), Frozen.of(Task.new_job("other", 9)))
  expect audience.burden == 1002

  audience.cut_off_heaviest(edit tx)
  expect audience.take_all(2) == "bye full\n" and audience.burden == 2

  // However a message leaves, its burden goes with it.
  for client in [1, 3] {
    if each(true, false) { _ = audience.take_all(client) } else { audience.remove(client) }
  }

  expect audience.burden == 0
}

test "watchers share a selection from a large change only if they want the same lines" {
  var audience = Audience.new(), tx = Tx.for_test()
  audience.watch(1, watch_on(["job", "7"]), none)
  audience.watch(2, watch_on(["job", "8"]), none)
  audience.watch(3, Watch { branch: ["job", "8"], depth: 1, step: 5000 }, none)
  audience.watch(3, watch_on(["other"]), none)
  audience.publish(edit tx, none, large_change())
  for (client, name) in [(1, 7), (2, 8), (3, 8)] {
    expect audience.take_all(client) == "task job/{name} waiting 0.00% failed=0 lost=0\n"
  }
}

test "a step still counts in a large change that moves a percentage" {
  var audience = Audience.new(), tx = Tx.for_test()
  audience.watch(1, Watch { branch: ["job"], depth: 0, step: 1 }, none)
  audience.watch(2, Watch { branch: ["job"], depth: 0, step: 10_000 }, none)
  half = Task.new_job("job", 9).apply([], 9, :report(task.Units { done: 1, total: 2 })).task
  split = half.apply([], 9, :split(many_children())).task
  audience.publish(edit tx, none, change.between(half, split))
  expect audience.take_all(1) == started_line and audience.message_count(2) == 0
}

test "more watchers than there's room to keep selections for still get just their own lines" {
  var audience = Audience.new(), tx = Tx.for_test()
  for client in 0..25 {
    audience.watch(client, Watch { branch: ["job"], depth: 1, step: 1 }, none)
    audience.watch(client, watch_on(["job", "0", "{client}"]), none)
  }

  first = Task.new_job("job", 9).apply([], 9, :split(many_children())).task
  second = first.apply(["0"], 9, :take_on).task.apply(["0"], 9, :split(many_children())).task
  audience.publish(edit tx, none, change.removed(second))
  expect audience.burden == 20 * 1001 + 5 * 1999  // The last five keep the whole change alive.

  rest = List.filled_by(999, i => "gone job/{i}\n").join("") + "gone job\n"
  for client in 0..25 {
    var text = ""
    while audience.message_count(client) > 0 { text += audience.take_chunk(client, 1, 5000).text }

    expect text == "gone job/0/{client}\n{rest}"
  }

  expect audience.burden == 0
}
