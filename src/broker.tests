import tasks

fn Broker.obey(edit self, client: ClientId, lines: [Str]) {
  var tx = Tx.for_test()
  for line in lines { @run(edit tx, none, client, command.parse(line)) }
}

fn Broker.disconnect(edit self, client: ClientId) {
  var tx = Tx.for_test()
  while @next_job(client) is not none { @leave_next_job(edit tx, none, client) }

  @remove_client(client)
}

test "a job and the broker each hold only so many tasks" {
  var broker = Broker { quotas: Quotas { tasks_per_job: 3, tasks: 5 } }
  broker.obey(1, ["start one", "start two"])
  expect broker.obey(1, ["split one a:1 b:1 c:1"]) fails :job_too_large

  broker.obey(1, ["split one a:1 b:1"])
  expect broker.obey(1, ["split two a:1 b:1"]) fails :full

  broker.obey(1, ["start three"])
  expect broker.obey(1, ["start four"]) fails :full

  // Work carries on in a full broker, and a forgotten job gives its room back.
  broker.obey(1, ["take one/a", "take one/b", "report one/a 1 1", "report one/b 1 1", "forget one"])
  broker.obey(1, ["split two a:1 b:1", "start four"])
}

test "nothing is left of a job and its workers once it expires" {
  var broker = Broker {}, tx = Tx.for_test()
  broker.obey(1, ["start job", "split job a:1 b:1"])
  broker.obey(2, ["take job/a", "report job/a 1 1"])
  expect not broker.expire_one(edit tx, none, 0s)

  broker.disconnect(1)
  broker.disconnect(1)
  expect broker.jobs_by_worker.at(2).is_empty()
  expect broker.expire_one(edit tx, none, 0s)

  broker.disconnect(2)
  expect broker.jobs.is_empty() and broker.jobs_by_worker.is_empty() and broker.idle_jobs.is_empty()
  expect broker.workers_by_job.is_empty() and broker.task_count == 0
}

test "a worker can forget its own unfinished job, unless another holds part of it" {
  var broker = Broker {}
  broker.obey(1, ["start job", "split job a:1 b:1"])
  broker.obey(2, ["take job/a"])
  expect broker.obey(each(1, 2, 3), ["forget job"]) fails :job_in_use

  broker.obey(2, ["fail job/a"])
  broker.obey(1, ["forget job"])
  broker.disconnect(1)
  broker.disconnect(2)
  expect broker.jobs.is_empty()
}

fn saved(entries: List<entry.Entry>) -> Replay {
  var replay = Replay()
  expect replay.add(entry.record_of(entries))
  replay
}

test "restored jobs count toward the limits" {
  var before = Broker { journal: Journal(is_on: true) }, replay = Replay()
  before.obey(1, ["start one", "split one a:1 b:1", "start two"])
  expect replay.add(before.journal.take_record(1000))

  var broker = Broker.restored(replay, 1h)
  broker.quotas = Quotas { tasks_per_job: 3, tasks: 5 }
  expect broker.obey(1, ["take one/a", "split one/a x:1"]) fails :job_too_large

  broker.obey(1, ["start three"])
  expect broker.obey(1, ["start four"]) fails :full
}

test "restored jobs expire in the order that they became idle, and none counts from the future" {
  now = Clock.now()
  ages = [("young", 1m), ("ahead", -24h), ("over", 60m), ("old", 59m), ("ancient", forever)]
  entries = ages.flat_map(((name, age)) => {
    pair: List<entry.Entry> = [:started(name), :abandoned(name, now - age)]
    pair
  })

  var broker = Broker.restored(saved([:started("held")] + entries), 1h), tx = Tx.for_test()
  _ = broker.come_up()
  for (time, left) in [(0s, 4), (1m, 3), (57m, 3), (1m, 2), (59s, 2), (1s, 0)] {
    _ = tasks.sleep(time)
    while broker.expire_one(edit tx, none, 1h) {}
    expect broker.jobs.size() == left
  }
}

test "only a report that's short of its total may be shown before it's saved" {
  var broker = Broker { journal: Journal(is_on: true) }, tx = Tx.for_test()
  for line in ["start j", "split j a:1 b:1", "take j/a", "fail j/a", "take j/b", "report j/b 2 2"] {
    broker.obey(1, [line, "watch j 0 1", "ping"])
    expect broker.journal.last_urgent == broker.journal.count
  }

  broker.obey(1, ["take j/a", "report j/a 1 2"])
  expect broker.journal.last_urgent == 7 and broker.journal.count == 8

  broker.disconnect(1)
  expect broker.journal.last_urgent == 9

  if each(true, false) {
    broker.obey(2, ["forget j"])
  } else {
    _ = broker.expire_one(edit tx, none, 0s)
  }

  expect broker.journal.last_urgent == 10
}
