import ./task { Child, Units }

const noon = Moment.from_seconds(1_800_014_400)
const halves = Action.split([Child { name: "b", weight: 1 }, Child { name: "a", weight: 1 }])

pub fn record_of(entries: [Entry]) -> List<u8> {
  var record = List<u8>()
  for entry in entries { entry.add_to(edit record) }

  record
}

fn only_job(records: [List<Entry>]) -> SavedJob {
  var replay = Replay()
  for entries in records { expect replay.add(record_of(entries)) }

  expect replay.jobs.size == 1
  replay.next_job() else panic("there's one job")
}

fn half_done_job() -> SavedJob {
  only_job([
    [:started("j"), :started("other"), :removed("j")],
    [:started("j"), :acted(["j"], halves, none), :removed("other")],
    [:acted(["j", "a"], :report(Units { done: 1, total: 1 }), none), :abandoned("j", noon)],
  ])
}

test "a job's changes are replayed in order" {
  job = half_done_job()
  root = job.root.restored()
  expect job.idle_since == noon and root.percent == 5000
  expect root.children.map(child => (child.name, child.status)) == [("b", :lost), ("a", :done)]
}

test "a job that's taken up again is no longer idle" {
  job = only_job([[:started("j"), :abandoned("j", noon), :acted(["j"], :take_on, none)]])
  expect job.idle_since is none
}

test "a startup removes the jobs that had expired, and dates those that have no earlier date" {
  (saved, expected): (Moment?, Moment) =
    each((none, noon), (noon + 1h, noon), (noon - 59m, noon - 59m))
  job = only_job([
    [:started("old"), :abandoned("old", noon - 1h)],
    [:started("j"), :acted(["j"], :take_on, saved), :came_up(noon, noon - 1h)],
  ])
  expect job.idle_since == expected
}

test "a checkpoint gives the same job, however it's cut into records" {
  root = half_done_job().root.restored()
  var entries = List<Entry>()
  if each(true, false) {
    list_job(root, noon, entry => entries.push(entry))
  } else {
    saved = half_done_job()
    list_job(saved.root, saved.idle_since, entry => entries.push(entry))
  }

  job = only_job(entries.chunks(each(1, 2, 100)).map(chunk => copy chunk))
  expect job.root.restored() == root and job.idle_since == noon
}

test "a record that makes no sense is refused" {
  row = Row { name: "j", weight: 1 }
  entries: List<Entry> = each(
    [:started("j"), :started("j")],
    [:removed("j")],
    [:abandoned("j", noon)],
    [:acted(["j"], :take_on, none)],
    [:started("j"), :acted(["j", "a"], :take_on, none)],
    [:task(row, 1)],
    [:task(row, -1)],
    [:job(none)],
    [:task(row, 0), :task(row, 0), :job(none)],
    [:task(row, 0), :task(row, 0), :task(row, 2)],
  )
  var replay = Replay()
  expect not replay.add(record_of(entries))
  expect not replay.add("not a record")
}
