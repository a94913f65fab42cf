import random
import ./task { Child }

fn Task.split(edit self, names: [Name], children: [Name]) {
  self = @apply(names, 1, :take_on).task
  self = @apply(names, 1, :split(children.map(name => Child { name, weight: 1 }))).task
}

// Holds a picture of a small job, and then the news that it's gone.
fn sample() -> Outbox {
  var job = Task.new_job("job", 1), outbox = Outbox()
  job.split([], ["a", "b"])
  job.split(["a"], ["x", "y"])
  outbox.add(:picture(Watch { branch: ["job"], depth: 2, step: 1 }, Frozen.of(job)))
  outbox.add(:news(Frozen.of(change.removed(job))))
  outbox
}

const picture = """
  task job running 0.00% failed=0 lost=0
  task job/a running 0.00% failed=0 lost=0
  task job/a/x waiting 0.00% failed=0 lost=0
  task job/a/y waiting 0.00% failed=0 lost=0
  task job/b waiting 0.00% failed=0 lost=0

  """

const news = "gone job/a/x\ngone job/a/y\ngone job/a\ngone job/b\ngone job\n"

test "chunks of any size give each line once and in order, and the count follows them" {
  var outbox = sample(), text = "", finished = 0
  size = each(1..280)
  while outbox.message_count() > 0 {
    chunk = outbox.take_chunk(2, size)
    expect chunk.text.ends_with("\n") and chunk.text.size < size + 43
    text += chunk.text
    finished += chunk.finished
    expect outbox.lines == 5 - text.count("gone")
  }

  expect text == picture + news and finished == 2
}

test "a chunk stops at the messages that were asked for, so that a reply can follow a picture" {
  var outbox = sample()
  expect outbox.burden() == 10
  expect outbox.take_chunk(1, 1000) == Chunk { text: picture, finished: 1 }
  expect outbox.burden() == 5
  expect outbox.take_chunk(1, 1000) == Chunk { text: news, finished: 1 }
}

fn random_path(edit rng: random.Rng) -> List<Name> {
  List.filled_by(rng.below(4), _ => "{rng.below(3)}")
}

// Returns the news that one worker has left a job of 40 tasks, or that the job is forgotten.
fn random_change(edit rng: random.Rng) -> Change {
  var job = Task.new_job("job", 1)
  job.split([], ["0", "1", "2"])
  for a in 0..3 {
    job.split(["{a}"], ["0", "1", "2"])
    for b in 0..3 { job.split(["{a}", "{b}"], ["0", "1", "2"]) }
  }

  for _ in 0..20 {
    job = job.apply(List.filled_by(3, _ => "{rng.below(3)}"), 2, :take_on).task
  }

  leaver = rng.below(3)
  change.between(job, job.without(leaver) else return change.removed(job))
}

fn written(message: Message, size: Int) -> Text {
  var outbox = Outbox(), text = ""
  outbox.add(message)
  while outbox.message_count() > 0 { text += outbox.take_chunk(1, size).text }

  expect outbox.burden() == 0
  text
}

test "a part that's picked as it's sent has the same lines as one that was selected" (seed: u64) {
  var rng = random.new(seed)
  whole = Frozen.of(random_change(edit rng))
  watches = List.filled_by(1 + rng.below(4), _ => {
    job: Name = if rng.below(8) == 0 { "other" } else { "job" }
    Watch { branch: [job] + random_path(edit rng), depth: rng.below(4), step: 1 }
  })

  part = watch.select(whole, watches) else return
  expect written(:news_within(whole, Frozen.of(watches), part.lines), 1 + rng.below(300))
    == written(:news(part), Int.max_value())
}

// Returns a job of up to 16 levels, one of which may be as wide as a level can be, and the path of
// a task on its lowest level.
fn deep_job(edit rng: random.Rng) -> (Task, List<Name>) {
  var job = Task.new_job("job", 1), names = List<Name>()
  wide_level = rng.below(30)
  for level in 0..min(1 + rng.below(30), 15) {
    width = if level == wide_level { task.max_children } else { 1 + rng.below(3) }
    job.split(names, List.filled_by(width, i => "{i}"))
    names.push("{rng.below(width)}")
  }

  (job.apply(names, 1, :take_on).task, names)
}

data Found { names: List<Name>, view: View }

// Lists every task, with parents first or last.
fn tasks_in(tree: Task, names: [Name], are_parents_first: Bool) -> List<Found> {
  own: List<Found> = [Found { names, view: change.view(tree) }]
  below =
    tree.children.flat_map(child => tasks_in(child.value, names + [child.name], are_parents_first))
  if are_parents_first { own + below } else { below + own }
}

fn is_within(names: [Name], asked: Watch) -> Bool {
  names.starts_with(asked.branch) and names.size - asked.branch.size <= asked.depth
}

test "every kind of message has all of its lines, at any depth and width" (seed: u64) {
  var rng = random.new(seed)
  (before, lowest) = deep_job(edit rng)
  after = match rng.below(3) {
    0 => before.apply(lowest, 1, :give_up("disk")).task
    1 => before.apply(lowest, 1, :report(task.Units { done: 1, total: 1 })).task
    else => before.without(1) else panic("the worker holds the job")
  }

  watches = List.filled_by(1 + rng.below(3), _ => {
    branch: List<Name> = ["job"] + lowest[..rng.below(lowest.size + 1)]
    Watch { branch, depth: rng.below(20), step: 1 }
  })

  var all = "", wanted = ""
  earlier = tasks_in(before, ["job"], false)
  for at, now in tasks_in(after, ["job"], false) {
    if now == earlier[at] { continue }
    all += change.line(now.names, now.view)
    if watches.any(asked => is_within(now.names, asked)) {
      wanted += change.line(now.names, now.view)
    }
  }

  size = 1 << rng.below(16)
  whole = Frozen.of(change.between(before, after))
  expect written(:news(whole), size) == all
  expect written(:news_within(whole, Frozen.of(watches), wanted.count("\n")), size) == wanted

  branch = task.find(Frozen.of(after), watches[0].branch[1..]) else panic("it's in the job")
  pictured = tasks_in(after, ["job"], true).filter(found => is_within(found.names, watches[0]))
  expect written(:picture(watches[0], branch), size)
    == pictured.map(found => change.line(found.names, found.view)).join("")
}
