import random
import ./task { Child }

fn Task.split(edit self, names: [Name], children: [Name]) {
  self = @apply(names, 1, :take_on).task
  self = @apply(names, 1, :split(children.map(name => Child { name, weight: 1 }))).task
}

// Holds a picture of a small job, and then the news that it's gone.
fn sample() -> Outbox {
  var job = Task.new_job("job", 1), outbox = Outbox()
  job.split([], ["a", "b"])
  job.split(["a"], ["x", "y"])
  outbox.add(:picture(Watch { branch: ["job"], depth: 2, step: 1 }, Frozen.of(job)))
  outbox.add(:news(Frozen.of(change.removed(job))))
  outbox
}

const picture = """
  task job running 0.00% failed=0 lost=0
  task job/a running 0.00% failed=0 lost=0
  task job/a/x waiting 0.00% failed=0 lost=0
  task job/a/y waiting 0.00% failed=0 lost=0
  task job/b waiting 0.00% failed=0 lost=0

  """

const news = "gone job/a/x\ngone job/a/y\ngone job/a\ngone job/b\ngone job\n"

test "chunks of any size give each line once and in order, and the count follows them" {
  var outbox = sample(), text = "", finished = 0
  size = each(1..280)
  while outbox.message_count() > 0 {
    chunk = outbox.take_chunk(2, size)
    expect chunk.text.ends_with("\n") and chunk.text.size < size + 43
    text += chunk.text
    finished += chunk.finished
    expect outbox.lines == 5 - text.count("gone")
  }

  expect text == picture + news and finished == 2
}

test "a chunk stops at the messages that were asked for, so that a reply can follow a picture" {
  var outbox = sample()
  expect outbox.burden() == 10
  expect outbox.take_chunk(1, 1000) == Chunk { text: picture, finished: 1 }
  expect outbox.burden() == 5
  expect outbox.take_chunk(1, 1000) == Chunk { text: news, finished: 1 }
}

fn random_path(edit rng: random.Rng) -> List<Name> {
  List.filled_by(rng.below(4), _ => "{rng.below(3)}")
}

// Returns the news that one worker has left a job of 40 tasks, or that the job is forgotten.
fn random_change(edit rng: random.Rng) -> Change {
  var job = Task.new_job("job", 1)
  job.split([], ["0", "1", "2"])
  for a in 0..3 {
    job.split(["{a}"], ["0", "1", "2"])
    for b in 0..3 { job.split(["{a}", "{b}"], ["0", "1", "2"]) }
  }

  for _ in 0..20 {
    job = job.apply(List.filled_by(3, _ => "{rng.below(3)}"), 2, :take_on).task
  }

  leaver = rng.below(3)
  change.between(job, job.without(leaver) else return change.removed(job))
}

fn written(message: Message, size: Int) -> Text {
  var outbox = Outbox(), text = ""
  outbox.add(message)
  while outbox.message_count() > 0 { text += outbox.take_chunk(1, size).text }

  expect outbox.burden() == 0
  text
}

test "a part that's picked as it's sent has the same lines as one that was selected" (seed: u64) {
  var rng = random.new(seed)
  whole = Frozen.of(random_change(edit rng))
  watches = List.filled_by(1 + rng.below(4), _ => {
    job: Name = if rng.below(8) == 0 { "other" } else { "job" }
    Watch { branch: [job] + random_path(edit rng), depth: rng.below(4), step: 1 }
  })

  part = watch.select(whole, watches) else return
  expect written(:news_within(whole, Frozen.of(watches), part.lines), 1 + rng.below(300))
    == written(:news(part), Int.max_value())
}
