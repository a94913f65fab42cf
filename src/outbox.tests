import ./task { Child }

fn Task.split(edit self, names: [Name], children: [Name]) {
  self = @apply(names, 1, :take_on).task
  self = @apply(names, 1, :split(children.map(name => Child { name, weight: 1 }))).task
}

// Holds a picture of a small job, and then the news that it's gone.
fn sample() -> Outbox {
  var job = Task.new_job("job", 1), outbox = Outbox()
  job.split([], ["a", "b"])
  job.split(["a"], ["x", "y"])
  outbox.add(:picture(Watch { branch: ["job"], depth: 2, step: 1 }, Frozen.of(job)))
  outbox.add(:news(Frozen.of(change.removed(job))))
  outbox
}

const picture = """
  task job running 0.00% failed=0 lost=0
  task job/a running 0.00% failed=0 lost=0
  task job/a/x waiting 0.00% failed=0 lost=0
  task job/a/y waiting 0.00% failed=0 lost=0
  task job/b waiting 0.00% failed=0 lost=0

  """

const news = "gone job/a/x\ngone job/a/y\ngone job/a\ngone job/b\ngone job\n"

test "chunks of any size give each line once and in order, and the count follows them" {
  var outbox = sample(), text = "", finished = 0
  size = each(1..280)
  while outbox.message_count() > 0 {
    chunk = outbox.take_chunk(2, size)
    expect chunk.text.ends_with("\n") and chunk.text.size < size + 43
    text += chunk.text
    finished += chunk.finished
    expect outbox.lines == 5 - text.count("gone")
  }

  expect text == picture + news and finished == 2
}

test "a chunk stops at the messages that were asked for, so that a reply can follow a picture" {
  var outbox = sample()
  expect outbox.burden() == 10
  expect outbox.take_chunk(1, 1000) == Chunk { text: picture, finished: 1 }
  expect outbox.burden() == 5
  expect outbox.take_chunk(1, 1000) == Chunk { text: news, finished: 1 }
}
