// Compares every reply and every update with the model's, over long random sessions.
import random
import ./entry { Replay }
import ./model { Model }

const client_count = 3

const odd_words: List<Text> = [
  "0",
  "-1",
  "9",
  "0.001",
  "100.01",
  "1000000000000001",
  "x:0",
  "a/x",
  "a//x",
  "é",
  "\x1b",
  "x".repeat(65),
  "x".repeat(257),
  "a" + "/x".repeat(15),
  "a" + "/x".repeat(16),
]

fn pick(edit rng: random.Rng, choices: [Text]) -> Text {
  rng.choice(choices) else panic("there's nothing to pick")
}

// Small amounts often land exactly on a step, and large ones would show any rounding.
fn random_amount(edit rng: random.Rng) -> Int {
  match rng.below(8) {
    0 => 1_000_000_000_000_000 - rng.below(3)
    1 => 1 + rng.below(1_000_000_000_000_000)
    2 => 1 + rng.below(20_000)
    else => 1 + rng.below(7)
  }
}

fn random_step(edit rng: random.Rng) -> Text {
  if rng.below(4) == 0 { return "{rng.below(100)}.{(1 + rng.below(99)).zero_pad(2)}" }
  pick(edit rng, ["0.01", "0.5", "1", "7", "12.5", "25", "33.33", "99.99", "100"])
}

fn random_command(edit rng: random.Rng, target: Str) -> Text {
  job = pick(edit rng, ["a", "ab"])
  match rng.below(21) {
    0 => "start {job}"
    1 if rng.below(4) == 0 => "forget {job}"
    1 | 2 => "fail {target}{pick(edit rng, ["", " disk full", "  café \t closed ", " lost=9"])}"
    3 => "unwatch {target}"
    4 | 5 => {
      branch = pick(edit rng, [job, target])
      "watch {branch} {rng.below(4)} {random_step(edit rng)}"
    }
    6..=9 if target.count("/") < 3 => {
      count = 1 + rng.below(3)
      var children = List.filled_by(count, i => "{"x".repeat(i + 1)}:{random_amount(edit rng)}")
      if rng.below(10) == 0 { children.push("x:1") }
      "split {target} {children.join(" ")}"
    }
    6..=15 => "take {target}"
    16 => "skip {target}"
    else => {
      total = random_amount(edit rng)
      done = if rng.below(3) == 0 { total - rng.below(2) } else { rng.below(total + 1) }
      "report {target} {done} {total}"
    }
  }
}

// What a tool might print: any bytes and characters but a newline, often up to the size limit.
fn random_output(edit rng: random.Rng) -> List<u8> {
  var output = concat([" ", "x".repeat(if rng.below(2) == 0 { 240 + rng.below(17) } else { 0 })])
  for _ in 0..rng.below(20) {
    character = "{Char.of(u32(rng.below(1 << (5 + rng.below(17))))) else '\u{2028}'}"
    match rng.below(6) {
      0 => output.push(u8(rng.below(256)))
      1 => output.extend(character.bytes[..character.size - 1])
      2 => output.extend(pick(edit rng, [" ", " \t", "\r", "\x7f", "\u{85}", "\u{202e}"]))
      else => output.extend(character)
    }
  }

  output.filter(byte => byte != '\n')
}

// Drops, adds or replaces an argument, which usually makes the command a mistake.
fn damaged(edit rng: random.Rng, line: Str) -> Text {
  var words: List<Text> = line.words().map(word => "{word}")
  odd = pick(edit rng, odd_words)
  at = 1 + rng.below(words.size - 1)
  match rng.below(4) {
    0 => words.remove(at)
    1 => words.push(odd)
    else => words[at] = odd
  }

  words.join(" ")
}

// Takes all that's waiting for the client, in chunks of a few lines.
fn collect(edit rng: random.Rng, client: ClientId) -> List<Text> {
  var text = ""
  while message_count(client) > 0 {
    size = 1 + rng.below(200)
    text += shared_state.change(
      Shared,
      (state, _) => state.audience.take_chunk(client, 1, size),
    ).text
  }

  text.lines().map(line => "{line}")
}

fn lists_children_first(lines: [Text]) -> Bool {
  paths = lines.map(line => "{line.words().get(1) else ""}")
  for at, path in paths {
    if paths[at..].any(later => later.starts_with("{path}/")) { return false }
  }

  true
}

fn compare_session(edit rng: random.Rng, edit model: Model, steps: Int) {
  var target = "a", before = model.sights()
  for _ in 0..steps {
    // A task has to be taken before much else can happen to it, so stay with each for a while.
    if rng.below(3) == 0 { target = pick(edit rng, model.paths() + ["a/x"]) }

    // Most commands are refused unless they come from the task's holder.
    anyone = rng.below(client_count)
    client = if rng.below(3) == 0 { anyone } else { model.holder(target) else anyone }
    match rng.below(90) {
      0 => {
        while shared_state.change(Shared, (state, tx) => state.expire_one(edit tx, none, 0s)) {}
        model.expire()
      }
      1..=3 => {
        departure.disconnect(client)
        model.disconnect(client)
      }
      else => {
        intended = random_command(edit rng, target)
        line = match rng.below(8) {
          0 => concat([damaged(edit rng, intended)])
          1..=5 if intended.starts_with("fail") => concat([intended, random_output(edit rng)])
          else => concat([intended])
        }

        reply = model.run(client, line)
        expect answer(client, line)?.text == "{reply}\n"
        if reply == "ok" and line.starts_with("watch") {
          picture = collect(edit rng, client)
          expect picture.sorted() == model.picture().sorted()
          expect lists_children_first(picture.reversed())
        }
      }
    }

    after = model.sights()
    for each_client in 0..client_count {
      news = collect(edit rng, each_client)
      expect news.sorted() == model.news(before, after, each_client).sorted()
      expect lists_children_first(news)
    }

    before = after
  }
}

test "the broker agrees with the model" (seed: u64) with Shared = broker.new() {
  var rng = random.new(seed), model = Model.new()
  compare_session(edit rng, edit model, 400)
}

test "a broker that's restored from its journal goes on as if every client had left" (seed: u64) {
  var rng = random.new(seed), model = Model.new(), saved = Replay()
  for _ in 0..4 {
    with Shared = broker.restore(saved, forever) {
      expect saved.add(entry.record_of([
        shared_state.change(Shared, (state, _) => state.come_up()),
      ]))
      for job in ["a", "ab"] {
        line = "watch {job} 15 100"
        expect model.run(0, line) == "ok" and answer(0, line)?.text == "ok\n"
        expect collect(edit rng, 0).sorted() == model.picture().sorted()
      }

      compare_session(edit rng, edit model, 100)
      while shared_state.read(Shared, state => state.journal.unwritten_since()) is not none {
        expect saved.add(shared_state.change(Shared, (state, _) => state.journal.take_record(100)))
      }
    }

    for client in 0..client_count { model.disconnect(client) }
  }
}

test "a client's last lines have the usual limit, however they're split"
    with Shared = broker.new() {
  size = each(max_line_size, max_line_size + 1)
  input = "start j\n{"ping".pad_end(size)}{each("\n", "\r\n")}report j 1 1\n"
  var parts = Deque<List<u8>>()
  for part in input.bytes[3..].chunks(each(1, 5000, input.size)) { parts.push_back(copy part) }

  run_last_lines(1, input.bytes[..3], () => parts.pop_front())
  expect answer(2, "take j")?.text
    == if size == max_line_size { "error already_done\n" } else { "error taken\n" }
}

test "no updates are kept for a client that has left" with Shared = broker.new() {
  _ = answer(1, "watch j 0 1")
  run_last_lines(1, "start j\nwatch j 1 1\nsplit j a:1\n".bytes, () => none)
  expect message_count(1) == 0
}

test "a report is answered ahead of its save, unless saving has fallen behind"
    with Shared = broker.restore(Replay(), forever) {
  expect answer(1, "start j")?.entries_needed == 1
  expect answer(1, "report j 1 3")?.entries_needed == 0
  expect answer(2, "report j 1 3")?.entries_needed == 1

  _ = tasks.sleep(400ms)
  expect tasks.within(1m, () => answer(1, "report j 2 3")) is :cut_short(_)
}
