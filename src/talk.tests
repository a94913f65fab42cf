// Compares every reply and every update with the model's, over long random sessions.
import random
import ./model { Model }

const client_count = 3

fn pick(edit rng: random.Rng, choices: [Text]) -> Text {
  rng.choice(choices) else panic("there's nothing to pick")
}

// Small amounts often land exactly on a step, and large ones would show any rounding.
fn random_amount(edit rng: random.Rng) -> Int {
  match rng.below(8) {
    0 => 1_000_000_000_000_000 - rng.below(3)
    1 => 1 + rng.below(1_000_000_000_000_000)
    2 => 1 + rng.below(20_000)
    else => 1 + rng.below(7)
  }
}

fn random_step(edit rng: random.Rng) -> Text {
  if rng.below(4) == 0 { return "{rng.below(100)}.{(1 + rng.below(99)).zero_pad(2)}" }
  pick(edit rng, ["0.01", "0.5", "1", "7", "12.5", "25", "33.33", "99.99", "100"])
}

fn random_command(edit rng: random.Rng, target: Str) -> Text {
  job = pick(edit rng, ["a", "ab"])
  match rng.below(20) {
    0 => "start {job}"
    1 if rng.below(4) == 0 => "forget {job}"
    1 | 2 => "fail {target}{pick(edit rng, ["", " disk full", "  café \t closed ", " lost=9"])}"
    3 => "unwatch {target}"
    4 | 5 => {
      branch = pick(edit rng, [job, target])
      "watch {branch} {rng.below(4)} {random_step(edit rng)}"
    }
    6..=9 if target.count("/") < 3 => {
      count = 1 + rng.below(3)
      children = List.filled_by(count, i => "{"x".repeat(i + 1)}:{random_amount(edit rng)}")
      "split {target} {children.join(" ")}"
    }
    6..=15 => "take {target}"
    else => {
      total = random_amount(edit rng)
      done = if rng.below(3) == 0 { total - rng.below(2) } else { rng.below(total + 1) }
      "report {target} {done} {total}"
    }
  }
}

fn collect(client: ClientId) -> List<Text> {
  var lines = List<Text>()
  for message in shared_state.change(Shared, (state, _) => state.take_messages(client)) {
    message.each_line(line => lines.push(line.trim_suffix("\n")))
  }

  lines
}

test "the broker agrees with the model" (seed: u64) with Shared = broker.new() {
  var rng = random.new(seed), model = Model.new(), target = "a"
  var before = model.sights()
  for _ in 0..300 {
    // A task has to be taken before much else can happen to it, so stay with each for a while.
    if rng.below(3) == 0 { target = pick(edit rng, model.paths() + ["a/x"]) }

    // Most commands are refused unless they come from the task's holder.
    anyone = rng.below(client_count)
    client = if rng.below(3) == 0 { anyone } else { model.holder(target) else anyone }
    var picture = List<Text>()
    if rng.below(30) == 0 {
      disconnect(client)
      model.disconnect(client)
    } else {
      line = random_command(edit rng, target)
      expect (answer(client, line) == "ok\n") == model.run(client, line)
      if line.starts_with("watch") { picture = model.picture() }
    }

    after = model.sights()
    for each_client in 0..client_count {
      var owed = model.news(before, after, each_client)
      if each_client == client { owed.extend(picture) }
      expect collect(each_client).sorted() == owed.sorted()
    }

    before = after
  }
}
