// Compares every reply and every update with the model's, over long random sessions.
import random
import ./model { Model }

const client_count = 3

fn pick(edit rng: random.Rng, choices: [Text]) -> Text {
  rng.choice(choices) else panic("there's nothing to pick")
}

fn random_command(edit rng: random.Rng, target: Str) -> Text {
  job = pick(edit rng, ["a", "ab"])
  match rng.below(20) {
    0 => "start {job}"
    1 if rng.below(4) == 0 => "forget {job}"
    1 | 2 => "fail {target}"
    3 => "unwatch {target}"
    4 | 5 => {
      branch = pick(edit rng, [job, target])
      "watch {branch} {rng.below(4)} {pick(edit rng, ["1", "7", "25", "100"])}"
    }
    6..=9 if target.count("/") < 3 => {
      children = List.filled_by(1 + rng.below(3), i => "{"x".repeat(i + 1)}:{1 + rng.below(3)}")
      "split {target} {children.join(" ")}"
    }
    6..=15 => "take {target}"
    else => {
      total = 1 + rng.below(7)
      "report {target} {rng.below(total + 1)} {total}"
    }
  }
}

fn collect(client: ClientId) -> List<Text> {
  var lines = List<Text>()
  for message in shared_state.change(Shared, (state, _) => state.take_messages(client)) {
    message.each_line(line => lines.push(line.trim_suffix("\n")))
  }

  lines
}

test "the broker agrees with the model" (seed: u64) with Shared = broker.new() {
  var rng = random.new(seed), model = Model.new(), target = "a"
  for _ in 0..300 {
    before = copy model

    // A task has to be taken before much else can happen to it, so stay with each for a while.
    if rng.below(3) == 0 { target = pick(edit rng, model.paths() + ["a/x"]) }

    // Most commands are refused unless they come from the task's holder.
    anyone = rng.below(client_count)
    client = if rng.below(3) == 0 { anyone } else { model.holder(target) else anyone }
    var picture = List<Text>()
    if rng.below(30) == 0 {
      disconnect(client)
      model.disconnect(client)
    } else {
      line = random_command(edit rng, target)
      expect (answer(client, line) == "ok\n") == model.run(client, line)
      if line.starts_with("watch") { picture = model.picture() }
    }

    for each_client in 0..client_count {
      var owed = model.news(before, each_client)
      if each_client == client { owed.extend(picture) }
      expect collect(each_client).sorted() == owed.sorted()
    }
  }
}
