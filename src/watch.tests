import ./task { Status }

fn running(at: Percent) -> View {
  View { status: :running(1), percent: at, failed: 0, lost: 0 }
}

fn changed(name: Name, after: View?, children: List<Change>) -> Change {
  Change(name, running(0), after, children.map(child => Frozen.of(child)))
}

fn paths_in(part: Change, at: Str) -> List<Text> {
  var paths = part.children.flat_map(child => paths_in(child.value, "{at}/{child.name}"))
  if part.before != part.after { paths.push(at) }
  paths
}

// Returns the paths that are sent when every task of a small job moves by 0.01%, or is forgotten.
fn sent(watches: [Watch]) -> Text {
  paths = sent_for(running(1), watches)
  expect sent_for(none, watches) == paths
  paths
}

fn sent_for(after: View?, watches: [Watch]) -> Text {
  a = changed("a", after, [changed("x", after, [])])
  job = changed("job", after, [a, changed("ab", after, [])])
  part = select(Frozen.of(job), watches) else return ""
  paths = paths_in(part.value, "job")
  expect part.lines == paths.size and not paths.is_empty()
  paths.join(" ")
}

fn finest(branch: TaskPath, depth: Depth) -> Watch { Watch { branch, depth, step: 1 } }

test "a watch covers its branch down to its depth, children first" {
  expect sent([finest(["job"], 0)]) == "job"
  expect sent([finest(["job"], 1)]) == "job/a job/ab job"
  expect sent([finest(["job"], Int.max_value())]) == "job/a/x job/a job/ab job"
  expect sent([finest(["job", "a"], 1)]) == "job/a/x job/a"
  expect sent([finest(["job", "a", "x"], 0)]) == "job/a/x"
  expect sent([finest(["job", "b"], 9), finest(["other"], 9)]) == ""
}

test "watches that overlap send a change once" {
  expect sent([finest(["job"], 1), finest(["job", "a"], 1)]) == "job/a/x job/a job/ab job"
}

test "a percentage is news when it crosses a multiple of the step, in either direction" {
  expect not is_news(running(2500), running(4999), 2500)
  expect is_news(running(4999), running(5000), 2500)
  expect is_news(running(5000), running(4999), 2500)
}

test "a step that doesn't divide 100 still shows a failure and a finish" {
  last = running(9999)
  expect is_news(last, View { ..last, status: :done, percent: 10_000 }, 7000)
  expect is_news(last, View { ..last, status: each(Status.lost, :failed("")) }, 7000)
  expect is_news(last, View { ..last, failed: 1 }, 7000)
  expect is_news(last, View { ..last, lost: 1 }, 7000)
}
