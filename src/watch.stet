// Decides which changes a watcher is told about.
import ./change { Change, View }
import ./path { Name, TaskPath }
import ./percent { Percent }

pub type Depth = Int where it >= 0
pub type Step = Percent where it >= 1

// A depth of 0 is just the task at `branch`, 1 adds its children, and so on.
pub data Watch { branch: TaskPath, depth: Depth, step: Step }

// Returns whether the task at `names` is watched, or is on the way down to the branch.
fn Watch.reaches(self, names: [Name]) -> Bool {
  shared_levels = min(names.size, @branch.size)
  names.size - @branch.size <= @depth and names[..shared_levels] == @branch[..shared_levels]
}

pub fn Watch.wants(self, names: [Name], before: View?, after: View?) -> Bool {
  // Nothing outside the branch or below the depth is wanted.
  claim if result { @covers(names) }

  // Whatever the step, every failure, loss and finish is, including those that are only counted.
  claim if @covers(names) and not differ_only_in_percent(before, after) { result }

  // A new percentage alone is wanted just when it passes a multiple of the step.
  claim if @covers(names)
      and differ_only_in_percent(before, after)
      and before is some(was)
      and after is some(now) {
    highest = max(was.percent, now.percent)
    result == (min(was.percent, now.percent) < highest - highest % @step)
  }

  names.size >= @branch.size and @reaches(names) and is_news(before, after, @step)
}

spec fn Watch.covers(self, names: [Name]) -> Bool {
  @branch.is_prefix_of(names) and names.size <= @branch.size + @depth
}

spec fn differ_only_in_percent(before: View?, after: View?) -> Bool {
  was = before else return after is none
  after is some(now) and now == View { ..was, percent: now.percent }
}

// The step only thins out changes of percentage. Those are news when they cross a multiple of it.
fn is_news(before: View?, after: View?, step: Step) -> Bool {
  was = before else return after is not none
  now = after else return true
  was.status != now.status
    or was.failed != now.failed
    or was.lost != now.lost
    or was.percent / step != now.percent / step
}

// Returns whether `each_wanted` would visit anything.
pub fn any_wanted(change: Change, watches: [Watch]) -> Bool {
  each_wanted(change, watches, (_, _) => fail Found {}) catch Found(_) { return true }
  false
}

data Found {}

// Visits each task in a job's change that any of the watches wants, once. Children come before
// their parent, so that a parent is never shown as complete ahead of them.
pub fn each_wanted<E>(change: Change, watches: [Watch], visit: fn([Name], View?) fails E) fails E {
  var names: List<Name> = [change.name]
  walk(change, watches, edit names, visit)
}

fn walk<E>(
  change: Change,
  watches: [Watch],
  edit names: List<Name>,
  visit: fn([Name], View?) fails E,
) fails E {
  if not watches.any(watch => watch.reaches(names)) { return }
  for child in change.children {
    names.push(child.name)
    walk(child.value, watches, edit names, visit)
    names.truncate(names.size - 1)
  }

  if watches.any(watch => watch.wants(names, change.before, change.after)) {
    visit(names, change.after)
  }
}
