// Decides which changes a watcher is told about.
import ./change { Change, View }
import ./path { Name, TaskPath }
import ./percent { Percent }

pub type Depth = Int where it >= 0
pub type Step = Percent where it >= 1

// A depth of 0 is just the task at `branch`, 1 adds its children, and so on.
pub data Watch { branch: TaskPath, depth: Depth, step: Step }

// Returns whether the task at `names` is in the branch or on the way down to it, and the watch goes
// at least `further` levels below that task.
fn Watch.reaches(self, names: [Name], further: Int) -> Bool {
  shared_levels = min(names.size, @branch.size)
  names.size + further - @branch.size <= @depth
    and names[..shared_levels] == @branch[..shared_levels]
}

pub fn Watch.wants(self, names: [Name], before: View?, after: View?) -> Bool {
  // Nothing outside the branch or below the depth is wanted.
  claim if result { @covers(names) }

  // Whatever the step, every failure, loss and finish is, including those that are only counted.
  claim if @covers(names) and not differ_only_in_percent(before, after) { result }

  // A new percentage alone is wanted just when it passes a multiple of the step.
  claim if @covers(names)
      and differ_only_in_percent(before, after)
      and before is some(was)
      and after is some(now) {
    highest = max(was.percent, now.percent)
    result == (min(was.percent, now.percent) < highest - highest % @step)
  }

  names.size >= @branch.size and @reaches(names, 0) and is_news(before, after, @step)
}

// This saves walking a whole lost or forgotten job for each watcher that follows all of it.
fn Watch.wants_all(self, names: [Name], change: Change) -> Bool {
  not change.has_mere_progress and names.size >= @branch.size and @reaches(names, change.depth)
}

spec fn Watch.covers(self, names: [Name]) -> Bool {
  @branch.is_prefix_of(names) and names.size <= @branch.size + @depth
}

spec fn differ_only_in_percent(before: View?, after: View?) -> Bool {
  was = before else return after is none
  after is some(now) and now == View { ..was, percent: now.percent }
}

// The step only thins out changes of percentage. Those are news when they cross a multiple of it.
fn is_news(before: View?, after: View?, step: Step) -> Bool {
  was = before else return after is not none
  now = after else return true
  was.status != now.status
    or was.failed != now.failed
    or was.lost != now.lost
    or was.percent / step != now.percent / step
}

// Returns the part of a job's change that any of the watches wants, or none if they want nothing.
// Each branch that's wanted in full is shared, and not copied.
pub fn select(change: Frozen<Change>, watches: [Watch]) -> Frozen<Change>? {
  var names: List<Name> = [change.name]
  select_at(change, watches, edit names)
}

// `names` is the path of the change's task.
fn select_at(change: Frozen<Change>, watches: [Watch], edit names: List<Name>) -> Frozen<Change>? {
  if change.lines == 0 { return none }
  if watches.any(watch => watch.wants_all(names, change.value)) { return change }
  var children = List<Frozen<Change>>()
  if watches.any(watch => watch.reaches(names, 1)) {
    for child in change.children {
      names.push(child.name)
      if select_at(child, watches, edit names) is some(part) { children.push(part) }
      names.truncate(names.size - 1)
    }
  }

  is_wanted = watches.any(watch => watch.wants(names, change.before, change.after))
  lines = children.sum(child => child.lines) + if is_wanted { 1 } else { 0 }
  if lines == 0 { return none }
  if lines == change.lines { return change }
  if not is_wanted { return Frozen.of(Change(change.name, none, none, children)) }
  Frozen.of(Change(change.name, change.before, change.after, children))
}
