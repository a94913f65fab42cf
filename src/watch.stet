// Decides which changes a watcher is told about.
part owed

import ./change { Change, Notice, View, notices, notices_below }
import ./path { Name, TaskPath }
import ./percent { Percent }
import ./task { Task }

pub type Depth = Int where it >= 0
pub type Step = Percent where it >= 1

// A depth of 0 is just the task at `branch`, 1 adds its children, and so on.
pub data Watch { branch: TaskPath, depth: Depth, step: Step }

// Returns whether the task at `names` is in the branch or on the way down to it, and the watch goes
// at least `further` levels below that task.
pub fn Watch.reaches(self, names: [Name], further: Int) -> Bool {
  shared_levels = min(names.size, @branch.size)
  names.size + further - @branch.size <= @depth
    and names[..shared_levels] == @branch[..shared_levels]
}

pub fn Watch.wants(self, names: [Name], before: View?, after: View?) -> Bool {
  // Nothing outside the branch or below the depth is wanted.
  claim if result { @covers(names) }

  // Whatever the step, every failure, loss and finish is, including those that are only counted.
  claim if @covers(names) and not differ_only_in_percent(before, after) { result }

  // A new percentage alone is wanted just when it passes a multiple of the step.
  claim if @covers(names)
      and differ_only_in_percent(before, after)
      and before is some(was)
      and after is some(now) {
    highest = max(was.percent, now.percent)
    result == (min(was.percent, now.percent) < highest - highest % @step)
  }

  names.size >= @branch.size and @reaches(names, 0) and is_news(before, after, @step)
}

// This saves walking a whole lost or forgotten job for each watcher that follows all of it.
fn Watch.wants_all(self, names: [Name], news: Change) -> Bool {
  not news.has_mere_progress and names.size >= @branch.size and @reaches(names, news.depth)
}

spec fn Watch.covers(self, names: [Name]) -> Bool {
  @branch.is_prefix_of(names) and names.size <= @branch.size + @depth
}

spec fn differ_only_in_percent(before: View?, after: View?) -> Bool {
  was = before else return after is none
  after is some(now) and now == View { ..was, percent: now.percent }
}

// The step only thins out changes of percentage. Those are news when they cross a multiple of it.
fn is_news(before: View?, after: View?, step: Step) -> Bool {
  was = before else return after is not none
  now = after else return true
  was.status != now.status
    or was.failed != now.failed
    or was.lost != now.lost
    or was.percent / step != now.percent / step
}

// Returns the part of a job's change that any of the watches wants, or none if they want nothing.
// Each branch that's wanted in full is shared, and not copied.
pub fn select(news: Frozen<Change>, watches: [Watch]) -> Frozen<Change>? {
  // It has every line that's owed and no other, once each and in order.
  claim told(result, [news.name]) == owed(notices(news.value, [news.name]), watches)

  // The count that a watcher's limit goes by is the number of those lines.
  claim if result is some(part) {
    part.name == news.name and part.lines == told(result, [news.name]).size > 0
  }

  var names: List<Name> = [news.name]
  select_at(news, watches, edit names)
}

// `names` is the path of the change's task.
fn select_at(news: Frozen<Change>, watches: [Watch], edit names: List<Name>) -> Frozen<Change>? {
  claim names == old names
  claim told(result, names) == owed(notices(news.value, names), watches)
  claim if result is some(part) {
    part.name == news.name and part.lines == told(result, names).size > 0
  }

  proof change.notices_fit(news.value, names)
  if news.lines == 0 { return none }
  if watches.any(watch => watch.wants_all(names, news.value)) {
    proof all_is_owed(news.value, names, watches)
    return news
  }

  // Or each task in a wide branch would be tried against the watches on every other branch.
  if news.children.size > 1 and not watches.all(watch => watch.reaches(names, 0)) {
    nearer = watches.filter(watch => watch.reaches(names, 0))
    proof only_nearer_watches_matter(news.value, names, watches, nearer)

    // allow(may-not-terminate): all of `nearer` reach this task, so that call goes on below it.
    return select_at(news, nearer, edit names)
  }

  var children = List<Frozen<Change>>()
  if watches.any(watch => watch.reaches(names, 1)) {
    for at, child in news.children {
      invariant names == old names
      invariant notices_below(children, names)
        == owed(notices_below(news.children[..at], names), watches)
      invariant children.sum(part => part.lines) == notices_below(children, names).size

      names.push(child.name)
      if select_at(child, watches, edit names) is some(part) { children.push(part) }
      names.truncate(names.size - 1)
    }
  } else {
    proof nothing_below_is_owed(news.value, names, watches)
  }

  prove notices_below(children, names) == owed(notices_below(news.children, names), watches)
  is_wanted = watches.any(watch => watch.wants(names, news.before, news.after))
  prove is_wanted == is_owed(Notice { names, before: news.before, after: news.after }, watches)
  lines = children.sum(child => child.lines) + if is_wanted { 1 } else { 0 }
  if lines == 0 { return none }
  if lines == news.lines { return news }
  if not is_wanted { return Frozen.of(Change(news.name, none, none, children)) }
  Frozen.of(Change(news.name, news.before, news.after, children))
}
