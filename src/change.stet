// What watchers can see of a task, and how that differs between two versions of a tree.
part differences

import ./path { Name }
import ./percent { Percent }
import ./task { Status, Task, is_later_version }

// `failed` and `lost` count the tasks below this one, at any depth.
pub data View { status: Status, percent: Percent, failed: Int, lost: Int }

// `before` is none for a new task, and `after` is none for one that's gone. If they're equal, the
// task is only here because it's on the way to others. Only the children that changed are listed.
// Each is frozen as it's built, since freezing a whole job's change at once would need the memory
// for a second copy of it.
pub type Change {
  pub readonly name: Name,
  pub readonly before: View?,
  pub readonly after: View?,
  pub readonly children: List<Frozen<Change>>,
  pub readonly lines: Int,               // How many lines it takes to tell all of it.
  pub readonly depth: Int,               // How many levels it has below this task.
  pub readonly has_mere_progress: Bool,  // Whether any task in it changed only its percentage.
}
  claim @lines >= 0
    and @lines == @children.sum(child => child.lines) + if @before != @after { 1 } else { 0 }
  claim @depth >= 0 and every child in @children { child.depth < @depth }
  claim if not @has_mere_progress {
    not is_mere_progress(@before, @after)
      and every child in @children { not child.has_mere_progress }
  }

pub fn Change.new(
  take name: Name,
  take before: View?,
  take after: View?,
  take children: List<Frozen<Change>>,
) -> Change {
  claim result.name == name and result.before == before and result.after == after
  claim result.children == children

  lines = children.sum(child => child.lines) + if before != after { 1 } else { 0 }
  var depth = 0, has_mere_progress = is_mere_progress(before, after)
  for child in children {
    depth = max(depth, child.depth + 1)
    has_mere_progress = has_mere_progress or child.has_mere_progress
  }

  Change { name, before, after, children, lines, depth, has_mere_progress }
}

pub fn is_mere_progress(before: View?, after: View?) -> Bool {
  was = before else return false
  now = after else return false
  was.percent != now.percent
    and was.status == now.status
    and was.failed == now.failed
    and was.lost == now.lost
}

pub fn view(task: Task) -> View {
  claim result.status == task.status and result.percent == task.percent
  claim result.failed == task.below.failed and result.lost == task.below.lost

  View {
    status: task.status,
    percent: task.percent,
    failed: task.below.failed,
    lost: task.below.lost,
  }
}

pub fn added(task: Task) -> Change {
  claim result.name == task.name
  claim every at: Place { notices(result, at.names) == arrivals(task, at.names) }

  children = task.children.map(child => Frozen.of(added(child.value)))
  prove every at: Place {
    notices_below(children, at.names)
      == task.children.flat_map(child => arrivals(child.value, at.names + [child.name]))
  } by {
    flat_map_same(
      children,
      child => notices(child.value, at.names + [child.name]),
      task.children,
      child => arrivals(child.value, at.names + [child.name]),
    )
  }

  Change(task.name, none, view(task), children)
}

pub fn removed(task: Task) -> Change {
  claim result.name == task.name
  claim every at: Place { notices(result, at.names) == removals(task, at.names) }

  children = task.children.map(child => Frozen.of(removed(child.value)))
  prove every at: Place {
    notices_below(children, at.names)
      == task.children.flat_map(child => removals(child.value, at.names + [child.name]))
  } by {
    flat_map_same(
      children,
      child => notices(child.value, at.names + [child.name]),
      task.children,
      child => removals(child.value, at.names + [child.name]),
    )
  }

  Change(task.name, view(task), none, children)
}

// `after` has to be a later version of `before`, so that their children are in the same places.
pub fn between(before: Task, after: Task) -> Change {
  proved require is_later_version(after, before)
  claim result.name == after.name

  // Skipping the branches whose revision is the same loses nothing.
  claim every top: Place {
    notices(result, top.names) == differences(before, after, top.names)
  }

  var children = List<Frozen<Change>>()
  for at, child in after.children {
    invariant every top: Place {
      notices_below(children, top.names) == differences_below(before, after, top.names, at)
    }

    prove every top: Place {
      differences(child.value, child.value, top.names + [child.name]).size == 0
    } by {
      no_change_no_differences(child.value, top.names + [child.name])
    }

    match before.children.get(at) {
      none => children.push(Frozen.of(added(child.value)))
      some(earlier) if earlier.revision == child.revision => {}
      some(earlier) => children.push(Frozen.of(between(earlier.value, child.value)))
    }
  }

  Change(after.name, view(before), view(after), children)
}

// The line that tells a watcher about the task at `names`.
pub fn line(names: [Name], shown: View?) -> Text {
  target = names.join("/")
  View { status, percent: progress, failed, lost } = shown else return "gone {target}\n"
  (word, ending) = match status {
    :waiting(_) => ("waiting", "")
    :running(_) => ("running", "")
    :done => ("done", "")
    :skipped(why) => ("done", " skipped{reason_text(why)}")
    :failed(why) => ("failed", reason_text(why))
    :lost => ("lost", "")
  }

  "task {target} {word} {percent.text(progress)} failed={failed} lost={lost}{ending}\n"
}

fn reason_text(reason: Str) -> Text {
  if reason.is_empty() { "" } else { " {reason}" }
}

expect line(["a", "b"], View { status: :failed("disk full"), percent: 50, failed: 0, lost: 0 })
  == "task a/b failed 0.50% failed=0 lost=0 disk full\n"

expect line(["a"], View { status: :skipped("bad header"), percent: 10_000, failed: 0, lost: 0 })
  == "task a done 100.00% failed=0 lost=0 skipped bad header\n"

expect line(["a"], View { status: :running(7), percent: 1250, failed: 1, lost: 2 })
  == "task a running 12.50% failed=1 lost=2\n"
