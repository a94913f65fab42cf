// How two versions of a tree differ, found the plain way, by comparing every task. None of this is
// run.
part of change

// A path of any length, for claims to range over.
pub spec data Place { names: [Name] }

// What one line is about: the task at `names`, as it was and as it is.
pub spec data Notice { names: [Name], before: View?, after: View? }

pub spec fn notice_if_different(names: [Name], before: View?, after: View?) -> [Notice] {
  if before == after { [] } else { [Notice { names, before, after }] }
}

// All that a change says, children first. Here and below, `names` is the path of the top task.
pub spec fn notices(change: Change, names: [Name]) -> [Notice] {
  change.children.flat_map(child => notices(child.value, names + [child.name]))
    + notice_if_different(names, change.before, change.after)
}

pub spec fn notices_below(children: [Frozen<Change>], names: [Name]) -> [Notice] {
  children.flat_map(child => notices(child.value, names + [child.name]))
}

spec fn arrivals(task: Task, names: [Name]) -> [Notice] {
  task.children.flat_map(child => arrivals(child.value, names + [child.name]))
    + [Notice { names, before: none, after: view(task) }]
}

spec fn removals(task: Task, names: [Name]) -> [Notice] {
  task.children.flat_map(child => removals(child.value, names + [child.name]))
    + [Notice { names, before: view(task), after: none }]
}

pub spec fn differences(before: Task, after: Task, names: [Name]) -> [Notice] {
  differences_below(before, after, names, after.children.size)
    + notice_if_different(names, view(before), view(after))
}

// The differences in the first `count` children.
spec fn differences_below(before: Task, after: Task, names: [Name], count: Int) -> [Notice] {
  if count <= 0 or count > after.children.size { return [] }
  child = after.children[count - 1].value
  in_child = if count <= before.children.size {
    differences(before.children[count - 1].value, child, names + [child.name])
  } else {
    arrivals(child, names + [child.name])
  }

  differences_below(before, after, names, count - 1) + in_child
}

proof fn no_change_no_differences(task: Task, names: [Name]) {
  claim differences(task, task, names).size == 0

  prove every child in task.children {
    differences(child.value, child.value, names + [child.name]).size == 0
  } by {
    no_change_no_differences(child.value, names + [child.name])
  }

  prove every count in 0..=task.children.size {
    differences_below(task, task, names, count).size == 0
  }
}

pub spec fn view_at(tree: Task, names: [Name]) -> View? { view(try task.task_at(tree, names)) }

// The definitions above leave nothing out: whatever path you look up in two versions of a tree, if
// it looks different, it's among their differences.
pub proof fn no_difference_is_missed(before: Task, after: Task, top: [Name], names: [Name]) {
  require is_later_version(after, before), view_at(before, names) != view_at(after, names)
  decreases names.size
  claim differences(before, after, top).has(Notice {
    names: top + names,
    before: view_at(before, names),
    after: view_at(after, names),
  })

  if names.size > 0 and after.children.find_where(child => child.name == names[0]) is some(at) {
    child = after.children[at].value
    notice = Notice {
      names: top + names,
      before: view_at(before, names),
      after: view_at(after, names),
    }

    if at < before.children.size {
      prove before.children.find_where(other => other.name == names[0]) == at
      no_difference_is_missed(before.children[at].value, child, top + [child.name], names[1..])
    } else {
      prove view_at(before, names) is none
      no_arrival_is_missed(child, top + [child.name], names[1..])
    }

    prove every count in at + 1..=after.children.size {
      differences_below(before, after, top, count).has(notice)
    }
  }
}

proof fn no_arrival_is_missed(tree: Task, top: [Name], names: [Name]) {
  require view_at(tree, names) is not none
  decreases names.size
  claim arrivals(tree, top)
    .has(Notice { names: top + names, before: none, after: view_at(tree, names) })

  if names.size > 0 and tree.children.find_where(child => child.name == names[0]) is some(at) {
    child = tree.children[at].value
    prove top + [child.name] + names[1..] == top + names
    no_arrival_is_missed(child, top + [child.name], names[1..])
  }
}

// A change's summary fields are true of its lines.
pub proof fn notices_fit(news: Change, names: [Name]) {
  claim notices(news, names).size == news.lines
  claim every notice in notices(news, names) {
    names.is_prefix_of(notice.names)
      and notice.names.size <= names.size + news.depth
      and notice.before != notice.after
      and (news.has_mere_progress or not is_mere_progress(notice.before, notice.after))
  }

  claim every notice in notices_below(news.children, names) {
    names.is_prefix_of(notice.names) and notice.names.size > names.size
  }

  prove every child in news.children {
    notices(child.value, names + [child.name]).size == child.lines
      and every notice in notices(child.value, names + [child.name]) {
        names.is_prefix_of(notice.names)
          and names.size < notice.names.size <= names.size + news.depth
          and notice.before != notice.after
          and (news.has_mere_progress or not is_mere_progress(notice.before, notice.after))
      }
  } by {
    notices_fit(child.value, names + [child.name])
  }

  lines_add_up(news.children, names)
}

proof fn lines_add_up(children: [Frozen<Change>], names: [Name]) {
  require every child in children {
    notices(child.value, names + [child.name]).size == child.lines
  }

  claim notices_below(children, names).size == children.sum(child => child.lines)

  if children.size > 0 { lines_add_up(children[..children.size - 1], names) }
}
