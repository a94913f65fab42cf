// Which lines a watcher is owed, found the plain way, by asking about every task that changed. None
// of this is run.
part of watch

pub spec fn owed(changes: [Notice], watches: [Watch]) -> [Notice] {
  changes.filter(notice => is_owed(notice, watches))
}

spec fn is_owed(notice: Notice, watches: [Watch]) -> Bool {
  any watch in watches {
    watch.covers(notice.names) and passes_step(notice.before, notice.after, watch.step)
  }
}

spec fn passes_step(before: View?, after: View?, step: Step) -> Bool {
  if not differ_only_in_percent(before, after) { return true }
  was = before else return false
  now = after else return false
  highest = max(was.percent, now.percent)
  min(was.percent, now.percent) < highest - highest % step
}

// The lines that a selection makes the broker send.
pub spec fn told(selection: Frozen<Change>?, names: [Name]) -> [Notice] {
  if selection is some(part) { notices(part.value, names) } else { [] }
}

// Whatever its step, a watch is owed a line for any task that it covers whose status or counts
// differ between two versions of a job. That takes in every failure, loss and finish.
pub proof fn no_step_hides_trouble(
  before: Task,
  after: Task,
  names: [Name],
  watches: [Watch],
  at: Int,
) {
  require task.is_later_version(after, before), 0 <= at < watches.size
  require watches[at].covers([after.name] + names)

  was = change.view_at(before, names)
  now = change.view_at(after, names)
  claim if was?.status != now?.status or was?.failed != now?.failed or was?.lost != now?.lost {
    owed(change.differences(before, after, [after.name]), watches)
      .has(Notice { names: [after.name] + names, before: was, after: now })
  }

  if was != now {
    change.no_difference_is_missed(before, after, [after.name], names)
  }
}

// If no line of a change is mere progress, a client's steps and its other jobs make no difference.
pub proof fn only_branches_matter(news: Change, watches: [Watch], key: [Watch]) {
  require not news.has_mere_progress
  require key == watches
    .filter(watch => watch.branch[0] == news.name)
    .map(watch => Watch { ..watch, step: 1 })
  claim owed(notices(news, [news.name]), watches) == owed(notices(news, [news.name]), key)

  change.notices_fit(news, [news.name])
  prove every notice in notices(news, [news.name]) {
    is_owed(notice, watches) == is_owed(notice, key)
  } by {
    prove notice.names[0] == news.name and not differ_only_in_percent(notice.before, notice.after)
    prove if is_owed(notice, watches) { is_owed(notice, key) }
    prove if is_owed(notice, key) { is_owed(notice, watches) }
  }
}

proof fn all_is_owed(news: Change, names: [Name], watches: [Watch]) {
  require not news.has_mere_progress
  require any watch in watches {
    watch.covers(names) and names.size + news.depth <= watch.branch.size + watch.depth
  }

  claim owed(notices(news, names), watches) == notices(news, names)

  // Every line is within the change's depth, and is more than a new percentage.
  change.notices_fit(news, names)
  prove every notice in notices(news, names) { is_owed(notice, watches) }
}

proof fn only_nearer_watches_matter(
  news: Change,
  names: [Name],
  watches: [Watch],
  nearer: [Watch],
) {
  require nearer == watches.filter(watch => watch.reaches(names, 0))
  claim owed(notices(news, names), watches) == owed(notices(news, names), nearer)

  change.notices_fit(news, names)
  prove every notice in notices(news, names) {
    is_owed(notice, watches) == is_owed(notice, nearer)
  } by {
    prove every watch in watches {
      if watch.covers(notice.names) { watch.reaches(names, 0) }
    }

    prove if is_owed(notice, watches) { is_owed(notice, nearer) }
    prove if is_owed(notice, nearer) { is_owed(notice, watches) }
  }
}

pub proof fn only_deeper_watches_matter(
  changes: [Notice],
  names: [Name],
  watches: [Watch],
  deeper: [Watch],
) {
  require deeper == watches.filter(watch => watch.reaches(names, 1))
  require every notice in changes {
    names.is_prefix_of(notice.names) and notice.names.size > names.size
  }

  claim owed(changes, watches) == owed(changes, deeper)

  prove every notice in changes { is_owed(notice, watches) == is_owed(notice, deeper) } by {
    prove every watch in watches {
      if watch.covers(notice.names) { watch.reaches(names, 1) }
    }

    prove if is_owed(notice, watches) { is_owed(notice, deeper) }
    prove if is_owed(notice, deeper) { is_owed(notice, watches) }
  }
}

proof fn nothing_below_is_owed(news: Change, names: [Name], watches: [Watch]) {
  require every watch in watches { not watch.goes_below(names) }
  claim owed(notices_below(news.children, names), watches).size == 0

  change.notices_fit(news, names)
}

spec fn Watch.goes_below(self, names: [Name]) -> Bool {
  names.size < @branch.size + @depth
    and (@branch.is_prefix_of(names) or names.is_prefix_of(@branch))
}
