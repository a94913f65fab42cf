// Which lines a watcher is owed, found the plain way, by asking about every task that changed. None
// of this is run.
part of watch

pub spec fn owed(changes: [Entry], watches: [Watch]) -> [Entry] {
  changes.filter(entry => is_owed(entry, watches))
}

spec fn is_owed(entry: Entry, watches: [Watch]) -> Bool {
  any watch in watches {
    watch.covers(entry.names) and passes_step(entry.before, entry.after, watch.step)
  }
}

spec fn passes_step(before: View?, after: View?, step: Step) -> Bool {
  if not differ_only_in_percent(before, after) { return true }
  was = before else return false
  now = after else return false
  highest = max(was.percent, now.percent)
  min(was.percent, now.percent) < highest - highest % step
}

// The lines that a selection makes the broker send.
pub spec fn told(selection: Frozen<Change>?, names: [Name]) -> [Entry] {
  if selection is some(part) { entries(part.value, names) } else { [] }
}

// Whatever its step, a watch is owed a line for any task that it covers whose status or counts
// differ between two versions of a job. That takes in every failure, loss and finish.
pub proof fn no_step_hides_trouble(
  before: Task,
  after: Task,
  names: [Name],
  watches: [Watch],
  at: Int,
) {
  require task.is_later_version(after, before), 0 <= at < watches.size
  require watches[at].covers([after.name] + names)

  was = change.view_at(before, names)
  now = change.view_at(after, names)
  claim if was?.status != now?.status or was?.failed != now?.failed or was?.lost != now?.lost {
    owed(change.differences(before, after, [after.name]), watches)
      .has(Entry { names: [after.name] + names, before: was, after: now })
  }

  if was != now {
    change.no_difference_is_missed(before, after, [after.name], names)
  }
}

// If no line of a change is mere progress, a client's steps and its other jobs make no difference.
pub proof fn only_branches_matter(news: Change, watches: [Watch], key: [Watch]) {
  require not news.has_mere_progress
  require key == watches
    .filter(watch => watch.branch[0] == news.name)
    .map(watch => Watch { ..watch, step: 1 })
  claim owed(entries(news, [news.name]), watches) == owed(entries(news, [news.name]), key)

  change.entries_fit(news, [news.name])
  prove every entry in entries(news, [news.name]) {
    is_owed(entry, watches) == is_owed(entry, key)
  } by {
    prove entry.names[0] == news.name and not differ_only_in_percent(entry.before, entry.after)
    prove if is_owed(entry, watches) { is_owed(entry, key) }
    prove if is_owed(entry, key) { is_owed(entry, watches) }
  }
}

proof fn all_is_owed(news: Change, names: [Name], watches: [Watch]) {
  require not news.has_mere_progress
  require any watch in watches {
    watch.covers(names) and names.size + news.depth <= watch.branch.size + watch.depth
  }

  claim owed(entries(news, names), watches) == entries(news, names)

  // Every line is within the change's depth, and is more than a new percentage.
  change.entries_fit(news, names)
  prove every entry in entries(news, names) { is_owed(entry, watches) }
}

proof fn only_nearer_watches_matter(
  news: Change,
  names: [Name],
  watches: [Watch],
  nearer: [Watch],
) {
  require nearer == watches.filter(watch => watch.reaches(names, 0))
  claim owed(entries(news, names), watches) == owed(entries(news, names), nearer)

  change.entries_fit(news, names)
  prove every entry in entries(news, names) {
    is_owed(entry, watches) == is_owed(entry, nearer)
  } by {
    prove every watch in watches {
      if watch.covers(entry.names) { watch.reaches(names, 0) }
    }

    prove if is_owed(entry, watches) { is_owed(entry, nearer) }
    prove if is_owed(entry, nearer) { is_owed(entry, watches) }
  }
}

pub proof fn only_deeper_watches_matter(
  changes: [Entry],
  names: [Name],
  watches: [Watch],
  deeper: [Watch],
) {
  require deeper == watches.filter(watch => watch.reaches(names, 1))
  require every entry in changes {
    names.is_prefix_of(entry.names) and entry.names.size > names.size
  }

  claim owed(changes, watches) == owed(changes, deeper)

  prove every entry in changes { is_owed(entry, watches) == is_owed(entry, deeper) } by {
    prove every watch in watches {
      if watch.covers(entry.names) { watch.reaches(names, 1) }
    }

    prove if is_owed(entry, watches) { is_owed(entry, deeper) }
    prove if is_owed(entry, deeper) { is_owed(entry, watches) }
  }
}

proof fn nothing_below_is_owed(news: Change, names: [Name], watches: [Watch]) {
  require every watch in watches { not watch.goes_below(names) }
  claim owed(entries_below(news.children, names), watches).size == 0

  change.entries_fit(news, names)
}

spec fn Watch.goes_below(self, names: [Name]) -> Bool {
  names.size < @branch.size + @depth
    and (@branch.is_prefix_of(names) or names.is_prefix_of(@branch))
}
