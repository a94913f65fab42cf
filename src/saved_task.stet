// What's kept of a task across a restart, and how it comes back.
//
// A saved task has no holder, and nothing that can be worked out from its children. So replaying an
// action on one is cheap, however long the fractions above it would be.
part of task

// One task, without its children. `units` is unused once the task is split.
pub data Row {
  name: Name,
  weight: Amount,
  units: Units = Units { done: 0, total: 1 },
  failure: Text? = none,  // A task that's skipped keeps this.
  is_skipped: Bool = false,
}

pub type SavedTask { pub readonly row: Row, pub readonly children: List<SavedTask> }
  claim @children.all_distinct(child => child.row.name)
  claim if @row.is_skipped { @children.size == 0 and @row.units.done == @row.units.total }

pub fn Task.row(self) -> Row {
  claim is_row_of(self, result)

  failure: Text? = if @status is :failed(reason) | :skipped(reason) { reason } else { none }
  if not @children.is_empty() { return Row { name: @name, weight: @weight, failure } }
  done = @progress.numerator.to_int() else panic("a leaf's progress came from a report")
  total = @progress.denominator.to_int() else panic("a leaf's progress came from a report")
  is_skipped = @status is :skipped(_)
  Row { name: @name, weight: @weight, units: Units { done, total }, failure, is_skipped }
}

pub fn SavedTask.leaf(name: Name, weight: Amount) -> SavedTask {
  SavedTask { row: Row { name, weight }, children: [] }
}

// Returns none if two of the children share a name, or if a skipped task is split or unfinished.
pub fn SavedTask.of(take row: Row, take children: List<SavedTask>) -> SavedTask? {
  if Set.of(children.map(child => child.row.name)).size < children.size { return none }
  if row.is_skipped and (children.size > 0 or row.units.done < row.units.total) { return none }
  SavedTask { row, children }
}

// How many tasks there are, counting this one.
pub fn SavedTask.size(self) -> Int { @children.sum(child => child.size()) + 1 }

// Repeats an action that was accepted. Returns false if it can't have been.
pub fn SavedTask.replay(edit self, names: [Name], action: Action) -> Bool {
  claim @row.name == old @row.name
  claim result == can_replay(old self, names, action)
  claim if result { is_replayed(self, old self, names, action) }

  if names.first() is some(name) {
    at = @children.find_where(child => child.row.name == name) else return false
    return @children[at].replay(names[1..], action)
  }

  if @row.is_skipped { return false }
  match action {
    :take_on => @row.failure = none
    :give_up(reason) => @row.failure = reason
    :report(units) => @row.units = units
    :split(children) => {
      if has_duplicate_name(children) { return false }
      @children = children.map(child => SavedTask.leaf(child.name, child.weight))
    }
    :skip => {
      if not @children.is_empty() { return false }
      @row.units = Units { done: 1, total: 1 }
      @row.is_skipped = true
    }
  }

  true
}

// Returns the task as it was, except that whatever was held is lost.
pub fn SavedTask.restored(self) -> Task {
  claim is_saved_as(result, self) and not has_holder(result, none)

  children = @children.map(child => Frozen.of(child.restored()))
  prove every i in 0..children.size {
    is_saved_as(children[i].value, @children[i]) and not has_holder(children[i].value, none)
  }

  prove every i in 0..children.size { children[i].name == @children[i].row.name }
  progress = if children.is_empty() {
    Fraction.of(@row.units.done, @row.units.total)
  } else {
    weighted_sum_of(children)
  }

  proof if children.size > 0 { whole_only_if_all_done(progress, children) }
  shown = percent.of(progress)
  status: Status = match @row.failure {
    _ if @row.is_skipped => :skipped(@row.failure else "")
    _ if shown == percent.whole => :done
    some(reason) => :failed(reason)
    none => :lost
  }

  Task {
    name: @row.name,
    weight: @row.weight,
    percent: shown,
    below: tally(children),
    marks_below: marks_of(children),
    status,
    progress,
    children,
  }
}

fn weighted_sum_of(children: [Frozen<Task>]) -> Fraction {
  claim is_weighted_sum(result, children)

  total_weight = children.sum(child => child.weight)
  var sum = Fraction.of(0, 1)
  for at, child in children {
    invariant top(sum) * sum_bottom(children[..at]) * total_weight
      == sum_top(children[..at]) * bottom(sum)

    share = child.progress.scaled_long(child.weight, total_weight)
    next = sum.add(share)
    proof share_adds_up(
      sum_top(children[..at]),
      sum_bottom(children[..at]),
      child.weight,
      total_weight,
      child.progress,
      share,
      sum,
      next,
    )
    sum = next
  }

  sum
}
