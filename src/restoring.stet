// Why a task comes back from a restart as it once stood. None of this is run.
part of task

// At every level, the saved task has all that's needed to restore the live one.
spec fn is_saved_as(task: Task, saved: SavedTask) -> Bool {
  is_row_of(task, saved.row)
    and saved.children.size == task.children.size
    and every i in 0..task.children.size { is_saved_as(task.children[i].value, saved.children[i]) }
}

spec fn is_row_of(task: Task, row: Row) -> Bool {
  has_its_failure = match task.status {
    :failed(reason) => row.failure == reason
    :skipped(reason) => (row.failure else "") == reason
    :done => true
    else => row.failure is none
  }

  row.name == task.name
    and row.weight == task.weight
    and has_its_failure
    and row.is_skipped == (task.status is :skipped(_))
    and (task.children.size > 0
      or top(task.progress) * row.units.total == row.units.done * bottom(task.progress))
}

spec fn can_replay(saved: SavedTask, names: [Name], action: Action) -> Bool {
  decreases names.size

  if names.size == 0 {
    if saved.row.is_skipped or (action is :skip and saved.children.size > 0) { return false }
    return not (action is :split(children) and not children.all_distinct(child => child.name))
  }

  at = saved.children.find_where(child => child.row.name == names[0]) else return false
  can_replay(saved.children[at], names[1..], action)
}

// An action that was accepted is never taken for damage.
pub proof fn accepted_actions_replay(
  task: Task,
  saved: SavedTask,
  names: [Name],
  worker: Worker,
  action: Action,
) {
  decreases names.size
  require is_saved_as(task, saved), error_for(task_at(task, names), worker, action) is none
  claim can_replay(saved, names, action)

  if names.size > 0 and task.children.find_where(child => child.name == names[0]) is some(at) {
    accepted_actions_replay(task.children[at].value, saved.children[at], names[1..], worker, action)
  }
}

// What replaying an action does to a saved task.
spec fn is_replayed(after: SavedTask, before: SavedTask, names: [Name], action: Action) -> Bool {
  decreases names.size

  if names.size > 0 {
    return after.row == before.row
      and after.children.size == before.children.size
      and every i in 0..before.children.size {
        if before.children[i].row.name == names[0] {
          is_replayed(after.children[i], before.children[i], names[1..], action)
        } else {
          after.children[i] == before.children[i]
        }
      }
  }

  keeps_children = after.children == before.children
  match action {
    :take_on => after.row == Row { ..before.row, failure: none } and keeps_children
    :give_up(reason) => after.row == Row { ..before.row, failure: reason } and keeps_children
    :report(units) => after.row == Row { ..before.row, units } and keeps_children
    :split(children) => {
      after.row == before.row
        and after.children.size == children.size
        and every i in 0..children.size {
          after.children[i].row == Row { name: children[i].name, weight: children[i].weight }
            and after.children[i].children.size == 0
        }
    }
    :skip => {
      after.row == Row { ..before.row, units: Units { done: 1, total: 1 }, is_skipped: true }
        and keeps_children
    }
  }
}

// Replaying an action that was accepted keeps the saved task in step with the live one.
pub proof fn replay_keeps_step(
  after: Task,
  before: Task,
  saved_after: SavedTask,
  saved_before: SavedTask,
  names: [Name],
  worker: Worker,
  action: Action,
) {
  decreases names.size
  require is_saved_as(before, saved_before)
  require error_for(task_at(before, names), worker, action) is none
  require is_applied(after, before, names, worker, action)
  require is_replayed(saved_after, saved_before, names, action)
  claim is_saved_as(after, saved_after)

  if names.size > 0 {
    prove every i in 0..before.children.size {
      is_saved_as(after.children[i].value, saved_after.children[i])
    } by {
      prove is_saved_as(before.children[i].value, saved_before.children[i])
      if before.children[i].name == names[0] {
        replay_keeps_step(
          after.children[i].value,
          before.children[i].value,
          saved_after.children[i],
          saved_before.children[i],
          names[1..],
          worker,
          action,
        )
      }
    }
  }
}

// A loss changes nothing that's saved of a task.
pub proof fn loss_keeps_step(after: Task, before: Task, saved: SavedTask, worker: Worker) {
  require is_saved_as(before, saved), loses_just_its_own(after, before, worker)
  claim is_saved_as(after, saved)

  prove every i in 0..before.children.size {
    is_saved_as(after.children[i].value, saved.children[i])
  } by {
    loss_keeps_step(after.children[i].value, before.children[i].value, saved.children[i], worker)
  }
}

// At every level, `after` is `before` with whatever was held lost. Each parent's progress follows
// from its children's.
spec fn is_back(after: Task, before: Task) -> Bool {
  was_held = before.status is :waiting(_) | :running(_)
  after.status == if was_held { Status.lost } else { before.status }
    and after.name == before.name
    and after.weight == before.weight
    and (before.children.size > 0
      or top(after.progress) * bottom(before.progress)
        == top(before.progress) * bottom(after.progress))
    and after.children.size == before.children.size
    and every i in 0..before.children.size {
      is_back(after.children[i].value, before.children[i].value)
    }
}

// What's saved decides all of that, so nothing that was done can come back undone.
pub proof fn comes_back(after: Task, before: Task, saved: SavedTask) {
  require is_saved_as(before, saved), is_saved_as(after, saved), not has_holder(after, none)
  claim is_back(after, before)

  prove every i in 0..before.children.size {
    is_back(after.children[i].value, before.children[i].value)
  } by {
    comes_back(after.children[i].value, before.children[i].value, saved.children[i])
  }

  if before.children.size == 0 {
    equality_carries(
      top(after.progress),
      bottom(after.progress),
      saved.row.units.done,
      saved.row.units.total,
      top(before.progress),
      bottom(before.progress),
    )
  }
}
