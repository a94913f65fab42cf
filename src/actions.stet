// When a worker's action is accepted, and just what it does, as README.md gives them. None of this
// is run.
part of task

pub spec fn task_at(task: Task, names: [Name]) -> Task? {
  decreases names.size

  if names.size == 0 { return task }
  at = try task.children.find_where(child => child.name == names[0])
  task_at(task.children[at].value, names[1..])
}

// The error that an action on `target` has to get, or none if it has to be accepted.
spec fn error_for(target: Task?, worker: Worker, action: Action) -> Refusal? {
  task = target else return :no_such_task
  if task.status is :done | :skipped(_) { return :already_done }
  if action is :take_on {
    return if task.status is :running(holder) and holder != worker { :taken } else { none }
  }

  if action is :skip {
    if task.status is :running(_) { return :taken }
    return if task.children.size > 0 { :already_split } else { none }
  }

  if task.status != :running(worker) { return :not_yours }
  if task.children.size > 0 { return :already_split }
  if action is :split(children) and not children.all_distinct(child => child.name) {
    return :duplicate_name
  }

  none
}

// The action took effect on the task that `names` lead to. The tasks above it only follow their
// children, and every other task is just as it was.
spec fn is_applied(
  after: Task,
  before: Task,
  names: [Name],
  worker: Worker,
  action: Action,
) -> Bool {
  decreases names.size

  if after.name != before.name or after.weight != before.weight { return false }
  if names.size == 0 { return has_effect(after, before, worker, action) }
  (after.status == before.status or after.status is :done)
    and after.children.size == before.children.size
    and every i in 0..before.children.size {
      if before.children[i].name == names[0] {
        is_applied(after.children[i].value, before.children[i].value, names[1..], worker, action)
      } else {
        after.children[i].value == before.children[i].value
      }
    }
}

spec fn has_effect(after: Task, before: Task, worker: Worker, action: Action) -> Bool {
  keeps_its_work = weighs_the_same(after, before) and after.children == before.children
  match action {
    :take_on => after.status == :running(worker) and keeps_its_work
    :give_up(reason) => after.status == :failed(reason) and keeps_its_work
    :report(units) => {
      top(after.progress) * units.total == units.done * bottom(after.progress)
        and after.status == if units.done == units.total { Status.done } else { before.status }
        and after.children.size == 0
    }
    :split(children) => {
      after.status == before.status
        and after.children.size == children.size
        and every i in 0..children.size {
          is_declared(after.children[i].value, children[i], worker)
        }
    }
    :skip => {
      after.status is :skipped(kept)
        and (if before.status is :failed(reason) { kept == reason } else { kept.size == 0 })
        and top(after.progress) == bottom(after.progress)
        and after.children.size == 0
    }
  }
}

spec fn is_declared(task: Task, child: Child, worker: Worker) -> Bool {
  task.name == child.name
    and task.weight == child.weight
    and task.status == :waiting(worker)
    and top(task.progress) == 0
    and task.children.size == 0
}

// How many tasks without children are done, and weren't skipped.
spec fn finished_leaves(task: Task) -> Int {
  if task.children.size > 0 {
    return task.children.sum(child => finished_leaves(child.value))
  }

  if task.status is :done { 1 } else { 0 }
}

spec fn is_final_report(action: Action) -> Bool {
  action is :report(units) and units.done == units.total
}

// How an action may change whether the task at `other` is shown as skipped. A skipped task stays
// so, with its reason, and a finished one never becomes so. Nor does any task but the one that a
// skip names, and then only if nobody was running it.
pub proof fn skipped_only_by_a_skip(
  after: Task,
  before: Task,
  names: [Name],
  worker: Worker,
  action: Action,
  other: [Name],
) {
  decreases names.size
  require error_for(task_at(before, names), worker, action) is none
  require is_applied(after, before, names, worker, action)

  was = task_at(before, other)?.status
  now = task_at(after, other)?.status
  claim if was is some(:done | :skipped(_)) { now == was }
  claim if now is some(:skipped(_)) and now != was {
    action is :skip and other == names and was is some(:waiting(_) | :failed(_) | :lost)
  }

  if names.size > 0 and before.children.find_where(child => child.name == names[0]) is some(at) {
    skipped_only_by_a_skip(
      after.children[at].value,
      before.children[at].value,
      names[1..],
      worker,
      action,
      if other.size > 0 { other[1..] } else { names[1..] },
    )
  }
}
