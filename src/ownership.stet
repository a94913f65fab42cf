// What one worker may do to a tree that others are working on. None of this is run.
part of task

// At every level, the tasks that `worker` was waiting on or running are lost, and no other task's
// status has changed. Nor has any task's weight or progress.
spec fn loses_just_its_own(after: Task, before: Task, worker: Worker) -> Bool {
  was_its_own = before.status == :waiting(worker) or before.status == :running(worker)
  after.status == if was_its_own { Status.lost } else { before.status }
    and after.name == before.name
    and weighs_the_same(after, before)
    and after.children.size == before.children.size
    and every i in 0..before.children.size {
      loses_just_its_own(after.children[i].value, before.children[i].value, worker)
    }
}

// At every level, a task that some other worker is running is just as it was. If it's split, it
// follows its children, so it may have completed.
spec fn respects_others(after: Task, before: Task, worker: Worker) -> Bool {
  is_anothers = before.status is :running(holder) and holder != worker
  is_respected = if before.children.size == 0 {
    after == before
  } else {
    after.status == before.status or after.status is :done
  }

  (is_respected or not is_anothers)
    and after.children.size >= before.children.size
    and every i in 0..before.children.size {
      respects_others(after.children[i].value, before.children[i].value, worker)
    }
}

// At some level, a task is waiting on or being run by a worker other than `excepted`.
spec fn has_holder(task: Task, excepted: Worker?) -> Bool {
  (task.status is :waiting(holder) | :running(holder) and excepted != holder)
    or any child in task.children { has_holder(child.value, excepted) }
}

spec fn holdings(task: Task) -> Int {
  task.below.held + if task.status is :waiting(_) | :running(_) { 1 } else { 0 }
}

proof fn holdings_have_holders(task: Task) {
  claim (holdings(task) > 0) == has_holder(task, none)

  prove every child in task.children {
    (holdings(child.value) > 0) == has_holder(child.value, none)
  } by {
    holdings_have_holders(child.value)
  }

  if task.below.held == 0 {
    prove every child in task.children { holdings(child.value) == 0 }
  }
}

proof fn nobody_holds(task: Task, worker: Worker) {
  require not has_holder(task, none)
  claim not has_holder(task, worker)

  prove every child in task.children { not has_holder(child.value, worker) } by {
    nobody_holds(child.value, worker)
  }
}

proof fn unmarked_loses_nothing(task: Task, worker: Worker) {
  claim if task.marks() & mark(worker) == 0 { loses_just_its_own(task, task, worker) }

  if task.marks() & mark(worker) == 0 {
    prove every child in task.children { loses_just_its_own(child.value, child.value, worker) } by {
      unmarked_loses_nothing(child.value, worker)
    }
  }
}

proof fn no_change_respects_others(task: Task, worker: Worker) {
  claim respects_others(task, task, worker)

  prove every child in task.children { respects_others(child.value, child.value, worker) } by {
    no_change_respects_others(child.value, worker)
  }
}
