// What a revision number promises. None of this is run.
part of task

// Every task is still in its place, and one that has kept its revision hasn't changed at all.
pub spec fn is_later_version(after: Task, before: Task) -> Bool {
  after.name == before.name
    and (after.revision > before.revision or after == before)
    and after.children.size >= before.children.size
    and every i in 0..before.children.size {
      is_later_version(after.children[i].value, before.children[i].value)
    }
}

proof fn no_change_is_later_version(task: Task) {
  claim is_later_version(task, task)

  prove every child in task.children { is_later_version(child.value, child.value) } by {
    no_change_is_later_version(child.value)
  }
}
