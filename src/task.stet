// A job's tree of tasks, and what workers can do to it.
//
// A tree never changes. An action builds a new one, which shares every branch that the action
// didn't touch. So a refused action leaves nothing half done, and a picture of a job costs nothing
// to keep.
part actions, ownership, restoring, saved_task, versions, weighted_sum

import ./fraction { Fraction }
import ./path { Name }
import ./percent { Percent }

pub const max_children = 1_000
const max_amount = 1_000_000_000_000_000  // Enough to count or weigh a petabyte in bytes.

pub type Worker = Int
pub type Amount = Int where 1 <= it <= max_amount
pub data Units { done: Int, total: Amount } where 0 <= done <= total
pub data Child { name: Name, weight: Amount }
pub type Children = List<Child> where 1 <= it.size <= max_children

// A waiting task is held by the worker that declared it, until some worker takes it.
pub type Status =
  | waiting(Worker)
  | running(Worker)
  | done
  | skipped(reason: Text)  // It's complete too. The reason is why it had failed, if it had.
  | failed(reason: Text)
  | lost

pub type Action = take_on | split(Children) | report(Units) | give_up(reason: Text) | skip
pub type Refusal = no_such_task | taken | not_yours | already_done | already_split | duplicate_name

pub fn Action.is_partial_report(self) -> Bool {
  self is :report(units) and units.done < units.total
}

// How many tasks there are in part of a tree, and how many are in each condition.
pub data Tally { tasks: Int = 0, held: Int = 0, failed: Int = 0, lost: Int = 0 }

pub type Task {
  pub readonly name: Name,
  pub readonly status: Status,
  pub readonly percent: Percent = 0,
  pub readonly children: List<Frozen<Task>> = [],
  pub readonly below: Tally = Tally {},  // This doesn't count the task itself.
  pub readonly revision: Int = 0,        // This rises whenever the task or one below it changes.
  weight: Amount,
  progress: Fraction,
  marks_below: u64 = 0,  // See Task.marks.
}
  // A parent is complete exactly when every child is, and is never skipped itself.
  claim agrees_on_completion(@status, @children)
  // A parent's progress is the exact weighted sum of its children's.
  claim is_weighted_sum(@progress, @children)
  // The percentage is that progress, rounded down.
  claim percent.is_rounded_down(@percent, @progress)
  // Only a complete task has all of its progress, or is shown at 100%.
  claim agrees_with_progress(@status, @progress)
  claim (@percent == percent.whole) == (@status is :done | :skipped(_))
  // A failure or a loss at any depth is counted in every task above it.
  claim @below.failed == @children.sum(child => failures(child.value))
  claim @below.lost == @children.sum(child => losses(child.value))
  claim @below.held >= 0 and @below.held == @children.sum(child => holdings(child.value))
  // No holder below it is left unmarked.
  claim every child in @children { child.marks() | @marks_below == @marks_below }
  // The limits on tasks go by this count.
  claim @below.tasks == @children.sum(child => child.below.tasks + 1)
  // A path leads to one task at most.
  claim @children.all_distinct(child => child.name)

spec fn agrees_on_completion(status: Status, children: [Frozen<Task>]) -> Bool {
  if children.size == 0 { return true }
  status is not :skipped(_)
    and status.is_complete() == every child in children { child.status.is_complete() }
}

spec fn agrees_with_progress(status: Status, progress: Fraction) -> Bool {
  0 <= progress.numerator.value() <= progress.denominator.value()
    and status.is_complete() == (progress.numerator.value() == progress.denominator.value())
}

spec fn failures(task: Task) -> Int {
  task.below.failed + if task.status is :failed(_) { 1 } else { 0 }
}

spec fn losses(task: Task) -> Int {
  task.below.lost + if task.status is :lost { 1 } else { 0 }
}

pub fn Task.new_job(name: Name, worker: Worker) -> Task {
  claim result.name == name and result.status == :running(worker)
  claim top(result.progress) == 0 and result.children.size == 0

  Task { name, status: :running(worker), weight: 1, progress: Fraction.of(0, 1) }
}

fn Status.is_complete(self) -> Bool { self is :done | :skipped(_) }

fn Status.holder(self) -> Worker? {
  match self {
    :waiting(worker) | :running(worker) => worker
    :done | :skipped(_) | :failed(_) | :lost => none
  }
}

// Each worker has one of 64 bits as its mark.
fn mark(worker: Worker) -> u64 {
  claim result != 0

  u64(1) << worker.floor_mod(64)
}

// The marks of the workers that hold this task or one below it. A worker that leaves can skip each
// branch that lacks its mark.
fn Task.marks(self) -> u64 {
  if @status.holder() is some(worker) { @marks_below | mark(worker) } else { @marks_below }
}

fn marks_of(children: [Frozen<Task>]) -> u64 {
  claim every child in children { child.marks() | result == result }

  var marks: u64 = 0
  for child in children { marks |= child.marks() }

  marks
}

// Returns whether any worker holds this task or one below it.
pub fn Task.is_held(self) -> Bool {
  claim result == has_holder(self, none)

  proof holdings_have_holders(self)
  @status.holder() is not none or @below.held > 0
}

// Returns whether any worker but `worker` does.
pub fn Task.is_held_by_others(self, worker: Worker) -> Bool {
  claim result == has_holder(self, worker)

  if not @is_held() {
    proof nobody_holds(self, worker)
    return false
  }

  (@status.holder() is some(holder) and holder != worker)
    or @children.any(child => child.is_held_by_others(worker))
}

// Returns the task that `names` lead to from `task`.
pub fn find(task: Frozen<Task>, names: [Name]) -> Frozen<Task>? {
  claim result?.value == task_at(task.value, names)

  [name, ..] = names else return task
  find(try task.children.first_where(child => child.name == name), names[1..])
}

// A task's next version, and how much progress it gained. The gain may be negative.
pub data Outcome { task: Task, gain: Fraction }

spec fn follows(outcome: Outcome, before: Task) -> Bool {
  outcome.task.name == before.name
    and outcome.task.weight == before.weight
    and is_difference(outcome.gain, outcome.task.progress, before.progress)
}

// Applies `action` to the task that `names` lead to, and rolls the change up to this one.
pub fn Task.apply(self, names: [Name], worker: Worker, action: Action) -> Outcome fails Refusal {
  // A valid action is accepted, and any other gets its own error.
  claim if error_for(task_at(self, names), worker, action) is some(error) {
    fails Refusal(e) and e == error
  } else {
    succeeds
  }

  claim if succeeds { is_applied(result.task, self, names, worker, action) }

  // Work counts as finished only once its worker has reported all of it, and then it stays so. A
  // skip doesn't count.
  claim if succeeds {
    finished_leaves(result.task)
      == finished_leaves(self) + if is_final_report(action) { 1 } else { 0 }
  }

  claim if succeeds { not @status.is_complete() and follows(result, self) }
  claim if succeeds { respects_others(result.task, self, worker) }
  claim if succeeds { is_later_version(result.task, self) }

  proof no_change_is_later_version(self)
  prove every child in @children { respects_others(child.value, child.value, worker) } by {
    no_change_respects_others(child.value, worker)
  }

  [name, ..] = names else return @apply_here(worker, action)
  at = @children.find_where(child => child.name == name) else fail Refusal.no_such_task
  @with_child(at, @children[at].apply(names[1..], worker, action))
}

// Adding the child's gain is much cheaper than summing all the children again, and since fractions
// are exact, it gives the same answer.
fn Task.with_child(self, at: Int, take outcome: Outcome) -> Outcome {
  proved require not @status.is_complete() and 0 <= at < @children.size
  proved require follows(outcome, @children[at].value)
  claim follows(result, self) and result.task.revision > @revision
  claim result.task.status == @status or result.task.status is :done
  claim result.task.children.size == @children.size
  claim every i in 0..@children.size {
    result.task.children[i].value == if i == at { outcome.task } else { @children[i].value }
  }

  total_weight = @children.sum(child => child.weight)
  gain = outcome.gain.scaled(@children[at].weight, total_weight)
  progress = @progress.add(gain)
  spec child_gain = outcome.gain
  var children = copy @children
  children[at] = Frozen.of(take outcome.task)
  proof gain_rolls_up(@children, children, at, child_gain, gain, @progress, progress)
  proof whole_only_if_all_done(progress, children)
  status = if children.all(child => child.status.is_complete()) { Status.done } else { @status }
  Outcome { task: @next(status, progress, children), gain }
}

fn Task.apply_here(self, worker: Worker, action: Action) -> Outcome fails Refusal {
  claim if error_for(self, worker, action) is some(error) {
    fails Refusal(e) and e == error
  } else {
    succeeds
  }

  claim if succeeds { has_effect(result.task, self, worker, action) }

  claim if succeeds {
    finished_leaves(result.task)
      == finished_leaves(self) + if is_final_report(action) { 1 } else { 0 }
  }

  claim if succeeds { not @status.is_complete() and follows(result, self) }
  claim if succeeds { respects_others(result.task, self, worker) }
  claim if succeeds { is_later_version(result.task, self) }

  proof no_change_is_later_version(self)
  prove every child in @children { respects_others(child.value, child.value, worker) } by {
    no_change_respects_others(child.value, worker)
  }

  if @refusal(worker, action) is some(reason) { fail reason }
  task = match action {
    :take_on => @with_status(:running(worker))
    :split(children) => {
      waiting = children.map(child => declared(child, worker))
      proof nothing_sums_to_nothing(waiting)
      @next(@status, Fraction.of(0, 1), waiting)
    }
    :give_up(reason) => @with_status(:failed(reason))
    :report(units) => {
      status = if units.done == units.total { Status.done } else { @status }
      @next(status, Fraction.of(units.done, units.total), [])
    }
    :skip => {
      reason: Text = if @status is :failed(why) { why } else { "" }
      @next(:skipped(reason), Fraction.of(1, 1), [])
    }
  }

  gain = task.progress.add(@progress.negated())
  Outcome { task, gain }
}

fn Task.refusal(self, worker: Worker, action: Action) -> Refusal? {
  if @status.is_complete() { return :already_done }
  is_mine = @status == :running(worker)
  if action is :take_on {
    return if @status is :running(_) and not is_mine { :taken } else { none }
  }

  if action is :skip {
    if @status is :running(_) { return :taken }
  } else if not is_mine {
    return :not_yours
  }

  // All of a split task's work is in its children.
  if not @children.is_empty() { return :already_split }
  if action is :split(children) and has_duplicate_name(children) { return :duplicate_name }
  none
}

fn has_duplicate_name(children: [Child]) -> Bool {
  claim result == not children.all_distinct(child => child.name)

  Set.of(children.map(child => child.name)).size < children.size
}

fn declared(child: Child, worker: Worker) -> Frozen<Task> {
  claim is_declared(result.value, child, worker)

  Child { name, weight } = child
  Frozen.of(Task { name, status: :waiting(worker), weight, progress: Fraction.of(0, 1) })
}

// Returns the tree with every task that `worker` holds marked as lost, or none if it holds nothing
// there. Progress stays as it was.
pub fn Task.without(self, worker: Worker) -> Task? {
  claim loses_just_its_own(result else self, self, worker)
  claim if result is some(next) { next.status.is_complete() == @status.is_complete() }
  claim if result is some(next) { is_later_version(next, self) }

  proof no_change_is_later_version(self)
  proof unmarked_loses_nothing(self, worker)
  if @marks() & mark(worker) == 0 { return none }
  is_lost = @status.holder() == worker

  // With many workers, most branches have every mark. So one is only copied once it has a loss.
  var children = List<Frozen<Task>>()
  for at, child in @children {
    invariant children.size == 0 or children.size == @children.size
    invariant if children.size == 0 {
      every i in 0..at {
        loses_just_its_own(@children[i].value, @children[i].value, worker)
      }
    } else {
      every i in 0..at {
        loses_just_its_own(children[i].value, @children[i].value, worker)
          and is_later_version(children[i].value, @children[i].value)
      } and every i in at..children.size { children[i] == @children[i] }
    }

    next = child.without(worker) else continue
    if children.is_empty() { children = copy @children }
    children[at] = Frozen.of(next)
  }

  if children.is_empty() {
    return if is_lost { @with_status(:lost) } else { none }
  }

  proof same_terms_same_sum(children, @children)
  @next(if is_lost { Status.lost } else { @status }, copy @progress, children)
}

fn Task.with_status(self, take status: Status) -> Task {
  proved require not @status.is_complete() and not status.is_complete()

  @next(status, copy @progress, copy @children)
}

fn Task.next(
  self,
  take status: Status,
  take progress: Fraction,
  take children: List<Frozen<Task>>,
) -> Task {
  proved require agrees_on_completion(status, children), agrees_with_progress(status, progress)
  proved require is_weighted_sum(progress, children), children.all_distinct(child => child.name)

  Task {
    name: @name,
    weight: @weight,
    percent: percent.of(progress),
    below: tally(children),
    marks_below: marks_of(children),
    revision: @revision + 1,
    status,
    progress,
    children,
  }
}

fn tally(children: [Frozen<Task>]) -> Tally {
  claim result.tasks == children.sum(child => child.below.tasks + 1)
  claim result.failed == children.sum(child => failures(child.value))
  claim result.lost == children.sum(child => losses(child.value))
  claim result.held >= 0 and result.held == children.sum(child => holdings(child.value))

  var total = Tally {}
  for child in children {
    total.tasks += child.below.tasks + 1
    total.held += child.below.held
    total.failed += child.below.failed
    total.lost += child.below.lost
    match child.status {
      :waiting(_) | :running(_) => total.held += 1
      :failed(_) => total.failed += 1
      :lost => total.lost += 1
      :done | :skipped(_) => {}
    }
  }

  total
}
