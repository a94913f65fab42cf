import random

const ann = 1
const bo = 2

fn Task.act(edit self, names: [Name], worker: Worker, action: Action) {
  self = @apply(names, worker, action).task
}

// Has `ann` take the task and split it into children named 0, 1 and so on.
fn Task.split(edit self, names: [Name], weights: [Amount]) {
  @act(names, ann, :take_on)
  children = List.filled_by(weights.size, i => Child { name: "{i}", weight: weights[i] })
  @act(names, ann, :split(children))
}

fn Task.report(edit self, names: [Name], done: Int, total: Amount) {
  @act(names, ann, :take_on)
  @act(names, ann, :report(Units { done, total }))
}

fn job_with(weights: [Amount]) -> Task {
  var job = Task.new_job("job", ann)
  job.split([], weights)
  job
}

test "progress is weighted at every level" {
  var job = job_with([1, 3])
  job.split(["1"], [2, 5])
  job.report(["0"], 1, 2)
  job.report(["1", "0"], 1, 3)
  expect job.progress == Fraction.of(11, 56)
  expect find(Frozen.of(job), ["1"])?.percent == 952
}

test "children aren't rounded before they're added" {
  var job = job_with([1, 1])
  job.report(["0"], 1, 3)
  job.report(["1"], 2, 3)
  expect job.percent == 5000
}

test "a parent isn't complete while its lightest child has one unit left" {
  var job = job_with([max_amount, 1])
  job.report(["0"], 7, 7)
  job.report(["1"], max_amount - 1, max_amount)
  expect job.status == :running(ann) and job.percent == 9999

  job.report(["1"], max_amount, max_amount)
  expect job.status == :done and job.percent == 10_000
}

test "a report replaces the last one, and a split starts again from nothing" {
  var job = job_with([1, 1])
  job.report(["0"], 9, 10)
  job.report(["0"], 9, 100)
  expect job.percent == 450

  job.split(["0"], [1])
  expect job.progress == Fraction.of(0, 1)
}

test "only the worker that took a task can change it" {
  var job = job_with([1, 1])
  half = Action.report(Units { done: 1, total: 2 })
  expect job.apply(["0"], each(ann, bo), half) fails :not_yours

  job.act(["0"], bo, :take_on)
  expect job.apply(["0"], ann, :take_on) fails :taken
  expect job.apply(["0"], ann, half) fails :not_yours
  expect job.apply(["0"], bo, half).task.percent == 2500
}

test "a finished, split or unknown task refuses a report" {
  var job = job_with([1, 1])
  job.report(["0"], 1, 1)
  expect job.report(["0"], 0, 1) fails :already_done
  expect job.report([], 1, 1) fails :already_split
  expect job.split([], [1]) fails :already_split
  expect job.report(["1", "0"], 1, 1) fails :no_such_task
}

test "two children can't share a name" {
  twin = Child { name: "twin", weight: 1 }
  expect Task.new_job("job", ann).apply([], ann, :split([twin, twin])) fails :duplicate_name
}

fn Task.lose(edit self, worker: Worker) { self = @without(worker) else panic("nothing was lost") }

test "a failure is counted above it until the task is taken again" {
  var job = job_with([1, 1])
  job.split(["0"], [1])
  job.report(["0", "0"], 1, 2)
  job.act(["0", "0"], ann, :give_up("disk full"))
  expect job.below.failed == 1 and job.percent == 2500
  expect job.apply(["0", "0"], ann, :give_up("")) fails :not_yours
  expect job.apply(["0"], ann, :give_up("")) fails :already_split

  job.act(["0", "0"], bo, :take_on)
  expect job.below.failed == 0 and job.percent == 2500
}

test "a worker loses only the unfinished tasks that it holds" {
  var job = job_with([1, 1, 1, 1, 1])
  job.report(["0"], 1, 1)
  job.report(["1"], 1, 2)
  job.report(["2"], 0, 2)
  job.act(["2"], ann, :give_up("no"))
  job.act(["3"], bo, :take_on)
  job.lose(ann)
  expect job.children.map(child => child.status)
    == [:done, :lost, :failed("no"), :running(bo), :lost]
  expect job.status == :lost and job.percent == 3000
  expect job.below == Tally { tasks: 5, held: 1, failed: 1, lost: 2 }
  expect job.without(ann) is none
}

test "a lost parent is complete once its children are" {
  var job = job_with([1])
  job.act(["0"], bo, :take_on)
  job.lose(ann)
  job.act(["0"], bo, :report(Units { done: 1, total: 1 }))
  expect job.status == :done and not job.is_held()
}

test "a waiting, failed or lost task can be skipped by anyone, and keeps only a standing reason" {
  var job = job_with([1, 1, 1, 1])
  for name in [Name("1"), Name("2")] {
    job.report([name], 1, 2)
    job.act([name], ann, :give_up("no disk"))
  }

  job.act(["2"], bo, :take_on)
  job.lose(bo)
  anyone = each(ann, bo)
  for i in 0..3 { job.act(["{i}"], anyone, :skip) }

  expect job.children.map(child => child.status)
    == [:skipped(""), :skipped("no disk"), :skipped(""), :waiting(ann)]
  expect job.percent == 7500 and job.below == Tally { tasks: 4, held: 1 }

  job.act(["3"], anyone, :skip)
  expect job.status == :done and not job.is_held()
}

test "a running or complete task can't be skipped, and a skipped one stays so" {
  var job = job_with([1, 1, 1])
  job.report(["0"], 1, 2)
  job.report(["1"], 1, 1)
  job.act(["2"], bo, :skip)
  anyone = each(ann, bo)
  expect job.apply([], anyone, :skip) fails :taken
  expect job.apply(["0"], anyone, :skip) fails :taken
  expect job.apply(["1"], anyone, :skip) fails :already_done
  expect job.apply(["2"], anyone, each(Action.skip, :take_on, :give_up(""))) fails :already_done
}

test "a lost parent can't be skipped ahead of its children" {
  var job = job_with([1, 1])
  job.lose(ann)
  job.act(["0"], bo, :skip)
  expect job.apply([], bo, :skip) fails :already_split

  job.act(["1"], bo, :skip)
  expect job.status == :done
}

fn Task.saved(self) -> SavedTask {
  SavedTask.of(@row(), @children.map(child => child.saved())) else panic("names are distinct")
}

data Facts { name: Name, weight: Amount, status: Status, progress: Fraction, below: Tally }

// The facts about each task, parents first.
fn Task.outline(self) -> List<Facts> {
  own = Facts { name: @name, weight: @weight, status: @status, progress: @progress, below: @below }
  [own] + @children.flat_map(child => child.outline())
}

test "a task comes back as it was, except that whatever was held is lost" (seed: u64) {
  var rng = random.new(seed), job = Task.new_job("job", ann), replayed = SavedTask.leaf("job", 1)
  for _ in 0..200 {
    names = List.filled_by(rng.below(4), _ => Name("{rng.below(3)}"))
    amounts = List.filled_by(3, _ => Amount(1 + rng.below(rng.choice([3, max_amount]) else 1)))
    action: Action = match rng.below(9) {
      0..=2 => :take_on
      3 | 4 => :split(List.filled_by(3, i => Child { name: "{2 - i}", weight: amounts[i] }))
      5 => :give_up("x".repeat(rng.below(3)))
      6 if names.size > 0 => :skip
      else => :report(Units { done: rng.below(amounts[0] + 1), total: amounts[0] })
    }

    job.act(names, ann, action) catch _ { continue }
    expect replayed.replay(names, action)

    expected = (job.without(ann) else job).outline()
    expect replayed.restored().outline() == expected
    expect job.saved().restored().outline() == expected
  }
}

test "a saved task can't be given twins, or an action on a task that it lacks" {
  var saved = SavedTask.leaf("job", 1)
  twin = Child { name: "twin", weight: 1 }
  expect not saved.replay([], :split([twin, twin]))
  expect not saved.replay(["twin"], :take_on)
  expect SavedTask.of(saved.row, [saved, saved]) is none
}

test "a saved task that's skipped is whole, has no children, and takes no more actions" {
  var saved = SavedTask.leaf("job", 1), parent = job_with([1]).saved()
  expect SavedTask.of(Row { ..saved.row, is_skipped: true }, []) is none
  expect not parent.replay([], :skip)

  expect saved.replay([], :skip)
  expect SavedTask.of(saved.row, [parent]) is none
  expect not saved.replay([], each(Action.skip, :take_on))
}
