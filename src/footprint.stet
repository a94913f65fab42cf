// Estimates how much more memory the jobs may come to need. The sizes were measured, and
// test/loss_in_full_memory.py and test/restart_when_full_of_any_shape.py check that they're enough.

const bytes_to_lose_task = 640  // Its next version and its Change, with a long name.

// Restoring leaves gaps in the heap.
const gaps_per_job = 64
const gaps_per_task = 40

// What one job takes in the broker's tables.
const job_row = 112
const idle_row = 112
const held_rows = 320

// `max_job_size` is the most tasks that one job may have.
pub data Footprint { jobs: Int, held_jobs: Int, tasks: Int, max_job_size: Int }

// What it may take to announce the largest job's tasks as lost.
pub fn Footprint.loss_bytes(self) -> Int { min(@tasks, @max_job_size) * bytes_to_lose_task }

// How much more the same jobs may take after a restart.
pub fn Footprint.restart_bytes(self) -> Int {
  // Every job comes back idle, so that table grows by those that are held, or doubles for them.
  idle_rows = max(@held_jobs, capacity(@jobs) - capacity(@jobs - @held_jobs))
  @jobs * gaps_per_job + @tasks * gaps_per_task + idle_rows * idle_row
}

// How much the tables may grow for one more job.
pub fn Footprint.table_growth(self) -> Int {
  next_rows(@jobs) * (job_row + idle_row) + next_rows(@held_jobs) * held_rows
}

// A table doubles at each power of two, or grows by an eighth once half of memory is in use.
fn next_rows(size: Int) -> Int {
  if size.is_power_of_two() { size } else { size / 8 }
}

fn capacity(size: Int) -> Int { 1 << max(size - 1, 0).bit_width() }

expect [1, 2, 3, 4, 5].map(capacity) == [1, 2, 4, 4, 8]

// One held job is enough to double the table of idle ones.
expect Footprint { jobs: 1025, held_jobs: 1, tasks: 1025, max_job_size: 1 }.restart_bytes()
  > Footprint { jobs: 1025, held_jobs: 0, tasks: 1025, max_job_size: 1 }.restart_bytes()
    + 1000 * idle_row
