// The state that all connections share. A change runs on a draft, so if it fails or panics, the
// state stays as it was and the other connections carry on.
part startup

import shared_state { KeyQueue, SharedState, Table, Tx, Visitor }
import ./audience { Audience, ClientId, Deadline }
import ./change
import ./command { Command }
import ./entry { Entry, Replay, SavedJob }
import ./footprint { Footprint }
import ./idle { Idle, Instant }
import ./journal { Journal }
import ./path { Name, TaskPath }
import ./task { Action, Task }

pub shared port Shared = SharedState<Broker>

pub type Refusal = job_exists | job_in_use | job_too_large | full

data Quotas { tasks_per_job: Int = 100_000, tasks: Int = 2_000_000 }

// `idle` is set while nobody holds any of its tasks.
type Job { root: Frozen<Task>, idle: Idle? = none }

pub type Broker {
  jobs: Table<Text, Job> = Table(),
  // Everyone who may hold one of a job's tasks. In Job, it would double the size of an idle one.
  workers_by_job: Table<Text, KeyQueue<ClientId>> = Table(),
  jobs_by_worker: Table<ClientId, KeyQueue<Text>> = Table(),  // The inverse of that.
  idle_jobs: KeyQueue<Text> = KeyQueue(),  // The one that has been idle longest is first.
  pub audience: Audience = Audience.new(),
  pub journal: Journal = Journal(is_on: false),
  pub readonly expired: Frozen<Expired>? = none,  // These stay in the folder until it comes up.
  came_up: Instant? = none,  // When a broker that was restored began to listen.
  last_client: ClientId = 0,
  pub readonly task_count: Int = 0,
  pub readonly has_grown: Bool = false,  // Whether a task has been added since startup.
  quotas: Quotas = Quotas {},
}

fn Broker.visit_tables(edit self, edit visitor: Visitor) {
  @jobs.visit(edit visitor)
  @workers_by_job.visit_with_rows(edit visitor, KeyQueue.visit)
  @jobs_by_worker.visit_with_rows(edit visitor, KeyQueue.visit)
  @idle_jobs.visit(edit visitor)
  @audience.visit_tables(edit visitor)
  @journal.visit_tables(edit visitor)
}

pub fn new() -> SharedState<Broker> { shared_state.new(Broker {}, Broker.visit_tables) }

pub fn Broker.connect(edit self) -> ClientId {
  @last_client += 1
  @last_client
}

// Ends a departed worker's watches, and marks what it holds in its next job as lost. It does just
// one job, since a draft of them all might not fit in memory.
pub fn Broker.leave_next_job(edit self, edit tx: Tx, deadline: Deadline, worker: ClientId) {
  @audience.remove(worker)
  edit names = @jobs_by_worker.get_to_edit(worker) else return
  name = names.pop_front() else return
  @workers_by_job.at_to_edit(name).remove(worker)
  before = @jobs.at(name).root
  idle_since = @replace_tree(edit tx, deadline, before, before.without(worker) else return)
  if idle_since is some(date) { @journal.add(edit tx, () => :abandoned(name, date)) }
}

// Removes all that's left of a client, which has to have left every job.
pub fn Broker.remove_client(edit self, client: ClientId) {
  @audience.remove(client)
  @jobs_by_worker.remove(client)
}

pub fn Broker.next_loss_may_cut_off(self, client: ClientId) -> Bool {
  @next_job(client) is some(name) and @may_cut_off(name)
}

pub fn Broker.next_expiry_may_cut_off(self) -> Bool {
  @idle_jobs.first() is some(name) and @may_cut_off(name)
}

// Returns whether news of the whole job would leave one of its watchers near its limit. It needs as
// much room again, for the news of other jobs that arrives while it catches up.
fn Broker.may_cut_off(self, name: Str) -> Bool {
  @audience.is_short_of_room(name, 2 * (@jobs.at(name).root.below.tasks + 1))
}

pub fn Broker.next_job(self, client: ClientId) -> Text? {
  (try @jobs_by_worker.get(client)).first()
}

pub fn Broker.workers_in(self, job: Str) -> List<ClientId> {
  @workers_by_job.get(job)?.keys() else []
}

pub fn Broker.footprint(self) -> Footprint {
  Footprint {
    jobs: @jobs.size(),
    held_jobs: @jobs.size() - @idle_jobs.size(),
    tasks: @task_count,
    max_job_size: @quotas.tasks_per_job,
  }
}

pub fn Broker.run(edit self, edit tx: Tx, deadline: Deadline, client: ClientId, command: Command) {
  match command {
    :start(name) => @start(edit tx, deadline, client, name)
    :forget(name) => @forget(edit tx, deadline, client, name)
    :act(target, action) => @act(edit tx, deadline, client, target, action)
    // The picture is taken in the same change that adds the watch, so nothing falls between them.
    :watch(watch) => @audience.watch(client, watch, @find(watch.branch))
    :unwatch(branch) => @audience.unwatch(client, branch)
    :ping => {}
  }
}

// Forgets one job that has been idle for `keep`, and returns false if there's none.
pub fn Broker.expire_one(edit self, edit tx: Tx, deadline: Deadline, keep: Duration) -> Bool {
  name = @idle_jobs.first() else return false
  if not (@jobs.at(name).idle?.has_lasted(keep, @came_up) else false) { return false }
  @remove_job(edit tx, deadline, name)
  true
}

// Returns whether the client has ever started or taken a task.
pub fn Broker.is_worker(self, client: ClientId) -> Bool { @jobs_by_worker.has(client) }

// Each job's tree, and the date on which it became idle.
pub fn Broker.every_job(self) -> List<(Frozen<Task>, Moment?)> {
  var jobs = List<(Frozen<Task>, Moment?)>()
  jobs.reserve(@jobs.size())
  @jobs.each((_, job) => jobs.push((job.root, job.idle?.date_to_save(@came_up))))
  jobs
}

fn Broker.find(self, target: TaskPath) -> Frozen<Task>? {
  task.find((try @jobs.get(target[0])).root, target[1..])
}

fn Broker.start(edit self, edit tx: Tx, deadline: Deadline, client: ClientId, name: Name) {
  if @jobs.has(name) { fail Refusal.job_exists }
  @make_room(1)
  root = Task.new_job(name, client)
  @audience.publish(edit tx, deadline, change.added(root))
  @jobs.put(name, Job { root: Frozen.of(root) })
  @add_worker(client, name)
  @journal.add(edit tx, () => :started(name))
}

fn Broker.forget(edit self, edit tx: Tx, deadline: Deadline, client: ClientId, name: Name) {
  job = @jobs.get(name) else fail task.Refusal.no_such_task
  if job.root.is_held_by_others(client) { fail Refusal.job_in_use }
  @remove_job(edit tx, deadline, name)
}

fn Broker.remove_job(edit self, edit tx: Tx, deadline: Deadline, name: Str) {
  root = @jobs.at(name).root
  @task_count -= root.below.tasks + 1
  @audience.publish(edit tx, deadline, change.removed(root.value))
  @remove_workers(name)
  @jobs.remove(name)
  @idle_jobs.remove(name)
  @journal.add(edit tx, () => :removed(root.name))
}

fn Broker.act(
  edit self,
  edit tx: Tx,
  deadline: Deadline,
  client: ClientId,
  target: TaskPath,
  action: Action,
) {
  before = @jobs.get(target[0])?.root else fail task.Refusal.no_such_task
  outcome = before.apply(target[1..], client, action)
  if outcome.task.below.tasks + 1 > @quotas.tasks_per_job { fail Refusal.job_too_large }
  @make_room(outcome.task.below.tasks - before.below.tasks)
  idle_since = @replace_tree(edit tx, deadline, before, take outcome.task)
  if action is :take_on { @add_worker(client, target[0]) }
  @journal.add(edit tx, () => :acted(target, action, idle_since))
}

fn Broker.make_room(edit self, new_tasks: Int) {
  if @task_count + new_tasks > @quotas.tasks { fail Refusal.full }
  @task_count += new_tasks
  if new_tasks > 0 { @has_grown = true }
}

fn Broker.add_worker(edit self, client: ClientId, name: Name) {
  if @workers_by_job.get(name) is some(workers) and workers.has(client) { return }
  @workers_by_job.get_or_insert(name, KeyQueue()).push_back(client)
  @jobs_by_worker.get_or_insert(client, KeyQueue()).push_back(name)
}

fn Broker.remove_workers(edit self, name: Str) {
  for client in @workers_in(name) { @jobs_by_worker.at_to_edit(client).remove(name) }

  @workers_by_job.remove(name)
}

// Every change to a job's tree goes through here, so that its watchers hear of it. Returns the date
// if it leaves the job idle.
fn Broker.replace_tree(
  edit self,
  edit tx: Tx,
  deadline: Deadline,
  before: Frozen<Task>,
  take root: Task,
) -> Moment? {
  proved require task.is_later_version(root, before.value)

  name = copy root.name
  edit job = @jobs.at_to_edit(name)
  @audience.publish(edit tx, deadline, change.between(before.value, root))
  job.root = Frozen.of(root)
  @idle_jobs.remove(name)
  if job.root.is_held() {
    job.idle = none
    return none
  }

  now = Instant.now()
  job.idle = Idle.since(now)
  @idle_jobs.push_back(name)
  @remove_workers(name)  // Or a long-lived worker would stay linked to every job it worked on.
  now.date
}
