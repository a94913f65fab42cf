// Who watches what, and what each of them has yet to be sent. Only a watcher's own task writes to
// its socket, so a slow one holds nobody else up.
import shared_state { KeyQueue, Table, Tx, Visitor }
import tasks
import ./change { Change }
import ./outbox { Chunk, Goodbye, Message, Outbox }
import ./path { Name, TaskPath }
import ./selections { Selections }
import ./task { Task }
import ./watch { Watch }

const max_watches = 256

// A watcher that has this many lines waiting is cut off at its next change. Skipping or merging
// changes would keep it connected, but could hide a failure that was retried.
const default_max_backlog = 250_000

// How often to read the clock while publishing, in lines that are each tried against one watch.
const work_between_checks = 1_000

const message_added = tasks.Notify.new()

pub type ClientId = Int
pub type Refusal = too_many_watches | not_watching

// When to give up on passing a change to its watchers, so that earlier changes can be saved.
pub type Deadline = MonotonicTime?

// A change was still being passed to its watchers at the deadline.
pub data OutOfTime {}

type Watcher { watches: Frozen<List<Watch>> = Frozen.of([]), outbox: Outbox = Outbox() }

pub type Audience {
  watchers: Table<ClientId, Watcher> = Table(),
  by_job: Table<Text, KeyQueue<ClientId>> = Table(),  // A job may be watched before it exists.
  max_backlog: Int = default_max_backlog,
  pub readonly burden: Int = 0,  // The total of the outboxes' burdens.
}

pub fn Audience.new() -> Audience { Audience {} }

pub fn Audience.visit_tables(edit self, edit visitor: Visitor) {
  @watchers.visit_with_rows(edit visitor, Watcher.visit_tables)
  @by_job.visit_with_rows(edit visitor, KeyQueue.visit)
}

fn Watcher.visit_tables(edit self, edit visitor: Visitor) { @outbox.visit_tables(edit visitor) }

// This is woken whenever a message is added to the client's outbox.
pub fn signal(client: ClientId) -> tasks.Notify { message_added.derive(client) }

// Adds a watch, in place of any other on the same branch. `current` is that branch as it is now.
pub fn Audience.watch(edit self, client: ClientId, watch: Watch, current: Frozen<Task>?)
    fails Refusal {
  edit watcher = @watchers.get_or_insert(client, Watcher {})
  others = watcher.watches.value.filter(other => other.branch != watch.branch)
  if others.size >= max_watches { fail Refusal.too_many_watches }
  watcher.watches = Frozen.of(others + [watch])
  if current is some(branch) { @add_message(client, :picture(watch, branch)) }

  edit clients = @by_job.get_or_insert(watch.branch[0], KeyQueue())
  if not clients.has(client) { clients.push_back(client) }
}

pub fn Audience.unwatch(edit self, client: ClientId, branch: TaskPath) fails Refusal {
  edit watcher = @watchers.get_to_edit(client) else fail Refusal.not_watching
  others = watcher.watches.value.filter(other => other.branch != branch)
  if others.size == watcher.watches.value.size { fail Refusal.not_watching }
  watcher.watches = Frozen.of(others)
  if not others.any(other => other.branch[0] == branch[0]) { @unlink(client, branch[0]) }
}

pub fn Audience.remove(edit self, client: ClientId) {
  watches = @watchers.get(client)?.watches else return
  for watch in watches.value { @unlink(client, watch.branch[0]) }

  @burden -= @watchers.at(client).outbox.burden()
  @watchers.remove(client)
}

fn Audience.unlink(edit self, client: ClientId, job: Name) {
  edit clients = @by_job.get_to_edit(job) else return
  clients.remove(client)
  if clients.is_empty() { @by_job.remove(job) }
}

// Passes a change of a whole job to each watcher that wants some of it.
pub fn Audience.publish(edit self, edit tx: Tx, deadline: Deadline, take job_change: Change) {
  clients = @by_job.get(job_change.name)?.keys() else return
  lines = job_change.lines
  var selections = Selections(Frozen.of(job_change)), work_left = 0
  for client in clients {
    if work_left <= 0 {
      if deadline is some(time) and Clock.monotonic() > time { fail OutOfTime {} }
      work_left = work_between_checks
    }

    watches = @watchers.at(client).watches
    work_left -= lines * watches.value.size
    news = selections.news_for(watches) else continue
    if @watchers.at(client).outbox.lines >= @max_backlog {
      @cut_off(edit tx, client, :too_slow)
    } else {
      @add_message(client, news)
      tx.wake_all(signal(client))
    }
  }
}

// Returns whether that many more lines would take some watcher of the job to its limit.
pub fn Audience.is_short_of_room(self, job: Str, lines: Int) -> Bool {
  clients = @by_job.get(job)?.keys() else return false
  clients.any(client => @watchers.at(client).outbox.lines + lines >= @max_backlog)
}

fn Audience.add_message(edit self, client: ClientId, take message: Message) {
  edit outbox = @watchers.at_to_edit(client).outbox
  @burden -= outbox.burden()
  outbox.add(message)
  @burden += outbox.burden()
}

pub fn Audience.cut_off_heaviest(edit self, edit tx: Tx) {
  clients = @watchers.keys()
  heaviest = clients.max_by(client => @watchers.at(client).outbox.burden()) else return
  @cut_off(edit tx, heaviest, :full)
}

// Ends the client's watches, and replaces all that it has yet to be sent with a goodbye.
fn Audience.cut_off(edit self, edit tx: Tx, client: ClientId, goodbye: Goodbye) {
  @remove(client)
  @watchers.put(client, Watcher { outbox: Outbox.cut_off(goodbye) })
  tx.wake_all(signal(client))
}

pub fn Audience.is_cut_off(self, client: ClientId) -> Bool {
  @watchers.get(client)?.outbox.goodbye is not none
}

pub fn Audience.message_count(self, client: ClientId) -> Int {
  @watchers.get(client)?.outbox.message_count() else 0
}

pub fn Audience.take_chunk(edit self, client: ClientId, count: Int, size: Int) -> Chunk {
  edit outbox = @watchers.at_to_edit(client).outbox
  @burden -= outbox.burden()
  chunk = outbox.take_chunk(count, size)
  @burden += outbox.burden()
  chunk
}
