// The state that all connections share. A change runs on a draft, so if it fails or panics, the
// state stays as it was and the other connections carry on.
import shared_state { SharedState, Table, Visitor }
import ./command { Command }
import ./task { Task }

pub shared port Shared = SharedState<Broker>

pub type ClientId = Int
pub type Refusal = job_exists

data Job { root: Frozen<Task> }

pub type Broker { jobs: Table<Text, Job> = Table(), last_client: ClientId = 0 }

fn Broker.visit_tables(edit self, edit visitor: Visitor) { @jobs.visit(edit visitor) }

pub fn new() -> SharedState<Broker> { shared_state.new(Broker {}, Broker.visit_tables) }

pub fn Broker.connect(edit self) -> ClientId {
  @last_client += 1
  @last_client
}

pub fn Broker.run(edit self, client: ClientId, command: Command) fails Refusal | task.Refusal {
  match command {
    :start(name) => {
      if @jobs.has(name) { fail Refusal.job_exists }
      @jobs.put(name, Job { root: Frozen.of(Task.new_job(name, client)) })
    }
    :act(target, action) => {
      edit job = @jobs.get_to_edit(target[0]) else fail task.Refusal.no_such_task
      job.root = Frozen.of(job.root.apply(target[1..], client, action).task)
    }
  }
}
