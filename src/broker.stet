// The state that all connections share. A change runs on a draft, so if it fails or panics, the
// state stays as it was and the other connections carry on.
import shared_state { SharedState, Table, Visitor }
import ./path { Name }

pub shared port Shared = SharedState<Broker>

pub type ClientId = Int
pub type Refusal = job_exists

data Job { starter: ClientId }

pub type Broker { jobs: Table<Text, Job> = Table(), last_client: ClientId = 0 }

fn Broker.visit_tables(edit self, edit visitor: Visitor) { @jobs.visit(edit visitor) }

pub fn new() -> SharedState<Broker> { shared_state.new(Broker {}, Broker.visit_tables) }

pub fn Broker.connect(edit self) -> ClientId {
  @last_client += 1
  @last_client
}

pub fn Broker.start(edit self, client: ClientId, job: Name) {
  if @jobs.has(job) { fail Refusal.job_exists }
  @jobs.put(job, Job { starter: client })
}
