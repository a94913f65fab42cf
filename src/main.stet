// broker --listen HOST:PORT [--worker-timeout 60s] [--keep 24h] [--data DIR]
//
// Rolls workers' progress up a tree of tasks, and tells watchers about it. README.md has the
// protocol.

import cli
import net
import shared_state
import tasks
import server/listener
import server/wal
import ./broker { Shared }
import ./entry { Replay }
import ./gate
import ./memory
import ./storage
import ./talk

type Timeout = Duration where it > 0s

data Options {
  listen: net.Address,            // where workers and watchers connect
  worker_timeout: Timeout = 60s,  // how long a worker may be silent before its tasks are lost
  keep: Timeout = 24h,            // how long to keep a job once no worker holds any of its tasks
  folder: cli.File?,              // the folder in which to keep jobs across a restart
}

Options is cli.Cli { folder as "--data" }

// The exit code is 2 for a bad option, and 1 for any other failure.
fn main() {
  options = cli.read<Options>("broker")
  if options.folder is some(folder) {
    var jobs = Replay()
    var log = storage.open(folder.path(), edit jobs)
    with Shared = broker.restore(jobs, options.keep), wal.Wal = edit log {
      storage.save_during(() => serve(options, port => {
        storage.come_up(() => announce(options.listen, port))
        expire_old_jobs(options.keep)  // Some may have expired while they were being restored.
      }))
    }
  } else {
    with Shared = broker.new() { serve(options, port => announce(options.listen, port)) }
  }
}

fn announce(address: net.Address, port: Int) {
  Console.line("listening on {address.line_with_port(port)}")
}

// `on_ready` is called once the port is open, and before any client is served.
fn serve(options: Options, on_ready: concurrent fn(Int)) {
  Options { listen: address, worker_timeout, keep, .. } = options
  has_listened = listener.serve(
    address.host,
    address.port,
    talk.options,
    on_ready,
    connection => talk.handle_connection(edit connection, worker_timeout),
    talk.send_goodbye,
    background: () => expire_jobs_each_second(keep),
  )
  if not has_listened { tasks.quit(1) }
}

fn expire_jobs_each_second(keep: Duration) {
  while tasks.sleep(1s) is :woke { expire_old_jobs(keep) }
}

fn expire_old_jobs(keep: Duration) {
  tasks.isolated(() => {
    while gate.change((state, tx, deadline) => state.expire_one(edit tx, deadline, keep)) {
      if not tasks.yield_now() { break }
      memory.avoid_running_out()  // A stalled watcher keeps the job alive, and the news of it.

      // Watchers that are behind get until the next round to catch up.
      if shared_state.read(Shared, state => state.next_expiry_may_cut_off()) { break }
    }
  }) catch why {
    Log.line("couldn't expire old jobs: {why}")
  }
}
