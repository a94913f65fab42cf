// Handles one connection: it runs each line that arrives, and sends replies and updates in order.
import net
import shared_state
import streams
import tasks
import server/listener
import ./audience { ClientId }
import ./broker { Shared }
import ./command { max_line_size }
import ./departure
import ./gate
import ./memory
import ./output { Output }
import ./saving
import ./task

const chunk_size = 32 << 10
const tight_chunk_size = 2 << 10  // For a full broker, since a watcher that stalls keeps its chunk.

// A watcher may only listen, so it has no idle timeout. TCP keepalive drops a dead one.
pub const options: listener.Options = listener.Options {
  // A loss can't be refused, so stopping a slow one would only make it start again.
  limits: tasks.Limits { cpu: :per_slice(forever) },
  shutdown_timeout: 4s,
  idle_timeout: forever,
  read_timeout: 60s,
  // A script that sends its lines and closes would be taken for a client that gave up waiting.
  accept_queue_timeout: forever,
}

// However the connection ends, even in a panic, its Session is dropped, and that runs the cleanup.
unique type Session { client: ClientId } cleanup departure.disconnect(client)

pub fn handle_connection(edit connection: listener.Connection, worker_timeout: Duration) {
  if not memory.has_room_for(:new_client) {
    // After `:full`, the listener would keep the connection for two more seconds.
    send_goodbye(connection.socket, :full)
    fail listener.EndReason.closed
  }

  session = Session { client: gate.change((state, _, _) => state.connect()) }
  var output = Output(session.client)
  goodbye = converse(edit connection, edit output, session.client, worker_timeout) catch :aborted {
    // An aborted Connection reads no more, but its socket still has what had arrived.
    if has_left(connection.socket, session.client) {
      run_last_lines(session.client, connection.buffered(), () => read_arrived(connection.socket))
    }

    fail listener.EndReason.aborted
  }

  if goodbye is some(text) { output.send(edit connection, text, 0) }
  output.release(edit connection)
}

// Answers lines until the broker ends the connection. Returns any goodbye that has yet to be sent.
fn converse(
  edit connection: listener.Connection,
  edit output: Output,
  client: ClientId,
  worker_timeout: Duration,
) -> Text? {
  var is_worker = false
  loop {
    if not send_messages(edit connection, edit output, client) { return none }
    if not has_next_line(connection) { output.release(edit connection) }

    // A shutdown doesn't wait for a connection that is between requests.
    if not output.has_delayed_text() { connection.mark_idle() }

    line = connection.read_line_or(
      max_line_size,
      audience.signal(client),
      () => message_count(client) > 0,
    ) else continue

    // A line that isn't a command closes the connection, since it may be in some other protocol.
    reply = answer(client, line) else return "bye bad_command\n"

    // A machine that hangs or loses power doesn't close its connection, so silence has to count.
    if not is_worker and shared_state.read(Shared, state => state.is_worker(client)) {
      is_worker = true
      connection.idle_timeout = worker_timeout
      connection.read_timeout = worker_timeout
      connection.write_timeout = worker_timeout
    }

    // The reply comes after the updates that its command caused, so it marks the end of a picture.
    if not send_messages(edit connection, edit output, client) { return none }
    output.send(edit connection, reply.text, reply.entries_needed)
  }
}

// Returns whether a line can be read without waiting or failing.
fn has_next_line(connection: listener.Connection) -> Bool {
  connection.buffered().find('\n') is some(size) and size <= max_line_size
}

// Returns whether it was the client that ended an aborted connection. Otherwise the broker cut it
// off, or gave up waiting for it to read. A close that has arrived is seen at once, but a wait
// with no time at all wouldn't look.
fn has_left(socket: net.ConnId, client: ClientId) -> Bool {
  not shared_state.read(Shared, state => state.audience.is_cut_off(client))
    and tasks.limit_waits(100ms, () => Net.wait_for_close(socket)) is :closed
}

fn read_arrived(socket: net.ConnId) -> List<u8>? {
  var bytes = List<u8>()
  _ = Net.read_some(socket, edit bytes, chunk_size)
  if bytes.is_empty() { none } else { bytes }
}

// Runs the whole lines that a client left behind, up to any that would have closed its connection.
fn run_last_lines(client: ClientId, take input: List<u8>, read_more: fn() -> List<u8>?) {
  var lines = streams.LineReader.new_fail_fast(max_line_size + 2)  // Its limit counts a CR LF.
  loop {
    has_line = lines.next_from_buffer(edit input, ended: false) catch _ { return }
    if has_line {
      if lines.line().size > max_line_size { return }

      // Nobody will read its updates, so they mustn't use up the memory that its work needs.
      gate.change((state, _, _) => state.audience.remove(client))
      if answer(client, lines.line()) is none or not tasks.yield_now() { return }
    } else {
      input.append(read_more() else return)
    }
  }
}

// `entries_needed` is how many of the journal's entries have to be saved before it's sent.
data Reply { text: Text, entries_needed: Int }

// Runs a line and returns its reply, or none if it isn't a command.
fn answer(client: ClientId, line: [u8]) -> Reply? {
  entries_needed = run_line(client, line) catch e {
    word = match e {
      command.Mistake(:bad_command) => return none
      command.Mistake(mistake) => mistake.name
      audience.Refusal(refusal) => refusal.name
      broker.Refusal(refusal) => refusal.name
      task.Refusal(refusal) => refusal.name
    }

    return Reply { text: "error {word}\n", entries_needed: saving.needed_for_state() }
  }

  Reply { text: "ok\n", entries_needed }
}

// Returns how many of the journal's entries its `ok` has to wait for.
fn run_line(client: ClientId, line: [u8]) -> Int {
  saving.wait_if_behind()
  memory.avoid_running_out()
  parsed = command.parse(line)
  if parsed is :forget(job) { departure.wait_for_losses(job) }
  admitted = memory.admit(parsed)
  gate.change((state, tx, deadline) => state.run(edit tx, deadline, client, admitted))
  is_partial_report = admitted is :act(_, action) and action.is_partial_report()
  if is_partial_report { saving.needed_for_report() } else { saving.needed_for_state() }
}

fn message_count(client: ClientId) -> Int {
  shared_state.read(Shared, state => state.audience.message_count(client))
}

// Returns false if the client has been cut off. It leaves the messages that arrive meanwhile, or a
// busy job could keep its watcher's commands from being read.
fn send_messages(
  edit connection: listener.Connection,
  edit output: Output,
  client: ClientId,
) -> Bool {
  var left = message_count(client)
  if left == 0 { return true }

  // They're older than any later change, so they wait for one sync at most.
  entries_needed = saving.needed_for_state()
  while left > 0 {
    size = if memory.has_room_for(:watching) { chunk_size } else { tight_chunk_size }
    chunk = gate.change((state, _, _) => state.audience.take_chunk(client, left, size))
    output.send(edit connection, chunk.text, entries_needed)
    if chunk.is_last { return false }
    left -= chunk.finished
    if left > 0 { _ = tasks.yield_now() }
  }

  true
}

// The listener calls this whenever a connection ends, unless handle_connection returned normally.
pub fn send_goodbye(socket: net.Conn, reason: listener.EndReason) {
  word = match reason {
    :full => "full"
    :draining => "shutting_down"
    :idle => "timed_out"
    :too_long => "line_too_long"
    :stopped(_) | :closed | :aborted => return
  }

  _ = Net.write(socket, "bye {word}\n")
}
