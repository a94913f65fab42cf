// Handles one connection: it reads each line, runs it, and sends the reply.
import net
import shared_state
import server/listener
import ./broker { ClientId, Shared }
import ./command { max_line_size }
import ./task

pub const options: listener.Options = listener.Options { shutdown_timeout: 4s }

pub fn handle_connection(edit connection: listener.Connection) {
  client = shared_state.change(Shared, (state, _) => state.connect())
  loop {
    connection.mark_idle()  // A shutdown doesn't wait for a connection that is between requests.
    line = connection.read_line(max_line_size)
    run_line(client, line) catch e {
      match e {
        // The client may be speaking some other protocol.
        command.Mistake(:bad_command) => return connection.send("bye bad_command\n")
        command.Mistake(mistake) => connection.send("error {mistake.name}\n")
        broker.Refusal(refusal) => connection.send("error {refusal.name}\n")
        task.Refusal(refusal) => connection.send("error {refusal.name}\n")
      }

      continue
    }

    connection.send("ok\n")
  }
}

fn run_line(client: ClientId, line: [u8]) {
  parsed = command.parse(line)
  shared_state.change(Shared, (state, _) => state.run(client, parsed))
}

// The listener calls this whenever a connection ends, unless handle_connection returned normally.
pub fn send_goodbye(socket: net.Conn, reason: listener.EndReason) {
  word = match reason {
    :full => "full"
    :draining => "shutting_down"
    :idle => "timed_out"
    :too_long => "line_too_long"
    :stopped(_) | :closed | :aborted => return
  }

  _ = Net.write(socket, "bye {word}\n")
}
