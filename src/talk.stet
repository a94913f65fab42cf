// Handles one connection: it reads each line, runs it, and sends the reply.
import net
import shared_state
import server/listener
import ./broker { Shared }
import ./path { Name }

const max_line_size = 256

pub const options: listener.Options = listener.Options { shutdown_timeout: 4s }

fn parse_start(line: [u8]) -> Name? {
  ["start", job] = (try line.utf8()).words().list() else return none
  Name.of(job)
}

pub fn handle_connection(edit connection: listener.Connection) {
  client = shared_state.change(Shared, (state, _) => state.connect())
  loop {
    connection.mark_idle()  // A shutdown doesn't wait for a connection that is between requests.
    line = connection.read_line(max_line_size)

    // A bad line closes the connection, since the client may be speaking some other protocol.
    job = parse_start(line) else return connection.send("bye bad_command\n")
    shared_state.change(Shared, (state, _) => state.start(client, job)) catch refusal {
      connection.send("error {refusal.name}\n")
      continue
    }

    connection.send("ok\n")
  }
}

// The listener calls this whenever a connection ends, unless handle_connection returned normally.
pub fn send_goodbye(socket: net.Conn, reason: listener.EndReason) {
  word = match reason {
    :full => "full"
    :draining => "shutting_down"
    :idle => "timed_out"
    :too_long => "line_too_long"
    :stopped(_) | :closed | :aborted => return
  }

  _ = Net.write(socket, "bye {word}\n")
}
