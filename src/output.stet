// All that's sent to a client goes through here, and is held until the changes that it could give
// away are saved. The connection runs more of its commands meanwhile, so that they share a sync.
import server/listener
import ./storage

const max_held_size = 32 << 10

pub type Output {
  held: Text = "",
  due: Int = 0,  // How many of the journal's entries have to be saved before that's sent.
}

pub fn Output.new() -> Output { Output {} }

pub fn Output.is_holding(self) -> Bool { not @held.is_empty() }

// Sends `text` after any that's held, once `due` entries are saved.
pub fn Output.send(edit self, edit connection: listener.Connection, text: Str, due: Int) {
  @due = max(@due, due)
  is_saved = storage.has_saved(@due)
  if is_saved and not @is_holding() { return connection.send(text) }
  @held += text
  if is_saved or @held.size >= max_held_size { @release(edit connection) }
}

// Waits until what's held may be sent, and sends it.
pub fn Output.release(edit self, edit connection: listener.Connection) {
  if not @is_holding() { return }
  connection.flush()
  if not storage.wait_until_saved(@due) { fail listener.EndReason.draining }
  connection.send(replace(edit @held, ""))
}
