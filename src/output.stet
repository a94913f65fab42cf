// All that's sent to a client goes through here, and is delayed until the changes that it could
// give away are saved. The connection runs more commands meanwhile, so that they share a sync.
import server/listener
import ./audience { ClientId }
import ./saving
import ./stalls

const max_delayed_size = 32 << 10

// While it has more input, a connection keeps at least this much output without waiting.
const max_unflushed_size = 32 << 10

// A shorter write that stalls holds too little to be worth keeping track of.
const min_stall_size = 1 << 10

pub type Output {
  client: ClientId,
  unflushed: Int = 0,  // How many bytes the connection has been given, and has yet to write.
  delayed: Text = "",
  // How many of the journal's entries have to be saved before that's sent.
  entries_needed: Int = 0,
}

pub fn Output.new(client: ClientId) -> Output { Output { client } }

pub fn Output.has_delayed_text(self) -> Bool { not @delayed.is_empty() }

// Sends `text` after any that's delayed, once `entries_needed` entries are saved.
pub fn Output.send(
  edit self,
  edit connection: listener.Connection,
  text: Str,
  entries_needed: Int,
) {
  @entries_needed = max(@entries_needed, entries_needed)
  is_saved = saving.has_saved(@entries_needed)
  if is_saved and not @has_delayed_text() { return @write(edit connection, text) }
  @delayed += text
  if is_saved or @delayed.size >= max_delayed_size { @release(edit connection) }
}

// Waits until what's delayed may be sent, and writes all that there is.
pub fn Output.release(edit self, edit connection: listener.Connection) {
  if @unflushed > 0 { @flush(edit connection, "") }
  if not @has_delayed_text() { return }
  if not saving.wait_until_saved(@entries_needed) { fail listener.EndReason.draining }
  text = replace(edit @delayed, "")
  @flush(edit connection, text)
}

fn Output.write(edit self, edit connection: listener.Connection, text: Str) {
  @unflushed += text.size
  has_input = connection.buffered_size() > 0
  if @unflushed >= if has_input { max_unflushed_size } else { min_stall_size } {
    return @flush(edit connection, text)
  }

  connection.send(text)
  if not has_input { @unflushed = 0 }
}

// Every write that could stall with much memory goes through here.
fn Output.flush(edit self, edit connection: listener.Connection, text: Str) {
  @unflushed = 0
  stalls.while_writing(@client, () => {
    connection.send(text)
    connection.flush()
  })
}
