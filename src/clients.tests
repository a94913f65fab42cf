// What the clients in a scene do. Each is named by its connection, which stays open.
import server/scenarios { write_bytes }

pub fn lines(texts: [Str]) -> Text { texts.map(text => "{text}\n").join("") }

// Sends the bytes as they are, and returns what arrives within a second.
pub fn send(connection: Str, text: [u8]) -> Text {
  write_bytes(connection, text, 1s).bytes().utf8_lossy()
}

pub fn receive(connection: Str) -> Text { send(connection, "") }

// Sends each command as a line, and returns what arrives within a second.
pub fn ask(connection: Str, commands: [Str]) -> Text { send(connection, lines(commands)) }

// Sends commands, and expects each to be accepted.
pub fn work(connection: Str, commands: [Str]) {
  expect ask(connection, commands) == "ok\n".repeat(commands.size)
}
