// These tests run the real main on a simulated network and clock, so a wait takes no time and a
// race can be repeated.
import tasks
import server/scenarios { checkpoint, send_sigterm, write_bytes }

with scenarios

fn with_server(scenario: fn()) {
  scenarios.run(main, settings: ["--listen", "127.0.0.1:8090"], scenario)
}

// Sends text on the named connection, which stays open, and returns what arrives within a second.
fn send(connection: Str, text: Str) -> Text {
  write_bytes(connection, text, 1s).bytes().utf8_lossy()
}

fn receive(connection: Str) -> Text { send(connection, "") }

test "of the workers that start a job at once, only one gets it" {
  with_server(() => {
    replies = simulate(only: [], () => tasks.map_index(3, i => send("worker-{i}", "start job\n")))
    expect replies.sorted() == ["error job_exists\n", "error job_exists\n", "ok\n"]
  })
}

test "of the workers that take a task at once, only one gets it" {
  with_server(() => {
    expect send("lead", "start job\nsplit job a:1\n") == "ok\nok\n"
    replies = simulate(only: [], () => {
      tasks.map_index(3, i => send("worker-{i}", "take job/a\nreport job/a 1 2\n"))
    })

    refused = "error taken\nerror not_yours\n"
    expect replies.sorted() == [refused, refused, "ok\nok\n"]
  })
}

test "a mistake in a command is refused, and the connection stays open" {
  with_server(() => {
    expect send("worker", "take job\nstart job\nreport job 3 2\nreport job 2 2\r\n")
      == "error no_such_task\nok\nerror bad_units\nok\n"
  })
}

test "a line that isn't a command closes the connection" {
  with_server(() => {
    reply = write_bytes("worker", "hello\nstart job\n", 1s)
    expect reply.bytes() == "bye bad_command\n"
    expect reply.is_closed()
  })
}

test "a shutdown tells an idle client, and doesn't wait for it" {
  with_server(() => {
    expect send("worker", "start job\n") == "ok\n"
    since = checkpoint()
    send_sigterm()
    expect since.exit_codes() == [0]
    expect receive("worker") == "bye shutting_down\n"
  })
}
