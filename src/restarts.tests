// These tests run the real main with --data, on a simulated disk, network and clock.
import server/scenarios {
  checkpoint, close, kill, power_loss, send_sigterm, start, wait, write_bytes,
}
import ./main

with scenarios

fn arguments(keep: Str) -> List<Text> {
  ["--listen", "127.0.0.1:8090", "--data", "jobs", "--keep", keep]
}

fn with_data(keep: Str = "24h", scenario: fn()) {
  scenarios.run(main.main, settings: arguments(keep).map(word => word[..]), scenario)
}

fn lines(texts: [Str]) -> Text { texts.map(text => "{text}\n").join("") }

// Sends commands on the named connection, and returns what arrives within a second.
fn send(connection: Str, commands: [Str]) -> Text {
  write_bytes(connection, lines(commands), 1s).bytes().utf8_lossy()
}

fn work(connection: Str, commands: [Str]) {
  expect send(connection, commands) == "ok\n".repeat(commands.size)
}

// What a new watcher is sent about a branch, without the `ok`.
fn picture(branch: Str, depth: Int = 0) -> Text {
  reply = send("onlooker", ["watch {branch} {depth} 100"])
  close("onlooker")
  reply.strip_suffix("ok\n") else panic("the watch wasn't accepted")
}

fn crash() {
  if each(true, false) { kill() } else { power_loss() }
  start([])
}

test "a job comes back after a crash with what was held lost, and can then be finished" {
  with_data(() => {
    work("worker", ["start j", "split j a:1 b:2 c:3 d:4", "take j/a", "report j/a 1 1", "take j/b"])
    work("worker", ["report j/b 1 3", "take j/c", "report j/c 1 2", "fail j/c no disk"])
    crash()
    expect picture("j", 1) == lines([
      "task j lost 31.66% failed=1 lost=2",
      "task j/a done 100.00% failed=0 lost=0",
      "task j/b lost 33.33% failed=0 lost=0",
      "task j/c failed 50.00% failed=0 lost=0 no disk",
      "task j/d lost 0.00% failed=0 lost=0",
    ])

    expect send("next", ["start j", "take j/a", "report j/b 2 3"])
      == lines(["error job_exists", "error already_done", "error not_yours"])
    _ = send("watcher", ["watch j 0 100"])
    for name in ["b", "c", "d"] { work("next", ["take j/{name}", "report j/{name} 1 1"]) }

    done = "task j done 100.00% failed=0 lost=0\n"
    expect send("watcher", []).ends_with(done)
    crash()
    expect picture("j") == done
  })
}

test "a report short of its total outlasts a shutdown at once, and a crash within a second" {
  with_data(() => {
    work("worker", ["start e", "split e a:1 b:1", "take e/a", "take e/b"])
    work("worker", ["report e/a 1 3", "report e/b 2 3"])
    if each(true, false) {
      since = checkpoint()
      send_sigterm()
      expect since.exit_codes() == [0]
      start([])
    } else {
      wait(800ms)
      crash()
    }

    expect picture("e") == "task e lost 50.00% failed=0 lost=2\n"
  })
}

test "a forgotten job stays forgotten, and its name's next job comes back" {
  with_data(() => {
    work("worker", ["start f", "forget f", "start g", "split g a:1", "forget g", "start g"])
    crash()
    expect picture("f", 1) == ""
    expect picture("g", 1) == "task g lost 0.00% failed=0 lost=0\n"
  })
}

test "without --data, nothing is written and nothing comes back" {
  scenarios.run(main.main, settings: ["--listen", "127.0.0.1:8090"], () => {
    work("worker", ["start j", "report j 1 1"])
    start([])
    expect picture("j") == ""
    expect scenarios.main_host().edit_disk(disk => disk.changes_tried) == 0
  })
}
