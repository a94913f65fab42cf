// These tests run the real main on a simulated network and clock, so a wait takes no time and a
// race can be repeated.
import runtime
import sim
import tasks
import server/scenarios { checkpoint, close, send_sigterm, wait, write_bytes }
import ./clients { ask, lines, receive, send, work }

with scenarios

fn with_server(scenario: fn()) {
  scenarios.run(main, settings: ["--listen", "127.0.0.1:8090", "--keep", "2m"], scenario)
}

test "the README's example" {
  with_server(() => {
    work("watcher", ["watch import 0 25"])
    work("lead", ["start import", "split import users:1 orders:3"])
    work("lead", ["take import/users", "report import/users 500 500"])
    work("helper", ["take import/orders", "report import/orders 10 90"])
    work("helper", ["report import/orders 40 90"])
    close("helper")
    wait(1s)
    work("lead", ["take import/orders", "report import/orders 90 90"])
    expect receive("watcher") == lines([
      "task import running 0.00% failed=0 lost=0",
      "task import running 25.00% failed=0 lost=0",
      "task import running 58.33% failed=0 lost=0",
      "task import running 58.33% failed=0 lost=1",
      "task import running 58.33% failed=0 lost=0",
      "task import done 100.00% failed=0 lost=0",
    ])
  })
}

test "each watcher gets its own depth and step, and every finish" {
  with_server(() => {
    work("coarse", ["watch job 0 70"])
    work("fine", ["watch job/b 5 0.01"])
    work("lead", ["start job", "split job a:1 b:3", "take job/a", "report job/a 1 1"])
    work("helper", ["take job/b", "report job/b 1 3", "report job/b 2 3", "report job/b 3 3"])
    expect receive("coarse") == lines([
      "task job running 0.00% failed=0 lost=0",
      "task job running 75.00% failed=0 lost=0",
      "task job done 100.00% failed=0 lost=0",
    ])
    expect receive("fine") == lines([
      "task job/b waiting 0.00% failed=0 lost=0",
      "task job/b running 0.00% failed=0 lost=0",
      "task job/b running 33.33% failed=0 lost=0",
      "task job/b running 66.66% failed=0 lost=0",
      "task job/b done 100.00% failed=0 lost=0",
    ])
  })
}

test "a failure below a watcher's depth shows in its counts, even if it's retried at once" {
  with_server(() => {
    work("lead", ["start job", "split job a:1", "take job/a"])
    _ = send("watcher", "watch job 0 100\n")
    work("lead", ["fail job/a disk full", "take job/a"])
    expect receive("watcher")
      == lines(["task job running 0.00% failed=1 lost=0", "task job running 0.00% failed=0 lost=0"])
  })
}

test "a watcher hears of a failure, a loss or a finish on the lowest of 16 levels" {
  with_server(() => {
    paths = List.filled_by(16, level => "k{"/a".repeat(level)}")
    work("worker", ["start k"])
    for path in paths[..15] { work("worker", ["split {path} a:1", "take {path}/a"]) }

    picture = paths.map(path => "task {path} running 0.00% failed=0 lost=0\n").join("")
    expect send("watcher", "watch k 15 100\n") == "{picture}ok\n"

    ending = each("fail {paths[15]} disk", "report {paths[15]} 1 1", "")
    if ending.is_empty() { close("worker") } else { work("worker", [ending]) }
    expected = paths.reversed().map(path => {
      shown = match ending.words().first() {
        some("fail") if path == paths[15] => "failed 0.00% failed=0 lost=0 disk"
        some("fail") => "running 0.00% failed=1 lost=0"
        some(_) => "done 100.00% failed=0 lost=0"
        none => "lost 0.00% failed=0 lost={15 - path.count("/")}"
      }

      "task {path} {shown}\n"
    })

    expect receive("watcher") == expected.join("")
  })
}

const running_line = "task j running 0.00% failed=0 lost=0\n"

fn failed_line(reason: Str) -> Text { "task j failed 0.00% failed=0 lost=0 {reason}\n" }

test "a failure with a long reason is announced, with the whole characters that fit" {
  with_server(() => {
    work("watcher", ["watch j 0 100"])
    work("worker", ["start j", "fail j {"x".repeat(300)}"])
    expect receive("watcher") == running_line + failed_line("x".repeat(256))

    for ending in ["é", " y"] {
      work("worker", ["take j", "fail j {"x".repeat(255)}{ending}"])
      expect receive("watcher") == running_line + failed_line("x".repeat(255))
    }
  })
}

test "a failure with color codes in its reason is announced, and a late watcher sees the same" {
  with_server(() => {
    work("watcher", ["watch j 0 100"])
    work("worker", ["start j", "fail j \x1b[31merror\x1b[0m:   no disk"])
    failed = failed_line("?[31merror?[0m: no disk")
    expect receive("watcher") == running_line + failed
    expect send("late", "watch j 0 100\n") == "{failed}ok\n"
  })
}

test "bytes that aren't UTF-8 close the connection, unless they're in a reason" {
  with_server(() => {
    work("watcher", ["watch j 0 100"])
    work("worker", ["start j"])
    failure = concat(["fail j caf", [0xe9], ".csv ", [0xe2, 0x82], " é\n"])
    expect send("worker", failure) == "ok\n"
    expect receive("watcher") == running_line + failed_line("caf?.csv ?? é")
    expect send("worker", failure) == "error not_yours\n"
    expect send("worker", concat(["fail j", [0xe9], " oops\n"])) == "bye bad_command\n"
  })
}

test "a late watcher starts with the current picture, and can stop watching" {
  with_server(() => {
    work("lead", ["start job", "split job a:1 b:1", "take job/a", "split job/a x:1", "take job/b"])
    work("lead", ["report job/b 1 4", "fail job/b disk full"])
    expect send("watcher", "watch job 1 50\nunwatch job\n") == lines([
      "task job running 12.50% failed=1 lost=0",
      "task job/a running 0.00% failed=0 lost=0",
      "task job/b failed 25.00% failed=0 lost=0 disk full",
      "ok",
      "ok",
    ])

    work("lead", ["take job/b"])
    expect receive("watcher") == ""
  })
}

test "a connection has at most 256 watches, and can still replace or end one" {
  with_server(() => {
    for job in 0..256 { work("watcher", ["watch j{job} 0 1"]) }

    for (command, reply) in [
      ("watch extra 0 1", "error too_many_watches"),
      ("watch j0 1 5", "ok"),
      ("unwatch extra", "error not_watching"),
      ("unwatch j0", "ok"),
      ("watch extra 0 1", "ok"),
    ] {
      expect ask("watcher", [command]) == "{reply}\n"
    }
  })
}

test "a watcher that joins among several workers' reports misses none, and gets none twice" {
  with_server(() => {
    work("lead", ["start job", "split job 0:1 1:1"])
    seen = simulate(only: [], () => {
      replies = tasks.map_index(3, i => {
        if i == 2 { return send("watcher", "watch job 0 1\n") }
        send("worker-{i}", "take job/{i}\nreport job/{i} 1 2\nreport job/{i} 2 2\n")
      })

      replies[2] + receive("watcher")
    })

    history = [
      "task job running 0.00% failed=0 lost=0",
      "task job running 25.00% failed=0 lost=0",
      "task job running 50.00% failed=0 lost=0",
      "task job running 75.00% failed=0 lost=0",
      "task job done 100.00% failed=0 lost=0",
    ]
    expect any at in 0..5 {
      seen == lines([history[at], "ok"]) + lines(history[at + 1..])
    }
  })
}

// Starts a job whose picture is about 100 KB, which is more than the network holds.
fn start_wide_job(connection: Str) -> List<Text> {
  names = List.filled_by(1000, i => i.zero_pad(64))
  work(connection, ["start job", "split job {names.map(name => "{name}:1").join(" ")}"])
  names
}

test "a watcher that stalls in its picture gets it as it was, and then what changed meanwhile" {
  with_server(() => {
    names = start_wide_job("lead")
    last = "job/{names[999]}"
    _ = write_bytes("watcher", "watch job 1 100\n".repeat(3), 0s)
    wait(1s)
    work("lead", ["take {last}", "fail {last} disk full"])

    waiting = names.map(name => "task job/{name} waiting 0.00% failed=0 lost=0\n")
    first = "task job running 0.00% failed=0 lost=0\n{waiting.join("")}ok\n"
    failed = "task {last} failed 0.00% failed=0 lost=0 disk full\n"
    job = "task job running 0.00% failed=1 lost=0\n"
    news = "task {last} running 0.00% failed=0 lost=0\n{failed}{job}"
    later = "{job}{waiting[..999].join("")}{failed}ok\n"
    expect receive("watcher") == first + news + later + later
  })
}

test "a worker that stops reading its updates is lost like a silent one" {
  with_server(() => {
    _ = start_wide_job("lead")
    work("watcher", ["watch own 0 100"])
    _ = write_bytes("stalled", "start own\nwatch job 1 100\n", 0s)
    wait(55s)
    expect receive("watcher") == "task own running 0.00% failed=0 lost=0\n"
    wait(10s)
    expect receive("watcher") == "task own lost 0.00% failed=0 lost=0\n"
  })
}

test "workers that leave at once, as another takes over, each lose just their own tasks" {
  with_server(() => {
    work("lead", ["start job", "split job 0:1 1:1 2:1"])
    for i in 0..2 { work("worker-{i}", ["take job/{i}"]) }

    replies = simulate(only: [], () => {
      tasks.map_index(3, i => {
        if i == 2 { return send("helper", "take job/0\ntake job/2\n") }
        close("worker-{i}")
        ""
      })
    })

    wait(1s)
    expect replies[2] is "ok\nok\n" | "error taken\nok\n"
    (first, lost) = if replies[2] == "ok\nok\n" { ("running", 1) } else { ("lost", 2) }
    expect send("watcher", "watch job 1 100\n") == lines([
      "task job running 0.00% failed=0 lost={lost}",
      "task job/0 {first} 0.00% failed=0 lost=0",
      "task job/1 lost 0.00% failed=0 lost=0",
      "task job/2 running 0.00% failed=0 lost=0",
      "ok",
    ])
  })
}

test "a worker's unfinished tasks are lost when it leaves, and others can take them over" {
  with_server(() => {
    work("lead", ["start job", "split job a:1 b:1 c:1 d:1", "take job/a", "report job/a 1 1"])
    work("lead", ["take job/b", "report job/b 1 2"])
    work("helper", ["take job/c"])
    _ = send("watcher", "watch job 1 100\n")
    close("lead")
    expect receive("watcher") == lines([
      "task job/b lost 50.00% failed=0 lost=0",
      "task job/d lost 0.00% failed=0 lost=0",
      "task job lost 37.50% failed=0 lost=2",
    ])

    work("helper", ["take job/b", "take job/d"])
    work("helper", ["report job/b 2 2", "report job/c 1 1", "report job/d 1 1"])
    expect receive("watcher").ends_with("task job done 100.00% failed=0 lost=0\n")
  })
}

// Sends text in one write, and closes without reading any reply, as a script does.
fn send_and_leave(connection: Str, text: Str) {
  _ = write_bytes(connection, text, 0s)
  close(connection)
}

fn thousand_reports() -> Text {
  "start j\n" + List.filled_by(1000, i => "report j {i + 1} 1000\n").join("")
}

test "a worker that leaves without reading its replies has its finish announced" {
  with_server(() => {
    work("watcher", ["watch j 0 100"])
    send_and_leave("worker", thousand_reports())
    wait(1s)
    expect receive("watcher") == running_line + "task j done 100.00% failed=0 lost=0\n"
  })
}

test "a worker that leaves has every whole line run, but not an unfinished one" {
  with_server(() => {
    work("watcher", ["watch j 0 100"])
    send_and_leave("worker", thousand_reports().trim_suffix("\n"))
    wait(1s)
    expect receive("watcher") == running_line + "task j lost 99.90% failed=0 lost=0\n"
  })
}

// Leaves the worker running `j`, and the broker waiting to write to it, with `text` yet to be run.
fn stall_before(text: Str) {
  _ = start_wide_job("lead")
  work("watcher", ["watch j 0 100"])
  _ = write_bytes("worker", "start j\n{"watch job 1 100\n".repeat(3)}{text}", 0s)
  wait(1s)
  expect receive("watcher") == running_line
}

test "a worker that leaves while the broker waits to write has its last lines run in order" {
  with_server(() => {
    (text, ending) = each(
      ("report j 1 2\r\ntake none\nwatch j 0 1\nreport j 2 2\n", "done 100.00% failed=0 lost=0"),
      ("report j 1 2\nfail j disk\n", "failed 50.00% failed=0 lost=0 disk"),
      ("report j 1 2\nreport j 2 2", "lost 50.00% failed=0 lost=0"),
      ("report j 1 2\nhello\nreport j 2 2\n", "lost 50.00% failed=0 lost=0"),
      ("\u{feff}report j 2 2\n", "lost 0.00% failed=0 lost=0"),
    )
    stall_before("ping\n".repeat(each(0, 500)) + text)
    close("worker")
    wait(1s)
    expect receive("watcher") == "task j {ending}\n"
  })
}

test "nothing more is run for a worker that the broker has dropped for not reading" {
  with_server(() => {
    stall_before("report j 1 1\n")
    wait(65s)
    close("worker")
    expect receive("watcher") == "task j lost 0.00% failed=0 lost=0\n"
  })
}

test "a loss that can't be announced at first is announced once it can be" {
  sim.allow_panics(1000)
  with_server(() => {
    work("worker", ["start one", "start two"])
    for i in 0..9 {
      _ = send("watcher-{i}", "watch one 0 100\nwatch two 0 100\n")
    }

    runtime.simulate_memory_shortage(true)
    match each(0..4) {
      0 => close("worker")
      1 => _ = send("worker", "hello\n")
      2 => _ = send("worker", "fail one\n")  // There's no room for the news, so its task panics.
      else => wait(60s)
    }

    wait(each(1s, 10m))
    expect receive("watcher-0") == ""
    runtime.simulate_memory_shortage(false)
    wait(2s)
    for i in 0..9 {
      expect receive("watcher-{i}")
        == lines(["task one lost 0.00% failed=0 lost=0", "task two lost 0.00% failed=0 lost=0"])
    }
  })
}

test "forgetting a departed worker's job waits two seconds for its loss" {
  sim.allow_panics(1000)
  with_server(() => {
    work("worker", ["start job"])
    for i in 0..9 { _ = send("watcher-{i}", "watch job 0 100\n") }

    runtime.simulate_memory_shortage(true)
    close("worker")
    wait(100ms)
    expect write_bytes("other", "forget job\n", 500ms).bytes().is_empty()

    is_mended = each(true, false)
    if is_mended { runtime.simulate_memory_shortage(false) }
    expect write_bytes("other", "", 2s).bytes()
      == if is_mended { "ok\n" } else { "error job_in_use\n" }
    runtime.simulate_memory_shortage(false)
  })
}

test "when memory has run out, a command that needs more is refused, and work can still end" {
  with_server(() => {
    work("lead", ["start other", "split other a:1"])
    work("worker", ["start own", "start spare"])
    runtime.simulate_memory_shortage(true)
    needs_more =
      each("start new", "split own a:1", "take other/a", "report own 1 3", "watch own 0 1")
    expect send("worker", "{needs_more}\n") == "error full\n"

    work("worker", ["ping", each("report own 1 1", "fail own disk full"), "forget spare"])
  })
}

test "a worker that's disconnected for a bad line loses its tasks in every job" {
  with_server(() => {
    work("worker", ["start one", "start two"])
    _ = send("watcher", "watch one 0 100\nwatch two 0 100\n")
    (line, goodbye) = each(("hello", "bad_command"), ("x".repeat(200_000), "line_too_long"))
    expect send("worker", "{line}\n") == "bye {goodbye}\n"
    expect receive("watcher")
      == lines(["task one lost 0.00% failed=0 lost=0", "task two lost 0.00% failed=0 lost=0"])
  })
}

test "a worker is lost after a minute of silence, but a watcher may stay silent" {
  with_server(() => {
    work("worker", ["start job"])
    _ = send("watcher", "watch job 0 100\n")
    wait(50s)
    work("worker", ["ping"])
    _ = send("worker", each("", "report job 1"))
    wait(55s)
    expect receive("watcher") == ""
    wait(5s)
    expect receive("watcher") == "task job lost 0.00% failed=0 lost=0\n"
    expect receive("worker") == "bye timed_out\n"
  })
}

test "--worker-timeout holds between lines, within a line, and while the broker waits to write" {
  scenarios.run(main, settings: ["--listen", "127.0.0.1:8090", "--worker-timeout", "10s"], () => {
    _ = start_wide_job("lead")
    work("watcher", ["watch own 0 100"])
    _ = write_bytes("worker", "start own\n" + each("", "report own 1", "watch job 1 100\n"), 0s)
    wait(8s)
    expect receive("watcher") == "task own running 0.00% failed=0 lost=0\n"
    wait(4s)
    expect receive("watcher") == "task own lost 0.00% failed=0 lost=0\n"
  })
}

test "a worker that holds nothing is still timed out, but a client that was refused isn't one" {
  scenarios.run(main, settings: ["--listen", "127.0.0.1:8090", "--worker-timeout", "1s"], () => {
    _ = write_bytes("worker", "start j\nreport j 1 1\n", 0s)
    wait(100ms)
    expect ask("other", ["start j", "take j"]) == "error job_exists\nerror already_done\n"
    wait(3s)
    expect receive("worker") == "ok\nok\nbye timed_out\n"
    expect ask("other", ["watch j 0 100"]) == "task j done 100.00% failed=0 lost=0\nok\n"
  })
}

test "a worker isn't silent while its line is still arriving" {
  with_server(() => {
    work("worker", ["start job"])
    for part in ["rep", "ort ", "job ", "1 "] {
      expect send("worker", part) == ""
      wait(50s)
    }

    expect send("worker", "2\n") == "ok\n"
  })
}

test "being sent updates doesn't keep a silent worker alive" {
  with_server(() => {
    work("busy", ["start other"])
    _ = send("silent", "start job\nwatch other 0 1\n")
    for done in 1..=7 {
      wait(10s)
      work("busy", ["report other {done} 10"])
    }

    expect send("watcher", "watch job 0 1\n") == "task job lost 0.00% failed=0 lost=0\nok\n"
  })
}

test "a job can be forgotten once nobody holds any of it, and its name used again" {
  with_server(() => {
    work("lead", ["start job", "split job a:1", "take job/a"])
    expect send("other", "forget job\nforget none\n") == "error job_in_use\nerror no_such_task\n"
    work("lead", ["report job/a 1 1"])
    _ = send("watcher", "watch job 1 100\n")
    work("other", ["forget job", "start job"])
    close("lead")
    expect receive("watcher")
      == lines(["gone job/a", "gone job", "task job running 0.00% failed=0 lost=0"])
  })
}

test "a job expires after it has been idle for --keep, unless it's taken up again" {
  with_server(() => {
    work("lead", ["start resumed", "start left"])
    close("lead")
    _ = send("watcher", "watch resumed 0 100\nwatch left 0 100\n")
    wait(110s)
    work("helper", ["take resumed"])
    expect receive("watcher") == "task resumed running 0.00% failed=0 lost=0\n"
    wait(15s)
    expect receive("watcher") == "gone left\n"
  })
}

test "of the workers that start a job at once, only one gets it" {
  with_server(() => {
    replies = simulate(only: [], () => tasks.map_index(3, i => send("worker-{i}", "start job\n")))
    expect replies.sorted() == ["error job_exists\n", "error job_exists\n", "ok\n"]
  })
}

test "of the workers that take a task at once, only one gets it" {
  with_server(() => {
    expect send("lead", "start job\nsplit job a:1\n") == "ok\nok\n"
    replies = simulate(only: [], () => {
      tasks.map_index(3, i => send("worker-{i}", "take job/a\nreport job/a 1 2\n"))
    })

    refused = "error taken\nerror not_yours\n"
    expect replies.sorted() == [refused, refused, "ok\nok\n"]
  })
}

test "a failed task that's skipped is done for good, and keeps its reason" {
  with_server(() => {
    work("worker", ["start s", "split s a:3 b:1", "take s/a", "report s/a 1 1", "take s/b"])
    work("worker", ["report s/b 1 2", "fail s/b bad header"])
    expect send("watcher", "watch s 1 100\n").starts_with("task s running 87.50% failed=1 lost=0\n")
    work("other", ["skip s/b"])
    expect receive("watcher") == lines([
      "task s/b done 100.00% failed=0 lost=0 skipped bad header",
      "task s done 100.00% failed=0 lost=0",
    ])

    for (command, error) in [
      ("skip s/b", "already_done"),
      ("skip s/a", "already_done"),
      ("take s/b", "already_done"),
      ("skip s/c", "no_such_task"),
      ("skip s/", "bad_path"),
      ("skip", "bad_arguments"),
      ("skip s/b now", "bad_arguments"),
    ] {
      expect send("other", "{command}\n") == "error {error}\n"
    }
  })
}

test "a lost parent can't be skipped, and is plain done once its children have been" {
  with_server(() => {
    work("lead", ["start j", "split j a:1 b:1"])
    work("helper", ["take j/b"])
    close("lead")
    wait(1s)
    expect send("other", "skip j\nskip j/a\nskip j\n")
      == lines(["error already_split", "ok", "error already_split"])

    work("helper", ["fail j/b", "skip j/b"])
    expect send("watcher", "watch j 1 100\n") == lines([
      "task j done 100.00% failed=0 lost=0",
      "task j/a done 100.00% failed=0 lost=0 skipped",
      "task j/b done 100.00% failed=0 lost=0 skipped",
      "ok",
    ])
  })
}

test "a skip starts no timeout, and --keep counts from it" {
  settings: List<Str> = ["--listen", "127.0.0.1:8090", "--keep", "4s", "--worker-timeout", "1s"]
  scenarios.run(main, settings: settings, () => {
    work("worker", ["start v"])
    close("worker")
    wait(2s)
    sent_at = checkpoint().at
    expect send("other", "watch v 0 100\nskip v\n") == lines([
      "task v lost 0.00% failed=0 lost=0",
      "ok",
      "task v done 100.00% failed=0 lost=0 skipped",
      "ok",
    ])

    heard = scenarios.write_bytes_until("other", "", 10s, so_far => so_far.bytes().size > 0)
    expect heard.bytes() == "gone v\n" and 4000 <= checkpoint().at - sent_at <= 6000
  })
}

test "when a worker and two skips race for a task, one wins, and the task says which" {
  with_server(() => {
    work("lead", ["start j", "split j a:1"])
    commands = ["take j/a\nreport j/a 1 1\n", "skip j/a\n", "skip j/a\n"]
    replies = simulate(only: [], () => tasks.map_index(3, i => send("client-{i}", commands[i])))
    shown = send("watcher", "watch j/a 0 1\n")
    late = "error already_done\n"
    if replies[0] == "ok\nok\n" {
      expect replies[1..].all(reply => reply == late or reply == "error taken\n")
      expect shown == "task j/a done 100.00% failed=0 lost=0\nok\n"
    } else {
      expect replies[0] == late + late and replies[1..].sorted() == [late, "ok\n"]
      expect shown == "task j/a done 100.00% failed=0 lost=0 skipped\nok\n"
    }
  })
}

test "a skip is accepted when memory has run out, and keeps its reason" {
  with_server(() => {
    work("worker", ["start j", "split j a:1 b:1", "take j/a", "fail j/a no disk"])
    runtime.simulate_memory_shortage(true)
    work("other", ["skip j/a", "skip j/b"])
    runtime.simulate_memory_shortage(false)
    expect send("watcher", "watch j/a 0 1\n")
      == "task j/a done 100.00% failed=0 lost=0 skipped no disk\nok\n"
  })
}

test "a mistake in a command is refused, and the connection stays open" {
  with_server(() => {
    expect send("worker", "take job\nstart job\nreport job 3 2\nreport job 2 2\r\n")
      == "error no_such_task\nok\nerror bad_units\nok\n"
  })
}

test "a line that isn't a command closes the connection" {
  with_server(() => {
    reply = write_bytes("worker", "hello\nstart job\n", 1s)
    expect reply.bytes() == "bye bad_command\n"
    expect reply.is_closed()
  })
}

test "a missing or bad option is explained, and the exit code is 2" {
  with_server(() => {
    (arguments, option) = each(
      ("", "--listen"),
      ("--listen 127.0.0.1:8091 --keep 0s", "--keep"),
      ("--listen 127.0.0.1:8091 --worker-timeout 0s", "--worker-timeout"),
    )
    ended = scenarios.run_command(arguments)
    expect ended.exit_code == 2 and ended.stderr.contains(option) and ended.stdout == ""
  })
}

test "a shutdown tells an idle client, and doesn't wait for it" {
  with_server(() => {
    expect send("worker", "start job\n") == "ok\n"
    since = checkpoint()
    send_sigterm()
    expect since.exit_codes() == [0]
    expect receive("worker") == "bye shutting_down\n"
  })
}

test "a shutdown doesn't wait for a loss that can't be announced" {
  sim.allow_panics(1000)
  with_server(() => {
    work("worker", ["start job"])
    for i in 0..9 { _ = send("watcher-{i}", "watch job 0 100\n") }

    runtime.simulate_memory_shortage(true)
    close("worker")
    expect receive("watcher-0") == ""

    since = checkpoint()
    send_sigterm()
    expect since.exit_codes() == [0]
    expect receive("watcher-0") == "bye shutting_down\n"
  })
}
