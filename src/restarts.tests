// These tests run the real main with --data, on a simulated disk, network and clock.
import server/scenarios {
  checkpoint, close, kill, move_clock, power_loss, send_sigterm, set_disk_fault, start, wait,
  write_bytes,
}
import runtime
import tasks
import ./clients { ask, lines, receive, work }
import ./main

with scenarios

fn arguments(keep: Str) -> List<Text> {
  ["--listen", "127.0.0.1:8090", "--data", "jobs", "--keep", keep]
}

fn with_data(keep: Str = "24h", scenario: fn()) {
  scenarios.run(main.main, settings: arguments(keep).map(word => word[..]), scenario)
}

// What a new watcher is sent about a branch, without the `ok`.
fn picture(branch: Str, depth: Int = 0) -> Text {
  reply = ask("onlooker", ["watch {branch} {depth} 100"])
  close("onlooker")
  reply.strip_suffix("ok\n") else panic("the watch wasn't accepted")
}

fn crash() {
  if each(true, false) { kill() } else { power_loss() }
  start([])
}

test "a job comes back after a crash with what was held lost, and can then be finished" {
  with_data(() => {
    work("worker", ["start j", "split j a:1 b:2 c:3 d:4", "take j/a", "report j/a 1 1", "take j/b"])
    work("worker", ["report j/b 1 3", "take j/c", "report j/c 1 2", "fail j/c no disk"])
    crash()
    expect picture("j", 1) == lines([
      "task j lost 31.66% failed=1 lost=2",
      "task j/a done 100.00% failed=0 lost=0",
      "task j/b lost 33.33% failed=0 lost=0",
      "task j/c failed 50.00% failed=0 lost=0 no disk",
      "task j/d lost 0.00% failed=0 lost=0",
    ])

    expect ask("next", ["start j", "take j/a", "report j/b 2 3"])
      == lines(["error job_exists", "error already_done", "error not_yours"])
    _ = ask("watcher", ["watch j 0 100"])
    for name in ["b", "c", "d"] { work("next", ["take j/{name}", "report j/{name} 1 1"]) }

    done = "task j done 100.00% failed=0 lost=0\n"
    expect receive("watcher").ends_with(done)
    crash()
    expect picture("j") == done
  })
}

test "a report short of its total outlasts a shutdown at once, and a crash within a second" {
  with_data(() => {
    work("worker", ["start e", "split e a:1 b:1", "take e/a", "take e/b"])
    work("worker", ["report e/a 1 3", "report e/b 2 3"])
    if each(true, false) {
      since = checkpoint()
      send_sigterm()
      expect since.exit_codes() == [0]
      start([])
    } else {
      wait(800ms)
      crash()
    }

    expect picture("e") == "task e lost 50.00% failed=0 lost=2\n"
  })
}

test "a forgotten job stays forgotten, and its name's next job comes back" {
  with_data(() => {
    work("worker", ["start f", "forget f", "start g", "split g a:1", "forget g", "start g"])
    crash()
    expect picture("f", 1) == ""
    expect picture("g", 1) == "task g lost 0.00% failed=0 lost=0\n"
  })
}

test "skips of failed, lost and waiting tasks outlast a crash, and then a shutdown" {
  with_data(() => {
    work("worker", ["start s", "split s a:3 b:1", "take s/a", "report s/a 1 1", "take s/b"])
    work("worker", ["report s/b 1 2", "fail s/b bad header"])
    work("other", ["skip s/b"])

    work("lead", ["start t", "split t a:1 b:1 c:2"])
    work("helper", ["take t/a", "report t/a 1 2"])
    for client in ["lead", "helper"] { expect ask(client, ["skip t/a"]) == "error taken\n" }

    close("helper")
    wait(1s)
    expect ask("watcher", ["watch t 0 100"]) == "task t running 12.50% failed=0 lost=1\nok\n"
    work("lead", ["skip t/a"])
    expect receive("watcher") == "task t running 25.00% failed=0 lost=0\n"
    work("lead", ["skip t/b"])
    expect receive("watcher") == ""
    work("lead", ["take t/c", "fail t/c no disk", "take t/c", "report t/c 1 1"])
    expect receive("watcher").ends_with("task t done 100.00% failed=0 lost=0\n")

    last = lines(["start u", "fail u no disk", "skip u"])
    reply = scenarios.write_bytes_until("worker", last, 1s, so_far => so_far.bytes().size >= 9)
    expect reply.bytes() == "ok\nok\nok\n"
    crash()
    for _ in 0..2 {
      expect picture("s/b") == "task s/b done 100.00% failed=0 lost=0 skipped bad header\n"
      expect picture("u") == "task u done 100.00% failed=0 lost=0 skipped no disk\n"
      expect picture("t", 1) == lines([
        "task t done 100.00% failed=0 lost=0",
        "task t/a done 100.00% failed=0 lost=0 skipped",
        "task t/b done 100.00% failed=0 lost=0 skipped",
        "task t/c done 100.00% failed=0 lost=0",
      ])

      send_sigterm()
      start([])
    }
  })
}

test "a failure whose reason is the word skipped comes back failed, and can then be skipped" {
  with_data(() => {
    work("worker", ["start q", "fail q skipped"])
    crash()
    expect ask("other", ["watch q 0 100"]) == "task q failed 0.00% failed=0 lost=0 skipped\nok\n"
    expect ask("other", ["skip q"]) == "task q done 100.00% failed=0 lost=0 skipped skipped\nok\n"
  })
}

test "without --data, nothing is written and nothing comes back" {
  scenarios.run(main.main, settings: ["--listen", "127.0.0.1:8090"], () => {
    work("worker", ["start j", "report j 1 1"])
    start([])
    expect picture("j") == ""
    expect scenarios.main_host().edit_disk(disk => disk.changes_tried) == 0
  })
}

fn lost(job: Str) -> Text { "task {job} lost 0.00% failed=0 lost=0\n" }

fn stop() {
  match each(0..3) {
    0 => send_sigterm()
    1 => kill()
    else => power_loss()
  }
}

test "the time that the broker was down counts, except for a job that was still held" {
  with_data(keep: "3s", () => {
    work("worker", ["start old", "report old 1 1", "start live"])
    stop()
    wait(4s)
    start([])
    expect ask("watcher", ["watch old 0 100", "watch live 0 100"]) == "ok\n{lost("live")}ok\n"
    wait(1.5s)
    expect receive("watcher") == ""
    wait(500ms)
    expect receive("watcher") == "gone live\n"
  })
}

test "a job counts from when its worker left, or from the first startup after it was held" {
  with_data(keep: "100s", () => {
    work("early", ["start left"])
    work("late", ["start held"])
    close("early")
    wait(40s)
    for _ in 0..2 {
      stop()
      start([])
      wait(25s)
    }

    expect picture("left") == lost("left")
    wait(15s)
    expect picture("left") == "" and picture("held") == lost("held")
    wait(40s)
    expect picture("held") == ""
  })
}

test "a job that nobody holds counts from its last skip, even after a restart" {
  with_data(keep: "100s", () => {
    work("worker", ["start j", "split j a:1 b:1"])
    close("worker")
    wait(60s)
    work("other", ["skip j/a"])
    wait(30s)
    stop()
    start([])
    wait(60s)
    expect picture("j") == "task j lost 50.00% failed=0 lost=1\n"
    wait(15s)
    expect picture("j") == ""
  })
}

test "a job that became idle in what seems to be the future counts from startup, once" {
  with_data(keep: "100s", () => {
    work("worker", ["start j", "fail j"])
    kill()
    move_clock(-24h)
    start([])
    wait(50s)
    crash()
    wait(45s)
    expect picture("j") != ""
    wait(10s)
    expect picture("j") == ""
  })
}

test "the --keep that's now given counts, but it doesn't bring back a job that has gone" {
  with_data(keep: "10s", () => {
    work("worker", ["start expired", "fail expired"])
    wait(12s)
    work("worker", ["start spared", "fail spared"])
    kill()
    wait(1m)
    start(arguments("1h"))
    expect picture("expired") == "" and picture("spared") != ""

    start(arguments("30s"))
    expect picture("spared") == ""
    stop()
    start(arguments("1h"))
    expect picture("spared") == ""
  })
}

test "what a startup decided outlasts a kill straight after it" {
  with_data(keep: "1h", () => {
    work("worker", ["start old", "fail old", "start held"])
    kill()
    wait(1m)
    start(arguments("30s"))
    kill()
    wait(50s)
    start(arguments("1h"))
    expect picture("old") == "" and picture("held") == lost("held")

    start(arguments("45s"))
    expect picture("held") == ""
  })
}

test "a job that expires during a slow startup is never seen" {
  with_data(keep: "20s", () => {
    deadlines = List.filled_by(15, job => {
      wait(900ms)
      work("worker", ["start {job}", "fail {job}"])
      checkpoint().at + 20_000
    })

    kill()
    wait(4s)
    set_disk_fault(:slow(1s))
    start([])
    overdue = deadlines.count(deadline => deadline < checkpoint().at)
    set_disk_fault(:ok)
    expect 0 < overdue < 14
    expect picture("{overdue - 1}") == "" and picture("14") != ""
  })
}

// Starts the broker while another program has its port.
fn start_on_a_busy_port(keep: Str) {
  squatter = scenarios.start_command("--listen 127.0.0.1:8090")
  wait(100ms)
  failed = scenarios.run_command(arguments(keep).join(" "))
  expect failed.exit_code == 1 and failed.stdout == ""
  squatter.signal(:term)
  expect squatter.wait_for_exit(1s) == 0
}

test "a start that fails doesn't start --keep for a job that was held" {
  with_data(keep: "4s", () => {
    work("worker", ["start j", "split j a:1 b:1", "take j/a", "report j/a 1 1"])
    work("worker", ["start k", "report k 1 1"])
    send_sigterm()
    start_on_a_busy_port("4s")
    wait(5s)
    start([])
    expect picture("k") == ""
    expect picture("j", 1) == lines([
      "task j lost 50.00% failed=0 lost=1",
      "task j/a done 100.00% failed=0 lost=0",
      "task j/b lost 0.00% failed=0 lost=0",
    ])

    work("next", ["take j/b"])
  })
}

test "a start that fails doesn't remove a job by its own --keep" {
  with_data(keep: "1h", () => {
    work("worker", ["start k", "report k 1 1"])
    send_sigterm()
    wait(2s)
    start_on_a_busy_port("1s")
    start([])
    expect picture("k") == "task k done 100.00% failed=0 lost=0\n"
  })
}

// Tries a start that goes wrong in one of many ways, and returns false if it came up all the same.
fn fail_to_start(keep: Str) -> Bool {
  way = each(0..3)
  if way == 0 {
    start_on_a_busy_port(keep)
    return true
  }

  syncs = each(0..10)
  set_disk_fault(if way == 1 { :error_after(syncs) } else { :slow(1s) }, optional: true)
  broker = scenarios.start_command(arguments(keep).join(" "))
  if broker.wait_for_exit(500ms + 1s * syncs) is none { broker.signal(:kill) }
  set_disk_fault(:ok)
  wait(1s)
  broker.stdout().is_empty()
}

test "however a start fails, the next has every job, and keeps each for as long as it would have" {
  set_time_limit(120s)
  with_data(keep: "100s", () => {
    idle_at = checkpoint().at
    work("worker", ["start idle", "fail idle", "start held"])
    if each(true, false) { send_sigterm() } else { kill() }
    (keep, clock_error) = each(("100s", 0s), ("1ms", 0s), ("100s", 24h), ("100s", -24h))
    move_clock(clock_error)
    if not fail_to_start(keep) { return }
    move_clock(0s - clock_error)
    wait(50s)
    start([])
    started_at = checkpoint().at
    for (job, since) in [("idle", idle_at), ("held", started_at)] {
      wait(Duration.from_ms(since + 98_000 - checkpoint().at))
      expect picture(job) != ""
      wait(4s)
      expect picture(job) == ""
    }
  })
}

test "a job that was held is kept for all of --keep, however slow the startup" {
  with_data(keep: "3s", () => {
    work("worker", ["start held"])
    stop()
    set_disk_fault(:slow(1s))
    start([])
    set_disk_fault(:ok)
    wait(1s)
    expect picture("held") == lost("held")
  })
}

test "no reply, update or picture gives a change away before it's saved" {
  with_data(() => {
    work("worker", ["start j", "split j a:1 b:1", "take j/a"])
    _ = ask("watcher", ["watch j 1 100"])
    set_disk_fault(each(:full, :error))
    since = checkpoint()
    (command, probe) = each(
      ("report j/a 1 1", "take j/a"),
      ("fail j/a", "watch j/a 0 1"),
      ("take j/b", "take j/b"),
      ("skip j/b", "skip j/b"),
      ("split j/a x:1", "report j/a/x 1 2"),
      ("start k", "start k"),
      ("forget j", "watch j 0 1"),
    )
    heard = ask("worker", [command]) + ask("other", [probe]) + receive("watcher")
    expect heard == ""
    wait(30s)
    expect since.exit_codes() == [1] and since.was_logged("can't save")

    set_disk_fault(:ok)
    power_loss()
    start([])
    expect picture("j", 1) == lines([
      "task j lost 0.00% failed=0 lost=2",
      "task j/a lost 0.00% failed=0 lost=0",
      "task j/b lost 0.00% failed=0 lost=0",
    ])
  })
}

test "an expiry that can't be saved isn't announced" {
  with_data(keep: "5s", () => {
    work("worker", ["start j", "fail j"])
    _ = ask("watcher", ["watch j 0 100"])
    since = checkpoint()
    set_disk_fault(each(:full, :error))
    wait(40s)
    expect receive("watcher") == "" and since.exit_codes() == [1]
  })
}

test "a broker that can't save a report that it has answered exits with 1, even as it stops" {
  with_data(() => {
    work("worker", ["start j"])
    since = checkpoint()
    set_disk_fault(each(:full, :error))
    _ = write_bytes("worker", "report j 1 2\n", 0s)
    if each(true, false) { send_sigterm() } else { wait(40s) }
    expect since.exit_codes() == [1]
  })
}

test "replies that are waiting for a save come before a goodbye" {
  with_data(() => {
    (line, goodbye) = each(("hello", "bad_command"), ("x".repeat(200_000), "line_too_long"))
    expect ask("worker", ["start j", "ping", line]) == "ok\nok\nbye {goodbye}\n"
  })
}

test "pipelined commands share their syncs, and keep their order" {
  with_data(() => {
    set_disk_fault(:slow(100ms))
    round = ["start j", "start j", "watch j 0 1", "unwatch j", "forget j"]
    answers = ["ok", "error job_exists", "task j running 0.00% failed=0 lost=0", "ok", "ok", "ok"]
    expected = lines(answers).repeat(200)
    reply = scenarios.write_bytes_until(
      "worker",
      lines(round).repeat(200),
      3s,
      so_far => so_far.bytes().size >= expected.size,
    )
    expect reply.bytes() == expected
  })
}

// A worker's commands on its own job, and how that job comes back after each of them.
fn script(job: Str) -> List<(Text, Text)> {
  [
    ("start {job}", "lost 0.00% failed=0 lost=0"),
    ("split {job} a:1 b:1", "lost 0.00% failed=0 lost=2"),
    ("take {job}/a\nreport {job}/a 1 2", "lost 25.00% failed=0 lost=2"),
    ("fail {job}/a", "lost 25.00% failed=1 lost=1"),
    ("take {job}/b\nreport {job}/b 1 1", "lost 75.00% failed=1 lost=0"),
    ("take {job}/a", "lost 75.00% failed=0 lost=1"),
    ("report {job}/a 1 1", "done 100.00% failed=0 lost=0"),
  ]
}

// Returns how many steps of its script the worker has been told are safe.
fn follow_script(job: Str) -> Int {
  var safe = 0
  for at, (commands, _) in script(job) {
    if ask(job, [commands]) != "ok\n".repeat(commands.lines().size) { break }
    if not commands.ends_with("1 2") { safe = at + 1 }
  }

  safe
}

test "whatever fails, each job comes back as it once stood, and no earlier than anyone was told" {
  set_time_limit(120s)
  with_data(() => {
    jobs = ["x", "y"]
    work("watcher", ["watch x 0 100", "watch y 0 100"])

    // With this many tasks gone, the log is rewritten while the workers are busy.
    work("lead", ["start wide", "split wide {List.filled_by(1000, i => "{i}:1").join(" ")}"])
    wait(1s)
    work("lead", ["forget wide"])
    wait(each(350ms, 450ms))
    (safe, heard) = simulate(() => {
      steps = tasks.map(jobs, job => follow_script(job))
      news = receive("watcher")
      if each(true, false) { send_sigterm() } else { kill() }
      start([])
      (steps, news)
    })

    work("later", ["start z"])
    power_loss()
    start([])
    expect picture("z") == lost("z") and picture("wide") == ""
    for at, job in jobs {
      moments = [""] + script(job).map(((_, shown)) => "task {job} {shown}\n")
      restored = picture(job)
      expect moments[safe[at]..].has(restored)
      if heard.contains("task {job} done") { expect restored == moments.last() }
    }
  })
}

test "whatever fails, a skip comes back whole or not at all, and whole if anyone was told" {
  with_data(() => {
    work("worker", ["start j", "report j 1 2", "fail j no disk"])
    _ = ask("watcher", ["watch j 0 100"])
    heard = simulate(() => {
      news = ask("other", ["skip j"]) + receive("watcher")
      if each(true, false) { send_sigterm() } else { kill() }
      start([])
      news
    })

    power_loss()
    start([])
    restored = picture("j")
    if restored != "task j done 100.00% failed=0 lost=0 skipped no disk\n" {
      expect restored == "task j failed 50.00% failed=0 lost=0 no disk\n"
      expect not heard.contains("ok\n") and not heard.contains("done")
    }
  })
}

test "when memory has run out, work can still end and be saved" {
  with_data(() => {
    work("worker", ["start own", "start spare"])
    runtime.simulate_memory_shortage(true)
    (command, shown) = each(("report own 1 1", "done 100.00%"), ("fail own", "failed 0.00%"))
    work("worker", [command, "forget spare"])
    runtime.simulate_memory_shortage(false)
    crash()
    expect picture("own") == "task own {shown} failed=0 lost=0\n" and picture("spare") == ""
  })
}

test "the README's example of carrying on" {
  with_data(() => {
    work("worker", ["start import", "split import users:1 orders:3", "take import/users"])
    work("worker", ["report import/users 1 1", "take import/orders", "report import/orders 40 90"])
    start([])
    expect ask("watcher", ["watch import 1 25"]) == lines([
      "task import lost 58.33% failed=0 lost=1",
      "task import/users done 100.00% failed=0 lost=0",
      "task import/orders lost 44.44% failed=0 lost=0",
      "ok",
    ])

    work("returning", ["take import/orders", "report import/orders 90 90"])
    expect receive("watcher") == lines([
      "task import/orders running 44.44% failed=0 lost=0",
      "task import lost 58.33% failed=0 lost=0",
      "task import/orders done 100.00% failed=0 lost=0",
      "task import done 100.00% failed=0 lost=0",
    ])
  })
}
