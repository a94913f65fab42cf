#!/usr/bin/env python3
"""A worker's last lines are run even if it leaves without reading, which resets a real socket."""
import fcntl
import random
import socket
import struct
import termios
import time

from harness import Client, large_job, paused, run, stalling_client

REPORTS = "start j\n" + "".join(f"report j {done} 1000\n" for done in range(1, 1001))


def leave_after(text, ending):
    """A worker sends text in one write and closes. It's a race, so this tries 20 times."""
    watcher = Client()
    watcher.work(["watch j 0 100"])
    for _ in range(20):
        worker = Client()
        worker.socket.sendall(text.encode())
        worker.close()
        lines = [watcher.read(), watcher.read()]
        assert lines == ["task j running 0.00% failed=0 lost=0", ending], lines
        assert watcher.ask("forget j") == ["gone j", "ok"]
    watcher.close()


def finish():
    leave_after(REPORTS, "task j done 100.00% failed=0 lost=0")


def unfinished_line():
    leave_after(REPORTS[:-1], "task j lost 99.90% failed=0 lost=0")


def deliver(worker, data):
    """Sends data and waits until the broker's system has it all, so that none is thrown away."""
    worker.socket.sendall(data)
    deadline = time.monotonic() + 60
    while fcntl.ioctl(worker.socket, termios.TIOCOUTQ, bytes(4)) != bytes(4):
        assert time.monotonic() < deadline
        time.sleep(0.001)


def read_to_the_end(worker):
    worker.socket.shutdown(socket.SHUT_WR)
    worker.input.read()


def just_close(worker):
    pass


def reset(worker):
    worker.socket.setsockopt(socket.SOL_SOCKET, socket.SO_LINGER, struct.pack("ii", 1, 0))


def read_a_little(worker):
    worker.socket.shutdown(socket.SHUT_WR)
    worker.socket.recv(1)


def random_session(rng):
    """Returns up to 40 KB of commands, which may have a bad line, and may end anywhere."""
    lines = ["split j a:1 b:2 c:3"]
    for _ in range(rng.choice([3, 300, 2000])):
        task, total = f"j/{rng.choice('abc')}", rng.randint(1, 500)
        lines.append(rng.choice([
            f"take {task}", f"report {task} {rng.randint(1, total)} {total + 1}",
            f"fail {task} caf\xe9 {total}", f"watch {task} 0 1", "ping\r", "report j",
        ]))
    lines += [line for name in "abc" for line in (f"take j/{name}", f"report j/{name} 1 1")]
    for odd, chance in [("watch wide 2 1", 0.4), (rng.choice(["hello", "", "take \xe9"]), 0.2)]:
        if rng.random() < chance:
            lines.insert(rng.randrange(len(lines)), odd)
    data = "".join(f"{line}\n" for line in lines).encode("latin-1")
    return data[: rng.choice([len(data), len(data) - 1, rng.randrange(len(data))])]


def news_of(watcher, data, leave):
    """Returns all that the watcher is told about a worker that sends data and leaves."""
    worker = stalling_client()
    worker.work(["start j", "start last"])  # Its loss comes last, and so marks the end.
    deliver(worker, data)
    leave(worker)
    worker.close()
    lines = []
    while not (line := watcher.read()).startswith("task last lost"):
        assert line.startswith("task "), line
        lines.append(line)
    assert watcher.ask("forget j")[-1] == watcher.ask("forget last")[-1] == "ok"
    return lines


def any_way_of_leaving():
    """However a worker leaves, watchers are told just what they would be if it had read on."""
    rng, lead, watcher = random.Random(1), Client(), Client()
    large_job(lead, "wide", name_size=64)  # Its picture is more than the network holds.
    lead.close()
    watcher.work(["watch j 1 0.01", "watch last 0 100"])
    for _ in range(40):
        data = random_session(rng)
        expected = news_of(watcher, data, read_to_the_end)
        for leave in [just_close, reset, read_a_little]:
            lines = news_of(watcher, data, leave)
            assert lines == expected, (leave.__name__, len(lines), len(expected))


def cut_off_before_leaving():
    """A worker is cut off as too slow, and then sends its finish and leaves. That isn't run."""
    worker, lead, watcher = stalling_client(), Client(), Client()
    worker.work(["start slow", "watch churn 2 1"])
    watcher.ask("watch slow 0 100")
    for _ in range(2):
        large_job(lead, "churn", name_size=64)
        lead.work(["forget churn"])
    deliver(worker, b"report slow 1 1\n")
    worker.close()
    assert watcher.read() == "task slow lost 0.00% failed=0 lost=0"


def leaving_before_being_accepted():
    """Scripts come and go for seven seconds while the broker is held up. Each one is heard."""
    watcher, jobs = Client(), [f"script-{at}" for at in range(200)]
    watcher.work([f"watch {job} 0 100" for job in jobs])
    with paused():
        for job in jobs:
            worker = Client()
            deliver(worker, (f"start {job}\n" + "ping\n" * 2000 + f"report {job} 1 1\n").encode())
            worker.close()
            time.sleep(0.035)
    watcher.socket.settimeout(20)
    statuses = [watcher.read().split()[2] for _ in range(2 * len(jobs))]
    assert statuses.count("done") == len(jobs)


run([leaving_before_being_accepted], "1G")
run([finish, unfinished_line, any_way_of_leaving, cut_off_before_leaving], "1G")
