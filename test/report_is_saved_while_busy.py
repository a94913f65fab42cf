#!/usr/bin/env python3
"""However the built broker is kept busy, a report is safe a second after it was answered."""
import contextlib
import random
import threading
import time
from signal import SIGKILL

from harness import (
    Client, allow_many_clients, dashboards, large_job, paused, run_each, running, stalling_client,
)

TOTAL = 10_000  # So each unit is 0.01%.
rng = random.Random(1)


def much_watched_loss():
    """The broker is killed two seconds into a loss that takes longer to announce."""
    options = ["--data", "jobs", "--worker-timeout", "1h"]
    with running(*options, ending=SIGKILL):
        lead, worker = Client(), Client()
        _watchers = dashboards(1000, large_job(lead, "j"), random.Random(1))
        worker.work(["start o"])
        time.sleep(1)
        worker.work(["report o 1 2"])
        lead.close()
        time.sleep(2)
    with running(*options):
        assert Client().ask("watch o 0 1") == ["task o lost 50.00% failed=0 lost=0", "ok"]


def report_until_killed(worker, answered_at):
    with contextlib.suppress(ConnectionError):
        while worker.ask(f"report own {len(answered_at) + 1} {TOTAL}") == ["ok"]:
            answered_at.append(time.monotonic())
            time.sleep(0.02)


def crash_during(prepare):
    """`prepare` sets the work up, yields, starts it, and yields again to keep its clients open."""
    answered_at, options = [], ["--data", prepare.__name__, "--worker-timeout", "1h"]
    with running(*options, ending=SIGKILL):
        worker, work = Client(), prepare()
        worker.work(["start own"])
        next(work)
        reporter = threading.Thread(target=report_until_killed, args=[worker, answered_at])
        reporter.start()
        time.sleep(rng.uniform(0.3, 0.4))
        with paused():
            next(work)
        time.sleep(1.3)
        killed_at = time.monotonic()
    reporter.join()
    work.close()
    with running(*options):
        kept = int(Client().ask("watch own 0 1")[0].split()[3].replace(".", "").rstrip("%"))
    assert kept >= sum(at < killed_at - 1 for at in answered_at) > 0, (kept, len(answered_at))


def one_long_change():
    lead = Client()
    _watchers = dashboards(400, large_job(lead, "j"), rng)
    yield
    lead.socket.sendall(b"forget j\n")
    yield


def many_departures():
    lead, workers = Client(), [Client() for _ in range(3000)]
    for worker, path in zip(workers, rng.sample(large_job(lead, "j"), len(workers))):
        worker.work([f"take {path}"])
    yield
    for worker in workers:
        worker.close()
    yield


def many_long_pictures():
    lead, watchers = Client(), [stalling_client() for _ in range(3000)]
    large_job(lead, "j")
    for watcher in watchers:
        watcher.work(["ping"])
    yield
    for watcher in watchers:
        watcher.socket.sendall(b"watch j 2 1\n")
    yield


def many_mistakes():
    clients = [Client() for _ in range(2000)]
    for client in clients:
        client.work(["ping"])
    yield
    for client in clients:
        client.socket.sendall(b"take\n" * 5000)
    yield


allow_many_clients()
run_each([much_watched_loss])
for prepare in [one_long_change, many_departures, many_long_pictures, many_mistakes]:
    print(prepare.__name__, flush=True)
    crash_during(prepare)
