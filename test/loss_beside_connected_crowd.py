#!/usr/bin/env python3
"""A worker's loss is announced, whatever memory a crowd takes up once it has all been let in."""
import contextlib
import functools
import pathlib
import random
import time

import harness
from harness import Client, allow_many_clients, large_job, run, split, stalling_client

JOBS = range(2)
LONG = "x" * 64

# How many clients there are of each kind, and what each sends. None of them reads anything.
KINDS = {
    "idle": (6500, b"watch none 0 1\n"),
    "stalled in a picture": (3000, b"watch 0 2 1\n"),
    "stalled in later news": (3000, b"watch later 9 1\n"),
    "in the middle of a line": (5000, b"ping\nfail " + b"x" * 14_000),
    "in the middle of a long line": (1900, b"ping\nfail " + b"x" * 100_000),
    "not reading replies": (1600, b"take\n" * 20_000),
}


def send(client, text):
    client.socket.setblocking(False)
    with contextlib.suppress(BlockingIOError, ConnectionError):  # It may have been turned away.
        client.socket.send(text)


def wait_until_quiet():
    """Waits until the broker has done what it can for the crowd, going by its processor time."""
    before, stat = None, pathlib.Path(f"/proc/{harness.broker.pid}/stat")
    while before != (before := stat.read_text().split()[13:15]):
        time.sleep(0.2)


def loss_beside(kinds):
    """The whole crowd connects before any of it takes up memory, so turning it away isn't enough."""
    worker, lead, reader = Client(), Client(), Client()
    for job in JOBS:
        large_job(worker, job, name_size=64)
    for job in JOBS:
        reader.ask(f"watch {job} 0 100")
    lead.work(["start later"])
    deep = "later"
    for _ in range(6):
        lead.work(split(deep, {LONG: 1}))
        deep += f"/{LONG}"
    crowd = [(stalling_client(receive_buffer=8 << 10), KINDS[kind][1]) for kind in kinds
             for _ in range(KINDS[kind][0] // len(kinds))]
    for client, text in crowd:
        send(client, text)
    wait_until_quiet()

    # This is more news than the network holds. A full broker may refuse it.
    for line in split(deep, {f"{name:064}": 1 for name in range(1000)}):
        assert lead.ask(line) in [["ok"], ["error full"]]
    wait_until_quiet()

    worker.close()
    reader.socket.settimeout(10)  # After a minute, most of the crowd would time out anyway.
    for job in JOBS:
        assert reader.read() == f"task {job} lost 0.00% failed=0 lost=99099"
    lead.work([f"forget {job}" for job in JOBS])


allow_many_clients()
rng = random.Random(1)
for kinds in [[kind] for kind in KINDS] + [rng.sample(list(KINDS), 3)]:
    check = functools.partial(loss_beside, kinds)
    check.__name__ = ", ".join(kinds)
    run([check], "256M", "--worker-timeout", "1h")
