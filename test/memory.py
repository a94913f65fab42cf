#!/usr/bin/env python3
"""Runs the built broker out of memory in several ways. It still has to announce each loss."""
import itertools

from harness import Client, equal, large_job, run, split, stalling_client


def full_memory():
    """A broker that has run out of room still takes reports, and announces a worker as lost."""
    worker, watcher, parts = Client(), Client(), itertools.product(range(20), range(99))
    watcher.work([f"watch {job} 0 100" for job in range(20)])
    worker.work([f"start {job}" for job in range(20)])
    worker.work([line for job in range(20) for line in split(job, equal(99))])
    reply = ["ok"]
    while reply == ["ok"]:
        take, declare = split("{}/{}".format(*next(parts)), equal(1000))
        worker.work([take])
        reply = worker.ask(declare)
    assert reply == ["error full"]

    worker.work(["take 0/0/0", "report 0/0/0 1 2"])
    worker.close()
    statuses = [watcher.read().split()[2] for _ in range(40)]
    assert statuses == ["running"] * 20 + ["lost"] * 20


def fill():
    """Fills memory with jobs named 0, 1 and so on. Yields each one's worker and size."""
    for job in itertools.count():
        worker = Client()
        size = 100 + len(large_job(worker, job, name_size=64, may_fill=True))
        yield worker, size
        if size < 99_100:
            return


def is_cut_off(watcher, job):
    """Reads on until the job is lost or the broker says that it's full, and returns which.

    It sends nothing, since a closed connection would answer with a reset and drop what's unread.
    """
    while not (line := watcher.read()).startswith(f"task {job} lost "):
        if not line.startswith(("task ", "ok")):
            assert line == "bye full", line
            return True
    return False


def stalled_watchers_in_full_memory():
    """Every worker leaves at once, while stalled watchers keep old trees and news alive."""
    reader, jobs, stalled = Client(), [], []
    reader.work([f"watch {job} 0 100" for job in range(20)])
    for worker, size in fill():
        if size == 99_100:
            stalled.append(stalling_client(f"watch {len(jobs)} 2 100"))
        jobs.append((worker, size))
    reader.ask("ping")
    for worker, _ in jobs:
        worker.close()

    lost = [f"task {job} lost 0.00% failed=0 lost={size - 1}" for job, (_, size) in enumerate(jobs)]
    assert sorted(reader.read() for _ in jobs) == sorted(lost)
    assert any([is_cut_off(watcher, job) for job, watcher in enumerate(stalled)])


def backlogs_in_full_memory():
    """Stalled watchers' backlogs would outgrow memory, but the worker carries on, and leaves."""
    worker, reader, job = Client(), Client(), "j" * 64
    worker.work(["start quiet", f"start {job}"] + split(job, {job: 1}))
    reader.ask("watch quiet 0 100")
    stalled = [stalling_client() for _ in range(20)]
    for watcher in stalled:
        watcher.ask(f"watch {job} 0 100")
    worker.work([f"take {job}/{job}", f"fail {job}/{job}"] * 110_000)
    worker.close()
    assert reader.read() == "task quiet lost 0.00% failed=0 lost=0"
    assert any([is_cut_off(watcher, job) for watcher in stalled])


def expiry_in_full_memory():
    """Nine large jobs expire while stalled watchers keep them alive, and then a worker leaves."""
    quiet, worker, reader = Client(), Client(), Client()
    quiet.work(["start quiet"])
    for job in range(9):
        large_job(worker, job, name_size=64)
    reader.ask("watch quiet 0 100")
    reader.ask("watch 8 0 100")
    worker.close()
    assert reader.read() == "task 8 lost 0.00% failed=0 lost=99099"

    stalled = [stalling_client() for _ in range(9)]
    for job, watcher in enumerate(stalled):
        watcher.socket.sendall(f"watch {job} 2 100\n".encode())
    reader.socket.settimeout(40)  # After a minute, the stalled watchers would time out anyway.
    assert reader.read() == "gone 8"
    quiet.close()
    assert reader.read() == "task quiet lost 0.00% failed=0 lost=0"


def reasons_in_full_memory():
    """Every task fails with the longest reason, which would nearly double the memory in use."""
    worker, reader, leaves = Client(), Client(), []
    worker.work(["start quiet"])
    reader.ask("watch quiet 0 100")
    for job in itertools.count():
        if worker.ask(f"start {job}") != ["ok"]:
            break
        if worker.ask(split(job, equal(50))[1]) != ["ok"]:
            break
        leaves += [f"{job}/{name}" for name in range(50)]

    worker.work([line for leaf in leaves for line in (f"take {leaf}", f"fail {leaf} {'x' * 256}")])
    worker.work([f"take {leaves[0]}"])
    worker.close()
    assert reader.read() == "task quiet lost 0.00% failed=0 lost=0"


run([full_memory], "256M")
run([stalled_watchers_in_full_memory], "256M")
run([backlogs_in_full_memory], "128M")
run([expiry_in_full_memory], "512M", "--keep", "3s")
run([reasons_in_full_memory], "256M")
