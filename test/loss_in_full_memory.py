#!/usr/bin/env python3
"""Whatever has filled the built broker's memory, a departed worker's loss is announced."""
import itertools
import threading

from harness import Client, equal, large_job, run, split, stalling_client


def full_of_tasks():
    """A broker that has run out of room still takes reports, and announces a worker as lost."""
    worker, watcher, parts = Client(), Client(), itertools.product(range(20), range(99))
    watcher.work([f"watch {job} 0 100" for job in range(20)])
    worker.work([f"start {job}" for job in range(20)])
    worker.work([line for job in range(20) for line in split(job, equal(99))])
    reply = ["ok"]
    while reply == ["ok"]:
        take, declare = split("{}/{}".format(*next(parts)), equal(1000))
        worker.work([take])
        reply = worker.ask(declare)
    assert reply == ["error full"]

    worker.work(["take 0/0/0", "report 0/0/0 1 2"])
    worker.close()
    statuses = [watcher.read().split()[2] for _ in range(40)]
    assert statuses == ["running"] * 20 + ["lost"] * 20


def fill():
    """Fills memory with jobs named 0, 1 and so on. Yields each one's worker and size."""
    for job in itertools.count():
        worker = Client()
        size = 100 + len(large_job(worker, job, name_size=64, may_fill=True))
        yield worker, size
        if size < 99_100:
            return


def is_cut_off(watcher, job):
    """Reads on until the job is lost or the broker says that it's full, and returns which.

    It sends nothing, since a closed connection would answer with a reset and drop what's unread.
    """
    while not (line := watcher.read()).startswith(f"task {job} lost "):
        if not line.startswith(("task ", "ok")):
            assert line == "bye full", line
            return True
    return False


def full_of_tasks_with_stalled_watchers():
    """Every worker leaves at once, while stalled watchers keep old trees and news alive."""
    reader, jobs, stalled = Client(), [], []
    reader.work([f"watch {job} 0 100" for job in range(20)])
    for worker, size in fill():
        if size == 99_100:
            stalled.append(stalling_client(f"watch {len(jobs)} 2 100"))
        jobs.append((worker, size))
    reader.ask("ping")
    for worker, _ in jobs:
        worker.close()

    lost = [f"task {job} lost 0.00% failed=0 lost={size - 1}" for job, (_, size) in enumerate(jobs)]
    assert sorted(reader.read() for _ in jobs) == sorted(lost)
    assert any([is_cut_off(watcher, job) for job, watcher in enumerate(stalled)])


def full_of_backlogs():
    """Stalled watchers' backlogs would outgrow memory, but the worker carries on, and leaves."""
    worker, reader, job = Client(), Client(), "j" * 64
    worker.work(["start quiet", f"start {job}"] + split(job, {job: 1}))
    reader.ask("watch quiet 0 100")
    stalled = [stalling_client() for _ in range(20)]
    for watcher in stalled:
        watcher.ask(f"watch {job} 0 100")
    worker.work([f"take {job}/{job}", f"fail {job}/{job}"] * 110_000)
    worker.close()
    assert reader.read() == "task quiet lost 0.00% failed=0 lost=0"
    assert any([is_cut_off(watcher, job) for watcher in stalled])


def full_of_expired_jobs():
    """Nine large jobs expire while stalled watchers keep them alive, and then a worker leaves."""
    quiet, worker, reader = Client(), Client(), Client()
    quiet.work(["start quiet"])
    for job in range(9):
        large_job(worker, job, name_size=64)
    reader.ask("watch quiet 0 100")
    reader.ask("watch 8 0 100")
    worker.close()
    assert reader.read() == "task 8 lost 0.00% failed=0 lost=99099"

    stalled = [stalling_client() for _ in range(9)]
    for job, watcher in enumerate(stalled):
        watcher.socket.sendall(f"watch {job} 2 100\n".encode())
    reader.socket.settimeout(40)  # After a minute, the stalled watchers would time out anyway.
    assert reader.read() == "gone 8"
    quiet.close()
    assert reader.read() == "task quiet lost 0.00% failed=0 lost=0"


def full_of_reasons():
    """Every task fails with the longest reason, which would nearly double the memory in use."""
    worker, reader, leaves = Client(), Client(), []
    worker.work(["start quiet"])
    reader.ask("watch quiet 0 100")
    for job in itertools.count():
        if worker.ask(f"start {job}") != ["ok"]:
            break
        if worker.ask(split(job, equal(50))[1]) != ["ok"]:
            break
        leaves += [f"{job}/{name}" for name in range(50)]

    worker.work([line for leaf in leaves for line in (f"take {leaf}", f"fail {leaf} {'x' * 256}")])
    worker.work([f"take {leaves[0]}"])
    worker.close()
    assert reader.read() == "task quiet lost 0.00% failed=0 lost=0"


def full_of_watches():
    """Memory is full of watches on a small job, no two of them alike, and its worker leaves."""
    worker, reader, watchers = Client(), Client(), []
    worker.work(["start job", "split job " + " ".join(f"{name}:1" for name in range(100))])
    reader.ask("watch job 0 100")
    branch, reply = "job" + f"/{'x' * 64}" * 13, ["ok"]
    while reply == ["ok"]:
        watchers.append(Client())
        for name in range(256):
            reply = watchers[-1].ask(f"watch {branch}/{len(watchers)}/{name} 0 1")
    assert reply == ["error full"]

    worker.close()
    reader.socket.settimeout(10)
    assert reader.read() == "task job lost 0.00% failed=0 lost=100"


def stall_with_nothing_waiting(watcher):
    """Sends commands and reads none of the replies, until the broker stops reading too."""
    watcher.socket.settimeout(1)
    try:
        while True:
            watcher.socket.sendall(b"unwatch none\n" * 1000)
    except TimeoutError:
        pass


def full_of_earlier_losses():
    """A stalled watcher is owed only 100 lines of each of the large jobs that one worker leaves."""
    worker, busy, reader, stalled, jobs = Client(), Client(), Client(), stalling_client(), 9
    for job in range(jobs):
        busy.work([f"watch {job}/{part} 1 100" for part in range(21)])
        stalled.work([f"watch {job} 1 100"])
        reader.work([f"watch {job} 0 100"])
    threading.Thread(target=lambda: sum(1 for _ in busy.input), daemon=True).start()
    for job in range(jobs):
        large_job(worker, job, name_size=64)
    reader.ask("ping")
    stall_with_nothing_waiting(stalled)

    worker.close()
    reader.socket.settimeout(20)  # After a minute, the stalled watcher would time out anyway.
    for job in range(jobs):
        assert reader.read() == f"task {job} lost 0.00% failed=0 lost=99099"


run([full_of_tasks], "256M")
run([full_of_tasks_with_stalled_watchers], "256M")
run([full_of_backlogs], "128M")
run([full_of_expired_jobs], "512M", "--keep", "3s")
run([full_of_reasons], "256M")
run([full_of_watches], "64M")
run([full_of_earlier_losses], "512M")
