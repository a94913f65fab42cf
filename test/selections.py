#!/usr/bin/env python3
"""Runs the built broker with too little memory to keep a copy of a change for each watcher."""
import threading
import time

from harness import Client, equal, large_job, run, split, stalling_client


def many_different_selections():
    """A job is lost and forgotten, and 12 watchers each want a different half of it."""
    worker, watchers = Client(), [Client() for _ in range(12)]
    worker.work(["start job"] + split("job", equal(490)))
    for part in range(490):
        worker.work(split(f"job/{part}", equal(100)))
        worker.work([line for name in range(100) for line in split(f"job/{part}/{name}", {0: 1})])
    began = time.monotonic()
    for part, watcher in enumerate(watchers):
        assert len(watcher.ask("watch job 2 100")) == 49_492
        watcher.ask(f"watch job/{part} 2 100")
    pictured = time.monotonic()
    worker.close()
    for watcher in watchers:
        lines = [watcher.read() for _ in range(49_591)]
        assert lines[-1] == "task job lost 0.00% failed=0 lost=98490"

    # However it's picked, news shouldn't take much longer than a picture of as many lines.
    news_time, picture_time = time.monotonic() - pictured, pictured - began
    assert news_time < 5 * picture_time + 2, (news_time, picture_time)

    Client().work(["forget job"])
    assert watchers[-1].ask("ping")[49_590:] == ["gone job", "ok"]
    for watcher in watchers:
        watcher.close()


def deep_selections():
    """30 watchers each want their own deep part of a loss, so the last ten parts are postponed."""
    worker, watchers = Client(), [Client() for _ in range(30)]
    worker.work(["start j"] + split("j", {"a": 1}) + split("j/a", {"b": 1}))
    worker.work(split("j/a/b", equal(30)))
    for part, watcher in enumerate(watchers):
        worker.work(split(f"j/a/b/{part}", equal(1000)))
        watcher.ask(f"watch j/a/b/{part} 1 100")
    worker.close()
    for part, watcher in enumerate(watchers):
        lost = [f"task j/a/b/{part}/{name} lost 0.00% failed=0 lost=0" for name in range(1000)]
        lost.append(f"task j/a/b/{part} lost 0.00% failed=0 lost=1000")
        assert [watcher.read()] + watcher.ask("ping") == lost + ["ok"], part


def stall_with_nothing_waiting(watcher):
    """Sends commands and reads none of the replies, until the broker stops reading too."""
    watcher.socket.settimeout(1)
    try:
        while True:
            watcher.socket.sendall(b"unwatch none\n" * 1000)
    except TimeoutError:
        pass


def small_parts_of_large_losses():
    """A stalled watcher is owed only 100 lines of each of the large jobs that one worker leaves."""
    worker, busy, reader, stalled, jobs = Client(), Client(), Client(), stalling_client(), 9
    for job in range(jobs):
        busy.work([f"watch {job}/{part} 1 100" for part in range(21)])
        stalled.work([f"watch {job} 1 100"])
        reader.work([f"watch {job} 0 100"])
    threading.Thread(target=lambda: sum(1 for _ in busy.input), daemon=True).start()
    for job in range(jobs):
        large_job(worker, job, name_size=64)
    reader.ask("ping")
    stall_with_nothing_waiting(stalled)

    worker.close()
    reader.socket.settimeout(20)  # After a minute, the stalled watcher would time out anyway.
    for job in range(jobs):
        assert reader.read() == f"task {job} lost 0.00% failed=0 lost=99099"


run([small_parts_of_large_losses], "512M")
run([many_different_selections], "160M")
run([deep_selections], "160M")
