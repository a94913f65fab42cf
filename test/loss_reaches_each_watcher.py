#!/usr/bin/env python3
"""Each watcher gets its own part of a large loss, even with no memory for a copy for each."""
import random
import time

from harness import Client, equal, large_job, run, split


def scattered_watches():
    """A large job is lost while 40 dashboards each follow 256 tasks from all over it."""
    rng, worker, reader = random.Random(1), Client(), Client()
    large_job(worker, "job")
    reader.ask("watch job 0 100")
    watchers = []
    for _ in range(40):
        client = Client()
        paths = [f"job/{at // 1000}/{at % 1000}" for at in sorted(rng.sample(range(99_000), 256))]
        for path in paths:
            client.ask(f"watch {path} 0 10")
        watchers.append((client, paths))

    worker.close()
    reader.socket.settimeout(10)
    assert reader.read() == "task job lost 0.00% failed=0 lost=99099"
    for client, paths in watchers:
        lost = [f"task {path} lost 0.00% failed=0 lost=0" for path in paths]
        assert client.ask("ping") == lost + ["ok"]


def different_halves():
    """A job is lost and forgotten, and 12 watchers each want a different half of it."""
    worker, watchers = Client(), [Client() for _ in range(12)]
    worker.work(["start job"] + split("job", equal(490)))
    for part in range(490):
        worker.work(split(f"job/{part}", equal(100)))
        worker.work([line for name in range(100) for line in split(f"job/{part}/{name}", {0: 1})])
    began = time.monotonic()
    for part, watcher in enumerate(watchers):
        assert len(watcher.ask("watch job 2 100")) == 49_492
        watcher.ask(f"watch job/{part} 2 100")
    pictured = time.monotonic()
    worker.close()
    for watcher in watchers:
        lines = [watcher.read() for _ in range(49_591)]
        assert lines[-1] == "task job lost 0.00% failed=0 lost=98490"

    # However it's picked, news shouldn't take much longer than a picture of as many lines.
    news_time, picture_time = time.monotonic() - pictured, pictured - began
    assert news_time < 5 * picture_time + 2, (news_time, picture_time)

    Client().work(["forget job"])
    assert watchers[-1].ask("ping")[49_590:] == ["gone job", "ok"]
    for watcher in watchers:
        watcher.close()


def different_deep_parts():
    """30 watchers each want their own deep part of a loss, so the last ten parts are postponed."""
    worker, watchers = Client(), [Client() for _ in range(30)]
    worker.work(["start j"] + split("j", {"a": 1}) + split("j/a", {"b": 1}))
    worker.work(split("j/a/b", equal(30)))
    for part, watcher in enumerate(watchers):
        worker.work(split(f"j/a/b/{part}", equal(1000)))
        watcher.ask(f"watch j/a/b/{part} 1 100")
    worker.close()
    for part, watcher in enumerate(watchers):
        lost = [f"task j/a/b/{part}/{name} lost 0.00% failed=0 lost=0" for name in range(1000)]
        lost.append(f"task j/a/b/{part} lost 0.00% failed=0 lost=1000")
        assert [watcher.read()] + watcher.ask("ping") == lost + ["ok"], part


run([scattered_watches], "1G")
run([different_halves], "160M")
run([different_deep_parts], "160M")
