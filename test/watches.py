#!/usr/bin/env python3
"""Runs the built broker with many watchers that each have all the watches that they may."""
import random

from harness import Client, dashboards, large_job, run


def scattered_watches():
    """A large job is lost while 40 dashboards each follow 256 tasks from all over it."""
    rng, worker, reader = random.Random(1), Client(), Client()
    large_job(worker, "job")
    reader.ask("watch job 0 100")
    dashboards = []
    for _ in range(40):
        client = Client()
        paths = [f"job/{at // 1000}/{at % 1000}" for at in sorted(rng.sample(range(99_000), 256))]
        for path in paths:
            client.ask(f"watch {path} 0 10")
        dashboards.append((client, paths))

    worker.close()
    reader.socket.settimeout(10)
    assert reader.read() == "task job lost 0.00% failed=0 lost=99099"
    for client, paths in dashboards:
        lost = [f"task {path} lost 0.00% failed=0 lost=0" for path in paths]
        assert client.ask("ping") == lost + ["ok"]


def watches_in_full_memory():
    """Memory is full of watches on a small job, no two of them alike, and its worker leaves."""
    worker, reader, watchers = Client(), Client(), []
    worker.work(["start job", "split job " + " ".join(f"{name}:1" for name in range(100))])
    reader.ask("watch job 0 100")
    branch, reply = "job" + f"/{'x' * 64}" * 13, ["ok"]
    while reply == ["ok"]:
        watchers.append(Client())
        for name in range(256):
            reply = watchers[-1].ask(f"watch {branch}/{len(watchers)}/{name} 0 1")
    assert reply == ["error full"]

    worker.close()
    reader.socket.settimeout(10)
    assert reader.read() == "task job lost 0.00% failed=0 lost=100"


run([scattered_watches], "1G")
run([watches_in_full_memory], "64M")
