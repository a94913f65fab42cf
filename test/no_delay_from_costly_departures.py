#!/usr/bin/env python3
"""However costly a crowd of departures is, it holds up no other job's replies or losses."""
import random
import time

from harness import (
    Client, allow_many_clients, dashboards, large_job, no_reply_taking_over_2_seconds, paused, run,
)


def exodus(count, jobs=1, tasks_each=1, watchers=0):
    """Workers with tasks all over some large jobs leave at once, and then a bystander does."""
    rng, lead, bystander, reader = random.Random(count), Client(), Client(), Client()
    workers, readers, onlookers = [], [Client() for _ in range(jobs)], []
    for job in range(jobs):
        leaves = large_job(lead, job)
        paths = rng.sample(leaves, count * tasks_each)
        workers += [Client() for _ in range(count)]
        for at, worker in enumerate(workers[-count:]):
            worker.work([f"take {path}" for path in paths[at::count]])
        onlookers += dashboards(watchers, leaves, rng)
        readers[job].ask(f"watch {job} 0 100")
    bystander.work(["start own"])
    reader.ask("watch own 0 100")

    with no_reply_taking_over_2_seconds():
        with paused():
            for worker in workers + [bystander]:
                worker.close()
        began = time.monotonic()
        assert reader.read() == "task own lost 0.00% failed=0 lost=0"
        assert time.monotonic() - began <= 2
        for job in range(jobs):
            for lost in range(tasks_each, len(paths) + 1, tasks_each):
                assert readers[job].read() == f"task {job} running 0.00% failed=0 lost={lost}"


def several_jobs():
    exodus(1500, jobs=4)


def many_tasks_each():
    exodus(1000, tasks_each=10)


def much_watched():
    exodus(1000, watchers=300)


allow_many_clients()
for check in [several_jobs, many_tasks_each, much_watched]:
    run([check], "1G", "--worker-timeout", "1h")
