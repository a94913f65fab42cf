#!/usr/bin/env python3
"""Thousands of workers leave the built broker at once. Other clients mustn't be held up."""
from harness import Client, allow_many_clients, large_job, no_reply_taking_over_2_seconds, run


def workers_on(paths):
    workers = [Client() for _ in paths]
    for worker, path in zip(workers, paths):
        worker.work([f"take {path}"])
    return workers


def cancelled_import(count):
    lead, watcher = Client(), Client()
    leaves = large_job(lead, "j")
    workers = workers_on([leaves[at % 99 * 1000 + at // 99] for at in range(count)])
    watcher.ask("watch j 0 100")
    with no_reply_taking_over_2_seconds():
        for worker in workers:
            worker.close()
        for lost in range(1, count + 1):
            assert watcher.read() == f"task j running 0.00% failed=0 lost={lost}"


def five_thousand():
    cancelled_import(5000)


def nearly_ten_thousand():
    cancelled_import(9900)


allow_many_clients()
for check in [five_thousand, nearly_ten_thousand]:
    run([check], "1G", "--worker-timeout", "1h")
