#!/usr/bin/env python3
"""Thousands of workers leave the built broker at once. Other clients mustn't be held up."""
import contextlib
import random
import threading
import time

from harness import Client, allow_many_clients, dashboards, large_job, paused, run


@contextlib.contextmanager
def no_reply_taking_over_2_seconds():
    worker, waits, is_over = Client(), [], threading.Event()
    worker.work(["start o"])

    def report():
        while not is_over.wait(0.001):
            began = time.monotonic()
            waits.append(60)  # This stands if the reply never comes.
            worker.work(["report o 1 2"])
            waits[-1] = time.monotonic() - began

    thread = threading.Thread(target=report)
    thread.start()
    try:
        yield
    finally:
        is_over.set()
        thread.join()
    assert max(waits) <= 2, max(waits)


def workers_on(paths):
    workers = [Client() for _ in paths]
    for worker, path in zip(workers, paths):
        worker.work([f"take {path}"])
    return workers


def cancelled_import(count):
    lead, watcher = Client(), Client()
    leaves = large_job(lead, "j")
    workers = workers_on([leaves[at % 99 * 1000 + at // 99] for at in range(count)])
    watcher.ask("watch j 0 100")
    with no_reply_taking_over_2_seconds():
        for worker in workers:
            worker.close()
        for lost in range(1, count + 1):
            assert watcher.read() == f"task j running 0.00% failed=0 lost={lost}"


def five_thousand():
    cancelled_import(5000)


def nearly_ten_thousand():
    cancelled_import(9900)


def exodus(count, jobs=1, tasks_each=1, watchers=0):
    """Workers with tasks all over some large jobs leave at once, and then a bystander does."""
    rng, lead, bystander, reader = random.Random(count), Client(), Client(), Client()
    workers, readers, onlookers = [], [Client() for _ in range(jobs)], []
    for job in range(jobs):
        leaves = large_job(lead, job)
        paths = rng.sample(leaves, count * tasks_each)
        workers += [Client() for _ in range(count)]
        for at, worker in enumerate(workers[-count:]):
            worker.work([f"take {path}" for path in paths[at::count]])
        onlookers += dashboards(watchers, leaves, rng)
        readers[job].ask(f"watch {job} 0 100")
    bystander.work(["start own"])
    reader.ask("watch own 0 100")

    with no_reply_taking_over_2_seconds():
        with paused():
            for worker in workers + [bystander]:
                worker.close()
        began = time.monotonic()
        assert reader.read() == "task own lost 0.00% failed=0 lost=0"
        assert time.monotonic() - began <= 2
        for job in range(jobs):
            for lost in range(tasks_each, len(paths) + 1, tasks_each):
                assert readers[job].read() == f"task {job} running 0.00% failed=0 lost={lost}"


def several_jobs():
    exodus(1500, jobs=4)


def many_tasks_each():
    exodus(1000, tasks_each=10)


def much_watched():
    exodus(1000, watchers=300)


allow_many_clients()
for check in [five_thousand, nearly_ten_thousand, several_jobs, many_tasks_each, much_watched]:
    run([check], "1G", "--worker-timeout", "1h")
