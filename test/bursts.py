#!/usr/bin/env python3
"""The built broker announces several large jobs at once, to a watcher that keeps reading."""
import contextlib
import threading

from harness import Client, grow, run

JOBS = range(6)


@contextlib.contextmanager
def also_watching_a_busy_job(watcher):
    worker, is_over = Client(), threading.Event()
    worker.work(["start busy"])
    watcher.ask("watch busy 0 1")

    def report():
        while not is_over.wait(0.01):
            worker.work(["report busy 1 2", "report busy 0 2"])

    thread = threading.Thread(target=report)
    thread.start()
    try:
        yield
    finally:
        is_over.set()
        thread.join()


def hears_of_every_task(watcher, last_line):
    lines = (line for line in iter(watcher.read, None) if not line.startswith("task busy "))
    for job in JOBS:
        news = [next(lines) for _ in range(99_100)]
        assert news[-1] == last_line.format(job), [line for line in news if line][-1:]


def losses_beside_other_news():
    worker, watcher = Client(), Client()
    for job in JOBS:
        grow(worker, job, name_size=1)
        watcher.ask(f"watch {job} 2 100")
    with also_watching_a_busy_job(watcher):
        worker.close()
        hears_of_every_task(watcher, "task {} lost 0.00% failed=0 lost=99099")


def expiries_beside_other_news():
    worker, watcher = Client(), Client()
    for job in JOBS:
        grow(worker, job, name_size=1)
    watcher.ask(f"watch {JOBS[-1]} 0 100")
    worker.close()
    assert watcher.read().split()[2] == "lost"
    for job in JOBS:
        assert len(watcher.ask(f"watch {job} 2 100")) == 99_101
    with also_watching_a_busy_job(watcher):
        hears_of_every_task(watcher, "gone {}")


run([expiries_beside_other_news], "1G", "--keep", "15s")
run([losses_beside_other_news], "1G")
