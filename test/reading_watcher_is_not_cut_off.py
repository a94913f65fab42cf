#!/usr/bin/env python3
"""The built broker announces several large jobs at once, to a watcher that keeps reading."""
from harness import Client, large_job, reporting, run

JOBS = range(6)


def also_watching_a_busy_job(watcher):
    worker = Client()
    worker.work(["start busy"])
    watcher.ask("watch busy 0 1")
    return reporting(worker, ["report busy 1 2", "report busy 0 2"], pause=0.01)


def hears_of_every_task(watcher, last_line):
    lines = (line for line in iter(watcher.read, None) if not line.startswith("task busy "))
    for job in JOBS:
        news = [next(lines) for _ in range(99_100)]
        assert news[-1] == last_line.format(job), [line for line in news if line][-1:]


def several_large_losses():
    """A watcher that keeps reading hears of every task in six large jobs that are lost at once."""
    worker, watcher = Client(), Client()
    for job in range(6):
        large_job(worker, job)
        watcher.ask(f"watch {job} 2 100")
    worker.close()
    for job in range(6):
        lines = [watcher.read() for _ in range(99_100)]
        assert all(line.split()[2:3] == ["lost"] for line in lines), lines[-1]
        assert lines[-1] == f"task {job} lost 0.00% failed=0 lost=99099"


def losses_beside_other_news():
    worker, watcher = Client(), Client()
    for job in JOBS:
        large_job(worker, job)
        watcher.ask(f"watch {job} 2 100")
    with also_watching_a_busy_job(watcher):
        worker.close()
        hears_of_every_task(watcher, "task {} lost 0.00% failed=0 lost=99099")


def expiries_beside_other_news():
    worker, watcher = Client(), Client()
    for job in JOBS:
        large_job(worker, job)
    watcher.ask(f"watch {JOBS[-1]} 0 100")
    worker.close()
    assert watcher.read().split()[2] == "lost"
    for job in JOBS:
        assert len(watcher.ask(f"watch {job} 2 100")) == 99_101
    with also_watching_a_busy_job(watcher):
        hears_of_every_task(watcher, "gone {}")


run([several_large_losses], "1G")
run([expiries_beside_other_news], "1G", "--keep", "15s")
run([losses_beside_other_news], "1G")
