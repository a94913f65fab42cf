#!/usr/bin/env python3
"""Work goes on after a restart in the memory that the most jobs, or the largest, had filled."""
from signal import SIGKILL

from harness import Client, large_job, run_each, running

OPTIONS = ["--data", "jobs", "--worker-timeout", "1h"]


def most_jobs():
    """Up to 1,650,000 finished jobs of one task fill the broker."""
    with running(*OPTIONS, memory="1500M"):
        worker = Client()
        worker.work(["start own", "report own 1 3"])
        for first in range(0, 1_650_000, 5000):
            jobs = range(first, first + 5000)
            lines = [line for job in jobs for line in (f"start {job}", f"report {job} 1 1")]
            if "error full" in worker.replies(lines):
                break
        assert first > 1_200_000
    for _ in range(2):
        with running(*OPTIONS, memory="1500M"):
            worker = Client()
            worker.work(["take own"])
            assert worker.ask("watch own 0 1") == ["task own running 33.33% failed=0 lost=0", "ok"]


def largest_jobs():
    """A broker that was full can start again in the same memory, and work goes on."""
    with running("--data", "full", memory="256M", ending=SIGKILL):
        worker, sizes = Client(), []
        while not sizes or sizes[-1] == 99_000:
            sizes.append(len(large_job(worker, len(sizes), name_size=64, may_fill=True)))
    with running("--data", "full", memory="256M"):
        worker = Client()
        worker.work([f"take 0/0/{0:064}", f"report 0/0/{0:064} 1 2"])
        worker.work([f"forget {len(sizes) - 1}", "forget 1"])  # A full broker refuses a watch.
        worker.work(["ping"])  # What a change drops is freed by the next one.
        for job, lost in [(0, 99_098), (2, 99_099)]:
            assert worker.ask(f"watch {job} 0 1")[0].endswith(f" lost={lost}")


run_each([most_jobs, largest_jobs])
