#!/usr/bin/env python3
"""Restarts the built broker in the memory that it had nearly filled with 1,650,000 jobs."""
from harness import Client, run_each, running

OPTIONS = ["--data", "jobs", "--worker-timeout", "1h"]


def finished_jobs():
    with running(*OPTIONS, memory="1500M"):
        worker = Client()
        worker.work(["start own", "report own 1 3"])
        for first in range(0, 1_650_000, 5000):
            jobs = range(first, first + 5000)
            lines = [line for job in jobs for line in (f"start {job}", f"report {job} 1 1")]
            if "error full" in worker.replies(lines):
                break
        assert first > 1_200_000
    for _ in range(2):
        with running(*OPTIONS, memory="1500M"):
            worker = Client()
            worker.work(["take own"])
            assert worker.ask("watch own 0 1") == ["task own running 33.33% failed=0 lost=0", "ok"]


run_each([finished_jobs])
