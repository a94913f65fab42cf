#!/usr/bin/env python3
"""The built broker's jobs come back after a signal or a kill at any moment, at the largest size."""
import random
import subprocess
import time
from concurrent.futures import ThreadPoolExecutor
from signal import SIGINT, SIGKILL, SIGTERM

import harness
from harness import MEGABYTE, Client, command, equal, large_job, run_each, running, size_of, split


def report_before_a_signal():
    """A report that has yet to be saved outlasts either signal."""
    for ending in [SIGINT, SIGTERM]:
        with running("--data", ending.name, ending=ending):
            worker = Client()
            worker.work(["start j"])
            worker.work(["report j 1 4"])
        with running("--data", ending.name):
            assert Client().ask("watch j 0 1") == ["task j lost 25.00% failed=0 lost=0", "ok"]


def large_job_comes_back_quickly():
    """A job of 99,100 tasks is back within 10 seconds, and its space is freed once it's gone."""
    with running("--data", "large", ending=SIGKILL):
        worker = Client()
        large_job(worker, "big")
        worker.work([f"{verb} big/0/{name}{units}" for name in range(1000)
                     for verb, units in [("take", ""), ("report", " 1 1")]])
    began = time.monotonic()
    with running("--data", "large"):
        assert Client().ask("watch big 0 100") == ["task big lost 1.01% failed=0 lost=98098", "ok"]
        assert time.monotonic() - began < 10 and size_of("large") > MEGABYTE

        Client().work(["forget big"])
        while size_of("large") > MEGABYTE // 10:
            assert time.monotonic() - began < 30
            time.sleep(0.1)


def skipped_job():
    """All 99,000 leaves of a job are skipped, some with the longest reason, and come back so."""
    reason, done = "x" * 256, "done 100.00% failed=0 lost=0"
    expected = [f"task big {done}"]
    with running("--data", "skipped", ending=SIGKILL):
        worker, other = Client(), Client()
        large_job(worker, "big", name_size=64)
        for part in range(99):
            leaves = [f"big/{part}/{name:064}" for name in range(1000)]
            failed, waiting = leaves[:100], leaves[100:]
            worker.work([line for leaf in failed
                         for line in (f"take {leaf}", f"fail {leaf} {reason}")])
            other.work([f"skip {leaf}" for leaf in leaves])
            expected += [f"task big/{part} {done}"]
            expected += [f"task {leaf} {done} skipped {reason}" for leaf in failed]
            expected += [f"task {leaf} {done} skipped" for leaf in waiting]
    for _ in range(2):  # The first start reads the skips, and the second reads a checkpoint.
        with running("--data", "skipped"):
            assert Client().ask("watch big 2 100") == expected + ["ok"]


def finish_in_order(job, first):
    """Finishes a job's tasks until the broker is killed, and returns how many were answered."""
    worker, reason = Client(), "x" * 250  # Long entries bring checkpoints on.
    for name in range(first, 10_000):
        path = f"{job}/{name // 1000}/{name % 1000}"
        churn = [f"take {path}", f"fail {path} {reason}", f"take {path}", f"report {path} 1 2"]
        try:
            worker.work(churn * 10 + [f"report {path} 2 2"])
        except (AssertionError, ConnectionError):
            assert harness.broker.wait(timeout=10) == -SIGKILL
            return name
    return 10_000


def random_kills():
    """Four workers are busy when the broker is killed. What each was told is done stays done."""
    rng, jobs = random.Random(1), {job: 0 for job in "abcd"}
    with running("--data", "killed"):
        for job in jobs:
            parts = [line for part in range(10) for line in split(f"{job}/{part}", equal(1000))]
            Client().work([f"start {job}"] + split(job, equal(10)) + parts)
    for _ in range(15):
        with subprocess.Popen(command("--data", "killed"), stdout=subprocess.DEVNULL) as starting:
            time.sleep(rng.uniform(0, 0.1))
            starting.kill()
        with ThreadPoolExecutor(len(jobs)) as pool, running("--data", "killed", ending=SIGKILL):
            for job, told in jobs.items():
                tasks = [line.split() for line in Client().ask(f"watch {job} 2 100")[:-1]]
                done = [words[2] == "done" for words in tasks if words[1].count("/") == 2]
                jobs[job] = sum(done)
                assert told <= jobs[job] <= told + 1 and all(done[: jobs[job]]), (told, jobs[job])
            work = {job: pool.submit(finish_in_order, job, first) for job, first in jobs.items()}
            time.sleep(rng.uniform(0.3, 0.8))
        jobs = {job: answered.result() for job, answered in work.items()}


run_each([report_before_a_signal, large_job_comes_back_quickly, skipped_job, random_kills])
