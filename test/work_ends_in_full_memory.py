#!/usr/bin/env python3
"""When the built broker's memory is full, a worker keeps its tasks, and work can still end."""
from harness import Client, run


def take_is_refused_but_skip_and_finish_are_not():
    """Failed jobs fill memory, and then a worker takes all that it can. It keeps what it has.

    The jobs that it couldn't take can still be skipped.
    """
    worker, reader, batches = Client(), Client(), []
    worker.work(["start own"])
    reader.ask("watch own 0 100")
    while True:
        jobs = [f"{len(batches)}.{name}" for name in range(250)]
        lines = [line for job in jobs for line in (f"start {job}", f"fail {job}")]
        if "error full" in worker.replies(lines):
            break
        batches.append(jobs)

    for at, jobs in enumerate(batches):
        answers = set(worker.replies([f"take {job}" for job in jobs]))
        if answers != {"ok"}:
            break
    assert answers - {"ok"} == {"error full"}, answers
    worker.work([f"skip {job}" for jobs in batches[at + 1 :] for job in jobs])
    worker.work(["report own 1 1"])
    assert reader.read() == "task own done 100.00% failed=0 lost=0"


def failure_loses_its_reason():
    """In a broker that's full of jobs, a task can fail, and a new client can then skip it."""
    worker, watcher = Client(), Client()
    worker.work(["start own", "start other"])
    watcher.ask("watch own 0 100")
    for first in range(0, 100_000, 500):
        answers = worker.replies([f"start {job}" for job in range(first, first + 500)])
    assert answers[-1] == "error full"

    worker.work(["fail own no disk"])
    assert watcher.read() == "task own failed 0.00% failed=0 lost=0"
    Client().work(["skip own"])
    assert watcher.read() == "task own done 100.00% failed=0 lost=0 skipped"
    worker.work(["report other 1 1"])


run([failure_loses_its_reason], "128M", "--worker-timeout", "1h")
run([take_is_refused_but_skip_and_finish_are_not], "512M")
