#!/usr/bin/env python3
"""Whatever fills the built broker, clients get their tasks and watches back after a restart."""
import itertools
import random
from signal import SIGKILL, SIGTERM

from harness import Client, running

rng = random.Random(1)


def children(count):
    return " ".join(f"{name}:1" for name in range(count))


# Each returns the lines that make a job, and the tasks that they leave running.
def finished(job):
    return [f"start {job}", f"report {job} 1 1"], []


def held(job):
    return [f"start {job}"], [job]


def failed(job):
    return [f"start {job:064}", f"fail {job:064} {'x' * 256}"], []


def narrow(job):
    return [f"start {job}", f"split {job} {children(2)}", f"take {job}/0"], [job, f"{job}/0"]


def wide(job):
    return [f"start {job}", f"split {job} {children(65)}"], [job]


def partly_done(job):
    leaves = [f"{job}/{name}" for name in range(9)]
    work = [line for leaf in leaves
            for line in (f"take {leaf}", f"report {leaf} 1 {rng.randint(2, 10**15)}")]
    return [f"start {job}", f"split {job} {children(9)}"] + work, [job] + leaves


def mixed(job):
    return rng.choice([finished, held, failed, narrow, partly_done])(job)


def fill(worker, shape, names):
    """Makes jobs until one is refused. Returns each one's name, and the tasks that are running."""
    made = []
    while True:
        jobs = [shape(next(names)) for _ in range(1000)]
        answers = iter(worker.replies([line for lines, _ in jobs for line in lines]))
        whole = [(lines[0].split()[1], paths) for lines, paths in jobs
                 if {next(answers) for _ in lines} == {"ok"}]
        made += whole
        if len(whole) < len(jobs):
            return made


def watch_until_full(most):
    """Returns watchers that have as many watches each as they may, and the number of those."""
    watchers, count = [], 0
    while count < most and count == 256 * len(watchers):
        watchers.append(Client())
        lines = [f"watch none/{name:064} 0 1" for name in range(min(256, most - count))]
        count += watchers[-1].replies(lines).count("ok")
    return watchers, count


def restarts(shape, memory):
    """The second run replaces half of the jobs with all that fit, and is restarted in its turn."""
    names, jobs, watches = itertools.count(), [], 0
    options = ["--data", shape.__name__, "--worker-timeout", "1h"]
    for run in range(3):
        ending = rng.choice([SIGTERM, SIGKILL])
        with running(*options, memory=memory, ending=ending):
            worker = Client()
            worker.work([f"take {task}" for _, tasks in jobs for task in tasks])
            watchers, count = watch_until_full(watches)
            assert count == watches, (run, count, watches)
            if run < 2:
                for watcher in watchers:
                    watcher.close()
                kept = len(jobs) // 2
                worker.work([f"forget {name}" for name, _ in jobs[kept:]])
                jobs = jobs[:kept] + fill(worker, shape, names)
                assert len(jobs) > kept
                watchers, watches = watch_until_full(10**9)
                assert watches > 0
                watches -= watches // 10  # Memory isn't counted to the byte.


for shape in [finished, held, failed, narrow, wide, partly_done, mixed]:
    memory = f"{rng.randrange(128, 192)}M"
    print(shape.__name__, memory, flush=True)
    restarts(shape, memory)
