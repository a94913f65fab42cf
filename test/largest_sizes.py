#!/usr/bin/env python3
"""Runs the built broker at its largest sizes, and checks its numbers against Python's fractions."""
import random
import time
from fractions import Fraction

from harness import Client, equal, large_job, run, split

MAX_AMOUNT = 10**15


def largest_job():
    """A job of 100,000 tasks is pictured, lost and forgotten."""
    worker, watcher = Client(), Client()
    worker.work(["start big"] + split("big", equal(100)))
    for part in range(100):
        worker.work(split(f"big/{part}", equal(998 if part == 0 else 999)))
    worker.work(["take big/0/0"])
    assert worker.ask("split big/0/0 one-more:1") == ["error job_too_large"]
    assert len(watcher.ask("watch big 15 100")) == 100_001

    worker.close()
    lost = [watcher.read() for _ in range(100_000)]
    assert all(line.split()[2] == "lost" for line in lost)
    assert lost[-1] == "task big lost 0.00% failed=0 lost=99999"
    assert len(watcher.ask("forget big")) == 100_001


def long_fractions():
    """2,000 tasks are under way at once, and have unrelated totals and weights of 15 digits."""
    rng, worker = random.Random(1), Client()
    worker.work(["start exact"] + split("exact", {0: 3, 1: 4}))
    expected = Fraction(0)
    for part, share in enumerate([Fraction(3, 7), Fraction(4, 7)]):
        weights = {name: rng.randint(1, MAX_AMOUNT) for name in range(1000)}
        lines, weight_sum = split(f"exact/{part}", weights), sum(weights.values())
        for name, weight in weights.items():
            total = rng.randint(1, MAX_AMOUNT)
            done = rng.randrange(total)
            lines += [f"take exact/{part}/{name}", f"report exact/{part}/{name} {done} {total}"]
            expected += share * Fraction(weight * done, weight_sum * total)
        worker.work(lines)

    shown = int(expected * 10_000)
    line = f"task exact running {shown // 100}.{shown % 100:02}% failed=0 lost=0"
    assert Client().ask("watch exact 0 1") == [line, "ok"]
    worker.work([f"report exact/{part}/{name} 1 1" for part in range(2) for name in range(1000)])
    assert Client().ask("watch exact 0 1") == ["task exact done 100.00% failed=0 lost=0", "ok"]


def longest_lines():
    """The last of 16 levels has 1,000 children, with the longest names and the largest weights."""
    worker, path = Client(), "d" * 64
    worker.work([f"start {path}"])
    for _ in range(14):
        worker.work(split(path, {"d" * 64: MAX_AMOUNT}))
        path += "/" + "d" * 64
    worker.work(split(path, {f"{name:064}": MAX_AMOUNT for name in range(1000)}))
    worker.work([f"take {path}/{0:064}", f"report {path}/{0:064} {MAX_AMOUNT} {MAX_AMOUNT}"])
    picture = worker.ask(f"watch {'d' * 64} 15 1")
    assert len(picture) == 1016 and picture[0].split()[3] == "0.10%"


def many_watchers():
    """500 watchers follow 20,000 reports, each at its own step."""
    worker, watchers = Client(), [Client() for _ in range(500)]
    for at, watcher in enumerate(watchers):
        watcher.work([f"watch crowd 0 {at % 100 + 1}"])
    worker.work(["start crowd"] + [f"report crowd {done} 20000" for done in range(1, 20_001)])
    for at, watcher in enumerate(watchers):
        steps = range(0, 100, at % 100 + 1)
        expected = [f"task crowd running {percent}.00% failed=0 lost=0" for percent in steps]
        assert watcher.ask("ping") == expected + ["task crowd done 100.00% failed=0 lost=0", "ok"]
        watcher.close()


def visit(path, ending):
    """A worker connects, takes one task, sends one more command about it, and leaves."""
    worker = Client()
    worker.work([f"take {path}", ending.format(path)])
    worker.close()


def short_lived_workers():
    """A worker that does one task costs about as much in a large job as in a small one."""
    lead, seconds = Client(), {}
    large_job(lead, "large")
    endings = ["report {} 1 1", "report {} 1 2", "fail {}", "split {} a:1"]
    lead.work(["start small"] + split("small", equal(len(endings))))
    for part, ending in enumerate(endings):
        lead.work(split(f"small/{part}", equal(1000)))
        for job in ["small", "large"]:
            began = time.monotonic()
            for name in range(800):
                visit(f"{job}/{part}/{name}", ending)
            lead.work(["ping"])
            seconds[job] = time.monotonic() - began
        assert seconds["large"] < 3 * seconds["small"] + 1, (ending, seconds)


run([short_lived_workers], "1G")
run([many_watchers, largest_job, long_fractions, longest_lines], "1G")
