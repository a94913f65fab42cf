#!/usr/bin/env python3
"""Runs the built broker at its largest sizes, and checks its numbers against Python's fractions."""
import random
import time
from fractions import Fraction

from harness import Client, equal, large_job, run, split, stalling_client

MAX_AMOUNT = 10**15


def largest_job():
    """A job of 100,000 tasks is pictured, lost and forgotten."""
    worker, watcher = Client(), Client()
    worker.work(["start big"] + split("big", equal(100)))
    for part in range(100):
        worker.work(split(f"big/{part}", equal(998 if part == 0 else 999)))
    worker.work(["take big/0/0"])
    assert worker.ask("split big/0/0 one-more:1") == ["error job_too_large"]
    assert len(watcher.ask("watch big 15 100")) == 100_001

    worker.close()
    lost = [watcher.read() for _ in range(100_000)]
    assert all(line.split()[2] == "lost" for line in lost)
    assert lost[-1] == "task big lost 0.00% failed=0 lost=99999"
    assert len(watcher.ask("forget big")) == 100_001


def long_fractions():
    """2,000 tasks are under way at once, and have unrelated totals and weights of 15 digits."""
    rng, worker = random.Random(1), Client()
    worker.work(["start exact"] + split("exact", {0: 3, 1: 4}))
    expected = Fraction(0)
    for part, share in enumerate([Fraction(3, 7), Fraction(4, 7)]):
        weights = {name: rng.randint(1, MAX_AMOUNT) for name in range(1000)}
        lines, weight_sum = split(f"exact/{part}", weights), sum(weights.values())
        for name, weight in weights.items():
            total = rng.randint(1, MAX_AMOUNT)
            done = rng.randrange(total)
            lines += [f"take exact/{part}/{name}", f"report exact/{part}/{name} {done} {total}"]
            expected += share * Fraction(weight * done, weight_sum * total)
        worker.work(lines)

    shown = int(expected * 10_000)
    line = f"task exact running {shown // 100}.{shown % 100:02}% failed=0 lost=0"
    assert Client().ask("watch exact 0 1") == [line, "ok"]
    worker.work([f"report exact/{part}/{name} 1 1" for part in range(2) for name in range(1000)])
    assert Client().ask("watch exact 0 1") == ["task exact done 100.00% failed=0 lost=0", "ok"]


def longest_lines():
    """The last of 16 levels has 1,000 children, with the longest names and the largest weights."""
    worker, path = Client(), "d" * 64
    worker.work([f"start {path}"])
    for _ in range(14):
        worker.work(split(path, {"d" * 64: MAX_AMOUNT}))
        path += "/" + "d" * 64
    worker.work(split(path, {f"{name:064}": MAX_AMOUNT for name in range(1000)}))
    worker.work([f"take {path}/{0:064}", f"report {path}/{0:064} {MAX_AMOUNT} {MAX_AMOUNT}"])
    picture = worker.ask(f"watch {'d' * 64} 15 1")
    assert len(picture) == 1016 and picture[0].split()[3] == "0.10%"


def many_watchers():
    """500 watchers follow 20,000 reports, each at its own step."""
    worker, watchers = Client(), [Client() for _ in range(500)]
    for at, watcher in enumerate(watchers):
        watcher.work([f"watch crowd 0 {at % 100 + 1}"])
    worker.work(["start crowd"] + [f"report crowd {done} 20000" for done in range(1, 20_001)])
    for at, watcher in enumerate(watchers):
        steps = range(0, 100, at % 100 + 1)
        expected = [f"task crowd running {percent}.00% failed=0 lost=0" for percent in steps]
        assert watcher.ask("ping") == expected + ["task crowd done 100.00% failed=0 lost=0", "ok"]
        watcher.close()


def stalled_watcher():
    """A watcher that stops reading holds nobody up, and is told that it was cut off."""
    worker, watcher = Client(), Client()
    watcher.work(["watch churn 1 1"])
    churn = ["start churn"] + split("churn", {f"{name:064}": 1 for name in range(1000)})
    worker.work((churn + ["forget churn"]) * 500)
    assert watcher.reply()[-1] == "bye too_slow"
    assert watcher.read() == ""


def backlog_limit():
    """A watcher that's owed 250,000 lines gets them all, and one that's owed 280,000 is cut off."""
    worker, job = Client(), "b" * 64
    within, beyond = stalling_client(), stalling_client()
    path = "/".join([job] * 8)  # The sockets' own buffers hold fewer than 30,000 such lines.
    levels = [line for at in range(1, 8) for line in split("/".join([job] * at), {job: 1})]
    churn = [f"start {job}"] + levels + split(path, equal(999)) + [f"forget {job}"]
    beyond.work([f"watch {path} 1 1"])
    worker.work(churn * 15)  # Each round has 2,001 lines.
    within.work([f"watch {path} 1 1"])
    worker.work(churn * 124 + churn[:-1] + [f"take {path}/{name}" for name in range(875)])
    lines = within.ask("ping")
    assert len(lines) == 250_001 and lines[-1] == "ok"
    assert beyond.reply()[-1] == "bye too_slow"


def paused_shallow_watcher():
    """A watcher at depth 0 pauses while 99,000 lost tasks two levels down are redone."""
    lead, helper, watcher, job = Client(), Client(), stalling_client(), "r" * 64
    lead.work([f"start {job}"] + split(job, equal(99)))
    for part in range(99):
        lead.work(split(f"{job}/{part}", equal(1000)))
    watcher.ask(f"watch {job} 0 100")
    lead.close()
    assert watcher.read() == f"task {job} lost 0.00% failed=0 lost=99099"

    # Each change also reaches the two levels that this watcher didn't ask for.
    leaves = [f"{job}/{part}/{name}" for part in range(99) for name in range(1000)]
    helper.work([line for leaf in leaves for line in (f"take {leaf}", f"report {leaf} 1 1")])
    helper.work([f"forget {job}", f"start {job}"] + split(job, equal(1)))
    helper.work(split(f"{job}/0", equal(1)) + [f"take {job}/0/0", f"fail {job}/0/0"] * 70_000)
    lines = watcher.ask("ping")
    assert lines[-1] == "ok" and len(lines) == 99_099 + 2 + 139_999 + 1
    assert [line.split()[5] for line in lines[:99_099]] == [
        f"lost={count}" for count in reversed(range(99_099))
    ]


def several_large_losses():
    """A watcher that keeps reading hears of every task in six large jobs that are lost at once."""
    worker, watcher = Client(), Client()
    for job in range(6):
        large_job(worker, job)
        watcher.ask(f"watch {job} 2 100")
    worker.close()
    for job in range(6):
        lines = [watcher.read() for _ in range(99_100)]
        assert all(line.split()[2:3] == ["lost"] for line in lines), lines[-1]
        assert lines[-1] == f"task {job} lost 0.00% failed=0 lost=99099"


def visit(path, ending):
    """A worker connects, takes one task, sends one more command about it, and leaves."""
    worker = Client()
    worker.work([f"take {path}", ending.format(path)])
    worker.close()


def short_lived_workers():
    """A worker that does one task costs about as much in a large job as in a small one."""
    lead, seconds = Client(), {}
    large_job(lead, "large")
    endings = ["report {} 1 1", "report {} 1 2", "fail {}", "split {} a:1"]
    lead.work(["start small"] + split("small", equal(len(endings))))
    for part, ending in enumerate(endings):
        lead.work(split(f"small/{part}", equal(1000)))
        for job in ["small", "large"]:
            began = time.monotonic()
            for name in range(800):
                visit(f"{job}/{part}/{name}", ending)
            lead.work(["ping"])
            seconds[job] = time.monotonic() - began
        assert seconds["large"] < 3 * seconds["small"] + 1, (ending, seconds)


run([short_lived_workers], "1G")
run([many_watchers, largest_job, long_fractions, longest_lines], "1G")
run([stalled_watcher, backlog_limit, paused_shallow_watcher, several_large_losses], "1G")
