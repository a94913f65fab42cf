#!/usr/bin/env python3
"""A watcher is cut off once 250,000 lines that it asked for are waiting, and no sooner."""
from harness import Client, equal, run, split, stalling_client


def stalled_watcher():
    """A watcher that stops reading holds nobody up, and is told that it was cut off."""
    worker, watcher = Client(), Client()
    watcher.work(["watch churn 1 1"])
    churn = ["start churn"] + split("churn", {f"{name:064}": 1 for name in range(1000)})
    worker.work((churn + ["forget churn"]) * 500)
    assert watcher.reply()[-1] == "bye too_slow"
    assert watcher.read() == ""


def backlog_limit():
    """A watcher that's owed 250,000 lines gets them all, and one that's owed 280,000 is cut off."""
    worker, job = Client(), "b" * 64
    within, beyond = stalling_client(), stalling_client()
    path = "/".join([job] * 8)  # The sockets' own buffers hold fewer than 30,000 such lines.
    levels = [line for at in range(1, 8) for line in split("/".join([job] * at), {job: 1})]
    churn = [f"start {job}"] + levels + split(path, equal(999)) + [f"forget {job}"]
    beyond.work([f"watch {path} 1 1"])
    worker.work(churn * 15)  # Each round has 2,001 lines.
    within.work([f"watch {path} 1 1"])
    worker.work(churn * 124 + churn[:-1] + [f"take {path}/{name}" for name in range(875)])
    lines = within.ask("ping")
    assert len(lines) == 250_001 and lines[-1] == "ok"
    assert beyond.reply()[-1] == "bye too_slow"


def paused_shallow_watcher():
    """A watcher at depth 0 pauses while 99,000 lost tasks two levels down are redone."""
    lead, helper, watcher, job = Client(), Client(), stalling_client(), "r" * 64
    lead.work([f"start {job}"] + split(job, equal(99)))
    for part in range(99):
        lead.work(split(f"{job}/{part}", equal(1000)))
    watcher.ask(f"watch {job} 0 100")
    lead.close()
    assert watcher.read() == f"task {job} lost 0.00% failed=0 lost=99099"

    # Each change also reaches the two levels that this watcher didn't ask for.
    leaves = [f"{job}/{part}/{name}" for part in range(99) for name in range(1000)]
    helper.work([line for leaf in leaves for line in (f"take {leaf}", f"report {leaf} 1 1")])
    helper.work([f"forget {job}", f"start {job}"] + split(job, equal(1)))
    helper.work(split(f"{job}/0", equal(1)) + [f"take {job}/0/0", f"fail {job}/0/0"] * 70_000)
    lines = watcher.ask("ping")
    assert lines[-1] == "ok" and len(lines) == 99_099 + 2 + 139_999 + 1
    assert [line.split()[5] for line in lines[:99_099]] == [
        f"lost={count}" for count in reversed(range(99_099))
    ]


run([stalled_watcher, backlog_limit, paused_shallow_watcher], "1G")
