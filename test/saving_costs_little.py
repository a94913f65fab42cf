#!/usr/bin/env python3
"""Saving takes little of the built broker's time, and its folder doesn't keep what has gone."""
import resource
import shutil
import time
from signal import SIGKILL

from harness import MEGABYTE, Client, large_job, run_each, running, size_of


def expired_job():
    """A large job that expired while the broker was down gives its space back once it's up."""
    with running("--data", "old"):
        worker, watcher = Client(), Client()
        large_job(worker, "big")
        watcher.ask("watch big 0 100")
        worker.close()
        assert watcher.read().split()[2] == "lost"
    with running("--data", "old", "--keep", "1ms", ending=SIGKILL):
        began = time.monotonic()
        while size_of("old") > MEGABYTE // 10:
            assert time.monotonic() - began < 30
            time.sleep(0.1)


def cost_of_reports(*options):
    """Returns the broker's processor time for 300,000 reports, which other tests don't add to."""
    before = resource.getrusage(resource.RUSAGE_CHILDREN)
    with running(*options):
        Client().work(["start j"] + [f"report j {done} 300000" for done in range(300_000)])
        assert not options or size_of("busy") < 4 * MEGABYTE
    after = resource.getrusage(resource.RUSAGE_CHILDREN)
    return after.ru_utime + after.ru_stime - before.ru_utime - before.ru_stime


def many_reports():
    """Saving reports takes less time than running them, and they don't pile up in the folder."""
    plain, saved = [], []
    for _ in range(3):
        plain.append(cost_of_reports())
        saved.append(cost_of_reports("--data", "busy"))
        assert size_of("busy") < MEGABYTE // 10
        shutil.rmtree("busy")
    assert min(saved) < 2 * min(plain), (saved, plain)


run_each([expired_job, many_reports])
