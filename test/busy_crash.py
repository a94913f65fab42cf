#!/usr/bin/env python3
"""Kills the built broker while another job keeps it busy. An answered report has to survive."""
import random
import time
from signal import SIGKILL

from harness import Client, allow_many_clients, dashboards, large_job, run_each, running

OPTIONS = ["--data", "jobs", "--worker-timeout", "1h"]


def much_watched_loss():
    with running(*OPTIONS, ending=SIGKILL):
        lead, worker = Client(), Client()
        _watchers = dashboards(1000, large_job(lead, "j"), random.Random(1))
        worker.work(["start o"])
        time.sleep(1)
        worker.work(["report o 1 2"])
        lead.close()
        time.sleep(2)
    with running(*OPTIONS):
        assert Client().ask("watch o 0 1") == ["task o lost 50.00% failed=0 lost=0", "ok"]


allow_many_clients()
run_each([much_watched_loss])
