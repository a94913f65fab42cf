#!/usr/bin/env python3
"""A worker's loss is announced after thousands of clients have come to a nearly full broker."""
import contextlib
import time

from harness import Client, allow_many_clients, large_job, run, stalling_client

LOST = "task j0 lost 0.00% failed=0 lost=99099"


def worker_and_reader():
    worker, reader = Client(), Client()
    for job in ["j0", "j1", "j2"]:
        large_job(worker, job, name_size=64, part_name_size=64)
    reader.ask("watch j0 0 100")
    return worker, reader


def crowd(count, line):
    answer = "task .*|ok|error full|bye full"
    return [stalling_client(line, answer, receive_buffer=8 << 10) for _ in range(count)]


@contextlib.contextmanager
def within_5_seconds(client):
    began = time.monotonic()
    client.socket.settimeout(5)
    yield
    assert time.monotonic() - began < 5


def stalled_watchers():
    worker, reader = worker_and_reader()
    _crowd = crowd(2000, "watch j0 2 1")
    with within_5_seconds(reader):
        worker.close()
        assert reader.read() == LOST


def idle_clients():
    worker, reader = worker_and_reader()
    _crowd = crowd(6000, "watch j0 0 100")
    with within_5_seconds(reader):
        worker.close()
        assert reader.read() == LOST
        assert reader.ask("forget j1") == ["ok"]


allow_many_clients()
for check in [stalled_watchers, idle_clients]:
    run([check], "256M", "--worker-timeout", "1h")
