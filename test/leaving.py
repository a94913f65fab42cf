#!/usr/bin/env python3
"""Runs the built broker with workers that leave without reading, which resets a real socket."""
from harness import Client, run

REPORTS = "start j\n" + "".join(f"report j {done} 1000\n" for done in range(1, 1001))


def leave_after(text, ending):
    """A worker sends text in one write and closes. It's a race, so this tries 20 times."""
    watcher = Client()
    watcher.work(["watch j 0 100"])
    for _ in range(20):
        worker = Client()
        worker.socket.sendall(text.encode())
        worker.close()
        lines = [watcher.read(), watcher.read()]
        assert lines == ["task j running 0.00% failed=0 lost=0", ending], lines
        assert watcher.ask("forget j") == ["gone j", "ok"]
    watcher.close()


def finish():
    leave_after(REPORTS, "task j done 100.00% failed=0 lost=0")


def unfinished_line():
    leave_after(REPORTS[:-1], "task j lost 99.90% failed=0 lost=0")


run([finish, unfinished_line], "1G")
