#!/usr/bin/env python3
"""Runs the built broker on a folder that's unusable, in use or damaged, and stops it by signals."""
import base64
import pathlib
import shutil
import subprocess
import time
from signal import SIGINT, SIGKILL, SIGTERM

from harness import PORT, Client, command, run_each, running

WORK = ["start j", "split j a:1 b:1", "take j/a", "report j/a 1 1", "take j/b", "fail j/b no disk"]
PICTURE = [
    "task j lost 50.00% failed=1 lost=0",
    "task j/a done 100.00% failed=0 lost=0",
    "task j/b failed 0.00% failed=0 lost=0 no disk",
    "ok",
]


# A broker from before `skip` wrote this log, and was killed. It has a checkpoint, and then changes.
OLD_LOG = base64.b64decode(
    "CgoKCgoKCgoKCgoKCgoKCgoKCgoKCgoKCgoKCgoKCgoKCgoKCgoKCgoKCgoKCjEwNDc1NjI0MTMgIzQgMjMyCgoyODY0"
    "MjA1ODQyIDAgwiR8hN8wajGEbRnOQWHggi2WgqYBAQEAwiR8hN8wajGEbRnOQWJHbm8gZGlza4ItloKmAQABAMIkfITf"
    "MGoxhG0ZzkFj4IItloKmAQABAMIkfITfMGoxhG0ZzkFk4IItloKmAQABAMIkfITfMGoxhG0ZzkFq4IItloKmAQABBMEI"
    "8h5KTiCpcmQGCgoyMTg0MjEzNDk2IDEgCgozODM0MjQ4ODE2IDIzMiDD7K9hQWrAY1TgCgoxOTM2OTQwOTE0IDI1OSDD"
    "7K9iQWpBY8BjVODD7K9iQWpBY8FbqqIC3zAZzkF4AUF5AeDD7K9jQWpBY0F4wGNU4MPsr2NBakFjQXjBUC2CLZaCpgIB"
    "4MPsr2NBakFjQXjB5uxKYmFkIGhlYWRlcuDD7K9iQWpBZMBjVODD7K9iQWpBZMFQLYItloKmAwPgCgozMzcxNTkzMTc2"
    "IDQwMyAKCjIxMjc5MTI4MzYgPTQyMAo="
)


def is_refused(folder, port=PORT):
    """Returns whether a broker says why it can't use the folder, and exits with 1."""
    ended = subprocess.run(command("--data", folder, port=port), capture_output=True, timeout=20)
    return ended.returncode == 1 and b"data folder" in ended.stderr and not ended.stdout


def contents(folder):
    return {file.name: file.read_bytes() for file in pathlib.Path(folder).iterdir()}


def in_use():
    with running("--data", "busy/and/new"):
        before = contents("busy/and/new")
        assert is_refused("busy/and/new", port=PORT + 1)
        assert contents("busy/and/new") == before
        Client().work(WORK)
    with running("--data", "busy/and/new"):
        assert Client().ask("watch j 1 100") == PICTURE


def plain_file():
    pathlib.Path("file").write_text("mine")
    assert is_refused("file") and is_refused("file/below")
    assert pathlib.Path("file").read_text() == "mine"


def stopped():
    """A report that has yet to be saved outlasts either signal."""
    for ending in [SIGINT, SIGTERM]:
        with running("--data", ending.name, ending=ending):
            worker = Client()
            worker.work(["start j"])
            worker.work(["report j 1 4"])
        with running("--data", ending.name):
            assert Client().ask("watch j 0 1") == ["task j lost 25.00% failed=0 lost=0", "ok"]


def saved_files(ending):
    """Returns the name of the log that's in use, and all the files of a broker that has done WORK."""
    shutil.rmtree("whole", ignore_errors=True)
    with running("--data", "whole", ending=ending):
        worker = Client()
        for line in WORK:
            worker.work([line])
        time.sleep(1)
    files = contents("whole")
    return max(files, key=lambda name: len(files[name])), files


def put(files):
    shutil.rmtree("copy", ignore_errors=True)
    pathlib.Path("copy").mkdir()
    for name, data in files.items():
        pathlib.Path("copy", name).write_bytes(data)


def expect_damaged(files):
    put(files)
    assert is_refused("copy") and contents("copy") == files


def damage():
    """A change to any saved byte is found, however the broker stopped, and so is a missing log."""
    for ending in [SIGTERM, SIGKILL]:
        log, files = saved_files(ending)
        data = files[log]
        for at in range(0, data.index(b"no disk") + 7, 3):
            expect_damaged({**files, log: data[:at] + bytes([data[at] ^ 1]) + data[at + 1 :]})
        for wreck in [b"", bytes(len(data)), b"junk" * 100]:
            expect_damaged({**files, log: wreck})
        expect_damaged({name: data for name, data in files.items() if name != log})


def cut_short():
    """A log that has lost its end is damaged after a shutdown, but not after a crash."""
    log, files = saved_files(SIGTERM)
    expect_damaged({**files, log: files[log][: files[log].index(b"no disk")]})

    log, files = saved_files(SIGKILL)
    put({**files, log: files[log][: files[log].index(b"no disk")]})
    with running("--data", "copy"):
        assert Client().ask("watch j 0 100") == ["task j lost 50.00% failed=0 lost=1", "ok"]


def old_folder():
    """A folder from before `skip` opens with nothing skipped, and its tasks can then be skipped."""
    put({"jobs.0": b"\n" + b"-" * 62 + b"\n", "jobs.1": OLD_LOG.ljust(69_632, b"\0")})
    with running("--data", "copy", ending=SIGKILL):
        assert Client().ask("watch j 2 100") == [
            "task j lost 56.25% failed=2 lost=2",
            "task j/a done 100.00% failed=0 lost=0",
            "task j/b failed 0.00% failed=0 lost=0 no disk",
            "task j/c lost 25.00% failed=1 lost=1",
            "task j/c/x failed 50.00% failed=0 lost=0 bad header",
            "task j/c/y lost 0.00% failed=0 lost=0",
            "task j/d done 100.00% failed=0 lost=0",
            "ok",
        ]
        Client().work(["skip j/b"])
    with running("--data", "copy"):
        skipped = "task j/b done 100.00% failed=0 lost=0 skipped no disk"
        assert Client().ask("watch j/b 0 100") == [skipped, "ok"]


run_each([in_use, plain_file, stopped, cut_short, damage, old_folder])
