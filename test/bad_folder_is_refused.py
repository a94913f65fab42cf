#!/usr/bin/env python3
"""The built broker refuses a folder that's unusable, in use or damaged, and leaves it alone."""
import pathlib
import shutil
import subprocess
import time
from signal import SIGKILL, SIGTERM

from harness import PORT, Client, command, run_each, running, write_folder

WORK = ["start j", "split j a:1 b:1", "take j/a", "report j/a 1 1", "take j/b", "fail j/b no disk"]
PICTURE = [
    "task j lost 50.00% failed=1 lost=0",
    "task j/a done 100.00% failed=0 lost=0",
    "task j/b failed 0.00% failed=0 lost=0 no disk",
    "ok",
]


def is_refused(folder, port=PORT):
    """Returns whether a broker says why it can't use the folder, and exits with 1."""
    ended = subprocess.run(command("--data", folder, port=port), capture_output=True, timeout=20)
    return ended.returncode == 1 and b"data folder" in ended.stderr and not ended.stdout


def contents(folder):
    return {file.name: file.read_bytes() for file in pathlib.Path(folder).iterdir()}


def in_use():
    with running("--data", "busy/and/new"):
        before = contents("busy/and/new")
        assert is_refused("busy/and/new", port=PORT + 1)
        assert contents("busy/and/new") == before
        Client().work(WORK)
    with running("--data", "busy/and/new"):
        assert Client().ask("watch j 1 100") == PICTURE


def plain_file():
    pathlib.Path("file").write_text("mine")
    assert is_refused("file") and is_refused("file/below")
    assert pathlib.Path("file").read_text() == "mine"


def saved_files(ending):
    """Returns the name of the log in use, and all the files of a broker that has done WORK."""
    shutil.rmtree("whole", ignore_errors=True)
    with running("--data", "whole", ending=ending):
        worker = Client()
        for line in WORK:
            worker.work([line])
        time.sleep(1)
    files = contents("whole")
    return max(files, key=lambda name: len(files[name])), files


def expect_damaged(files):
    write_folder("copy", files)
    assert is_refused("copy") and contents("copy") == files


def damage():
    """A change to any saved byte is found, however the broker stopped, and so is a missing log."""
    for ending in [SIGTERM, SIGKILL]:
        log, files = saved_files(ending)
        data = files[log]
        for at in range(0, data.index(b"no disk") + 7, 3):
            expect_damaged({**files, log: data[:at] + bytes([data[at] ^ 1]) + data[at + 1 :]})
        for wreck in [b"", bytes(len(data)), b"junk" * 100]:
            expect_damaged({**files, log: wreck})
        expect_damaged({name: data for name, data in files.items() if name != log})


def cut_short():
    """A log that has lost its end is damaged after a shutdown, but not after a crash."""
    log, files = saved_files(SIGTERM)
    expect_damaged({**files, log: files[log][: files[log].index(b"no disk")]})

    log, files = saved_files(SIGKILL)
    write_folder("copy", {**files, log: files[log][: files[log].index(b"no disk")]})
    with running("--data", "copy"):
        assert Client().ask("watch j 0 100") == ["task j lost 50.00% failed=0 lost=1", "ok"]


run_each([in_use, plain_file, cut_short, damage])
