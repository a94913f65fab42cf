#!/usr/bin/env python3
"""The built broker opens the folders that earlier versions of it wrote."""
import base64
from signal import SIGKILL

from harness import Client, run_each, running, write_folder

# A broker from before `skip` wrote this log, and was killed. It has a checkpoint, and then changes.
LOG_BEFORE_SKIP = base64.b64decode(
    "CgoKCgoKCgoKCgoKCgoKCgoKCgoKCgoKCgoKCgoKCgoKCgoKCgoKCgoKCgoKCjEwNDc1NjI0MTMgIzQgMjMyCgoyODY0"
    "MjA1ODQyIDAgwiR8hN8wajGEbRnOQWHggi2WgqYBAQEAwiR8hN8wajGEbRnOQWJHbm8gZGlza4ItloKmAQABAMIkfITf"
    "MGoxhG0ZzkFj4IItloKmAQABAMIkfITfMGoxhG0ZzkFk4IItloKmAQABAMIkfITfMGoxhG0ZzkFq4IItloKmAQABBMEI"
    "8h5KTiCpcmQGCgoyMTg0MjEzNDk2IDEgCgozODM0MjQ4ODE2IDIzMiDD7K9hQWrAY1TgCgoxOTM2OTQwOTE0IDI1OSDD"
    "7K9iQWpBY8BjVODD7K9iQWpBY8FbqqIC3zAZzkF4AUF5AeDD7K9jQWpBY0F4wGNU4MPsr2NBakFjQXjBUC2CLZaCpgIB"
    "4MPsr2NBakFjQXjB5uxKYmFkIGhlYWRlcuDD7K9iQWpBZMBjVODD7K9iQWpBZMFQLYItloKmAwPgCgozMzcxNTkzMTc2"
    "IDQwMyAKCjIxMjc5MTI4MzYgPTQyMAo="
)

# A later broker wrote this one. It has a skip in its checkpoint, and then a startup and a report.
LOG_WITH_SKIP = base64.b64decode(
    "CgoKCgoKCgoKCgoKCgoKCgoKCgoKCgoKCgoKCgoKCgoKCgoKCgoKCgoKCgoKCjM5NDg4MjEzMTIgIzQgMjEzCgoyNzI0"
    "MTExMDk0IDAgwiR8hd8wajGEbRnOh+pBYUdubyBkaXNrgi2WgqYBAQEBAMIkfIXfMGoxhG0ZzofqQWLggi2WgqYBAAEA"
    "AMIkfIXfMGoxhG0ZzofqQWPggi2WgqYBAAIAAMIkfIXfMGoxhG0ZzofqQWrggi2WgqYBAAEAA8EI8uAKCjIxODQyMTM0"
    "OTYgMSAKCjIwMDQ3NDc0OTkgMjEzIMKTWh5lOzrneGQGHtRUc26nRQUKCjE4MDM1NTYyNjQgMjQ5IMPsr2JBakFiwGNU"
    "4AoKMTUxMzQ4ODk3OCAyNzggw+yvYkFqQWLBUC2CLZaCpgMB4AoKMjQ5MjA0MjY1IDMxNCAKCjQyODMxOTY0MiA9MzMw"
    "Cg=="
)


def restore_folder(folder, log):
    """Puts back the padding and the unused second file, which are left out of the logs above."""
    write_folder(folder, {"jobs.0": b"\n" + b"-" * 62 + b"\n", "jobs.1": log.ljust(69_632, b"\0")})


def from_before_skip():
    """A folder from before `skip` opens with nothing skipped, and its tasks can then be skipped."""
    restore_folder("copy", LOG_BEFORE_SKIP)
    with running("--data", "copy", ending=SIGKILL):
        assert Client().ask("watch j 2 100") == [
            "task j lost 56.25% failed=2 lost=2",
            "task j/a done 100.00% failed=0 lost=0",
            "task j/b failed 0.00% failed=0 lost=0 no disk",
            "task j/c lost 25.00% failed=1 lost=1",
            "task j/c/x failed 50.00% failed=0 lost=0 bad header",
            "task j/c/y lost 0.00% failed=0 lost=0",
            "task j/d done 100.00% failed=0 lost=0",
            "ok",
        ]
        Client().work(["skip j/b"])
    with running("--data", "copy"):
        skipped = "task j/b done 100.00% failed=0 lost=0 skipped no disk"
        assert Client().ask("watch j/b 0 100") == [skipped, "ok"]


def with_a_skip_and_a_startup():
    restore_folder("later", LOG_WITH_SKIP)
    with running("--data", "later", "--keep", "87600h"):
        assert Client().ask("watch j 1 100") == [
            "task j lost 33.33% failed=0 lost=2",
            "task j/a done 100.00% failed=0 lost=0 skipped no disk",
            "task j/b lost 33.33% failed=0 lost=0",
            "task j/c lost 0.00% failed=0 lost=0",
            "ok",
        ]


run_each([from_before_skip, with_a_skip_and_a_startup])
