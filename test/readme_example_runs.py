#!/usr/bin/env python3
"""The first example in README.md prints just what it's shown to, however often it's run."""
import pathlib
import re
import subprocess

from harness import PORT, run


def first_job():
    readme = (pathlib.Path(__file__).parent.parent / "README.md").read_text()
    script, shown = re.search(r"```bash\n(.*?)```.*?```text\n(.*?)```", readme, re.DOTALL).groups()
    bash = ["bash", "-c", script.replace("/9000", f"/{PORT}")]
    for _ in range(2):
        printed = subprocess.check_output(bash, text=True, timeout=20)
        assert printed == shown, printed


run([first_job], "1G")
