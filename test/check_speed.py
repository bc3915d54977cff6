#!/usr/bin/env python3
"""Checks that `max_work` limits the time of a merge's check about as well as it does a sort's.

Time is measured in instructions, which valgrind counts exactly however busy the machine is.
"""
import os
import re
import shutil
import subprocess
import sys
import tempfile
from pathlib import Path

SORT = (22,)
MERGES = [(300, 300), (0, 10_000), (10_000, 0), (1, 8000), (8000, 1), (8, 3000), (3000, 8)]

# A position takes more instructions than a step does, and a merge may have no steps at all.
MAX_RATIO = 4


def instructions_per_work(folder, lengths):
    run = subprocess.run(
        ["valgrind", "--tool=callgrind", "--callgrind-out-file=profile", "./probe"]
        + [str(length) for length in lengths],
        cwd=folder, capture_output=True, text=True, timeout=120,
    )
    if run.returncode != 0:
        sys.exit(f"the probe failed on {lengths}:\n{run.stderr}")

    return int(re.search(r"Collected : (\d+)", run.stderr)[1]) / int(run.stdout)


if not shutil.which("valgrind"):
    Path(os.environ["SKIP_FILE"]).write_text("valgrind isn't installed")
    sys.exit()

with tempfile.TemporaryDirectory() as temporary:
    folder = Path(temporary)
    subprocess.run(["stet", "build", "probe/check.stet", "-o", folder / "probe"], check=True)
    sort = instructions_per_work(folder, SORT)
    ratios = {runs: round(instructions_per_work(folder, runs) / sort, 1) for runs in MERGES}

if max(ratios.values()) > MAX_RATIO:
    sys.exit(f"for the same work, merges take this many times a sort's instructions: {ratios}")
