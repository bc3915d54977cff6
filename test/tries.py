#!/usr/bin/env python3
"""Checks that a million tries on a median of 49 are quick, and that each run gives the same answer."""
import os
import subprocess
import sys
import tempfile
from pathlib import Path

ANSWERS = (
    "checking the schedule would exceed max_work, which is 1000000000000\n"
    "1100010111100010111011001110110000110001000110101 becomes "
    "0000000000010101010101010010101010101111111111111, which is wrong at position 24\n"
)

# This is processor time, which a busy machine adds little to.
MAX_SECONDS = 3

with tempfile.TemporaryDirectory() as temporary:
    probe = Path(temporary) / "probe"
    subprocess.run(["stet", "build", "probe/tries.stet", "-o", probe], check=True)
    for _ in range(2):
        start = os.times().children_user
        run = subprocess.run([probe, "1000000"], capture_output=True, text=True, timeout=60)
        seconds = os.times().children_user - start
        if run.returncode != 0 or run.stdout != ANSWERS:
            sys.exit(f"the probe failed, or its answers changed:\n{run.stdout}{run.stderr}")

        if seconds > MAX_SECONDS:
            sys.exit(f"a million tries took {seconds:.1f} s")
