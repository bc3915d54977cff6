#!/usr/bin/env python3
"""Checks that the optimized `apply`, `apply_to_columns` and filters work alike on any values.

The claims count calls of the functions that take a step, so they can't see a bare `<` or `==` that
decides something elsewhere. That would change how many instructions run, which valgrind counts
exactly. The medians are checked too, since the tests in Stet don't run the vector code.
"""
import os
import random
import re
import shutil
import statistics
import subprocess
import sys
import tempfile
from pathlib import Path

WIDTH = 1100  # Two whole blocks of columns, and part of a third.
SIZE = 9 * WIDTH
NAN = 255  # The probe makes this byte a NaN, for both sizes of float.

rng = random.Random(1)
SIGNALS = {
    "all equal": [7] * SIZE,
    "rising": [i * 256 // SIZE for i in range(SIZE)],
    "falling": [255 - i * 256 // SIZE for i in range(SIZE)],
    "many ties": [rng.randrange(2) for _ in range(SIZE)],
    "random": [rng.randrange(256) for _ in range(SIZE)],
    "half NaNs": [rng.choice([NAN, rng.randrange(NAN)]) for _ in range(SIZE)],
    "all NaNs": [NAN] * SIZE,
}


def count_instructions(folder, name, signal):
    (folder / "signal").write_bytes(bytes(signal))
    (folder / "medians").unlink(missing_ok=True)
    run = subprocess.run(
        ["valgrind", "--tool=callgrind", "--callgrind-out-file=profile", "./probe"],
        cwd=folder, capture_output=True, text=True, timeout=120,
    )
    if run.returncode != 0:
        sys.exit(f"the probe failed on {name}:\n{run.stderr}")

    # There are four types of item. Each is applied in two ways, and filtered in twelve.
    medians = bytes(statistics.median(signal[column::WIDTH]) for column in range(WIDTH))
    if (folder / "medians").read_bytes() != medians * 4 * (2 + 12):
        sys.exit(f"the medians are wrong on {name}")

    return int(re.search(r"Collected : (\d+)", run.stderr)[1])


if not shutil.which("valgrind"):
    Path(os.environ["SKIP_FILE"]).write_text("valgrind isn't installed")
    sys.exit()

with tempfile.TemporaryDirectory() as temporary:
    folder = Path(temporary)
    subprocess.run(["stet", "build", "probe/main.stet", "-o", folder / "probe"], check=True)
    counts = {name: count_instructions(folder, name, signal) for name, signal in SIGNALS.items()}

if len(set(counts.values())) != 1:
    sys.exit(f"the instruction counts differ: {counts}")
