#!/usr/bin/env python3
"""Checks an optimized filter on a 4,000 by 3,000 picture, and its cost beside a table filled by hand.

Time is measured in instructions, which valgrind counts exactly however busy the machine is.
"""
import os
import re
import shutil
import subprocess
import sys
import tempfile
from pathlib import Path

COUNTS = "3000 rows, 12000000 of 100, 0 of 255\n3000 rows, 9794510 of 100, 2205490 of 255\n"
SHAPES = [(3000, 4000), (10_000, 100), (100_000, 10)]
MAX_RATIO = 2


def run(folder, way, height, width, under=()):
    done = subprocess.run(
        [*under, "./probe", way, str(height), str(width)],
        cwd=folder, capture_output=True, text=True, timeout=120,
    )
    if done.returncode != 0:
        sys.exit(f"the probe failed on {way}, {height} by {width}:\n{done.stderr}")

    return done


def instructions(folder, way, shape):
    valgrind = ["valgrind", "--tool=callgrind", "--callgrind-out-file=profile"]
    return int(re.search(r"Collected : (\d+)", run(folder, way, *shape, valgrind).stderr)[1])


with tempfile.TemporaryDirectory() as temporary:
    folder = Path(temporary)
    subprocess.run(["stet", "build", "probe/picture.stet", "-o", folder / "probe"], check=True)
    counts = run(folder, "counts", 3000, 4000).stdout
    if counts != COUNTS:
        sys.exit(f"the medians and the greatest items are wrong:\n{counts}")

    if not shutil.which("valgrind"):
        Path(os.environ["SKIP_FILE"]).write_text("the results are right, but the cost needs valgrind")
        sys.exit()

    ratios = {
        shape: round(instructions(folder, "filter", shape) / instructions(folder, "by hand", shape), 2)
        for shape in SHAPES
    }

print(f"a filter takes this many times the instructions of a table filled by hand: {ratios}")
if max(ratios.values()) > MAX_RATIO:
    sys.exit(f"that's more than {MAX_RATIO}")
