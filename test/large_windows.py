#!/usr/bin/env python3
"""Checks the time and memory of an optimized filter with a large window, beside a table by hand."""
import os
import re
import shutil
import subprocess
import sys
import tempfile
from pathlib import Path

MAX_RATIO = 2

# Each has a kind of item, the picture's width and height, the square's side and a rank.
FULL_SIZE = [
    ("Ints", 640, 480, 51, 0),
    ("Ints", 640, 480, 51, 2600),
    ("Ints", 100, 2000, 51, 0),
    ("F64s", 640, 480, 101, 0),
]

# Each row of the table has few items here, and most windows can reach past an edge.
NARROW = [("bytes", 36, 2000, 21, 0), ("bytes", 100, 500, 51, 2600), ("Ints", 116, 250, 101, 0)]

# The last lists the square column by column, so that no offset lies just right of the one before.
WAYS = ["inside", "nearest", "mirror", "fill", "by columns"]

FEW_MEGABYTES = 4


def measure(way, case):
    """Returns the processor's seconds, which a busy machine adds little to, and the peak in MB."""
    probe = subprocess.Popen([PROBE, way, *map(str, case)], stdout=subprocess.PIPE, text=True)
    printed = probe.stdout.read()
    _, status, usage = os.wait4(probe.pid, 0)
    _, width, height, side, _ = case
    if status != 0 or printed != f"{width - side + 1} by {height - side + 1}\n":
        sys.exit(f"the probe failed on {way}, {case}:\n{printed}")

    peak = usage.ru_maxrss / (1e6 if sys.platform == "darwin" else 1e3)
    return usage.ru_utime + usage.ru_stime, peak


def full_size_faults(case):
    measure("compared", case)
    turns = [(measure("inside", case), measure("by hand", case)) for _ in range(3)]
    (seconds, peak), (hand_seconds, hand_peak) = (min(runs) for runs in zip(*turns))
    if seconds > MAX_RATIO * hand_seconds:
        yield f"{case} took {seconds:.2f} s, and by hand {hand_seconds:.2f} s"

    # The peak by hand already has one table in it.
    _, width, _, side, _ = case
    table = side * side * (width - side + 1) * 8 / 1e6
    if peak > hand_peak + max(table, FEW_MEGABYTES):
        yield f"{case} peaked at {peak:.0f} MB, and by hand at {hand_peak:.0f} MB"


def instructions(way, case):
    profile = PROBE.with_name("profile")
    done = subprocess.run(
        ["valgrind", "--tool=callgrind", f"--callgrind-out-file={profile}", PROBE, way]
        + [str(part) for part in case],
        capture_output=True, text=True, timeout=120, check=True,
    )
    return int(re.search(r"Collected : (\d+)", done.stderr)[1])


def narrow_faults(case):
    by_hand = instructions("by hand", case)
    for way in WAYS:
        ratio = instructions(way, case) / by_hand
        if ratio > MAX_RATIO:
            yield f"{case}, {way}, took {ratio:.1f} times the instructions of a table by hand"


with tempfile.TemporaryDirectory() as temporary:
    PROBE = Path(temporary) / "probe"
    subprocess.run(["stet", "build", "probe/windows.stet", "-o", PROBE], check=True)
    faults = [fault for case in FULL_SIZE for fault in full_size_faults(case)]
    if shutil.which("valgrind"):
        faults += [fault for case in NARROW for fault in narrow_faults(case)]
    elif not faults:
        Path(os.environ["SKIP_FILE"]).write_text("narrow pictures need valgrind, and the rest passed")

if faults:
    sys.exit("\n".join(faults))
