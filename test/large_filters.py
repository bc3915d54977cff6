#!/usr/bin/env python3
"""Checks an optimized filter's results at full size, and its time and memory beside a table by hand."""
import os
import subprocess
import sys

from harness import built_probe, output

COUNTS = "3000 rows, 12000000 of 100, 0 of 255\n3000 rows, 9794510 of 100, 2205490 of 255\n"

MAX_RATIO = 2
FEW_MEGABYTES = 4

# A case has a kind of picture, its height and width, the square's side and a rank.
LARGE_WINDOWS = [
    ("ints", 480, 640, 51, 0),
    ("ints", 480, 640, 51, 2600),
    ("ints", 2000, 100, 51, 0),
    ("f64s", 480, 640, 101, 0),
]


def measure(probe, way, case):
    """Returns the processor's seconds, which a busy machine adds little to, and the peak in MB."""
    process = subprocess.Popen([probe, way, *map(str, case)], stdout=subprocess.PIPE, text=True)
    printed = process.stdout.read()
    _, status, usage = os.wait4(process.pid, 0)
    _, height, width, side, _ = case
    if status != 0 or printed != f"{height - side + 1} by {width - side + 1}\n":
        sys.exit(f"the probe failed on {way}, {case}:\n{printed}")

    peak = usage.ru_maxrss / (1e6 if sys.platform == "darwin" else 1e3)
    return usage.ru_utime + usage.ru_stime, peak


def faults_in(probe, case):
    measure(probe, "compared", case)
    turns = [(measure(probe, "inside", case), measure(probe, "by_hand", case)) for _ in range(3)]
    (seconds, peak), (hand_seconds, hand_peak) = (min(runs) for runs in zip(*turns))
    if seconds > MAX_RATIO * hand_seconds:
        yield f"{case} took {seconds:.2f} s, and by hand {hand_seconds:.2f} s"

    # The peak by hand already has one table in it.
    _, _, width, side, _ = case
    table = side * side * (width - side + 1) * 8 / 1e6
    if peak > hand_peak + max(table, FEW_MEGABYTES):
        yield f"{case} peaked at {peak:.0f} MB, and by hand at {hand_peak:.0f} MB"


with built_probe("filters") as probe:
    counts = output(probe, "counts")
    if counts != COUNTS:
        sys.exit(f"the medians and the greatest items are wrong:\n{counts}")

    faults = [fault for case in LARGE_WINDOWS for fault in faults_in(probe, case)]

if faults:
    sys.exit("\n".join(faults))
