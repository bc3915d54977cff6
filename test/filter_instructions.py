#!/usr/bin/env python3
"""Checks that an optimized filter runs at most twice the instructions of a table filled by hand."""
import sys

from harness import built_probe, count_instructions, skip_without_valgrind

MAX_RATIO = 2

# A case has a kind of picture, its height and width, the square's side and a rank.
# probe/filters.stet explains the kinds and the ways.
SMALL_WINDOWS = [("dots", 3000, 4000, 3, 4), ("dots", 10_000, 100, 3, 4), ("dots", 100_000, 10, 3, 4)]

# Each row of the table has few items here, and most windows can reach past an edge.
NARROW = [("bytes", 2000, 36, 21, 0), ("bytes", 500, 100, 51, 2600), ("ints", 250, 116, 101, 0)]
NARROW_WAYS = ["inside", "nearest", "mirror", "fill", "by_columns"]


def faults_in(probe, cases, ways):
    for case in cases:
        by_hand, _ = count_instructions(probe, "by_hand", *case)
        for way in ways:
            instructions, _ = count_instructions(probe, way, *case)
            ratio = instructions / by_hand
            finding = f"{case}, {way}, took {ratio:.2f} times the instructions of a table by hand"
            print(finding)
            if ratio > MAX_RATIO:
                yield finding


skip_without_valgrind()
with built_probe("filters") as probe:
    faults = list(faults_in(probe, SMALL_WINDOWS, ["mirror_uncropped"]))
    faults += faults_in(probe, NARROW, NARROW_WAYS)

if faults:
    sys.exit("\n".join(faults))
