#!/usr/bin/env python3
"""Checks that a million tries on a median of 49 are quick, and that each run gives the same answer."""
import os
import sys

from harness import built_probe, output

ANSWERS = (
    "checking the schedule would exceed max_work, which is 1000000000000\n"
    "1100010111100010111011001110110000110001000110101 becomes "
    "0000000000010101010101010010101010101111111111111, which is wrong at position 24\n"
)

# This is processor time, which a busy machine adds little to.
MAX_SECONDS = 3

with built_probe("tries") as probe:
    for _ in range(2):
        start = os.times().children_user
        answers = output(probe, 1_000_000)
        seconds = os.times().children_user - start
        if answers != ANSWERS:
            sys.exit(f"the probe's answers changed:\n{answers}")

        if seconds > MAX_SECONDS:
            sys.exit(f"a million tries took {seconds:.1f} s")
