#!/usr/bin/env python3
"""Checks that `max_work` limits the time of a merge's check about as well as it does a sort's."""
import sys

from harness import built_probe, count_instructions, skip_without_valgrind

SORT = (22,)
MERGES = [(300, 300), (0, 10_000), (10_000, 0), (1, 8000), (8000, 1), (8, 3000), (3000, 8)]

# A position takes more instructions than a step does, and a merge may have no steps at all.
MAX_RATIO = 4


def instructions_per_work(probe, lengths):
    instructions, work = count_instructions(probe, *lengths)
    return instructions / int(work)


skip_without_valgrind()
with built_probe("check_speed") as probe:
    sort = instructions_per_work(probe, SORT)
    ratios = {runs: round(instructions_per_work(probe, runs) / sort, 1) for runs in MERGES}

if max(ratios.values()) > MAX_RATIO:
    sys.exit(f"for the same work, merges take this many times a sort's instructions: {ratios}")
