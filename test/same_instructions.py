#!/usr/bin/env python3
"""Checks that the optimized `apply`, `apply_to_columns` and filters work alike on any values.

The claims count calls of the functions that take a step, so they can't see a bare `<` or `==` that
decides something elsewhere. That would change how many instructions run, which valgrind counts
exactly. The medians are checked too, since the tests in Stet don't run the vector code.
"""
import random
import statistics
import sys

from harness import built_probe, count_instructions, skip_without_valgrind

WIDTH = 1100  # Two whole blocks of columns, and part of a third.
SIZE = 9 * WIDTH
NAN = 255  # The probe makes this byte a NaN, for both sizes of float.

rng = random.Random(1)
SIGNALS = {
    "all equal": [7] * SIZE,
    "rising": [i * 256 // SIZE for i in range(SIZE)],
    "falling": [255 - i * 256 // SIZE for i in range(SIZE)],
    "many ties": [rng.randrange(2) for _ in range(SIZE)],
    "random": [rng.randrange(256) for _ in range(SIZE)],
    "half NaNs": [rng.choice([NAN, rng.randrange(NAN)]) for _ in range(SIZE)],
    "all NaNs": [NAN] * SIZE,
}


def instructions_for(probe, name, signal):
    folder = probe.parent
    (folder / "signal").write_bytes(bytes(signal))
    (folder / "medians").unlink(missing_ok=True)
    instructions, _ = count_instructions(probe)

    # There are four types of item. Each is applied in two ways, and filtered in twelve.
    medians = bytes(statistics.median(signal[column::WIDTH]) for column in range(WIDTH))
    if (folder / "medians").read_bytes() != medians * 4 * (2 + 12):
        sys.exit(f"the medians are wrong on {name}")

    return instructions


skip_without_valgrind()
with built_probe("same_instructions") as probe:
    counts = {name: instructions_for(probe, name, signal) for name, signal in SIGNALS.items()}

if len(set(counts.values())) != 1:
    sys.exit(f"the instruction counts differ: {counts}")
