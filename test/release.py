#!/usr/bin/env python3
"""Checks that programs which import the package are released, whatever their type of item.

An importer's release proves some things again for its own types, which `stet prove` here can't see.
"""
import sys
import tempfile
from pathlib import Path

from harness import run

PAIRS = """import local/schedules

fn print_medians<T: Ordered + Plain + Shown>(row: [T]) {
  window = schedules.centered_rectangle(1, 3)
  Console.print("{schedules.selecting(3, [1]).filter_picture([copy row], window, :nearest, 1)}")
}

fn main() {
  nan = F64.nan()
  signal = [(2, [0.0, 0.0]), (1, [2.0, 1.0]), (1, [1.0, 5.0]), (0, [nan, 0.0])]
  run = schedules.centered_run(3)
  Console.print("{schedules.selecting(3, [1]).filter_signal(signal, run, :nearest, 1)}")

  var rows: List<List<(Int, [F64; 2])>> = [
    [(1, [2.0, 1.0]), (0, [nan, 0.0])],
    [(1, [1.0, 5.0]), (3, [0.0, 0.0])],
  ]
  schedules.sorting(2).apply_to_columns(edit rows)
  Console.print("{rows}")

  print_medians<(Int, [F64; 2])>([(1, [2.0, 1.0]), (0, [1.0, 0.0])])
  print_medians<([F64; 2], Int)>([([2.0, 1.0], 1), ([1.0, 0.0], 0)])
  print_medians<(Int, [F32; 3])>([(1, [2.0, 1.0, 0.0]), (0, [1.0, 0.0, 0.0])])
}
"""

PAIR_ANSWERS = """[(2, [0, 0]), (1, [2, 1]), (1, [2, 1]), (0, [NaN, 0])]
[[(1, [1, 5]), (3, [0, 0])], [(1, [2, 1]), (0, [NaN, 0])]]
[[(1, [2, 1]), (0, [1, 0])]]
[[([2, 1], 1), ([1, 0], 0)]]
[[(1, [2, 1, 0]), (0, [1, 0, 0])]]
"""

# A claim of the importer's own needs the package's claims to be proved for its type of item.
CLAIMED = """import local/schedules

fn smoothed(signal: [(Int, [F64; 2])]) -> List<(Int, [F64; 2])> {
  claim if succeeds { result.size == signal.size }

  schedules.selecting(3, [1]).filter_signal(signal, schedules.centered_run(3), :nearest, 1)
}

fn main() { Console.print("{smoothed([(1, [2.0, 1.0])])}") }
"""

# These have each kind of part that an item can have, and each way of combining parts.
TYPES = [
    "Sample",
    "[(Int, [F64; 2]); 3]",
    "(u8, [[F32; 2]; 2])",
    "(Sample, Wrapped<(i128, [F32; 3])>)",
    "(Usd, [Meters; 2], Duration)",
    "((), Bool, Char, [F64; 0])",
    "[u8; 300]",
]

# This makes every call that takes items. Its inputs are empty, so it needs no value of each type.
EVERY_CALL = """import local/schedules

data Sample { id: Int, levels: [F64; 2] }
Sample is Ordered

type Wrapped<T> = distinct T
type Meters = distinct F64
type Usd = Decimal(2)

const no_steps = schedules.sorting(0)
const median = schedules.selecting(3, [1])
const run = schedules.centered_run(3)
const rectangle = schedules.centered_rectangle(1, 3)

fn make_every_call<T: Ordered + Plain>() {
  var items = List<T>(), rows = List<List<T>>()
  no_steps.apply(edit items)
  no_steps.apply_with(edit items, (a, b) => a < b)
  no_steps.apply_to_columns(edit rows)
  signal = median.filter_signal(items, run, :nearest, 1)
  picture = median.filter_picture(rows, rectangle, :mirror, 1)
  Console.print("{signal.size} {picture.size}")
}
"""


def program_for(types, must=""):
    calls = "".join(f"  make_every_call<{name}>()\n" for name in types)
    return f"{must}\n{EVERY_CALL}\nfn main() {{\n{calls}}}\n", "0 0\n" * len(types)


def expect_release(source, answers):
    with tempfile.TemporaryDirectory() as temporary:
        folder = Path(temporary)
        (folder / "package.stet").write_text(Path("package.stet").read_text())
        (folder / "src").mkdir()
        (folder / "src/main.stet").write_text(source)
        run(folder, "stet", "add", Path.cwd(), "local/schedules", timeout=600)
        run(folder, "stet", "release", timeout=600)
        printed = run(folder, "out/main").stdout

    if printed != answers:
        sys.exit(f"the released program's answers are wrong:\n{printed}")


expect_release(PAIRS, PAIR_ANSWERS)
expect_release(CLAIMED, "[(1, [2, 1])]\n")
expect_release(*program_for(TYPES))
expect_release(*program_for(TYPES[:2], "must not panic"))
