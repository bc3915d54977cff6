# Notes

## Rules that must always hold
1. A schedule that the package builds, or that passes its check, gives every output that I ask for the item that the standard sort would put there, or one that ties with it, even with NaNs among my items. For a merge, that's when my runs are in order. For `apply_with`, the order is mine.
2. The positions compared, and the places that a filter reads, never depend on my values, NaN or not.
3. Applying a schedule never loses or repeats one of my items, and that includes NaNs.
4. No position appears twice in a round, and the rounds give the same result as the steps.
5. Trimming leaves every output that I asked for unchanged.
6. A counterexample is an input that the job allows, and that the schedule really gets wrong at one of its outputs. A check that fails gives one, unless the schedule is too large to check in full.
7. The same schedule, limit and number of tries give the same answer on every run.
8. Each item of a filter's result is exactly what applying the schedule to that place's window leaves at that rank, even for a wrong schedule, down to the sign of a zero.

## Other rules
README.md gives the rest.
- Lengths of 0 and 1 are allowed, and take no steps.
- A merge's run can't be longer than a list can be, which is 2^48 items. Its type, `RunLength`, says so.
- A step has to name two different positions that its job has. `low` may be the later one.
- Wanted outputs may be listed in any order, more than once or not at all. One that's out of range is refused, and so is one that an earlier trim gave up.
- A selection takes as many steps for ranks at the top as for those at the bottom.
- A step that's linked to a wanted output survives a trim, even if the output would be the same without it.
- The inputs that a check draws depend only on the job, so more tries never change a counterexample that fewer found.
- If no try comes out wrong, the check fails with the same `TooLarge` and text as with no tries.
- A filter refuses a window of the wrong length, a rank that isn't an output, a merging schedule and a picture with uneven rows, even if the input is empty or no rank is wanted. If several are wrong, it names the first in that order.
- A schedule is a merging one if its job is `:merge`, even if it's hand-written or one of its runs is empty.
- A filter's table has a row for each position, and at most 2,048 columns.
- A picture whose rows are empty keeps them, except with `:inside`, which drops them.
- A centered run or rectangle with a side of 0 has no offsets.
