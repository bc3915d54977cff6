# Notes

## Open questions about the spec
- Is a limit on a filter's items close enough to "a few megabytes"? A package can't ask for an item's size, so a narrow picture's rows share a table of up to 131,072 items. That's over 4 MB if an item is over 32 bytes. A lower limit would slow narrow pictures of numbers.
- Does "twice as long as by hand" hold a mirror or other edge to the time of a table that has no edges to find? If so, two cases on narrow pictures miss it, and README.md gives them.

## Rules that must always hold
1. A schedule that the package builds gives every output that I ask for the item that the standard sort would put there, or one that ties with it, even with NaNs among my items. For a merge, that's when my runs are in order. For `apply_with`, the order is mine.
2. The positions compared never depend on my values, NaN or not.
3. Applying a schedule never loses or repeats one of my items, and that includes NaNs.
4. No position appears twice in a round, and the rounds give the same result as the steps.
5. Trimming leaves every output that I asked for unchanged.
6. A counterexample is an input that the job allows, and that the schedule really gets wrong at one of its outputs. A check that fails gives one, unless the schedule is too large to check in full.
7. A schedule that passes its check gets no input wrong, even one with NaNs.
8. Each item of a filter's result is exactly what applying the schedule to that place's window leaves at that rank, even for a wrong schedule, down to the sign of a zero.
9. The places that a filter reads never depend on my values.
10. The same schedule, limit and number of tries give the same answer on every run.

## Other rules
- A program can be released with any type of item that the calls accept.
- Items or a table of the wrong shape are refused, and left as they were.
- A step has to name two different positions that its job has. `low` may be the later one.
- Wanted outputs may be listed in any order, more than once or not at all. One that's out of range is refused, and so is one that an earlier trim gave up.
- A selection refuses the first listed rank that's out of range, at once and in little memory, at any length.
- A check judges only a schedule's outputs, so a trimmed one isn't blamed for its other positions.
- Each step goes in the earliest round that it can.
- Lengths of 0 and 1 are allowed, and take no steps.
- A merge's run can't be longer than a list can be, which is 2^48 items. Its type, `RunLength`, says so.
- A merge doesn't look at whether its runs are in order, and doesn't refuse them. So `merging(2, 2)` turns `[3, 1, 2, 4]` into `[2, 1, 3, 4]`.
- A merge is checked only on runs that are in order.
- Trimming removes just the steps that no chain of later steps links to a wanted output. A linked step stays even if the output would be the same without it.
- A "small" schedule is one whose check is no more work than a sort of 32 items, unless the caller changes the limit. A small one is checked in full, whatever the number of tries.
- A larger one is tried on as many drawn inputs as the caller asks for, which is none by default or for a negative number. The tries don't count against the limit. The check fails with the first input that comes out wrong. If none does, it never passes, and fails with the same `TooLarge` and text as with no tries.
- For a sort or a selection, every count of ones is about equally likely to be drawn, and so is every placing of them. For a merge, every count of ones in each run is. An input may come up more than once.
- The inputs that are drawn depend only on the job, and need no seed or permission. So more tries never change a counterexample that fewer found.
- A million tries on a median of 49 take a few seconds at most, and memory doesn't grow with the tries.
- A filter gives a result for each rank, in the order listed, with repeats. Its windows read only the input, which is left unchanged.
- A window has an offset for each of the schedule's positions, in order. An offset may be any Int, and may be repeated.
- A centered run of even length has its extra item before the place. A centered rectangle is listed row by row from the top left.
- Where a window reaches outside, the caller chooses the nearest item, a mirror that doesn't repeat the end, a fill, or to keep only the places whose whole window is inside.
- A filter refuses a window of the wrong length, a rank that isn't an output, a merging schedule and a picture with uneven rows, even if the input is empty or no rank is wanted. If several are wrong, it names the first in that order.
- A schedule is a merging one if its job is `:merge`, even if it's hand-written or one of its runs is empty.
- An input that's empty, or smaller than the window, isn't refused. A picture whose rows are empty keeps them, except with `:inside`, which drops them.
- A centered run or rectangle with a side of 0 has no offsets.
- A filter's working memory doesn't grow with a signal's length, a picture's height or the reach of the offsets. A picture's filter needs at most about twice the table of columns that I'd fill by hand for each row, or a few megabytes if that's more.
- A filter takes at most about twice as long as filling that table by hand, for large windows too, and at any rank.
