# Notes

## Open questions about the spec
None.

## Rules that must always hold
1. A schedule that the package builds gives every output that I ask for the item that the standard sort would put there, or one that ties with it, even with NaNs among my items. For a merge, that's when my runs are in order. For `apply_with`, the order is mine.
2. The positions compared never depend on my values, NaN or not.
3. Applying a schedule never loses or repeats one of my items, and that includes NaNs.
4. No position appears twice in a round, and the rounds give the same result as the steps.
5. Trimming leaves every output that I asked for unchanged.
6. A schedule that fails its check comes with an input that it really gets wrong.
7. A schedule that passes its check gets no input wrong, even one with NaNs.

## Other rules
- Items or a table of the wrong shape are refused, and left as they were.
- A step has to name two different positions that its job has. `low` may be the later one.
- Wanted outputs may be listed in any order, more than once or not at all. One that's out of range is refused, and so is one that an earlier trim gave up.
- A check judges only a schedule's outputs, so a trimmed one isn't blamed for its other positions.
- Each step goes in the earliest round that it can.
- Lengths of 0 and 1 are allowed, and take no steps.
- A merge's run can't be longer than a list can be, which is 2^48 items. Its type, `RunLength`, says so.
- A merge doesn't look at whether its runs are in order, and doesn't refuse them. So `merging(2, 2)` turns `[3, 1, 2, 4]` into `[2, 1, 3, 4]`.
- A merge is checked only on runs that are in order.
- Trimming removes just the steps that no chain of later steps links to a wanted output. A linked step stays even if the output would be the same without it.
- A "small" schedule is one whose check is no more work than a sort of 32 items, unless the caller changes the limit. A larger one is refused before any input is tried.
