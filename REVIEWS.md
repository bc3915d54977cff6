# Reviews

## 2027-01-09, at c99e7b8
**No bug found.** Everything was tried from a separate program that imports the package, in an optimized build, except the draws, which were called directly.

### What was tried
- Sorts, merges and selections of 0 to 69 items, against the standard sort, on 26 types of item with many ties. Those included NaNs of both signs, signed zeros, the extremes of each integer, arrays, records, lists and Texts.
- Tables and filters of the 20 plain types, against a plain model. That covered each edge rule, empty inputs, the least and greatest Ints as offsets, and sizes on both sides of 512 and 2,048.
- Checks of five built schedules with each step left out in turn, a slip that needs a lone zero at each of 99 positions, and extreme limits and numbers of tries. Every counterexample was allowed by its job and really wrong.
- Three million draws each for sorts of 14 and 49 and a merge of 63 and 127. They favored no count and no placing (chi-squared, within two standard deviations).
- Times. Checks at the default limit took 16 to 38 s. Filters on pictures 3 to 100,000 wide took up to 1.6 times as long as by hand, or 2.5 times with the whole window far out in a mirror. A sort of 100,000 was built, grouped and printed in under a second.
- README.md's three examples, and what it says of importers under `must not panic` and `must only panic explicitly`.

### For the owner to decide
None of these breaks a stated rule, but each could hurt a user.
1. **Tries that find nothing look like no tries at all.** `selecting(49, [24]).check(tries: 1_000_000)` fails with the same `TooLarge` as `check()`, and prints the same "checking the schedule would exceed max_work". So a caller can't tell from the failure that any input was tried. This is the open question in NOTES.md.
2. **Tries miss more slips in a median than in a sort.** Of the 313 ways to leave a step out of the median of 49, 66 survive 10,000 tries and 25 survive a million. At least 14 of those 25 are really wrong. For example, without the step at index 271 (4:28), `1111111110101111111011010000001100000001000001001` gets 0 at position 24, where 1 is right. The draws are as the ticket asks, but only about 1 in 25 has the 24 or 25 ones on which those 14 were caught.
3. **Three mistakes by a caller give a wrong answer with no warning.** README.md names each.
   - A merge's runs aren't in order: `merging(2, 2)` turns `[3, 1, 2, 4]` into `[2, 1, 3, 4]`.
   - `apply_with` is given a plain `a < b` and a NaN: `sorting(3)` leaves `[3, NaN, 1]` as it is.
   - A filter is given a wrong hand-written schedule: with no steps at all, the "median" of three returns `[4, 9, 2, 8, 3]` unchanged.
4. **A long selection needs far more memory than its result.** `selecting(1_000_000, [0])` has 999,999 steps, but building it peaked at 2.9 GB and took 4.5 s. At 100,000 it took 208 MB.

### What README.md calls proved
Two sentences said more than their claims, and are corrected there.
- "No call panics or runs forever, for any type of item." The prover covers only the types that the package uses, and leaves others to the importer's check. That check passed for a record of an i16 and an F32.
- "[A filter] takes the schedule's steps on as many columns as there are places kept, … and on at most 2,048 at a time." The limit is the code's own constant, and only the `_ranks` calls claim the count. With that constant at a million, and `filter_signal` filtering some signals twice, `stet prove` still passed.
