# Reviews

## 2027-01-09, at c99e7b8
**No bug found.** Everything was tried from a separate program that imports the package, in an optimized build, except the draws, which were called directly.

### What was tried
- Sorts, merges and selections of 0 to 69 items, against the standard sort, on 26 types of item with many ties. Those included NaNs of both signs, signed zeros, the extremes of each integer, arrays, records, lists and Texts.
- Tables and filters of the 20 plain types, against a plain model. That covered each edge rule, empty inputs, the least and greatest Ints as offsets, and sizes on both sides of 512 and 2,048.
- Checks of five built schedules with each step left out in turn, a slip that needs a lone zero at each of 99 positions, and extreme limits and numbers of tries. Every counterexample was allowed by its job and really wrong.
- Three million draws each for sorts of 14 and 49 and a merge of 63 and 127. They favored no count and no placing (chi-squared, within two standard deviations).
- Times. Checks at the default limit took 16 to 38 s. Filters on pictures 3 to 100,000 wide took up to 1.6 times as long as by hand, or 2.5 times with the whole window far out in a mirror. A sort of 100,000 was built, grouped and printed in under a second.
- README.md's three examples, and what it says of importers under `must not panic` and `must only panic explicitly`.

### For the owner to decide
None of these breaks a stated rule, but each could hurt a user.
1. **Tries that find nothing look like no tries at all.** `selecting(49, [24]).check(tries: 1_000_000)` fails with the same `TooLarge` as `check()`, and prints the same "checking the schedule would exceed max_work". So a caller can't tell from the failure that any input was tried. This is the open question in NOTES.md.
2. **Tries miss more slips in a median than in a sort.** Of the 313 ways to leave a step out of the median of 49, 66 survive 10,000 tries and 25 survive a million. At least 14 of those 25 are really wrong. For example, without the step at index 271 (4:28), `1111111110101111111011010000001100000001000001001` gets 0 at position 24, where 1 is right. The draws are as the ticket asks, but only about 1 in 25 has the 24 or 25 ones on which those 14 were caught.
3. **Three mistakes by a caller give a wrong answer with no warning.** README.md names each.
   - A merge's runs aren't in order: `merging(2, 2)` turns `[3, 1, 2, 4]` into `[2, 1, 3, 4]`.
   - `apply_with` is given a plain `a < b` and a NaN: `sorting(3)` leaves `[3, NaN, 1]` as it is.
   - A filter is given a wrong hand-written schedule: with no steps at all, the "median" of three returns `[4, 9, 2, 8, 3]` unchanged.
4. **A long selection needs far more memory than its result.** `selecting(1_000_000, [0])` has 999,999 steps, but building it peaked at 2.9 GB and took 4.5 s. At 100,000 it took 208 MB.

### What README.md calls proved
Two sentences said more than their claims, and are corrected there.
- "No call panics or runs forever, for any type of item." The prover covers only the types that the package uses, and leaves others to the importer's check. That check passed for a record of an i16 and an F32.
- "[A filter] takes the schedule's steps on as many columns as there are places kept, … and on at most 2,048 at a time." The limit is the code's own constant, and only the `_ranks` calls claim the count. With that constant at a million, and `filter_signal` filtering some signals twice, `stet prove` still passed.

## 2027-01-09, at 9a77fd7
**Two bugs found. Neither gives a wrong answer.** This review looked where the one above didn't, from separate programs that add the package with `stet add`.

### Bugs
1. **A program that filters some kinds of tuple can't be released.**
   - Input: run `stet release` on this program, which has no claim or `must` line of its own.
     ```stet
     import local/schedules

     fn main() {
       items: List<(Int, [F64; 2])> = [(1, [2.0, 1.0]), (1, [2.0, 1.0])]
       run = schedules.centered_run(3)
       Console.print("{schedules.selecting(3, [1]).filter_signal(items, run, :nearest, 1)}")
     }
     ```
   - Right answer: a release. The filter's signature accepts these items, and README.md describes their order. It says that other tuples are only tested, but not that they can stop a release.
   - What happened: "release: FAILED: the claim at deps/local.schedules/steps.stet:29 isn't proved", for `goes_before<(Int, [F64; 2])>`. `stet prove` fails too, and `--thorough` helps neither. `stet check` and `stet build` pass, so the user finds out late. The built program is right on all 2,500 pairs of 50 such items, with NaNs and signed zeros.
   - `filter_picture` and `apply_to_columns` fail on that type too, and `filter_signal` also fails on `(Int, [F32; 3])` and `([F64; 2], Int)`. `apply` is released with `(Int, [F64; 2])`. So is a filter of `[F64; 2]`, `(F32, [F32; 3])`, `(Int, (F64, F64))` or a record of an Int and an `[F64; 2]`.
2. **A filter for the least or greatest of a large window takes over three times as long as by hand.**
   - Input: a picture of random Ints, 640 wide and 480 high, filtered by `selecting(2601, [0])` with `centered_rectangle(51, 51)`, `:inside` and rank 0, in an optimized build. Compare `by_hand` in bench/filters.stet, changed to read rank 0, which returns the same picture.
   - Right answer: about 0.35 s at most. NOTES.md says that a filter "takes at most about twice as long as filling a table of columns by hand for each row", and that took 0.17 s.
   - What happened: it took 0.60 s, at best of five. Three runs gave 3.3 to 3.7 times as long. Rank 2,600 is as slow, and so are F64s, and F32s with a 101 by 101 window. It was 2.6 times at 41 by 41.
   - With `:inside`, the medians and bytes that were timed stayed within the rule. So did windows up to 31 by 31, and a picture 4,000 wide.

### What else was tried
- 24 types of item against the standard sort, with the 18 plain ones also filtered against a plain model. They included Bool, Char, `()`, an empty array, Decimals, Durations, distinct floats, Strs, slices, and NaNs inside a Box, a Frozen or nested tuples.
- That program as an optimized, `--dev`, `--min`, `--no-avx512`, JavaScript and Wasm build, and as a release without the tuple that bug 1 stops. All gave the same answers, including the counterexamples from tries.
- 20,000 sorts and merges of 2 to 11 items, with up to two steps replaced or added in either direction, and then trimmed. The full check and the tries both agreed with trying each input by hand, and reversing each round changed no result.
- Eight tasks filtering with one schedule, one list as both signal and window, and an `is_before` that answers at random. Forging or editing a schedule from outside doesn't compile.
- Constant medians of 49 to 10,000 under `must not panic`, and an importer's own claims about i16s, which were proved.
- Times of 320 filters by type, picture, window and rank, and of lopsided merges and their checks with the runs exchanged.

### For the owner to decide
1. **A large window needs far more memory than its picture.** The least of each 101 by 101 square, in a 640 by 480 picture of F64s, peaked at 203 MB, where the picture is 2.5 MB. README.md gives the table's size, but its one example of memory is 5 by 5.
2. **A rank that's out of range is refused slowly in a long selection.** `selecting(1_000_000, [-1])` took 3 s to fail.
