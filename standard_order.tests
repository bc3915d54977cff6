// Tests that every way of applying a schedule orders items as the standard sort does, above all
// among ties and NaNs.

import ./helpers { Key, Position, arbitrary, bits_of, few, steps_of }
import ./schedules { Schedule, Step, merging, selecting, sorting }

const nan = F64.nan()
const infinity = F64.infinity()

// The two zeros tie, and `<` puts a NaN neither before nor after anything, yet all of these differ.
const awkward_floats = [0.0, -0.0, 1.0, -1.0, nan, infinity, -infinity]

type Awkward = Int where 0 <= it < 7

// Returns the items as `apply` and `apply_to_columns` each leave them.
fn by_apply_and_columns<T: Ordered + Plain>(schedule: Schedule, given: [T]) -> List<List<T>> {
  var selected = copy given
  schedule.apply(edit selected)

  // This many columns reach both the vector code and the loop that finishes it.
  var rows = given.map(item => List.filled(67, item))
  schedule.apply_to_columns(edit rows)
  [selected, rows.map(row => row[0]), rows.map(row => row[66])]
}

// Returns the items as `apply`, `apply_to_columns` and `apply_with` each leave them. The last is
// given a plain `<`, so this isn't for NaNs.
fn by_all_three_calls<T: Ordered + Plain>(schedule: Schedule, given: [T]) -> List<List<T>> {
  var swapped = copy given
  schedule.apply_with(edit swapped, (a, b) => a < b)
  by_apply_and_columns(schedule, given) + [swapped]
}

// Returns the items as `apply` and `apply_to_columns` leave them, both as F64s and as F32s.
fn in_both_float_sizes(schedule: Schedule, given: [F64]) -> List<List<F64>> {
  narrow = by_apply_and_columns(schedule, given.map(F32))
  by_apply_and_columns(schedule, given) + narrow.map(items => items.map(F64))
}

fn is_before_with_nans_last(a: F64, b: F64) -> Bool { a < b or (b.is_nan() and not a.is_nan()) }

// The plain version of applying a schedule, which takes the steps without the package's help.
fn plain_apply(schedule: Schedule, given: [F64], is_before: fn(F64, F64) -> Bool) -> List<F64> {
  var items = copy given
  for step in schedule.steps {
    if is_before(items[step.high], items[step.low]) { items.swap(step.low, step.high) }
  }

  items
}

// Items that tie but differ

test "two items that tie but differ both stay where they are" {
  given = each([0.0, -0.0], [-0.0, 0.0])
  for items in by_all_three_calls(sorting(2), given) { expect bits_of(items) == bits_of(given) }
  for items in by_all_three_calls(sorting(2), given.map(F32)) {
    expect bits_of(items.map(F64)) == bits_of(given)
  }
}

test "two pairs that tie but differ both stay where they are" {
  for items in by_all_three_calls(sorting(2), [(7, 0.0), (7, -0.0)]) {
    expect bits_of(items.map(item => item.1)) == bits_of([0.0, -0.0])
  }
}

test "no steps lose or repeat a float, even among ties and NaNs" (
  pairs: List<(Position, Position)>,
  picks: [Awkward; few],
) {
  schedule = arbitrary(:sort(few), pairs)
  given = picks.map(pick => awkward_floats[pick])
  for items in in_both_float_sizes(schedule, given) {
    expect bits_of(items).sorted() == bits_of(given).sorted()
    expect bits_of(items) == bits_of(plain_apply(schedule, given, is_before_with_nans_last))
  }

  var swapped = copy given
  schedule.apply_with(edit swapped, (a, b) => a < b)
  expect bits_of(swapped).sorted() == bits_of(given).sorted()
  expect bits_of(swapped) == bits_of(plain_apply(schedule, given, (a, b) => a < b))
}

// Where a NaN goes

fn expect_floats(schedule: Schedule, given: [F64], expected: [F64]) {
  for items in in_both_float_sizes(schedule, given) { expect "{items}" == "{expected}" }
}

fn expect_selected(given: [F64], rank: Int, expected: F64) {
  for items in in_both_float_sizes(selecting(given.size, [rank]), given) {
    expect "{items[rank]}" == "{expected}"
  }
}

test "one NaN doesn't spoil a median" {
  expect_selected([1.0, 2.0, 3.0, 4.0, 7.0, 8.0, nan, 5.0, 6.0], 4, 5.0)
  expect_selected([9.0, 8.0, 7.0, 6.0, nan, 4.0, 3.0, 2.0, 1.0], 4, 6.0)
}

test "a NaN sorts after every number, even infinity" {
  expect_floats(sorting(3), [3.0, nan, 1.0], [1.0, 3.0, nan])
  expect_floats(
    sorting(5),
    [nan, infinity, -infinity, nan, 0.0],
    [-infinity, 0.0, infinity, nan, nan],
  )
}

test "a NaN counts as an item for ranks" {
  expect_selected([nan, 2.0, 1.0], 0, 1.0)
  expect_selected([nan, 2.0, 1.0], 2, nan)
  expect_selected([nan, nan, 1.0, 5.0, 2.0, nan, 3.0, nan, 4.0], 4, 5.0)
  expect_selected([nan, nan, 1.0, nan, 2.0, nan, 3.0, nan, 4.0], 4, nan)
}

test "a merge's run may end in a NaN" {
  expect_floats(merging(3, 2), [1.0, 4.0, nan, 2.0, 3.0], [1.0, 2.0, 3.0, 4.0, nan])
}

test "a step leaves a NaN at high, even if that's the earlier position" {
  expect_floats(Schedule.of(:sort(2), steps_of([(1, 0)])), [1.0, nan], [nan, 1.0])
}

fn repeated(row: [F64], copies: Size) -> List<F64> {
  List.filled_by(row.size * copies, i => row[i % row.size])
}

test "each column of a table gets its NaNs last" {
  copies = each(1, 400)
  given = [[3.0, nan, 2.0], [nan, nan, 1.0], [1.0, 5.0, 3.0]].map(row => repeated(row, copies))
  expected = [[1.0, 5.0, 1.0], [3.0, nan, 2.0], [nan, nan, 3.0]].map(row => repeated(row, copies))
  var wide = copy given, narrow = given.map(row => row.map(F32))
  sorting(3).apply_to_columns(edit wide)
  sorting(3).apply_to_columns(edit narrow)
  expect "{wide}" == "{expected}" and "{narrow}" == "{expected}"
}

fn expect_sorted_pairs(given: [(Int, F64)], expected: [(Int, F64)]) {
  schedule = sorting(given.size)
  for items in by_apply_and_columns(schedule, given) { expect "{items}" == "{expected}" }
  for items in by_apply_and_columns(schedule, given.map(((key, level)) => (key, F32(level)))) {
    expect "{items}" == "{expected}"
  }
}

test "a pair that contains a NaN sorts after those that don't" {
  expect_sorted_pairs([(1, nan), (3, 1.0), (2, 0.0)], [(2, 0.0), (3, 1.0), (1, nan)])
}

test "two pairs that contain a NaN tie, and so stay where they are" {
  expect_sorted_pairs([(2, nan), (1, nan)], [(2, nan), (1, nan)])
}

// The caller's order, under `apply_with`

test "apply_with agrees with the standard sort, given an order that puts NaNs last" (
  picks: [Awkward; 9],
) {
  given = picks.map(pick => awkward_floats[pick])
  var items = copy given
  sorting(9).apply_with(edit items, is_before_with_nans_last)
  for rank, expected in given.sorted() {
    expect items[rank] == expected or (items[rank].is_nan() and expected.is_nan())
  }
}

test "apply_with goes by the caller's order alone, even among NaNs" {
  var wide = [3.0, nan, 1.0], narrow = wide.map(F32)
  sorting(3).apply_with(edit wide, (a, b) => a < b)
  sorting(3).apply_with(edit narrow, (a, b) => a < b)
  expect "{wide}" == "[3, NaN, 1]" and "{narrow}" == "[3, NaN, 1]"
}

// Every kind of schedule and item, beside the standard sort

// Items that tie are given the same key, which is none if they contain a NaN.
fn float_key(item: F64) -> F64? {
  if item.is_nan() { none } else { item }
}

fn pair_key(item: (F64, F32)) -> (F64, F32)? {
  if item.0.is_nan() or item.1.is_nan() { none } else { item }
}

// Returns schedules of every kind that are right for these two runs.
fn right_schedules(first: Size, second: Size, rank: Int) -> List<Schedule> {
  length = first + second
  merge = merging(first, second)

  // This one starts with every step backward.
  backward = sorting(length).steps.map(step => Step { low: step.high, high: step.low })
  by_hand = Schedule.of(:sort(length), backward + sorting(length).steps)
  [sorting(length), selecting(length, [rank]), merge, merge.trimmed([rank]), by_hand]
}

fn expect_standard_order<T: Ordered + Plain, K: Equal>(
  items: [T],
  first: Position,
  rank: Position,
  key: fn(T) -> K,
) {
  expected = items.sorted()
  runs = items[..first].sorted() + items[first..].sorted()
  for schedule in right_schedules(first, items.size - first, rank) {
    expect schedule.check() succeeds
    for actual in by_apply_and_columns(
      schedule,
      if schedule.job is :sort(_) { items } else { runs },
    ) {
      expect schedule.outputs.all(position => key(actual[position]) == key(expected[position]))
    }
  }
}

test "every kind of schedule orders floats as the standard sort does" (
  picks: [Awkward; few],
  first: Position,
  rank: Position,
) {
  given = picks.map(pick => awkward_floats[pick])
  expect_standard_order(given, first, rank, float_key)
  expect_standard_order(given.map(F32), first, rank, item => float_key(item))
}

test "every kind of schedule orders pairs of floats as the standard sort does" (
  picks: [(Awkward, Awkward); few],
  first: Position,
  rank: Position,
) {
  given = picks.map(((a, b)) => (awkward_floats[a], F32(awkward_floats[b])))
  expect_standard_order(given, first, rank, pair_key)
}

test "every kind of schedule orders an Int with an array of floats as the standard sort does" (
  picks: [(Key, Awkward, Awkward); few],
  first: Position,
  rank: Position,
) {
  given = picks.map(((key, a, b)) => (key, [awkward_floats[a], awkward_floats[b]]))
  expect_standard_order(given, first, rank, item => {
    if item.1.any(x => x.is_nan()) { none } else { some(item) }
  })
}

test "apply orders lists of floats as the standard sort does" (picks: [List<Awkward>; few]) {
  given = picks.map(list => list.map(pick => awkward_floats[pick]))
  var items = copy given
  sorting(few).apply(edit items)
  for rank, expected in given.sorted() {
    expect items[rank] == expected
      or (items[rank].any(x => x.is_nan()) and expected.any(x => x.is_nan()))
  }
}

test "every way of applying a schedule finds a median of bytes" (given: [u8; 9]) {
  for items in by_all_three_calls(selecting(9, [4]), given) { expect items[4] == given.sorted()[4] }
}
