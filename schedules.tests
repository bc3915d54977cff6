import random
import ./helpers { Key, Position, arbitrary, bits_of, few, steps_of }

fn sort_of_three() -> Schedule { Schedule.of(:sort(3), steps_of([(0, 1), (1, 2), (0, 1)])) }

test "a step has to compare two different positions that the job has" {
  bad = each(Step { low: 1, high: 1 }, Step { low: 0, high: 3 }, Step { low: 3, high: 0 })
  job = each(Job.sort(3), Job.merge(1, 2))
  expect Schedule.of(job, [Step { low: 0, high: 2 }, bad]) fails InvalidStep {
    index: 1,
    length: 3,
    ..,
  }
}

test "of several bad steps, the first is named" {
  _ = Schedule.of(:sort(3), steps_of([(0, 1), (2, 2), (0, 3)])) catch e {
    expect "{e}" == "step 1 compares 2 with 2, but needs two different positions below 3"
    return
  }

  expect false
}

test "the longest runs have a length that can be worked out" {
  expect Job.merge(Size.max_items(), Size.max_items()).length() == 2 * Size.max_items()
  expect RunLength.of(Size.max_items() + 1) is none
}

test "a step leaves the lesser item at low, even if that's the later position" {
  var items = [1, 2]
  Schedule.of(:sort(2), steps_of([(1, 0)])).apply(edit items)
  expect items == [2, 1]
}

test "both ways of applying a schedule sort numbers" (items: [Int; 3]) {
  var selected = items, swapped = items
  sort_of_three().apply(edit selected)
  sort_of_three().apply_with(edit swapped, (a, b) => a < b)
  expect selected[..] == items.sorted() and swapped == selected
}

test "a schedule sorts text" {
  var names: List<Text> = ["tern", "gull", "heron"]
  sort_of_three().apply(edit names)
  expect names == ["gull", "heron", "tern"]
}

unique type Ticket { number: Int }

test "a schedule sorts items that can't be copied, in the caller's order" {
  var tickets = [Ticket { number: 2 }, Ticket { number: 1 }, Ticket { number: 3 }]
  sort_of_three().apply_with(edit tickets, (a, b) => a.number > b.number)
  expect tickets.map(ticket => ticket.number) == [3, 2, 1]
}

test "a NaN isn't lost or repeated, and nor is the item that it meets" {
  var items = [2.0, 1.0, 0.0 / 0.0]
  items.swap(each(0..3), 2)
  sort_of_three().apply(edit items)
  expect items.count(item => item.is_nan()) == 1 and items.has(1.0) and items.has(2.0)
}

test "the wrong number of items is refused, and they're left as they were" {
  given = List.filled_by(each(0, 2, 4), i => -i)
  var items = copy given
  expect sort_of_three().apply(edit items) fails WrongLength { expected: 3, .. }
  expect sort_of_three().apply_with(edit items, (a, b) => a < b) fails WrongLength { .. }
  expect items == given
}

test "a schedule of one item says so when it's given two" {
  var items = [1, 2]
  sorting(1).apply(edit items) catch e {
    expect "{e}" == "the schedule takes 1 item, not 2"
    return
  }

  expect false
}

test "a schedule prints a round on each line" {
  expect "{sorting(4)}" == "0:1 2:3\n0:2 1:3\n1:2"
  expect "{sorting(1)}" == ""
}

test "sorting 2^k items takes k(k + 1)/2 rounds, and merging two halves takes k" {
  k = each(1..=8)
  expect sorting(1 << k).rounds().size == k * (k + 1) / 2
  expect merging(1 << (k - 1), 1 << (k - 1)).rounds().size == k
}

fn uses_position(step: Step, position: Int) -> Bool {
  step.low == position or step.high == position
}

test "rounds share no position, and keep each position's steps in order" (
  pairs: List<(Position, Position)>,
) {
  schedule = arbitrary(:sort(few), pairs)
  grouped = schedule.rounds()
  for position in 0..few {
    expect grouped.all(round => round.count(step => uses_position(step, position)) <= 1)
    expect grouped.flat_map(round => round.filter(step => uses_position(step, position)))
      == schedule.steps.filter(step => uses_position(step, position))
  }
}

test "no round is empty, and no step could be in an earlier one" (
  pairs: List<(Position, Position)>,
) {
  grouped = arbitrary(:sort(few), pairs).rounds()
  expect grouped.all(round => not round.is_empty())
  for index in 1..grouped.size {
    for step in grouped[index] {
      expect grouped[index - 1].any(s => uses_position(s, step.low) or uses_position(s, step.high))
    }
  }
}

fn expect_columns_match_apply(schedule: Schedule, width: Size, seed: Int) {
  var rng = random.new(seed)
  given = List.filled_by(schedule.length(), _ => List.filled_by(width, _ => rng.below(20)))
  var rows = copy given
  schedule.apply_to_columns(edit rows)
  for column in 0..width {
    var expected = given.map(row => row[column])
    schedule.apply(edit expected)
    expect rows.map(row => row[column]) == expected
  }
}

test "each column gets what apply would give it" (pairs: List<(Position, Position)>, seed: u8) {
  expect_columns_match_apply(arbitrary(:sort(few), pairs), 5, seed)
}

test "no column is missed at the edge of a block" {
  expect_columns_match_apply(selecting(9, [4]), each(0, 1, 511, 512, 513, 1100), 1)
}

test "a column keeps its NaN, and the item that it meets" {
  var rows: List<List<F64>> = [[0.0 / 0.0, 1.0], [2.0, 0.0 / 0.0]]
  sorting(2).apply_to_columns(edit rows)
  expect rows[0][0] == 2.0 and rows[1][0].is_nan() and rows[0][1] == 1.0 and rows[1][1].is_nan()
}

const nan = F64.nan()
const infinity = F64.infinity()

// The two zeros tie, and `<` puts a NaN neither before nor after anything, yet all of these differ.
const awkward_floats = [0.0, -0.0, 1.0, -1.0, nan, infinity, -infinity]

type Awkward = Int where 0 <= it < 7

// Returns the items as `apply` and `apply_to_columns` each leave them.
fn by_apply_and_columns<T: Ordered + Plain>(schedule: Schedule, given: [T]) -> List<List<T>> {
  var selected = copy given
  schedule.apply(edit selected)

  // This many columns reach both the vector code and the loop that finishes it.
  var rows = given.map(item => List.filled(67, item))
  schedule.apply_to_columns(edit rows)
  [selected, rows.map(row => row[0]), rows.map(row => row[66])]
}

// Returns the items as `apply`, `apply_to_columns` and `apply_with` each leave them. The last is
// given a plain `<`, so this isn't for NaNs.
fn by_all_three_calls<T: Ordered + Plain>(schedule: Schedule, given: [T]) -> List<List<T>> {
  var swapped = copy given
  schedule.apply_with(edit swapped, (a, b) => a < b)
  by_apply_and_columns(schedule, given) + [swapped]
}

test "two items that tie but differ both stay where they are" {
  given = each([0.0, -0.0], [-0.0, 0.0])
  for items in by_all_three_calls(sorting(2), given) { expect bits_of(items) == bits_of(given) }
  for items in by_all_three_calls(sorting(2), given.map(F32)) {
    expect bits_of(items.map(F64)) == bits_of(given)
  }
}

test "two pairs that tie but differ both stay where they are" {
  for items in by_all_three_calls(sorting(2), [(7, 0.0), (7, -0.0)]) {
    expect bits_of(items.map(item => item.1)) == bits_of([0.0, -0.0])
  }
}

fn is_before_with_nans_last(a: F64, b: F64) -> Bool { a < b or (b.is_nan() and not a.is_nan()) }

// The plain version of applying a schedule, which takes the steps without the package's help.
fn plain_apply(schedule: Schedule, given: [F64], is_before: fn(F64, F64) -> Bool) -> List<F64> {
  var items = copy given
  for step in schedule.steps {
    if is_before(items[step.high], items[step.low]) { items.swap(step.low, step.high) }
  }

  items
}

test "no steps lose or repeat a float, even among ties and NaNs" (
  pairs: List<(Position, Position)>,
  picks: [Awkward; few],
) {
  schedule = arbitrary(:sort(few), pairs)
  given = picks.map(pick => awkward_floats[pick])
  for items in in_both_float_sizes(schedule, given) {
    expect bits_of(items).sorted() == bits_of(given).sorted()
    expect bits_of(items) == bits_of(plain_apply(schedule, given, is_before_with_nans_last))
  }

  var swapped = copy given
  schedule.apply_with(edit swapped, (a, b) => a < b)
  expect bits_of(swapped).sorted() == bits_of(given).sorted()
  expect bits_of(swapped) == bits_of(plain_apply(schedule, given, (a, b) => a < b))
}

test "apply_with agrees with the standard sort, given an order that puts NaNs last" (
  picks: [Awkward; 9],
) {
  given = picks.map(pick => awkward_floats[pick])
  var items = copy given
  sorting(9).apply_with(edit items, is_before_with_nans_last)
  for rank, expected in given.sorted() {
    expect items[rank] == expected or (items[rank].is_nan() and expected.is_nan())
  }
}

// Returns the items as `apply` and `apply_to_columns` leave them, both as F64s and as F32s.
fn in_both_float_sizes(schedule: Schedule, given: [F64]) -> List<List<F64>> {
  narrow = by_apply_and_columns(schedule, given.map(F32))
  by_apply_and_columns(schedule, given) + narrow.map(items => items.map(F64))
}

fn expect_floats(schedule: Schedule, given: [F64], expected: [F64]) {
  for items in in_both_float_sizes(schedule, given) { expect "{items}" == "{expected}" }
}

fn expect_selected(given: [F64], rank: Int, expected: F64) {
  for items in in_both_float_sizes(selecting(given.size, [rank]), given) {
    expect "{items[rank]}" == "{expected}"
  }
}

test "one NaN doesn't spoil a median" {
  expect_selected([1.0, 2.0, 3.0, 4.0, 7.0, 8.0, nan, 5.0, 6.0], 4, 5.0)
  expect_selected([9.0, 8.0, 7.0, 6.0, nan, 4.0, 3.0, 2.0, 1.0], 4, 6.0)
}

test "a NaN sorts after every number, even infinity" {
  expect_floats(sorting(3), [3.0, nan, 1.0], [1.0, 3.0, nan])
  expect_floats(
    sorting(5),
    [nan, infinity, -infinity, nan, 0.0],
    [-infinity, 0.0, infinity, nan, nan],
  )
}

test "a NaN counts as an item for ranks" {
  expect_selected([nan, 2.0, 1.0], 0, 1.0)
  expect_selected([nan, 2.0, 1.0], 2, nan)
  expect_selected([nan, nan, 1.0, 5.0, 2.0, nan, 3.0, nan, 4.0], 4, 5.0)
  expect_selected([nan, nan, 1.0, nan, 2.0, nan, 3.0, nan, 4.0], 4, nan)
}

test "a merge's run may end in a NaN" {
  expect_floats(merging(3, 2), [1.0, 4.0, nan, 2.0, 3.0], [1.0, 2.0, 3.0, 4.0, nan])
}

test "a step leaves a NaN at high, even if that's the earlier position" {
  expect_floats(Schedule.of(:sort(2), steps_of([(1, 0)])), [1.0, nan], [nan, 1.0])
}

test "each column of a table gets its NaNs last" {
  copies = each(1, 400)
  given = [[3.0, nan, 2.0], [nan, nan, 1.0], [1.0, 5.0, 3.0]].map(row => repeated(row, copies))
  expected = [[1.0, 5.0, 1.0], [3.0, nan, 2.0], [nan, nan, 3.0]].map(row => repeated(row, copies))
  var wide = copy given, narrow = given.map(row => row.map(F32))
  sorting(3).apply_to_columns(edit wide)
  sorting(3).apply_to_columns(edit narrow)
  expect "{wide}" == "{expected}" and "{narrow}" == "{expected}"
}

fn repeated(row: [F64], copies: Size) -> List<F64> {
  List.filled_by(row.size * copies, i => row[i % row.size])
}

fn expect_sorted_pairs(given: [(Int, F64)], expected: [(Int, F64)]) {
  schedule = sorting(given.size)
  for items in by_apply_and_columns(schedule, given) { expect "{items}" == "{expected}" }
  for items in by_apply_and_columns(schedule, given.map(((key, level)) => (key, F32(level)))) {
    expect "{items}" == "{expected}"
  }
}

test "a pair that contains a NaN sorts after those that don't" {
  expect_sorted_pairs([(1, nan), (3, 1.0), (2, 0.0)], [(2, 0.0), (3, 1.0), (1, nan)])
}

test "two pairs that contain a NaN tie, and so stay where they are" {
  expect_sorted_pairs([(2, nan), (1, nan)], [(2, nan), (1, nan)])
}

test "apply_with goes by the caller's order alone, even among NaNs" {
  var wide = [3.0, nan, 1.0], narrow = wide.map(F32)
  sorting(3).apply_with(edit wide, (a, b) => a < b)
  sorting(3).apply_with(edit narrow, (a, b) => a < b)
  expect "{wide}" == "[3, NaN, 1]" and "{narrow}" == "[3, NaN, 1]"
}

// Items that tie are given the same key, which is none if they contain a NaN.
fn float_key(item: F64) -> F64? {
  if item.is_nan() { none } else { item }
}

fn pair_key(item: (F64, F32)) -> (F64, F32)? {
  if item.0.is_nan() or item.1.is_nan() { none } else { item }
}

// Returns schedules of every kind that are right for these two runs.
fn right_schedules(first: Size, second: Size, rank: Int) -> List<Schedule> {
  length = first + second
  merge = merging(first, second)

  // This one starts with every step backward.
  backward = sorting(length).steps.map(step => Step { low: step.high, high: step.low })
  by_hand = Schedule.of(:sort(length), backward + sorting(length).steps)
  [sorting(length), selecting(length, [rank]), merge, merge.trimmed([rank]), by_hand]
}

fn expect_standard_order<T: Ordered + Plain, K: Equal>(
  items: [T],
  first: Position,
  rank: Position,
  key: fn(T) -> K,
) {
  expected = items.sorted()
  runs = items[..first].sorted() + items[first..].sorted()
  for schedule in right_schedules(first, items.size - first, rank) {
    expect schedule.check() succeeds
    for actual in by_apply_and_columns(
      schedule,
      if schedule.job is :sort(_) { items } else { runs },
    ) {
      expect schedule.outputs.all(position => key(actual[position]) == key(expected[position]))
    }
  }
}

test "every kind of schedule orders floats as the standard sort does" (
  picks: [Awkward; few],
  first: Position,
  rank: Position,
) {
  given = picks.map(pick => awkward_floats[pick])
  expect_standard_order(given, first, rank, float_key)
  expect_standard_order(given.map(F32), first, rank, item => float_key(item))
}

test "every kind of schedule orders pairs of floats as the standard sort does" (
  picks: [(Awkward, Awkward); few],
  first: Position,
  rank: Position,
) {
  given = picks.map(((a, b)) => (awkward_floats[a], F32(awkward_floats[b])))
  expect_standard_order(given, first, rank, pair_key)
}

test "every kind of schedule orders an Int with an array of floats as the standard sort does" (
  picks: [(Key, Awkward, Awkward); few],
  first: Position,
  rank: Position,
) {
  given = picks.map(((key, a, b)) => (key, [awkward_floats[a], awkward_floats[b]]))
  expect_standard_order(given, first, rank, item => {
    if item.1.any(x => x.is_nan()) { none } else { some(item) }
  })
}

test "apply orders lists of floats as the standard sort does" (picks: [List<Awkward>; few]) {
  given = picks.map(list => list.map(pick => awkward_floats[pick]))
  var items = copy given
  sorting(few).apply(edit items)
  for rank, expected in given.sorted() {
    expect items[rank] == expected
      or (items[rank].any(x => x.is_nan()) and expected.any(x => x.is_nan()))
  }
}

test "every way of applying a schedule finds a median of bytes" (given: [u8; 9]) {
  for items in by_all_three_calls(selecting(9, [4]), given) { expect items[4] == given.sorted()[4] }
}

test "a table of the wrong shape is refused, and left as it was" {
  var rows: List<List<Int>> = [[3, 3], [2, 2], [1]]
  expect sorting(2).apply_to_columns(edit rows) fails WrongLength { expected: 2, actual: 3 }
  expect sorting(3).apply_to_columns(edit rows) fails UnevenRow { index: 2 }
  expect rows == [[3, 3], [2, 2], [1]]
}

test "a schedule of no items takes a table of no rows" {
  var rows = List<List<Int>>()
  expect sorting(0).apply_to_columns(edit rows) succeeds
}

test "the positions that are compared don't depend on the values" (values: [Int; 9]) {
  median = selecting(9, [4])

  // The items are indexes into `values`, and `order` follows where each one has got to.
  var items = List.filled_by(9, i => i), order = List.filled_by(9, i => i), seen = List<Step>()
  median.apply_with(edit items, (a, b) => {
    (high, low) = (order.find(a) else panic("lost"), order.find(b) else panic("lost"))
    seen.push(Step { low, high })
    if values[a] < values[b] { order.swap(low, high) }
    values[a] < values[b]
  })

  expect seen == median.steps and items == order
}

test "failures say what was wrong" {
  expect "{InvalidStep { index: 2, step: Step { low: 1, high: 3 }, length: 3 }}"
    == "step 2 compares 1 with 3, but needs two different positions below 3"
  expect "{NotAnOutput { position: -1 }}" == "position -1 isn't one of the schedule's outputs"
  expect "{WrongLength { expected: 9, actual: 8 }}" == "the schedule takes 9 items, not 8"
  expect "{UnevenRow { index: 2 }}" == "row 2 isn't as long as row 0"
  expect "{TooLarge { max_work: 5 }}" == "checking the schedule would exceed max_work, which is 5"
}
