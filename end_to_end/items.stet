// Builds a schedule and applies it to one list of items, by `apply` or `apply_with`.

part of proved

// Selections

// A selection leaves one of the given items at its rank, and that ties with the standard sort's.
fn select_item<T: Ordered + Copy>(given: [T], rank: Int) -> T {
  claim succeeds == (0 <= rank < given.size)
  claim if succeeds {
    any item in given { identical(item, result) }
  }

  claim if succeeds {
    not is_less(result, given.sorted()[rank]) and not is_less(given.sorted()[rank], result)
  }

  var items = copy given
  schedule = schedules.selecting(items.size, [rank])
  schedule.apply(edit items)
  proof {
    prove schedule.outputs.has(rank)
    rank_is_tied(given, given.sorted(), items[rank], rank, is_less)
  }

  items[rank]
}

// These have that proved for each type of item, and say what a tie is for it.

pub fn select(given: [Int], rank: Int) -> Int {
  claim succeeds == (0 <= rank < given.size)
  claim if succeeds { result == given.sorted()[rank] }

  select_item(given, rank)
}

pub fn select_byte(given: [u8], rank: Int) -> u8 {
  claim succeeds == (0 <= rank < given.size)
  claim if succeeds { result == given.sorted()[rank] }

  select_item(given, rank)
}

pub fn select_f32(given: [F32], rank: Int) -> F32 {
  claim succeeds == (0 <= rank < given.size)
  claim if succeeds { floats_tie(result, given.sorted()[rank]) }

  select_item(given, rank)
}

pub fn select_f64(given: [F64], rank: Int) -> F64 {
  claim succeeds == (0 <= rank < given.size)
  claim if succeeds { floats_tie(result, given.sorted()[rank]) }

  select_item(given, rank)
}

pub fn select_pair(given: [(Int, F64)], rank: Int) -> (Int, F64) {
  claim succeeds == (0 <= rank < given.size)
  claim if succeeds {
    result == given.sorted()[rank] or (result.1.is_nan() and given.sorted()[rank].1.is_nan())
  }

  select_item(given, rank)
}

pub fn select_text(given: [Text], rank: Int) -> Text {
  claim succeeds == (0 <= rank < given.size)
  claim if succeeds { result == given.sorted()[rank] }

  select_item(given, rank)
}

spec fn floats_tie<T: Float + Ordered>(a: T, b: T) -> Bool { a == b or (a.is_nan() and b.is_nan()) }

// Sorts

pub fn sort(given: [Int]) -> List<Int> {
  claim succeeds and result == given.sorted()

  var items = copy given
  schedules.sorting(items.size).apply(edit items)
  prove every rank in 0..items.size { items[rank] == given.sorted()[rank] } by {
    rank_is_tied(given, given.sorted(), items[rank], rank, is_less)
  }

  items
}

// An item that owns memory, and that has no order of its own.
pub data Reading { sensor: Text, level: F64 }

pub fn sort_with(given: [Reading], is_before: fn(Reading, Reading) -> Bool) -> List<Reading> {
  claim succeeds and is_permutation(result, given)
  claim if succeeds and is_strict_weak_order(given, is_before) { result.sorted(is_before) }

  var items = copy given
  schedules.sorting(items.size).apply_with(edit items, is_before)
  proof if is_strict_weak_order(given, is_before) { ranks_are_sorted(given, items, is_before) }
  items
}

proof fn ranks_are_sorted(
  given: [Reading],
  items: [Reading],
  is_before: fn(Reading, Reading) -> Bool,
) {
  require is_strict_weak_order(given, is_before), is_permutation(items, given)
  require every rank in 0..items.size { has_rank_by(given, items[rank], rank, is_before) }
  claim items.sorted(is_before)
}

// Merges

pub fn merge(first: [Int], second: [Int]) -> List<Int> {
  require first.is_sorted(), second.is_sorted()
  claim succeeds and result == (first + second).sorted()

  given = first + second
  var items = copy given
  schedules.merging(first.size, second.size).apply(edit items)
  prove every rank in 0..items.size { items[rank] == given.sorted()[rank] } by {
    rank_is_tied(given, given.sorted(), items[rank], rank, is_less)
  }

  items
}

// Whether a run's numbers are in order, and any NaNs follow them.
spec fn is_float_run<T: Float + Ordered>(run: [T]) -> Bool {
  every i in 1..run.size { run[i].is_nan() or run[i - 1] <= run[i] }
}

// This is only here to have the next function proved for both sizes of float.
pub fn select_in_merges(f32s: [F32], f64s: [F64], first: Size, rank: Int) -> (F32, F64) {
  require first <= f32s.size, first <= f64s.size

  (select_in_merge(f32s, first, rank), select_in_merge(f64s, first, rank))
}

// The first run ends at `first`, and the second is the rest.
fn select_in_merge<T: Float + Ordered>(given: [T], first: Size, rank: Int) -> T {
  require first <= given.size
  spec has_runs = is_float_run(given[..first]) and is_float_run(given[first..])
  claim succeeds == (0 <= rank < given.size)
  claim if succeeds and has_runs { floats_tie(result, given.sorted()[rank]) }

  var items = copy given
  schedule = schedules.merging(first, given.size - first).trimmed([rank])
  schedule.apply(edit items)
  proof if has_runs {
    prove schedule.outputs.has(rank)
    prove schedule.job.allows_by(given, is_less)
    rank_is_tied(given, given.sorted(), items[rank], rank, is_less)
  }

  items[rank]
}

// A value that has a rank ties with the item that sorting puts there. All three jobs use this.
proof fn rank_is_tied<T: Any>(
  items: [T],
  sorted: [T],
  value: T,
  rank: Int,
  is_before: fn(T, T) -> Bool,
) {
  require is_strict_weak_order(items, is_before), any item in items { identical(item, value) }
  require has_rank_by(items, value, rank, is_before),
    is_permutation(sorted, items),
    0 <= rank < sorted.size
  require sorted.sorted(is_before)
  claim not is_before(sorted[rank], value) and not is_before(value, sorted[rank])

  if is_before(sorted[rank], value) {
    prove sorted[..rank + 1].count(item => is_before(item, value)) == rank + 1
  } else if is_before(value, sorted[rank]) {
    prove sorted[rank..].count(item => not is_before(value, item)) == 0
  }
}
