// This file is only here for its proofs. They follow whole uses of the package, from building a
// schedule to reading its outputs, and compare those with the standard sort.

must not panic

import ./columns { column, has_width, width_of }
import ./edges { kept }
import ./orders { has_rank_by }
import ./schedules { Edge, Offset }
import ./steps { is_less, outcome }
import ./windows { kept_in_row, kept_rows, window_at, window_in }

pub fn select(given: [Int], rank: Int) -> Int {
  claim succeeds == (0 <= rank < given.size)
  claim if succeeds { result == given.sorted()[rank] }

  select_item(given, rank)
}

pub fn sort(given: [Int]) -> List<Int> {
  claim succeeds and result == given.sorted()

  var items = copy given
  schedules.sorting(items.size).apply(edit items)
  prove every rank in 0..items.size { items[rank] == given.sorted()[rank] } by {
    rank_is_tied(given, given.sorted(), items[rank], rank, is_less)
  }

  items
}

pub fn merge(first: [Int], second: [Int]) -> List<Int> {
  require first.is_sorted(), second.is_sorted()
  claim succeeds and result == (first + second).sorted()

  given = first + second
  var items = copy given
  schedules.merging(first.size, second.size).apply(edit items)
  prove every rank in 0..items.size { items[rank] == given.sorted()[rank] } by {
    rank_is_tied(given, given.sorted(), items[rank], rank, is_less)
  }

  items
}

// A generic function is only proved for the types that it's called with. So these call it with
// those that a filter has, with text, and with records in any order that a caller may choose.

pub fn select_byte(given: [u8], rank: Int) -> u8 {
  claim succeeds == (0 <= rank < given.size)
  claim if succeeds { result == given.sorted()[rank] }

  select_item(given, rank)
}

pub fn select_f32(given: [F32], rank: Int) -> F32 {
  claim succeeds == (0 <= rank < given.size)
  claim if succeeds { floats_tie(result, given.sorted()[rank]) }

  select_item(given, rank)
}

pub fn select_f64(given: [F64], rank: Int) -> F64 {
  claim succeeds == (0 <= rank < given.size)
  claim if succeeds { floats_tie(result, given.sorted()[rank]) }

  select_item(given, rank)
}

pub fn select_pair(given: [(Int, F64)], rank: Int) -> (Int, F64) {
  claim succeeds == (0 <= rank < given.size)
  claim if succeeds {
    result == given.sorted()[rank] or (result.1.is_nan() and given.sorted()[rank].1.is_nan())
  }

  select_item(given, rank)
}

// The order that all the claims use is `<`, except that NaNs tie, and come after everything else.
pub proof fn nans_go_last(
  wide: [F64; 2],
  narrow: [F32; 2],
  pairs: [(Int, F64); 2],
  ints: [Int; 2],
  bytes: [u8; 2],
  texts: [Text; 2],
) {
  claim is_less_with_nans_last(wide, item => item.is_nan())
  claim is_less_with_nans_last(narrow, item => item.is_nan())
  claim is_less_with_nans_last(pairs, item => item.1.is_nan())
  claim is_less_with_nans_last(ints, _ => false)
  claim is_less_with_nans_last(bytes, _ => false)
  claim is_less_with_nans_last(texts, _ => false)
}

spec fn is_less_with_nans_last<T: Ordered>(items: [T; 2], has_nan: fn(T) -> Bool) -> Bool {
  (a, b) = (items[0], items[1])
  is_less(a, b) == (not has_nan(a) and (has_nan(b) or a < b))
}

spec fn floats_tie<T: Float + Ordered>(a: T, b: T) -> Bool { a == b or (a.is_nan() and b.is_nan()) }

// Whether a run's numbers are in order, and any NaNs follow them.
spec fn is_float_run<T: Float + Ordered>(run: [T]) -> Bool {
  every i in 1..run.size { run[i].is_nan() or run[i - 1] <= run[i] }
}

// This is only here to have the next function proved for both sizes of float.
pub fn select_in_merges(f32s: [F32], f64s: [F64], first: Size, rank: Int) -> (F32, F64) {
  require first <= f32s.size, first <= f64s.size

  (select_in_merge(f32s, first, rank), select_in_merge(f64s, first, rank))
}

// The first run ends at `first`, and the second is the rest.
fn select_in_merge<T: Float + Ordered>(given: [T], first: Size, rank: Int) -> T {
  require first <= given.size
  spec has_runs = is_float_run(given[..first]) and is_float_run(given[first..])
  claim succeeds == (0 <= rank < given.size)
  claim if succeeds and has_runs { floats_tie(result, given.sorted()[rank]) }

  var items = copy given
  schedule = schedules.merging(first, given.size - first).trimmed([rank])
  schedule.apply(edit items)
  proof if has_runs {
    prove schedule.outputs.has(rank)
    prove schedule.job.allows_by(given, is_less)
    rank_is_tied(given, given.sorted(), items[rank], rank, is_less)
  }

  items[rank]
}

pub fn select_text(given: [Text], rank: Int) -> Text {
  claim succeeds == (0 <= rank < given.size)
  claim if succeeds { result == given.sorted()[rank] }

  select_item(given, rank)
}

fn select_item<T: Ordered + Copy>(given: [T], rank: Int) -> T {
  claim succeeds == (0 <= rank < given.size)
  claim if succeeds {
    any item in given { identical(item, result) }
  }

  claim if succeeds {
    not is_less(result, given.sorted()[rank]) and not is_less(given.sorted()[rank], result)
  }

  var items = copy given
  schedule = schedules.selecting(items.size, [rank])
  schedule.apply(edit items)
  proof {
    prove schedule.outputs.has(rank)
    rank_is_tied(given, given.sorted(), items[rank], rank, is_less)
  }

  items[rank]
}

// This is only here to have the next function proved for each of these types.
pub fn select_in_columns(
  ints: [List<Int>],
  bytes: [List<u8>],
  f32s: [List<F32>],
  f64s: [List<F64>],
  rank: Int,
  index: Size,
) -> (Int, u8, F32, F64) {
  require ints.all(row => index < row.size), bytes.all(row => index < row.size)
  require f32s.all(row => index < row.size), f64s.all(row => index < row.size)

  (
    select_in_column(ints, rank, index),
    select_in_column(bytes, rank, index),
    select_in_column(f32s, rank, index),
    select_in_column(f64s, rank, index),
  )
}

// Whichever column is read, `apply_to_columns` has left it the item of this rank.
fn select_in_column<T: Ordered + Plain>(given: [List<T>], rank: Int, index: Size) -> T {
  require given.all(row => index < row.size)
  spec items = column(given, index)
  claim succeeds == (0 <= rank < given.size and has_width(given, width_of(given)))
  claim if succeeds { has_rank_by(items, result, rank, is_less) }

  var rows = copy given
  schedule = schedules.selecting(rows.size, [rank])
  schedule.apply_to_columns(edit rows)
  proof schedules.outcome_is_right(schedule, items)
  prove schedule.outputs.has(rank)

  rows[rank][index]
}

// This is only here to have the next function proved for each of these types.
pub fn filter_signals(
  ints: ([Int], Edge<Int>),
  bytes: ([u8], Edge<u8>),
  f32s: ([F32], Edge<F32>),
  f64s: ([F64], Edge<F64>),
  window: [Int],
  rank: Int,
) {
  _ = filter_signal(ints.0, window, ints.1, rank)
  _ = filter_signal(bytes.0, window, bytes.1, rank)
  _ = filter_signal(f32s.0, window, f32s.1, rank)
  _ = filter_signal(f64s.0, window, f64s.1, rank)
}

// With a selection, each place that's kept gets the item of this rank in its window.
fn filter_signal<T: Ordered + Plain>(
  signal: [T],
  window: [Int],
  edge: Edge<T>,
  rank: Int,
) -> List<T> {
  spec places = kept(window, signal.size, edge)
  claim succeeds == (0 <= rank < window.size)
  claim if succeeds and edge is not :inside { result.size == signal.size }
  claim if succeeds {
    result.size == places.size and every i, place in places {
      has_rank_by(window_at(signal, place, window, edge), result[i], rank, is_less)
    }
  }

  schedule = schedules.selecting(window.size, [rank])
  prove schedule.outputs.has(rank)
  prove every place in places {
    items = window_at(signal, place, window, edge)
    has_rank_by(items, outcome(schedule.steps, items)[rank], rank, is_less)
  } by {
    schedules.outcome_is_right(schedule, window_at(signal, place, window, edge))
  }

  schedule.filter_signal(signal, window, edge, rank)
}

// This is only here to have the next function proved for each of these types.
pub fn filter_pictures(
  ints: ([List<Int>], Edge<Int>),
  bytes: ([List<u8>], Edge<u8>),
  f32s: ([List<F32>], Edge<F32>),
  f64s: ([List<F64>], Edge<F64>),
  window: [Offset],
  rank: Int,
) {
  _ = filter_picture(ints.0, window, ints.1, rank)
  _ = filter_picture(bytes.0, window, bytes.1, rank)
  _ = filter_picture(f32s.0, window, f32s.1, rank)
  _ = filter_picture(f64s.0, window, f64s.1, rank)
}

// The same holds for a picture.
fn filter_picture<T: Ordered + Plain>(
  picture: [List<T>],
  window: [Offset],
  edge: Edge<T>,
  rank: Int,
) -> List<List<T>> {
  spec width = width_of(picture)
  spec rows = kept_rows(picture.size, width, window, edge)
  claim succeeds == (0 <= rank < window.size and has_width(picture, width))
  claim if succeeds and edge is not :inside {
    result.size == picture.size and has_width(result, width)
  }

  claim if succeeds {
    result.size == rows.size and every i, row in rows {
      places = kept_in_row(row, picture.size, width, window, edge)
      result[i].size == places.size and every j, place in places {
        has_rank_by(window_in(picture, row, place, window, edge), result[i][j], rank, is_less)
      }
    }
  }

  schedule = schedules.selecting(window.size, [rank])
  filtered = schedule.filter_picture(picture, window, edge, rank)
  prove every row in 0..picture.size {
    every place in 0..width {
      items = window_in(picture, row, place, window, edge)
      has_rank_by(items, outcome(schedule.steps, items)[rank], rank, is_less)
    }
  } by {
    schedules.outcome_is_right(schedule, window_in(picture, row, place, window, edge))
  }

  filtered
}

// An item that owns memory, and that has no order of its own.
pub data Reading { sensor: Text, level: F64 }

pub fn sort_with(given: [Reading], is_before: fn(Reading, Reading) -> Bool) -> List<Reading> {
  claim succeeds and is_permutation(result, given)
  claim if succeeds and is_strict_weak_order(given, is_before) { result.sorted(is_before) }

  var items = copy given
  schedules.sorting(items.size).apply_with(edit items, is_before)
  proof if is_strict_weak_order(given, is_before) { ranks_are_sorted(given, items, is_before) }
  items
}

proof fn ranks_are_sorted(
  given: [Reading],
  items: [Reading],
  is_before: fn(Reading, Reading) -> Bool,
) {
  require is_strict_weak_order(given, is_before), is_permutation(items, given)
  require every rank in 0..items.size { has_rank_by(given, items[rank], rank, is_before) }
  claim items.sorted(is_before)
}

proof fn rank_is_tied<T: Any>(
  items: [T],
  sorted: [T],
  value: T,
  rank: Int,
  is_before: fn(T, T) -> Bool,
) {
  require is_strict_weak_order(items, is_before), any item in items { identical(item, value) }
  require has_rank_by(items, value, rank, is_before),
    is_permutation(sorted, items),
    0 <= rank < sorted.size
  require sorted.sorted(is_before)
  claim not is_before(sorted[rank], value) and not is_before(value, sorted[rank])

  if is_before(sorted[rank], value) {
    prove sorted[..rank + 1].count(item => is_before(item, value)) == rank + 1
  } else if is_before(value, sorted[rank]) {
    prove sorted[rank..].count(item => not is_before(value, item)) == 0
  }
}
