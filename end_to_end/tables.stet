// Builds a selection and applies it to many inputs at once, by `apply_to_columns` or a filter.

part of proved

// This is only here to have the next function proved for each of these types.
pub fn select_in_columns(
  ints: [List<Int>],
  bytes: [List<u8>],
  f32s: [List<F32>],
  f64s: [List<F64>],
  rank: Int,
  index: Size,
) -> (Int, u8, F32, F64) {
  require ints.all(row => index < row.size), bytes.all(row => index < row.size)
  require f32s.all(row => index < row.size), f64s.all(row => index < row.size)

  (
    select_in_column(ints, rank, index),
    select_in_column(bytes, rank, index),
    select_in_column(f32s, rank, index),
    select_in_column(f64s, rank, index),
  )
}

// Whichever column is read, `apply_to_columns` has left it the item of this rank.
fn select_in_column<T: Ordered + Plain>(given: [List<T>], rank: Int, index: Size) -> T {
  require given.all(row => index < row.size)
  spec items = column(given, index)
  claim succeeds == (0 <= rank < given.size and has_width(given, width_of(given)))
  claim if succeeds { has_rank_by(items, result, rank, is_less) }

  var rows = copy given
  schedule = schedules.selecting(rows.size, [rank])
  schedule.apply_to_columns(edit rows)
  proof schedules.outcome_is_right(schedule, items)
  prove schedule.outputs.has(rank)

  rows[rank][index]
}

// This is only here to have the next function proved for each of these types.
pub fn filter_signals(
  ints: ([Int], Edge<Int>),
  bytes: ([u8], Edge<u8>),
  f32s: ([F32], Edge<F32>),
  f64s: ([F64], Edge<F64>),
  window: [Int],
  rank: Int,
) {
  _ = filter_signal(ints.0, window, ints.1, rank)
  _ = filter_signal(bytes.0, window, bytes.1, rank)
  _ = filter_signal(f32s.0, window, f32s.1, rank)
  _ = filter_signal(f64s.0, window, f64s.1, rank)
}

// With a selection, each place that's kept gets the item of this rank in its window.
fn filter_signal<T: Ordered + Plain>(
  signal: [T],
  window: [Int],
  edge: Edge<T>,
  rank: Int,
) -> List<T> {
  spec places = kept(window, signal.size, edge)
  claim succeeds == (0 <= rank < window.size)
  claim if succeeds and edge is not :inside { result.size == signal.size }
  claim if succeeds {
    result.size == places.size and every i, place in places {
      has_rank_by(window_at(signal, place, window, edge), result[i], rank, is_less)
    }
  }

  schedule = schedules.selecting(window.size, [rank])
  prove schedule.outputs.has(rank)
  prove every place in places {
    items = window_at(signal, place, window, edge)
    has_rank_by(items, outcome(schedule.steps, items)[rank], rank, is_less)
  } by {
    schedules.outcome_is_right(schedule, window_at(signal, place, window, edge))
  }

  schedule.filter_signal(signal, window, edge, rank)
}

// This is only here to have the next function proved for each of these types.
pub fn filter_pictures(
  ints: ([List<Int>], Edge<Int>),
  bytes: ([List<u8>], Edge<u8>),
  f32s: ([List<F32>], Edge<F32>),
  f64s: ([List<F64>], Edge<F64>),
  window: [Offset],
  rank: Int,
) {
  _ = filter_picture(ints.0, window, ints.1, rank)
  _ = filter_picture(bytes.0, window, bytes.1, rank)
  _ = filter_picture(f32s.0, window, f32s.1, rank)
  _ = filter_picture(f64s.0, window, f64s.1, rank)
}

// The same holds for a picture.
fn filter_picture<T: Ordered + Plain>(
  picture: [List<T>],
  window: [Offset],
  edge: Edge<T>,
  rank: Int,
) -> List<List<T>> {
  spec width = width_of(picture)
  spec rows = kept_rows(picture.size, width, window, edge)
  claim succeeds == (0 <= rank < window.size and has_width(picture, width))
  claim if succeeds and edge is not :inside {
    result.size == picture.size and has_width(result, width)
  }

  claim if succeeds {
    result.size == rows.size and every i, row in rows {
      places = kept_in_row(row, picture.size, width, window, edge)
      result[i].size == places.size and every j, place in places {
        has_rank_by(window_in(picture, row, place, window, edge), result[i][j], rank, is_less)
      }
    }
  }

  schedule = schedules.selecting(window.size, [rank])
  filtered = schedule.filter_picture(picture, window, edge, rank)
  prove every row in 0..picture.size {
    every place in 0..width {
      items = window_in(picture, row, place, window, edge)
      has_rank_by(items, outcome(schedule.steps, items)[rank], rank, is_less)
    }
  } by {
    schedules.outcome_is_right(schedule, window_in(picture, row, place, window, edge))
  }

  filtered
}
