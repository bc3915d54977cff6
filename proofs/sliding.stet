part of sliding

proof fn filter_is_range(size: Int, from: Int, to: Int, is_wanted: fn(Int) -> Bool) {
  require 0 <= from <= to <= size
  require every place in 0..size { is_wanted(place) == (from <= place < to) }
  claim range_list(0, size).filter(is_wanted) == range_list(from, to)

  if size > 0 {
    filter_is_range(size - 1, min(from, size - 1), min(to, size - 1), is_wanted)
  }
}

// Whether these are the items at this offset from each of a strip's places.
spec fn is_shifted<T: Plain>(
  items: [T],
  signal: [T],
  offset: Int,
  strip: Span,
  edge: Edge<T>,
) -> Bool {
  signal.size > 0 and items.size == strip.to - strip.from and every i in 0..items.size {
    identical(items[i], item_at(signal, strip.from + i + offset, edge))
  }
}

// Whether these are a filtered signal's items for the places from..to.
spec fn is_filtered_run<T: Ordered + Plain>(
  items: [T],
  from: Int,
  to: Int,
  steps: [Step],
  signal: [T],
  window: [Int],
  edge: Edge<T>,
  rank: Int,
) -> Bool {
  0 <= rank < window.size
    and 0 <= from
    and to <= signal.size
    and items.size == to - from
    and every i in 0..items.size {
      identical(items[i], outcome(steps, window_at(signal, from + i, window, edge))[rank])
    }
}

proof fn strip_is_filtered<T: Ordered + Plain>(
  table: [List<T>],
  windows: [List<T>],
  strip: Span,
  steps: [Step],
  signal: [T],
  window: [Int],
  edge: Edge<T>,
) {
  spec width = strip.to - strip.from

  require windows.size == window.size, strip.to <= signal.size
  require every position in 0..window.size {
    is_shifted(windows[position], signal, window[position], strip, edge)
  }

  require columns.took_steps(steps, windows, table, width, 0, width)

  claim every rank in 0..window.size {
    is_filtered_run(table[rank], strip.from, strip.to, steps, signal, window, edge, rank)
  }

  prove every i in 0..width {
    identical(column(table, i), outcome(steps, window_at(signal, strip.from + i, window, edge)))
  } by {
    prove identical(column(windows, i), window_at(signal, strip.from + i, window, edge))
  }
}
