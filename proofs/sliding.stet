part of sliding

proof fn filter_is_range(size: Int, from: Int, to: Int, is_wanted: fn(Int) -> Bool) {
  require 0 <= from <= to <= size
  require every place in 0..size { is_wanted(place) == (from <= place < to) }
  claim range_list(0, size).filter(is_wanted) == range_list(from, to)

  if size > 0 {
    filter_is_range(size - 1, min(from, size - 1), min(to, size - 1), is_wanted)
  }
}

// Whether these are the items at this offset from each of a strip's places.
spec fn is_shifted<T: Plain>(
  items: [T],
  signal: [T],
  offset: Int,
  strip: Span,
  edge: Edge<T>,
) -> Bool {
  signal.size > 0 and items.size == strip.to - strip.from and every i in 0..items.size {
    identical(items[i], item_at(signal, strip.from + i + offset, edge))
  }
}

// Whether these are a filtered signal's items for the places from..to.
spec fn is_filtered_run<T: Ordered + Plain>(
  items: [T],
  from: Int,
  to: Int,
  steps: [Step],
  signal: [T],
  window: [Int],
  edge: Edge<T>,
  rank: Int,
) -> Bool {
  0 <= rank < window.size
    and 0 <= from
    and to <= signal.size
    and items.size == to - from
    and every i in 0..items.size {
      identical(items[i], outcome(steps, window_at(signal, from + i, window, edge))[rank])
    }
}

proof fn strip_is_filtered<T: Ordered + Plain>(
  table: [List<T>],
  windows: [List<T>],
  strip: Span,
  steps: [Step],
  signal: [T],
  window: [Int],
  edge: Edge<T>,
) {
  spec width = strip.to - strip.from

  require windows.size == window.size, strip.to <= signal.size
  require every position in 0..window.size {
    is_shifted(windows[position], signal, window[position], strip, edge)
  }

  require columns.took_steps(steps, windows, table, width, 0, width)

  claim every rank in 0..window.size {
    is_filtered_run(table[rank], strip.from, strip.to, steps, signal, window, edge, rank)
  }

  prove every i in 0..width {
    identical(column(table, i), outcome(steps, window_at(signal, strip.from + i, window, edge)))
  } by {
    prove identical(column(windows, i), window_at(signal, strip.from + i, window, edge))
  }
}

// The places that are kept in a picture form a rectangle, whose sides can be found one at a time.
proof fn kept_is_rectangle<T: Plain>(
  height: Int,
  width: Int,
  window: [Offset],
  edge: Edge<T>,
  rows: Span,
  places: Span,
) {
  spec downs = window.map(offset => offset.down)
  spec rights = window.map(offset => offset.right)
  spec is_empty = edge is :inside and places.from == places.to

  require rows.to <= height, places.to <= width
  require every row in 0..height {
    (rows.from <= row < rows.to) == edges.is_kept(row, downs, height, edge)
  }

  require every place in 0..width {
    (places.from <= place < places.to) == edges.is_kept(place, rights, width, edge)
  }

  claim every row in rows.from..rows.to {
    kept_in_row(row, height, width, window, edge) == range_list(places.from, places.to)
  }

  claim kept_rows(height, width, window, edge)
    == range_list(rows.from, if is_empty { rows.from } else { rows.to })

  prove every row in 0..height {
    kept_in_row(row, height, width, window, edge)
      == range_list(places.from, if rows.from <= row < rows.to { places.to } else { places.from })
  } by {
    prove every place in 0..width {
      (edge is not :inside or is_inside(row, place, height, width, window))
        == (edges.is_kept(row, downs, height, edge) and edges.is_kept(place, rights, width, edge))
    }

    filter_is_range(
      width,
      places.from,
      if rows.from <= row < rows.to { places.to } else { places.from },
      place => edge is not :inside or is_inside(row, place, height, width, window),
    )
  }

  filter_is_range(
    height,
    rows.from,
    if is_empty { rows.from } else { rows.to },
    row => edge is not :inside or kept_in_row(row, height, width, window, edge).size > 0,
  )
}

// Whether these are a filtered picture's items for the places from..to of the rows top..bottom.
spec fn is_filtered_area<T: Ordered + Plain>(
  rows: [List<T>],
  top: Int,
  bottom: Int,
  from: Int,
  to: Int,
  steps: [Step],
  picture: [List<T>],
  window: [Offset],
  edge: Edge<T>,
  rank: Int,
) -> Bool {
  0 <= rank < window.size
    and rows.size == bottom - top
    and has_width(rows, to - from)
    and every i in 0..rows.size {
      every j in 0..to - from {
        has_items(picture)
          and identical(
            rows[i][j],
            outcome(steps, window_in(picture, top + i, from + j, window, edge))[rank],
          )
      }
    }
}

// Whether these are the items at this offset from a strip's places, in each of the rows
// top..bottom.
spec fn is_tile<T: Plain>(
  tile: [T],
  picture: [List<T>],
  top: Int,
  bottom: Int,
  strip: Span,
  offset: Offset,
  edge: Edge<T>,
) -> Bool {
  width = strip.to - strip.from
  width > 0 and tile.size == (bottom - top) * width and every i in 0..tile.size {
    has_items(picture)
      and identical(
        tile[i],
        item_in(
          picture,
          top + i / width + offset.down,
          strip.from + i % width + offset.right,
          edge,
        ),
      )
  }
}

proof fn index_in_tile(row: Int, place: Int, width: Int) {
  require 0 <= row, 0 <= place < width
  claim (row * width + place) / width == row and (row * width + place) % width == place
}

proof fn tile_grows<T: Plain>(
  before: [T],
  after: [T],
  picture: [List<T>],
  top: Int,
  row: Int,
  strip: Span,
  offset: Offset,
  edge: Edge<T>,
) {
  spec width = strip.to - strip.from

  require is_tile(before, picture, top, row, strip, offset, edge), has_items(picture), top <= row
  require after.size == before.size + width, identical(after[..before.size], before)
  require every i in before.size..after.size {
    identical(
      after[i],
      item_in(picture, row + offset.down, strip.from + offset.right + i - before.size, edge),
    )
  }

  claim is_tile(after, picture, top, row + 1, strip, offset, edge)

  prove every i in before.size..after.size {
    i / width == row - top and i % width == i - before.size
  } by {
    index_in_tile(row - top, i - before.size, width)
  }
}

proof fn tile_is_filtered<T: Ordered + Plain>(
  before: [List<T>],
  after: [List<T>],
  table: [List<T>],
  windows: [List<T>],
  band: Span,
  first: Int,
  strip: Span,
  steps: [Step],
  picture: [List<T>],
  window: [Offset],
  edge: Edge<T>,
  rank: Int,
) {
  spec width = strip.to - strip.from
  spec size = (band.to - band.from) * width

  require first <= strip.from,
    is_filtered_area(
      before, band.from, band.to, first, strip.from, steps, picture, window, edge, rank,
    )
  require windows.size == window.size, columns.took_steps(steps, windows, table, size, 0, size)
  require every position in 0..window.size {
    is_tile(windows[position], picture, band.from, band.to, strip, window[position], edge)
  }

  require after.size == before.size,
    every row in 0..after.size {
      identical(after[row], before[row] + table[rank][row * width..(row + 1) * width])
    }

  claim is_filtered_area(
    after, band.from, band.to, first, strip.to, steps, picture, window, edge, rank,
  )

  prove every i in 0..after.size {
    every j in 0..strip.to - first {
      has_items(picture)
        and identical(
          after[i][j],
          outcome(steps, window_in(picture, band.from + i, first + j, window, edge))[rank],
        )
    }
  } by {
    if first + j >= strip.from {
      place = first + j - strip.from
      at = i * width + place
      index_in_tile(i, place, width)
      prove 0 <= at < size
      prove identical(after[i][j], table[rank][at])
      prove has_items(picture)
      prove identical(
        column(windows, at),
        window_in(picture, band.from + i, first + j, window, edge),
      )
      prove identical(column(table, at), outcome(steps, column(windows, at)))
    }
  }
}
