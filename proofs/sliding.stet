part of sliding

proof fn filter_is_range(size: Int, from: Int, to: Int, is_wanted: fn(Int) -> Bool) {
  require 0 <= from <= to <= size
  require every place in 0..size { is_wanted(place) == (from <= place < to) }
  claim range_list(0, size).filter(is_wanted) == range_list(from, to)

  if size > 0 {
    filter_is_range(size - 1, min(from, size - 1), min(to, size - 1), is_wanted)
  }
}

proof fn kept_is_span<T: Plain>(offsets: [Int], size: Int, edge: Edge<T>, places: Span) {
  require places.to <= size
  require every place in 0..size {
    (places.from <= place < places.to) == edges.is_kept(place, offsets, size, edge)
  }

  claim edges.kept(offsets, size, edge) == range_list(places.from, places.to)

  filter_is_range(size, places.from, places.to, place => edges.is_kept(place, offsets, size, edge))
}

// Whether these are the items at this offset from each of a strip's places.
spec fn SignalFilter.is_shifted(self, items: [T], offset: Int, strip: Span) -> Bool {
  @signal.size > 0 and items.size == strip.to - strip.from and every i in 0..items.size {
    identical(items[i], item_at(@signal, strip.from + i + offset, @edge))
  }
}

// Whether these are this rank's items for the places from..to.
spec fn SignalFilter.is_right(self, items: [T], rank: Int, from: Int, to: Int) -> Bool {
  0 <= rank < @window.size
    and 0 <= from
    and to <= @signal.size
    and items.size == to - from
    and every i in 0..items.size {
      identical(items[i], outcome(@steps, window_at(@signal, from + i, @window, @edge))[rank])
    }
}

proof fn strip_is_right<T: Ordered + Plain>(
  filter: SignalFilter<T>,
  given: [List<T>],
  table: [List<T>],
  strip: Span,
) {
  spec width = strip.to - strip.from

  require given.size == filter.window.size, strip.to <= filter.signal.size
  require every position, offset in filter.window {
    filter.is_shifted(given[position], offset, strip)
  }

  require columns.took_steps(filter.steps, given, table, width, 0, width)

  claim every rank in 0..given.size { filter.is_right(table[rank], rank, strip.from, strip.to) }
}

// The places that are kept in a picture form a rectangle, whose sides can be found one at a time.
proof fn kept_is_rectangle<T: Plain>(
  height: Int,
  width: Int,
  window: [Offset],
  edge: Edge<T>,
  rows: Span,
  places: Span,
) {
  spec downs = window.map(offset => offset.down)
  spec rights = window.map(offset => offset.right)
  spec is_empty = edge is :inside and places.from == places.to

  require rows.to <= height, places.to <= width
  require every row in 0..height {
    (rows.from <= row < rows.to) == edges.is_kept(row, downs, height, edge)
  }

  require every place in 0..width {
    (places.from <= place < places.to) == edges.is_kept(place, rights, width, edge)
  }

  claim every row in rows.from..rows.to {
    kept_in_row(row, height, width, window, edge) == range_list(places.from, places.to)
  }

  claim kept_rows(height, width, window, edge)
    == range_list(rows.from, if is_empty { rows.from } else { rows.to })
  claim if rows.from < rows.to {
    windows.kept_width(height, width, window, edge) == places.to - places.from
  }

  claim kept_count(height, width, window, edge) == (rows.to - rows.from) * (places.to - places.from)

  prove every row in 0..height {
    kept_in_row(row, height, width, window, edge)
      == range_list(places.from, if rows.from <= row < rows.to { places.to } else { places.from })
  } by {
    prove every place in 0..width {
      (edge is not :inside or is_inside(row, place, height, width, window))
        == (edges.is_kept(row, downs, height, edge) and edges.is_kept(place, rights, width, edge))
    }

    filter_is_range(
      width,
      places.from,
      if rows.from <= row < rows.to { places.to } else { places.from },
      place => edge is not :inside or is_inside(row, place, height, width, window),
    )
  }

  filter_is_range(
    height,
    rows.from,
    if is_empty { rows.from } else { rows.to },
    row => edge is not :inside or kept_in_row(row, height, width, window, edge).size > 0,
  )
}

// Whether these are this rank's items for the places from..to of the rows top..bottom.
spec fn PictureFilter.is_right(
  self,
  rows: [List<T>],
  rank: Int,
  top: Int,
  bottom: Int,
  from: Int,
  to: Int,
) -> Bool {
  0 <= rank < @window.size
    and rows.size == bottom - top
    and has_width(rows, to - from)
    and every i in 0..rows.size {
      every j in 0..to - from { @is_right_at(rows[i][j], rank, top + i, from + j) }
    }
}

spec fn PictureFilter.is_right_at(self, item: T, rank: Int, row: Int, place: Int) -> Bool {
  0 <= rank < @window.size
    and has_items(@picture)
    and identical(item, outcome(@steps, window_in(@picture, row, place, @window, @edge))[rank])
}

// Whether these are the items at this offset from a strip's places, in the rows top..bottom.
spec fn PictureFilter.is_tile(
  self,
  tile: [T],
  offset: Offset,
  top: Int,
  bottom: Int,
  strip: Span,
) -> Bool {
  width = strip.to - strip.from
  width > 0 and tile.size == (bottom - top) * width and every i in 0..tile.size {
    @is_found_at(tile[i], offset, top + i / width, strip.from + i % width)
  }
}

// Whether this is the item at this offset from a place.
spec fn PictureFilter.is_found_at(self, item: T, offset: Offset, row: Int, place: Int) -> Bool {
  has_items(@picture)
    and identical(item, item_in(@picture, row + offset.down, place + offset.right, @edge))
}

proof fn index_in_tile(row: Int, place: Int, width: Int) {
  require 0 <= row, 0 <= place < width
  claim (row * width + place) / width == row and (row * width + place) % width == place
}

// Whether each offset is just to the right of the one before it.
spec fn is_side_by_side(offsets: [Offset]) -> Bool {
  every i, offset in offsets {
    offset.down == offsets[0].down and offset.right == offsets[0].right + i
  }
}

// Whether each row of a tile is `width` items of that row of a wider one, after skipping some.
spec fn is_cut<T: Plain>(
  tile: [T],
  whole: [T],
  whole_width: Int,
  skipped: Int,
  width: Int,
) -> Bool {
  width > 0 and every i in 0..tile.size {
    at = i / width * whole_width + skipped + i % width
    0 <= at < whole.size and identical(tile[i], whole[at])
  }
}

// What's cut from further right in a wider tile is the tile of an offset that much further right.
proof fn cut_is_tile<T: Ordered + Plain>(
  filter: PictureFilter<T>,
  whole: [T],
  first: Offset,
  tile: [T],
  offset: Offset,
  band: Span,
  wide: Span,
  strip: Span,
) {
  spec width = strip.to - strip.from
  spec whole_width = wide.to - wide.from
  spec skipped = offset.right - first.right

  require offset.down == first.down, wide.from == strip.from, 0 <= skipped <= whole_width - width
  require filter.is_tile(whole, first, band.from, band.to, wide)
  require tile.size == (band.to - band.from) * width
  require is_cut(tile, whole, whole_width, skipped, width)

  claim filter.is_tile(tile, offset, band.from, band.to, strip)
}

// A band's rows are still right when they've been given this rank's tile of the table.
proof fn tile_is_right<T: Ordered + Plain>(
  filter: PictureFilter<T>,
  given: [List<T>],
  table: [List<T>],
  rank: Int,
  before: [List<T>],
  after: [List<T>],
  band: Span,
  places: Span,
  strip: Span,
) {
  spec width = strip.to - strip.from
  spec size = (band.to - band.from) * width

  require places.from <= strip.from,
    filter.is_right(before, rank, band.from, band.to, places.from, strip.from)
  require given.size == filter.window.size,
    columns.took_steps(filter.steps, given, table, size, 0, size)
  require every position, offset in filter.window {
    filter.is_tile(given[position], offset, band.from, band.to, strip)
  }

  require after.size == before.size
  require every row in 0..after.size {
    identical(after[row], before[row] + table[rank][row * width..(row + 1) * width])
  }

  claim filter.is_right(after, rank, band.from, band.to, places.from, strip.to)

  prove every i in 0..after.size {
    every j in 0..strip.to - places.from {
      filter.is_right_at(after[i][j], rank, band.from + i, places.from + j)
    }
  } by {
    (row, place) = (band.from + i, places.from + j)
    if place >= strip.from {
      at = i * width + place - strip.from
      index_in_tile(i, place - strip.from, width)
      prove 0 <= at < size
      prove identical(
        column(given, at),
        window_in(filter.picture, row, place, filter.window, filter.edge),
      )
    }
  }
}
