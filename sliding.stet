// Slides steps over a signal or a picture. The windows of some of its places are copied into a
// table, a column for each, and the steps are taken on all of those columns at once.

part proofs/sliding

import ./columns { column, has_width, width_of }
import ./edges { Edge, Span, item_at, kept_places }
import ./steps { Step, outcome }

// The table has at most this many columns, however large the input is.
pub const strip_width = 2048

// An offset in a picture, in rows down and columns right. Either may be negative.
pub data Offset { down: Int, right: Int }

// Returns a filtered signal for each rank.
pub fn filter_signal<T: Ordered + Plain>(
  steps: [Step],
  signal: [T],
  window: [Int],
  edge: Edge<T>,
  ranks: [Int],
) -> List<List<T>> {
  require steps.all(
    step => step.low < window.size and step.high < window.size and step.low != step.high
  )
  require ranks.all(rank => 0 <= rank < window.size)
  claim result.size == ranks.size
  claim every index, rank in ranks {
    is_filtered_signal(result[index], steps, signal, window, edge, rank)
  }

  places = kept_places(window, signal.size, edge)
  proof filter_is_range(
    signal.size,
    places.from,
    places.to,
    place => edges.is_kept(place, window, signal.size, edge),
  )
  var filtered = with_room<T>(ranks.size, places.size())
  var table = List.filled(window.size, List<T>()), from = places.from
  while from < places.to {
    invariant places.from <= from <= places.to
    invariant every index, rank in ranks {
      is_filtered_run(filtered[index], places.from, from, steps, signal, window, edge, rank)
    }

    strip = Span { from, to: min(from + strip_width, places.to) }
    for position, offset in window {
      invariant every done in 0..position {
        is_shifted(table[done], signal, window[done], strip, edge)
      }

      table[position].clear()
      edges.append_shifted(signal, offset, strip.from, strip.to, edge, edit table[position])
    }

    spec windows = table
    columns.apply(steps, edit table, strip.size())
    proof strip_is_filtered(table, windows, strip, steps, signal, window, edge)
    for index, rank in ranks {
      invariant every other in 0..ranks.size {
        is_filtered_run(
          filtered[other],
          places.from,
          if other < index { strip.to } else { from },
          steps,
          signal,
          window,
          edge,
          ranks[other],
        )
      }

      filtered[index].extend(table[rank])
    }

    from = strip.to
  }

  filtered
}

// Returns a filtered picture for each rank.
pub fn filter_picture<T: Ordered + Plain>(
  steps: [Step],
  picture: [List<T>],
  width: Size,
  window: [Offset],
  edge: Edge<T>,
  ranks: [Int],
) -> List<List<List<T>>> {
  require steps.all(
    step => step.low < window.size and step.high < window.size and step.low != step.high
  )
  require ranks.all(rank => 0 <= rank < window.size)
  require picture.all(row => row.size == width)
  claim result.size == ranks.size
  claim every index, rank in ranks {
    is_filtered_picture(result[index], steps, picture, window, edge, rank)
  }

  rows = kept_places(window.map(offset => offset.down), picture.size, edge)
  places = kept_places(window.map(offset => offset.right), width, edge)
  proof kept_is_rectangle(picture.size, width, window, edge, rows, places)
  if edge is :inside and places.size() == 0 { return with_room<List<T>>(ranks.size, 0) }

  // Narrow rows share the table, since a step costs more to start than to take on a few columns.
  band_height = max(strip_width / max(places.size(), 1), 1)
  var filtered = with_room<List<T>>(ranks.size, rows.size())
  var table = List.filled(window.size, List<T>()), from = rows.from
  while from < rows.to {
    invariant rows.from <= from <= rows.to
    invariant every index, rank in ranks {
      is_filtered_area(
        filtered[index],
        rows.from,
        from,
        places.from,
        places.to,
        steps,
        picture,
        window,
        edge,
        rank,
      )
    }

    band = Span { from, to: min(from + band_height, rows.to) }
    var bands = filter_band(steps, picture, band, places, window, edge, ranks, edit table)
    for index in 0..ranks.size {
      invariant every other, rank in ranks {
        is_filtered_area(
          filtered[other],
          rows.from,
          if other < index { band.to } else { from },
          places.from,
          places.to,
          steps,
          picture,
          window,
          edge,
          rank,
        )
      }

      invariant every other in index..ranks.size {
        is_filtered_area(
          bands[other],
          from,
          band.to,
          places.from,
          places.to,
          steps,
          picture,
          window,
          edge,
          ranks[other],
        )
      }

      filtered[index].append(bands[index].take())
    }

    from = band.to
  }

  filtered
}

// Does that for just these places in just this band of rows.
fn filter_band<T: Ordered + Plain>(
  steps: [Step],
  picture: [List<T>],
  band: Span,
  places: Span,
  window: [Offset],
  edge: Edge<T>,
  ranks: [Int],
  edit table: [List<T>],
) -> List<List<List<T>>> {
  require steps.all(
    step => step.low < window.size and step.high < window.size and step.low != step.high
  )
  require ranks.all(rank => 0 <= rank < window.size)
  require band.to <= picture.size,
    band.size() <= strip_width,
    picture.all(row => places.to <= row.size)
  require table.size == window.size
  claim result.size == ranks.size
  claim every index, rank in ranks {
    is_filtered_area(
      result[index],
      band.from,
      band.to,
      places.from,
      places.to,
      steps,
      picture,
      window,
      edge,
      rank,
    )
  }

  var filtered = List.filled_by(ranks.size, _ => with_room<T>(band.size(), places.size()))
  var from = places.from
  while from < places.to {
    invariant filtered.all(rows => rows.size == band.size())
    invariant places.from <= from <= places.to
    invariant every index, rank in ranks {
      is_filtered_area(
        filtered[index],
        band.from,
        band.to,
        places.from,
        from,
        steps,
        picture,
        window,
        edge,
        rank,
      )
    }

    strip = Span { from, to: min(from + strip_width, places.to) }
    for position, offset in window {
      invariant table[..position].all(tile => tile.size == band.size() * strip.size())
      invariant every done in 0..position {
        is_tile(table[done], picture, band.from, band.to, strip, window[done], edge)
      }

      copy_tile(picture, band, strip, offset, edge, edit table[position])
    }

    spec windows = table
    columns.apply(steps, edit table, band.size() * strip.size())
    for index, rank in ranks {
      invariant every other in 0..ranks.size {
        is_filtered_area(
          filtered[other],
          band.from,
          band.to,
          places.from,
          if other < index { strip.to } else { from },
          steps,
          picture,
          window,
          edge,
          ranks[other],
        )
      }

      spec before = filtered[index]
      append_tile(table[rank], strip.size(), edit filtered[index])
      proof tile_is_filtered(
        before,
        filtered[index],
        table,
        windows,
        band,
        places.from,
        strip,
        steps,
        picture,
        window,
        edge,
        rank,
      )
    }

    from = strip.to
  }

  filtered
}

// A tile is a strip of places in each of a band's rows, which lie end to end in a row of the table.
// This replaces one with the items that are at this offset from its places.
fn copy_tile<T: Plain>(
  picture: [List<T>],
  band: Span,
  strip: Span,
  offset: Offset,
  edge: Edge<T>,
  edit tile: List<T>,
) {
  require band.to <= picture.size, strip.from < strip.to, picture.all(row => strip.to <= row.size)
  claim tile.size == band.size() * strip.size()
  claim is_tile(tile, picture, band.from, band.to, strip, offset, edge)

  tile.clear()
  for row in band.from..band.to {
    invariant is_tile(tile, picture, band.from, row, strip, offset, edge)

    spec before = tile
    line: [T] = if edges.index_read(row, offset.down, picture.size, edge) is some(index) {
      picture[index]
    } else {
      []
    }

    edges.append_shifted(line, offset.right, strip.from, strip.to, edge, edit tile)
    proof tile_grows(before, tile, picture, band.from, row, strip, offset, edge)
  }
}

// Appends each row of a tile to one of these rows.
fn append_tile<T: Plain>(tile: [T], width: Size, edit rows: [List<T>]) {
  require tile.size == rows.size * width
  claim every row in 0..rows.size {
    identical(rows[row], (old rows)[row] + tile[row * width..(row + 1) * width])
  }

  for row in 0..rows.size {
    invariant every other in 0..rows.size {
      identical(
        rows[other],
        if other < row {
          (old rows)[other] + tile[other * width..(other + 1) * width]
        } else {
          (old rows)[other]
        },
      )
    }

    rows[row].extend(tile[row * width..(row + 1) * width])
  }
}

// Returns this many empty lists. Each has room for exactly this many items, so it never has to
// grow.
fn with_room<T: Owned>(count: Size, size: Size) -> List<List<T>> {
  claim result.size == count
  claim every list in result { list.size == 0 }

  List.filled_by(count, _ => {
    var list = List<T>()
    list.reserve_exact(size)
    list
  })
}

// The claims above are written in terms of these definitions, which are never compiled.

// The items of the window around this place in a signal.
pub spec fn window_at<T: Plain>(signal: [T], place: Int, window: [Int], edge: Edge<T>) -> [T] {
  require signal.size > 0
  claim result.size == window.size

  window.map(offset => item_at(signal, place + offset, edge))
}

// Whether this has an item for each place that's kept, and it's exactly the one that the steps
// leave at this rank of the place's window.
pub spec fn is_filtered_signal<T: Ordered + Plain>(
  filtered: [T],
  steps: [Step],
  signal: [T],
  window: [Int],
  edge: Edge<T>,
  rank: Int,
) -> Bool {
  places = edges.kept(window, signal.size, edge)
  0 <= rank < window.size and filtered.size == places.size and every i, place in places {
    identical(filtered[i], outcome(steps, window_at(signal, place, window, edge))[rank])
  }
}

// The same for a picture. The edge rule finds a row just as it finds an item in one.
pub spec fn window_in<T: Plain>(
  picture: [List<T>],
  row: Int,
  place: Int,
  window: [Offset],
  edge: Edge<T>,
) -> [T] {
  require has_items(picture)
  claim result.size == window.size

  window.map(offset => item_in(picture, row + offset.down, place + offset.right, edge))
}

spec fn item_in<T: Plain>(picture: [List<T>], row: Int, place: Int, edge: Edge<T>) -> T {
  require has_items(picture)

  if edge is :fill(item) and edges.is_filled(row, picture.size, edge) {
    item
  } else {
    item_at(picture[edges.index_for(row, picture.size, edge)], place, edge)
  }
}

spec fn has_items<T: Exact>(picture: [List<T>]) -> Bool {
  picture.size > 0 and every row in picture { row.size > 0 }
}

// The places in this row of a picture that a result has an item for, in order.
pub spec fn kept_in_row<T: Plain>(
  row: Int,
  height: Int,
  width: Int,
  window: [Offset],
  edge: Edge<T>,
) -> [Int] {
  claim every place in result { 0 <= place < width }

  range_list(0, width)
    .filter(place => edge is not :inside or is_inside(row, place, height, width, window))
}

spec fn is_inside(row: Int, place: Int, height: Int, width: Int, window: [Offset]) -> Bool {
  every offset in window {
    0 <= row + offset.down < height and 0 <= place + offset.right < width
  }
}

// The rows of a picture that a result has, in order.
pub spec fn kept_rows<T: Plain>(height: Int, width: Int, window: [Offset], edge: Edge<T>) -> [Int] {
  claim every row in result { 0 <= row < height }

  range_list(0, height)
    .filter(row => edge is not :inside or kept_in_row(row, height, width, window, edge).size > 0)
}

// What `is_filtered_signal` says, of each row that's kept.
pub spec fn is_filtered_picture<T: Ordered + Plain>(
  filtered: [List<T>],
  steps: [Step],
  picture: [List<T>],
  window: [Offset],
  edge: Edge<T>,
  rank: Int,
) -> Bool {
  width = width_of(picture)
  rows = kept_rows(picture.size, width, window, edge)
  0 <= rank < window.size
    and has_width(picture, width)
    and filtered.size == rows.size
    and every i, row in rows {
      places = kept_in_row(row, picture.size, width, window, edge)
      filtered[i].size == places.size and every j, place in places {
        identical(
          filtered[i][j],
          outcome(steps, window_in(picture, row, place, window, edge))[rank],
        )
      }
    }
}
