// Slides steps over a signal or a picture. The windows of some of its places are copied into a
// table, a column for each, and the steps are taken on all of those columns at once. The table has
// a row for each of the window's offsets, so the row at a rank then holds those places' results.
//
// The input is taken a piece at a time, so that the table stays small:
// - A strip is some neighboring places along a signal, or along a picture's rows.
// - A band is some neighboring rows of a picture that share the table. If the rows are wide, or the
//   window is large, it's just one row.
// - A tile is the items at one offset from a strip's places, in each of a band's rows. They lie end
//   to end, and make up one row of the table. tiles.stet copies them.

part tiles, proofs/sliding

import ./columns { column, has_width }
import ./edges { Edge, Span, item_at, kept_places }
import ./steps { Step, are_valid_steps, outcome }
import ./windows {
  Offset, has_items, is_filtered_picture, is_filtered_signal, is_inside, item_in, kept_count,
  kept_in_row, kept_rows, window_at, window_in,
}

// The table has at most this many columns, however large the input is.
pub const strip_width = 2048

// A picture's rows share the table only while it has at most this many items, and so stays in the
// processor's cache. A limit in bytes would be better, but a package can't ask for an item's size.
const shared_items = 1 << 17

pub data SignalFilter<T: Ordered + Plain> {
  steps: [Step],
  signal: [T],
  window: [Int],
  edge: Edge<T>,
  ranks: [Int],
} where are_valid_steps(steps, window.size), ranks.all(rank => 0 <= rank < window.size)

// Returns a filtered signal for each rank. It works a strip at a time.
pub fn SignalFilter.results(self) -> List<List<T>> {
  claim result.size == @ranks.size
  claim every index, rank in @ranks {
    is_filtered_signal(result[index], @steps, @signal, @window, @edge, rank)
  }

  claim if succeeds {
    columns.order_pair.calls.size == @steps.size * edges.kept(@window, @signal.size, @edge).size
  }

  places = kept_places(@window, @signal.size, @edge)
  proof kept_is_span(@window, @signal.size, @edge, places)
  var filtered = with_room<T>(@ranks.size, places.size())
  var table = List.filled(@window.size, List<T>()), from = places.from
  while from < places.to {
    invariant places.from <= from <= places.to
    invariant every index, rank in @ranks { @is_right(filtered[index], rank, places.from, from) }
    invariant columns.order_pair.calls.size == @steps.size * (from - places.from)

    strip = Span { from, to: min(from + strip_width, places.to) }
    for position, offset in @window {
      invariant every done in 0..position { @is_shifted(table[done], @window[done], strip) }

      table[position].clear()
      edges.append_shifted(@signal, offset, strip.from, strip.to, @edge, edit table[position])
    }

    spec given = table
    columns.apply(@steps, edit table, strip.size())
    proof strip_is_right(self, given, table, strip)
    for index, rank in @ranks {
      invariant every other in 0..@ranks.size {
        end = if other < index { strip.to } else { from }
        @is_right(filtered[other], @ranks[other], places.from, end)
      }

      filtered[index].extend(table[rank])
    }

    from = strip.to
  }

  filtered
}

pub data PictureFilter<T: Ordered + Plain> {
  steps: [Step],
  picture: [List<T>],
  width: Size,
  window: [Offset],
  edge: Edge<T>,
  ranks: [Int],
}
  where are_valid_steps(steps, window.size),
    ranks.all(rank => 0 <= rank < window.size),
    picture.all(row => row.size == width)

// Returns a filtered picture for each rank. It works a band at a time.
pub fn PictureFilter.results(self) -> List<List<List<T>>> {
  claim result.size == @ranks.size
  claim every index, rank in @ranks {
    is_filtered_picture(result[index], @steps, @picture, @window, @edge, rank)
  }

  claim if succeeds {
    columns.order_pair.calls.size == @steps.size * kept_count(@picture.size, @width, @window, @edge)
  }

  rows = kept_places(@window.map(offset => offset.down), @picture.size, @edge)
  places = kept_places(@window.map(offset => offset.right), @width, @edge)
  proof kept_is_rectangle(@picture.size, @width, @window, @edge, rows, places)
  if @edge is :inside and places.size() == 0 { return with_room<List<T>>(@ranks.size, 0) }

  band_height = rows_per_band(@window.size, places.size())
  table_width = min(band_height, rows.size()) * min(places.size(), strip_width)
  var filtered = with_room<List<T>>(@ranks.size, rows.size())
  var table = with_room<T>(@window.size, table_width), from = rows.from
  while from < rows.to {
    invariant rows.from <= from <= rows.to
    invariant columns.order_pair.calls.size == @steps.size * ((from - rows.from) * places.size())
    invariant every index, rank in @ranks {
      @is_right(filtered[index], rank, rows.from, from, places.from, places.to)
    }

    band = Span { from, to: min(from + band_height, rows.to) }
    var bands = @band_results(band, places, edit table)
    for index in 0..@ranks.size {
      invariant every other, rank in @ranks {
        end = if other < index { band.to } else { from }
        @is_right(filtered[other], rank, rows.from, end, places.from, places.to)
          and (other < index
            or @is_right(bands[other], rank, from, band.to, places.from, places.to))
      }

      filtered[index].append(bands[index].take())
    }

    from = band.to
  }

  filtered
}

// Does what `results` does, for just these places in just this band. It works a strip at a time.
fn PictureFilter.band_results(
  self,
  band: Span,
  places: Span,
  edit table: [List<T>],
) -> List<List<List<T>>> {
  require band.from < band.to <= @picture.size, band.size() <= strip_width, places.to <= @width
  require table.size == @window.size
  require band.size() <= 1 or band.size() * places.size() <= strip_width
  claim before columns.apply(taken, _, wide) { taken == @steps and wide <= strip_width }
  claim before columns.apply<T>(_, given, wide) {
    given.size == @window.size and wide <= band.size() * places.size()
  }

  claim result.size == @ranks.size
  claim every index, rank in @ranks {
    @is_right(result[index], rank, band.from, band.to, places.from, places.to)
  }

  claim if succeeds {
    columns.order_pair.calls.size == @steps.size * (band.size() * places.size())
  }

  var filtered = List.filled_by(@ranks.size, _ => with_room<T>(band.size(), places.size()))
  var from = places.from
  while from < places.to {
    invariant filtered.all(rows => rows.size == band.size())
    invariant columns.order_pair.calls.size == @steps.size * (band.size() * (from - places.from))
    invariant places.from <= from <= places.to
    invariant every index, rank in @ranks {
      @is_right(filtered[index], rank, band.from, band.to, places.from, from)
    }

    strip = Span { from, to: min(from + strip_width, places.to) }
    @fill_table(band, strip, edit table)
    spec given = table
    columns.apply(@steps, edit table, band.size() * strip.size())
    for index, rank in @ranks {
      invariant every other in 0..@ranks.size {
        end = if other < index { strip.to } else { from }
        @is_right(filtered[other], @ranks[other], band.from, band.to, places.from, end)
      }

      spec before = filtered[index]
      append_tile(table[rank], strip.size(), edit filtered[index])
      proof tile_is_right(self, given, table, rank, before, filtered[index], band, places, strip)
    }

    from = strip.to
  }

  filtered
}

// Returns the height of a band. Narrow rows share the table, since a step costs more to start than
// to take on a few columns.
fn rows_per_band(positions: Size, places: Size) -> Size {
  claim 1 <= result <= strip_width
  claim if result > 1 {
    result * places <= strip_width and positions * (result * places) <= shared_items
  }

  // Each row counts one more place, which leaves room for the wider tile in `copy_side_by_side`.
  shared_width = min(strip_width, shared_items / max(positions, 1))
  max(shared_width / (places + 1), 1)
}

// Returns empty lists that each have room for exactly `size` items, so that none has to grow.
fn with_room<T: Owned>(count: Size, size: Size) -> List<List<T>> {
  claim result.size == count
  claim every list in result { list.size == 0 }

  List.filled_by(count, _ => {
    var list = List<T>()
    list.reserve_exact(size)
    list
  })
}
