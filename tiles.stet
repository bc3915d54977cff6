// Copies a picture's items into the table, and the results back out. sliding.stet explains strips,
// bands and tiles.
//
// `fill_table` goes through the window's offsets, and chooses how to copy the tile of each:
//
//   Many offsets side by side, as in a row of a large rectangle, go to `copy_side_by_side`.
//     It gets one wider tile from `copy_tile`, and `cut_tile` cuts each offset's tile from that.
//   Any other offset goes straight to `copy_tile`.
//     If the tile is all inside the picture, that copies a slice of each row.
//     If it reaches outside, `copy_edge_tile` follows the edge rule.
//
// `copy_edge_tile` alone would give the same table. The other ways are only there for speed.

part of sliding

// With this many offsets side by side, it pays to copy their items together first.
const many_side_by_side = 7

// Fills the table with a tile for each of the window's offsets.
fn PictureFilter.fill_table(self, band: Span, strip: Span, edit table: [List<T>]) {
  require band.from < band.to <= @picture.size, strip.from < strip.to <= @width
  require band.size() <= strip_width, table.size == @window.size
  claim table.all(tile => tile.size == band.size() * strip.size())
  claim every position, offset in @window {
    @is_tile(table[position], offset, band.from, band.to, strip)
  }

  var from = 0
  while from < @window.size {
    // The positions so far have their tiles.
    invariant every done in 0..from {
      @is_tile(table[done], @window[done], band.from, band.to, strip)
    }

    count = count_side_by_side(@window[from..])
    if count >= many_side_by_side {
      @copy_side_by_side(@window[from..from + count], band, strip, edit table[from..from + count])
      from += count
    } else {
      @copy_tile(@window[from], band, strip, edit table[from])
      from += 1
    }
  }
}

// Returns how many of these offsets, from the first, lie side by side from left to right.
fn count_side_by_side(offsets: [Offset]) -> Size {
  require offsets.size > 0
  claim 1 <= result <= offsets.size
  claim is_side_by_side(offsets[..result])

  first = offsets[0]
  for i in 1..offsets.size {
    if offsets[i].down != first.down or first.right.checked_add(i) != offsets[i].right { return i }
  }

  offsets.size
}

// Copies the tiles of offsets that lie side by side. They overlap, so they're all cut from one
// wider tile, and the edge rule is only followed once.
fn PictureFilter.copy_side_by_side(
  self,
  offsets: [Offset],
  band: Span,
  strip: Span,
  edit tiles: [List<T>],
) {
  require band.from < band.to <= @picture.size, strip.from < strip.to <= @width
  require band.size() <= strip_width, 0 < offsets.size == tiles.size
  claim tiles.all(tile => tile.size == band.size() * strip.size())
  claim if is_side_by_side(offsets) {
    every i, offset in offsets { @is_tile(tiles[i], offset, band.from, band.to, strip) }
  }

  wide = Span { from: strip.from, to: strip.to + offsets.size - 1 }
  var whole = List<T>()
  whole.reserve_exact(band.size() * wide.size())
  @copy_tile(offsets[0], band, wide, edit whole)
  for i in 0..offsets.size {
    invariant if is_side_by_side(offsets) {
      every done in 0..i {
        @is_tile(tiles[done], offsets[done], band.from, band.to, strip)
      }
    }

    cut_tile(whole, band.size(), wide.size(), i, strip.size(), edit tiles[i])
    proof if is_side_by_side(offsets) {
      cut_is_tile(self, whole, offsets[0], tiles[i], offsets[i], band, wide, strip)
    }
  }
}

// Replaces a tile with `width` items from each row of a wider one, after skipping some.
fn cut_tile<T: Plain>(
  whole: [T],
  height: Size,
  whole_width: Size,
  skipped: Size,
  width: Size,
  edit tile: List<T>,
) {
  require whole.size == height * whole_width, 0 < width, skipped + width <= whole_width
  claim tile.size == height * width
  claim is_cut(tile, whole, whole_width, skipped, width)

  tile.clear()
  for row in 0..height {
    start = row * whole_width + skipped
    tile.extend(whole[start..start + width])
  }
}

// Replaces a tile with the items that are at this offset from its places. The strip may go on past
// the picture's right edge.
inline fn PictureFilter.copy_tile(
  self,
  offset: Offset,
  band: Span,
  strip: Span,
  edit tile: List<T>,
) {
  require band.to <= @picture.size, strip.from < strip.to, strip.from < @width
  claim tile.size == band.size() * strip.size()
  claim @is_tile(tile, offset, band.from, band.to, strip)

  reaches_outside = not (-band.from <= offset.down <= @picture.size - band.to)
    or not (-strip.from <= offset.right <= @width - strip.to)
  if reaches_outside { return @copy_edge_tile(offset, band, strip, edit tile) }

  tile.clear()
  for row in band.from..band.to {
    tile.extend(@picture[row + offset.down][strip.from + offset.right..strip.to + offset.right])
  }
}

// Does what `copy_tile` does, by the edge rule. This would do for any tile, but costs more to start
// than a small one does to copy.
fn PictureFilter.copy_edge_tile(self, offset: Offset, band: Span, strip: Span, edit tile: List<T>) {
  require band.to <= @picture.size, strip.from < strip.to, strip.from < @width
  claim tile.size == band.size() * strip.size()
  claim @is_tile(tile, offset, band.from, band.to, strip)

  tile.clear()
  for row in band.from..band.to {
    source = edges.index_read(row, offset.down, @picture.size, @edge)
    line: [T] = if source is some(index) { @picture[index] } else { [] }
    edges.append_shifted(line, offset.right, strip.from, strip.to, @edge, edit tile)
  }
}

// Appends each row of a tile to one of these rows.
fn append_tile<T: Plain>(tile: [T], width: Size, edit rows: [List<T>]) {
  require tile.size == rows.size * width
  claim every row in 0..rows.size {
    identical(rows[row], (old rows)[row] + tile[row * width..(row + 1) * width])
  }

  for row in 0..rows.size {
    invariant identical(rows[row..], (old rows)[row..])

    rows[row].extend(tile[row * width..(row + 1) * width])
  }
}
