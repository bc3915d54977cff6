// Slides steps over a signal, or over each row of a picture. The windows of a strip of places are
// copied into a table, a column for each, and the steps are taken on all of its columns at once.

import ./columns
import ./edges { Edge, Span, kept_places }
import ./steps { Step }

// The table has at most this many columns, however long the line is.
pub const strip_width = 2048

// An offset in a picture, in rows down and columns right. Either may be negative.
pub data Offset { down: Int, right: Int }

// Where one position of a window gets its items: from this line, at this offset from each place.
data Source<T: Plain> { line: [T], offset: Int }

// Returns a filtered signal for each rank.
pub fn filter_signal<T: Ordered + Plain>(
  steps: [Step],
  signal: [T],
  window: [Int],
  edge: Edge<T>,
  ranks: [Int],
) -> List<List<T>> {
  var table = List.filled(window.size, List<T>())
  sources = window.map(offset => Source { line: signal, offset })
  filter_line(steps, sources, edge, kept_places(window, signal.size, edge), ranks, edit table)
}

// Returns a filtered picture for each rank.
pub fn filter_picture<T: Ordered + Plain>(
  steps: [Step],
  picture: [List<T>],
  width: Size,
  window: [Offset],
  edge: Edge<T>,
  ranks: [Int],
) -> List<List<List<T>>> {
  rows = kept_places(window.map(offset => offset.down), picture.size, edge)
  places = kept_places(window.map(offset => offset.right), width, edge)
  var results = List.filled(ranks.size, List<List<T>>())
  if edge is :inside and places.from == places.to { return results }

  var table = List.filled(window.size, List<T>())
  for edit result in results { result.reserve_exact(rows.to - rows.from) }
  for row in rows.from..rows.to {
    sources = window.map(offset => source_in(picture, row, offset, edge))
    for index, line in take filter_line(steps, sources, edge, places, ranks, edit table) {
      results[index].push(line)
    }
  }

  results
}

fn source_in<T: Plain>(picture: [List<T>], row: Size, offset: Offset, edge: Edge<T>) -> Source<T> {
  require row < picture.size

  index = edges.index_read(row, offset.down, picture.size, edge)
    else return Source { line: [], offset: offset.right }
  Source { line: picture[index], offset: offset.right }
}

// Returns, for each rank, the items that the steps leave there at these places.
fn filter_line<T: Ordered + Plain>(
  steps: [Step],
  sources: [Source<T>],
  edge: Edge<T>,
  places: Span,
  ranks: [Int],
  edit table: [List<T>],
) -> List<List<T>> {
  var results = List.filled(ranks.size, List<T>())
  for edit result in results { result.reserve_exact(places.to - places.from) }

  var from = places.from
  while from < places.to {
    to = min(from + strip_width, places.to)
    for position, source in sources {
      table[position].clear()
      edges.append_shifted(source.line, source.offset, from, to, edge, edit table[position])
    }

    columns.apply(steps, edit table, to - from)
    for index, rank in ranks { results[index].extend(table[rank]) }
    from = to
  }

  results
}
