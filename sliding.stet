// Slides steps over a line. The windows of a strip of places are copied into a table, a column for
// each, and the steps are taken on all of its columns at once.

import ./columns
import ./edges { Edge, Span, kept_places }
import ./steps { Step }

// The table has at most this many columns, however long the line is.
const strip_width = 2048

// Where one position of a window gets its items: from this line, at this offset from each place.
data Source<T: Plain> { line: [T], offset: Int }

// Returns a filtered signal for each rank.
pub fn filter_signal<T: Ordered + Plain>(
  steps: [Step],
  signal: [T],
  window: [Int],
  edge: Edge<T>,
  ranks: [Int],
) -> List<List<T>> {
  var table = List.filled(window.size, List<T>())
  sources = window.map(offset => Source { line: signal, offset })
  filter_line(steps, sources, edge, kept_places(window, signal.size, edge), ranks, edit table)
}

// Returns, for each rank, the items that the steps leave there at these places.
fn filter_line<T: Ordered + Plain>(
  steps: [Step],
  sources: [Source<T>],
  edge: Edge<T>,
  places: Span,
  ranks: [Int],
  edit table: [List<T>],
) -> List<List<T>> {
  var results = List.filled(ranks.size, List<T>())
  for edit result in results { result.reserve_exact(places.to - places.from) }

  var from = places.from
  while from < places.to {
    to = min(from + strip_width, places.to)
    for position, source in sources {
      table[position].clear()
      edges.append_shifted(source.line, source.offset, from, to, edge, edit table[position])
    }

    columns.apply(steps, edit table, to - from)
    for index, rank in ranks { results[index].extend(table[rank]) }
    from = to
  }

  results
}
