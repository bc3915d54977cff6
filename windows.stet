// What a filter's result has to be, place by place. Only `Offset` is compiled.

import ./columns { has_width, width_of }
import ./edges { Edge, item_at }
import ./steps { Step, outcome }

// An offset in a picture, in rows down and columns right. Either may be negative.
pub data Offset { down: Int, right: Int }

// The items of the window around this place in a signal.
pub spec fn window_at<T: Plain>(signal: [T], place: Int, window: [Int], edge: Edge<T>) -> [T] {
  require signal.size > 0
  claim result.size == window.size

  window.map(offset => item_at(signal, place + offset, edge))
}

// Whether this has an item for each place that's kept, and it's exactly the one that the steps
// leave at this rank of the place's window.
pub spec fn is_filtered_signal<T: Ordered + Plain>(
  filtered: [T],
  steps: [Step],
  signal: [T],
  window: [Int],
  edge: Edge<T>,
  rank: Int,
) -> Bool {
  places = edges.kept(window, signal.size, edge)
  0 <= rank < window.size and filtered.size == places.size and every i, place in places {
    identical(filtered[i], outcome(steps, window_at(signal, place, window, edge))[rank])
  }
}

// The items of the window around this place in a row of a picture.
pub spec fn window_in<T: Plain>(
  picture: [List<T>],
  row: Int,
  place: Int,
  window: [Offset],
  edge: Edge<T>,
) -> [T] {
  require has_items(picture)
  claim result.size == window.size

  window.map(offset => item_in(picture, row + offset.down, place + offset.right, edge))
}

// The edge rule finds a row just as it finds an item in one.
pub spec fn item_in<T: Plain>(picture: [List<T>], row: Int, place: Int, edge: Edge<T>) -> T {
  require has_items(picture)

  if edge is :fill(item) and edges.is_filled(row, picture.size, edge) {
    item
  } else {
    item_at(picture[edges.index_for(row, picture.size, edge)], place, edge)
  }
}

pub spec fn has_items<T: Exact>(picture: [List<T>]) -> Bool {
  picture.size > 0 and every row in picture { row.size > 0 }
}

// The places in this row of a picture that a result has an item for, in order.
pub spec fn kept_in_row<T: Plain>(
  row: Int,
  height: Int,
  width: Int,
  window: [Offset],
  edge: Edge<T>,
) -> [Int] {
  claim every place in result { 0 <= place < width }

  range_list(0, width)
    .filter(place => edge is not :inside or is_inside(row, place, height, width, window))
}

pub spec fn is_inside(row: Int, place: Int, height: Int, width: Int, window: [Offset]) -> Bool {
  every offset in window {
    0 <= row + offset.down < height and 0 <= place + offset.right < width
  }
}

// The rows of a picture that a result has, in order.
pub spec fn kept_rows<T: Plain>(height: Int, width: Int, window: [Offset], edge: Edge<T>) -> [Int] {
  claim every row in result { 0 <= row < height }

  range_list(0, height)
    .filter(row => edge is not :inside or kept_in_row(row, height, width, window, edge).size > 0)
}

// How many places a row of a result has. Each row that's kept has as many.
pub spec fn kept_width<T: Plain>(height: Int, width: Int, window: [Offset], edge: Edge<T>) -> Int {
  first = kept_rows(height, width, window, edge).first() else return 0
  kept_in_row(first, height, width, window, edge).size
}

// How many places of a picture a result has an item for.
pub spec fn kept_count<T: Plain>(height: Int, width: Int, window: [Offset], edge: Edge<T>) -> Int {
  kept_rows(height, width, window, edge).size * kept_width(height, width, window, edge)
}

// What `is_filtered_signal` says, of each row that's kept.
pub spec fn is_filtered_picture<T: Ordered + Plain>(
  filtered: [List<T>],
  steps: [Step],
  picture: [List<T>],
  window: [Offset],
  edge: Edge<T>,
  rank: Int,
) -> Bool {
  width = width_of(picture)
  rows = kept_rows(picture.size, width, window, edge)
  0 <= rank < window.size
    and has_width(picture, width)
    and filtered.size == rows.size
    and every i, row in rows {
      places = kept_in_row(row, picture.size, width, window, edge)
      filtered[i].size == places.size and every j, place in places {
        identical(
          filtered[i][j],
          outcome(steps, window_in(picture, row, place, window, edge))[rank],
        )
      }
    }
}
