// What a window finds where it reaches outside a line, which is a signal or one row of a picture.

part proofs/edges

pub type Edge<T: Plain> =
  | nearest  // The nearest item stands in.
  | mirror   // The line is reflected without repeating its end, so a, b, c goes on b, a, b, c.
  | fill(T)  // This item stands in.
  | inside   // Only the places whose whole window is inside are kept.

// The places from..to of a line.
pub data Span { from: Size, to: Size } where from <= to

pub fn Span.size(self) -> Size { @to - @from }

// Returns the places of a line that a result keeps, given a window's offsets along it.
pub fn kept_places<T: Plain>(offsets: [Int], size: Size, edge: Edge<T>) -> Span {
  claim result.to <= size
  claim every place in 0..size {
    (result.from <= place < result.to) == is_kept(place, offsets, size, edge)
  }

  if edge is not :inside { return Span { from: 0, to: size } }

  var from = 0, to = size
  for offset in offsets {
    if not (-size < offset < size) { return Span { from: 0, to: 0 } }
    from = max(from, -offset)
    to = min(to, size - offset)
  }

  Span { from, to: max(from, to) }
}

// Returns the index that's read for this offset from a place, or none if the fill is.
pub fn index_read<T: Plain>(place: Size, offset: Int, size: Size, edge: Edge<T>) -> Int? {
  require place < size
  claim if result is some(index) { 0 <= index < size } else { edge is :fill(_) }
  claim (result is none) == is_filled(place + offset, size, edge)
  claim if result is some(index) { index == index_for(place + offset, size, edge) }

  if -place <= offset < size - place { return place + offset }
  match edge {
    :nearest | :inside => if offset < 0 { 0 } else { size - 1 }
    :mirror => {
      period = mirror_period(size)
      phase = mirror_phase(place, offset, period)
      proof reflected_run(place + offset, phase, size)
      if phase < size { phase } else { period - phase }
    }
    :fill(_) => none
  }
}

// Appends the item that's at this offset from each of the places from..to, which may go on past the
// line's end. An empty line is all fill, like a row that's outside a picture.
pub fn append_shifted<T: Plain>(
  line: [T],
  offset: Int,
  from: Size,
  to: Size,
  edge: Edge<T>,
  edit out: List<T>,
) {
  require from <= to, from < line.size or edge is :fill(_)
  claim out.size == old out.size + to - from
  claim identical(out[..old out.size], old out)
  claim every i in old out.size..out.size {
    identical(out[i], item_at(line, from + offset + i - old out.size, edge))
  }

  if -from <= offset <= line.size - to {
    out.extend(line[from + offset..to + offset])
    return
  }

  match edge {
    :nearest | :inside => {
      append_padded(line, offset, from, to, line[0], line[line.size - 1], edit out)
    }
    :mirror => append_mirrored(line, offset, from, to, edit out)
    :fill(item) => append_padded(line, offset, from, to, item, item, edit out)
  }
}

// Does that with one item standing in for all that's before the line, and another for all after it.
fn append_padded<T: Plain>(
  line: [T],
  offset: Int,
  from: Size,
  to: Size,
  before: T,
  after: T,
  edit out: List<T>,
) {
  require from <= to
  claim out.size == old out.size + to - from

  if offset <= -to {
    append_copies(before, to - from, edit out)
  } else if offset >= line.size - from {
    append_copies(after, to - from, edit out)
  } else {
    (start, end) = (from + offset, to + offset)
    append_copies(before, max(-start, 0), edit out)
    out.extend(line[max(start, 0)..min(end, line.size)])
    append_copies(after, max(end - line.size, 0), edit out)
  }
}

// This is `grow_by`, except that it doesn't look at the item. That has a quicker way to add zeros.
fn append_copies<T: Plain>(item: T, count: Size, edit out: List<T>) {
  claim out.size == old out.size + count
  claim identical(out[..old out.size], old out)
  claim every i in old out.size..out.size { identical(out[i], item) }

  copies = [item; 32]
  var left = count
  while left > 0 {
    added = min(left, copies.size)
    out.extend(copies[..added])
    left -= added
  }
}

// A mirrored line runs forward and backward in turn. Each run is copied whole, so a far offset
// costs little more than a near one.
fn append_mirrored<T: Plain>(line: [T], offset: Int, from: Size, to: Size, edit out: List<T>) {
  require from <= to, from < line.size
  claim out.size == old out.size + to - from
  claim identical(out[..old out.size], old out)
  claim every i in old out.size..out.size {
    identical(out[i], line[reflected(from + offset + i - old out.size, line.size)])
  }

  period = mirror_period(line.size)
  var place = from, phase = mirror_phase(from, offset, period)
  while place < to {
    // The runs so far are the mirrored line's items.
    invariant every i in old out.size..out.size {
      identical(out[i], line[reflected(from + offset + i - old out.size, line.size)])
    }

    // The next run goes on from this far into a period.
    invariant phase == (place + offset).floor_mod(period)

    proof reflected_run(place + offset, phase, line.size)
    is_forward = phase < line.size
    count = min(if is_forward { line.size - phase } else { period - phase }, to - place)
    if is_forward {
      out.extend(line[phase..phase + count])
    } else {
      append_reversed(line[period - phase + 1 - count..period - phase + 1], edit out)
    }

    place += count
    phase = wrapped(phase + count, period)
  }
}

// This reads the items again, since `reverse` is slow on a few that have only just been written.
inline fn append_reversed<T: Plain>(items: [T], edit out: List<T>) {
  claim out.size == old out.size + items.size
  claim identical(out, old out + items.reversed())

  start = out.size
  out.extend(items)
  edit added = out[start..]
  for i in 0..added.size { added[i] = items[items.size - 1 - i] }
}

// A mirrored line repeats itself after this many items.
fn mirror_period(size: Size) -> Int { max(2 * size - 2, 1) }

// How far into a period the offset from this place is. Their plain sum could overflow.
fn mirror_phase(place: Size, offset: Int, period: Int) -> Int {
  require 0 < period <= 1 << 57, place <= period
  claim result == (place + offset).floor_mod(period)

  wrapped(place + offset.floor_mod(period), period)
}

// The remainder of a number that's less than two periods, without the cost of dividing.
fn wrapped(at: Int, period: Int) -> Int {
  require 0 <= at, 0 < period

  if at < period { at } else { at - period }
}

// The claims above are written in terms of these definitions, which are never compiled.

// Whether a result has an item for this place, given a window's offsets along the line.
pub spec fn is_kept<T: Plain>(place: Int, offsets: [Int], size: Int, edge: Edge<T>) -> Bool {
  edge is not :inside or every offset in offsets { 0 <= place + offset < size }
}

// The places that a result has an item for, in order.
pub spec fn kept<T: Plain>(offsets: [Int], size: Int, edge: Edge<T>) -> [Int] {
  claim every place in result { 0 <= place < size }

  range_list(0, size).filter(place => is_kept(place, offsets, size, edge))
}

// The item that a window finds at this index, which may be outside the line.
pub spec fn item_at<T: Plain>(line: [T], at: Int, edge: Edge<T>) -> T {
  require line.size > 0 or edge is :fill(_)

  if edge is :fill(item) and is_filled(at, line.size, edge) {
    item
  } else {
    line[index_for(at, line.size, edge)]
  }
}

pub spec fn is_filled<T: Plain>(at: Int, size: Int, edge: Edge<T>) -> Bool {
  edge is :fill(_) and not (0 <= at < size)
}

// The index that stands in for this one, unless a fill does.
pub spec fn index_for<T: Plain>(at: Int, size: Int, edge: Edge<T>) -> Int {
  claim if size > 0 { 0 <= result < size }
  claim if 0 <= at < size { result == at }

  if edge is :mirror { reflected(at, size) } else { max(0, min(at, size - 1)) }
}

// Reflects an index in the first item or the last, as often as it takes to land inside.
spec fn reflected(at: Int, size: Int) -> Int {
  decreases if at < 0 { 1 - 2 * at } else { 2 * at }
  claim if size > 0 { 0 <= result < size }

  if size <= 1 {
    0
  } else if at < 0 {
    reflected(-at, size)
  } else if at >= size {
    reflected(2 * (size - 1) - at, size)
  } else {
    at
  }
}
