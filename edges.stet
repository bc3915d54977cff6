// What a window finds where it reaches outside a line, which is a signal or one row of a picture.

pub type Edge<T: Plain> =
  | nearest  // The nearest item stands in.
  | mirror   // The line is reflected without repeating its end, so a, b, c goes on b, a, b, c.
  | fill(T)  // This item stands in.
  | inside   // Only the places whose whole window is inside are kept.

// The places from..to of a line.
pub data Span { from: Size, to: Size } where from <= to

pub fn Span.size(self) -> Size { @to - @from }

// Returns the places of a line that a result keeps, given a window's offsets along it.
pub fn kept_places<T: Plain>(offsets: [Int], size: Size, edge: Edge<T>) -> Span {
  claim result.to <= size

  if edge is not :inside { return Span { from: 0, to: size } }

  var from = 0, to = size
  for offset in offsets {
    if not (-size < offset < size) { return Span { from: 0, to: 0 } }
    from = max(from, -offset)
    to = min(to, size - offset)
  }

  Span { from, to: max(from, to) }
}

// Returns the index that's read for this offset from a place, or none if the fill is.
pub fn index_read<T: Plain>(place: Size, offset: Int, size: Size, edge: Edge<T>) -> Int? {
  require place < size
  claim if result is some(index) { 0 <= index < size } else { edge is :fill(_) }

  if -place <= offset < size - place { return place + offset }
  match edge {
    :nearest | :inside => if offset < 0 { 0 } else { size - 1 }
    :mirror => {
      period = mirror_period(size)
      phase = mirror_phase(place, offset, period)
      if phase < size { phase } else { period - phase }
    }
    :fill(_) => none
  }
}

// Appends the item that's at this offset from each of the places from..to. An empty line is all
// fill, like a row that's outside a picture.
pub fn append_shifted<T: Plain>(
  line: [T],
  offset: Int,
  from: Size,
  to: Size,
  edge: Edge<T>,
  edit out: List<T>,
) {
  require from <= to, line.size > 0 or edge is :fill(_)
  claim out.size == old out.size + to - from

  if -from <= offset <= line.size - to {
    out.extend(line[from + offset..to + offset])
    return
  }

  match edge {
    :nearest | :inside => {
      append_padded(line, offset, from, to, line[0], line[line.size - 1], edit out)
    }
    :mirror => append_mirrored(line, offset, from, to, edit out)
    :fill(item) => append_padded(line, offset, from, to, item, item, edit out)
  }
}

// Does that with one item standing in for all that's before the line, and another for all after it.
fn append_padded<T: Plain>(
  line: [T],
  offset: Int,
  from: Size,
  to: Size,
  before: T,
  after: T,
  edit out: List<T>,
) {
  require from <= to
  claim out.size == old out.size + to - from

  if offset <= -to {
    out.grow_by(to - from, before)
  } else if offset >= line.size - from {
    out.grow_by(to - from, after)
  } else {
    (start, end) = (from + offset, to + offset)
    out.grow_by(max(-start, 0), before)
    out.extend(line[max(start, 0)..min(end, line.size)])
    out.grow_by(max(end - line.size, 0), after)
  }
}

// A mirrored line runs forward and backward in turn. Each run is copied whole, so a far offset
// costs little more than a near one.
fn append_mirrored<T: Plain>(line: [T], offset: Int, from: Size, to: Size, edit out: List<T>) {
  require from <= to, line.size > 0
  claim out.size == old out.size + to - from

  period = mirror_period(line.size)
  var place = from
  while place < to {
    phase = mirror_phase(place, offset, period)
    if phase < line.size {
      count = min(line.size - phase, to - place)
      out.extend(line[phase..phase + count])
      place += count
    } else {
      first = period - phase
      count = min(first, to - place)
      run_start = out.size
      out.extend(line[first + 1 - count..first + 1])
      out[run_start..].reverse()
      place += count
    }
  }
}

// A mirrored line repeats itself after this many items.
fn mirror_period(size: Size) -> Int { max(2 * size - 2, 1) }

// How far into a period the offset from this place is. Their plain sum could overflow.
fn mirror_phase(place: Size, offset: Int, period: Int) -> Int {
  require 0 < period <= 1 << 57

  (place + offset.floor_mod(period)) % period
}
