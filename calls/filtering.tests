import random
import ../helpers { Position, arbitrary, bits_of }

const signal_s: List<Int> = [4, 9, 2, 8, 3]

fn median_of(length: Size) -> Schedule { selecting(length, [length / 2]) }

fn medians<T: Ordered + Plain>(signal: [T], length: Size, edge: Edge<T>) -> List<T> {
  median_of(length).filter_signal(signal, centered_run(length), edge, length / 2)
}

fn any_edge() -> Edge<Int> {
  each(Edge<Int>.nearest, Edge<Int>.mirror, Edge<Int>.fill(-1), Edge<Int>.inside)
}

test "an even run has its extra item before the place" {
  expect centered_run(4) == [-2, -1, 0, 1] and centered_run(3) == [-1, 0, 1]
  expect centered_run(1) == [0] and centered_run(0).is_empty()
}

test "the median of three follows each edge rule, and leaves the signal as it was" {
  signal: List<Int> = [4, 9, 2, 8, 3]
  expect medians(signal, 3, :nearest) == [4, 4, 8, 3, 3]
  expect medians(signal, 3, :mirror) == [9, 4, 8, 3, 8]
  expect medians(signal, 3, :fill(5)) == [5, 4, 8, 3, 5]
  expect medians(signal, 3, :inside) == [4, 8, 3]
  expect signal == signal_s
}

test "there's a signal for each rank, in the order listed and with repeats" {
  expect selecting(4, [3, 0, 3]).filter_signal_ranks(signal_s, centered_run(4), :nearest, [3, 0, 3])
    == [[9, 9, 9, 9, 8], [4, 2, 2, 2, 2], [9, 9, 9, 9, 8]]
  expect selecting(4, []).filter_signal_ranks(signal_s, centered_run(4), :nearest, []).is_empty()
  expect sorting(0).filter_signal_ranks(signal_s, [], any_edge(), []).is_empty()
}

test "a window may trail, repeat an offset or leave out the place" {
  expect selecting(3, [2]).filter_signal(signal_s, [-2, -1, 0], :nearest, 2) == [4, 9, 9, 9, 8]
  expect selecting(3, [2]).filter_signal(signal_s, [-2, -1, 0], :inside, 2) == [9, 9, 8]
  expect selecting(3, [0]).filter_signal(signal_s, [1, 1, 3], :inside, 0) == [8, 2]
}

test "a signal may be shorter than the window, or empty" {
  expect medians([5, 1, 3], 9, :nearest) == [5, 3, 3]
  expect medians([5, 1, 3], 9, :mirror) == [3, 1, 3]
  expect medians([5, 1, 3], 9, :fill(0)) == [0, 0, 0]
  expect medians([5, 1, 3], 9, :inside).is_empty()
  expect medians([7], 9, :mirror) == [7]
  expect medians(List<Int>(), 9, any_edge()).is_empty()
}

test "an offset may be the greatest Int" {
  window = [Int.max_value()]
  expect sorting(1).filter_signal(signal_s, window, :nearest, 0) == [3, 3, 3, 3, 3]
  expect sorting(1).filter_signal(signal_s, window, :mirror, 0) == [9, 4, 9, 2, 8]
  expect sorting(1).filter_signal(signal_s, window, :inside, 0).is_empty()
}

test "a filter puts a NaN last, in both sizes of float" {
  signal = [1.0, F64.nan(), 3.0, 2.0, F64.nan(), F64.nan(), 6.0]
  expect "{medians(signal, 3, :nearest)}" == "[1, 3, 3, 3, NaN, NaN, 6]"
  expect "{medians(signal.map(F32), 3, :nearest)}" == "[1, 3, 3, 3, NaN, NaN, 6]"
}

test "a filter takes pairs, and puts one that contains a NaN last" {
  signal = [(1, F64.nan()), (3, 1.0), (2, 0.5)]
  expect "{medians(signal, 3, :fill((0, 0.0)))}" == "{[(3, 1.0), (3, 1.0), (2, 0.5)]}"
}

fn bits_in(lines: [List<F64>]) -> List<List<u64>> { lines.map(line => bits_of(line)) }

test "a filter keeps the sign of a zero, in both sizes of float" {
  zeros = [0.0, -0.0, 0.0]
  wide = sorting(2).filter_signal_ranks(zeros, centered_run(2), :inside, [0, 1])
  narrow = sorting(2).filter_signal_ranks(zeros.map(F32), centered_run(2), :inside, [0, 1])
  expect bits_in(wide) == bits_in([[0.0, -0.0], [-0.0, 0.0]])
  expect bits_in(narrow.map(line => line.map(F64))) == bits_in(wide)
}

test "a filter uses a hand-written schedule unchecked" {
  wrong = Schedule.of(:sort(3), [Step { low: 0, high: 1 }])
  expect wrong.filter_signal(signal_s, centered_run(3), :nearest, 1) == [4, 9, 9, 8, 8]
}

test "a wrong window, a wrong rank or a merge is refused, even over an empty signal" {
  (signal, edge) = (signal_s[..each(0, 5)], any_edge())
  expect median_of(9).filter_signal(signal, centered_run(8), edge, 4) fails WrongWindow {
    positions: 9,
    offsets: 8,
  }

  for rank in [3, 9, -1] {
    expect median_of(9).filter_signal(signal, centered_run(9), edge, rank) fails NotAnOutput {
      position: rank,
    }
  }

  expect merging(2, 2).filter_signal(signal, centered_run(4), edge, 0) fails NotASort {}
}

test "a wrong window or a merge is refused even if no rank is wanted" {
  expect median_of(9)
    .filter_signal_ranks(signal_s, centered_run(10), :mirror, []) fails WrongWindow { .. }
  expect merging(4, 0).filter_signal_ranks(signal_s, centered_run(4), :mirror, []) fails NotASort {}
}

test "the window is blamed before a rank, and a rank before a merge" {
  expect merging(2, 2).filter_signal(signal_s, centered_run(3), :mirror, 9) fails WrongWindow { .. }
  expect merging(2, 2).filter_signal(signal_s, centered_run(4), :mirror, 9) fails NotAnOutput { .. }
}

test "a filter's failures say what was wrong" {
  expect "{WrongWindow { positions: 9, offsets: 1 }}"
    == "the window has 1 offset, but the schedule has 9 positions"
  expect "{NotASort {}}" == "a merging schedule can't filter, since a window isn't two sorted runs"
}

const picture_p: List<List<Int>> = [[1, 9, 2, 7], [8, 3, 12, 4], [5, 11, 6, 10]]

fn offsets_of(pairs: [(Int, Int)]) -> List<Offset> {
  pairs.map(((down, right)) => Offset { down, right })
}

fn picture_medians(picture: [List<Int>], window: [Offset], edge: Edge<Int>) -> List<List<Int>> {
  median_of(window.size).filter_picture(picture, window, edge, window.size / 2)
}

test "a rectangle is listed row by row, and each side is centered as a run is" {
  expect centered_rectangle(2, 3)
    == offsets_of([(-1, -1), (-1, 0), (-1, 1), (0, -1), (0, 0), (0, 1)])
  expect centered_rectangle(3, 2)
    == offsets_of([(-1, -1), (-1, 0), (0, -1), (0, 0), (1, -1), (1, 0)])
  expect centered_rectangle(0, 1 << 56).is_empty() and centered_rectangle(1 << 56, 0).is_empty()
}

test "the 3 by 3 median follows each edge rule" {
  square = centered_rectangle(3, 3)
  expect picture_medians(picture_p, square, :nearest)
    == [[3, 3, 7, 7], [5, 6, 7, 7], [5, 6, 10, 10]]
  expect picture_medians(picture_p, square, :mirror) == [[3, 8, 4, 7], [8, 6, 7, 6], [5, 8, 6, 10]]
  expect picture_medians(picture_p, square, :fill(0)) == [[0, 2, 3, 0], [3, 6, 7, 4], [0, 5, 4, 0]]
  expect picture_medians(picture_p, square, :inside) == [[6, 7]]
}

test "a window may be a plus shape" {
  plus = offsets_of([(-1, 0), (0, -1), (0, 0), (0, 1), (1, 0)])
  expect picture_medians(picture_p, plus, :nearest) == [[1, 3, 7, 7], [5, 9, 4, 7], [5, 6, 10, 10]]
}

test "a window may be a diagonal" {
  picture = List.filled_by(7, row => List.filled_by(8, column => 10 * row + column))
  diagonal = List.filled_by(7, i => Offset { down: i, right: i })
  expect picture_medians(picture, diagonal, :inside) == [[33, 34]]
}

test "a window may be listed from right to left" {
  picture: List<List<Int>> = [[1, 2, 3, 4, 5]]
  leftward = List.filled_by(7, i => Offset { down: 0, right: 3 - i })
  no_steps = Schedule.of(:sort(7), [])
  expect no_steps.filter_picture(picture, leftward, :mirror, 0) == [[4, 5, 4, 3, 2]]
  expect no_steps.filter_picture(picture, leftward, :mirror, 6) == [[4, 3, 2, 1, 2]]
}

test "inside drops each row that has no place left" {
  expect picture_medians(picture_p, centered_rectangle(1, 3), :inside) == [[2, 7], [8, 4], [6, 10]]
  expect picture_medians(picture_p, centered_rectangle(3, 1), :inside) == [[5, 9, 6, 7]]
  expect picture_medians(picture_p, centered_rectangle(1, 5), :inside).is_empty()
}

test "a picture may have no rows, or empty ones" {
  (picture, edge) = (List.filled(each(0, 4), List<Int>()), any_edge())
  found = picture_medians(picture, centered_rectangle(3, 3), edge)
  expect if edge is :inside { found.is_empty() } else { found == picture }
}

test "there's a picture for each rank, in the order listed and with repeats" {
  above = offsets_of([(-1, 0), (0, 0)])
  greater: List<List<Int>> = [[8, 9, 12, 7], [8, 11, 12, 10]]
  expect sorting(2).filter_picture_ranks(picture_p, above, :inside, [1, 0, 1])
    == [greater, [[1, 3, 2, 4], [5, 3, 6, 4]], greater]
  expect sorting(2).filter_picture_ranks(picture_p, above, any_edge(), []).is_empty()
}

test "a picture with uneven rows is refused, even if no rank is wanted" {
  uneven: List<List<Int>> = [[1, 2], [3, 4], [5]]
  square = centered_rectangle(3, 3)
  expect median_of(9).filter_picture(uneven, square, any_edge(), 4) fails UnevenRow { index: 2 }
  expect median_of(9).filter_picture_ranks(uneven, square, :inside, []) fails UnevenRow { index: 2 }
  expect picture_medians([[], [1]], square, :mirror) fails UnevenRow { index: 1 }
}

test "a wrong window, a wrong rank or a merge is refused for a picture too" {
  (picture, square) = (picture_p[..each(0, 3)], centered_rectangle(2, 2))
  expect median_of(9).filter_picture(picture, square, :mirror, 4) fails WrongWindow { .. }
  expect median_of(4).filter_picture(picture, square, :mirror, 1) fails NotAnOutput { position: 1 }
  expect merging(2, 2).filter_picture(picture, square, :mirror, 1) fails NotASort {}
  expect merging(2, 2).filter_picture([[1], [1, 2]], square, :mirror, 1) fails NotASort {}
}

// The plain version of a filter, which takes one window at a time through `apply`. A signal is a
// picture with one row.

// Returns the index that stands in for this one, or none if it's outside and nothing does.
fn plain_index(at: i128, size: Size, edge: Edge<F64>) -> Int? {
  if 0 <= at < size { return Int(at) }
  match edge {
    :nearest => if at < 0 { 0 } else { size - 1 }
    :mirror => {
      var there_and_back = List.filled_by(size, i => i)
      for i in reverse 1..size - 1 { there_and_back.push(i) }
      there_and_back[Int((if at < 0 { -at } else { at }) % there_and_back.size)]
    }
    :fill(_) | :inside => none
  }
}

// Returns none if the place isn't kept.
fn plain_window(
  picture: [List<F64>],
  row: Size,
  column: Size,
  window: [Offset],
  edge: Edge<F64>,
) -> List<F64>? {
  var items = List<F64>()
  for offset in window {
    y = plain_index(i128(row) + offset.down, picture.size, edge)
    x = plain_index(i128(column) + offset.right, picture[row].size, edge)
    if y is some(down) and x is some(across) {
      items.push(picture[down][across])
    } else {
      :fill(item) = edge else return none
      items.push(item)
    }
  }

  items
}

fn plain_filter(
  schedule: Schedule,
  picture: [List<F64>],
  window: [Offset],
  edge: Edge<F64>,
  rank: Int,
) -> List<List<F64>> {
  var rows = List<List<F64>>()
  for row in 0..picture.size {
    var found = List<F64>()
    for column in 0..picture[row].size {
      var items = plain_window(picture, row, column, window, edge) else continue
      schedule.apply(edit items)
      found.push(items[rank])
    }

    if edge is not :inside or not found.is_empty() { rows.push(found) }
  }

  rows
}

// Filters the picture, and its first row as a signal, with every edge rule.
fn expect_plain_results(schedule: Schedule, picture: [List<F64>], window: [Offset], ranks: [Int]) {
  for edge in [Edge<F64>.nearest, :mirror, :fill(-0.0), :fill(F64.nan()), :inside] {
    expect schedule.filter_picture_ranks(picture, window, edge, ranks).map(bits_in)
      == ranks.map(rank => bits_in(plain_filter(schedule, picture, window, edge, rank)))

    signal = picture.first() else continue
    flat = window.map(offset => Offset { ..offset, down: 0 })
    found = schedule.filter_signal_ranks(signal, window.map(offset => offset.right), edge, ranks)
    expect bits_in(found) == bits_in(
      ranks.map(rank => plain_filter(schedule, picture[..1], flat, edge, rank).flatten())
    )
  }
}

// About half of the items are ones that tie but differ, and the rest are seldom alike.
fn random_picture(height: Size, width: Size, seed: Int) -> List<List<F64>> {
  var rng = random.new(seed)
  List.filled_by(height, _ => List.filled_by(width, _ => {
    [0.0, -0.0, F64.nan()].get(rng.below(6)) else (rng.float() - 0.5)
  }))
}

const window_size = 4

type WindowPosition = Int where 0 <= it < window_size
type Side = Int where 0 <= it <= 7
type Near = Int where -3 <= it <= 3
type Reach = near(Near) | past_the_edge(i8) | far(Int)

fn Reach.offset(self) -> Int {
  match self {
    :near(offset) => offset
    :past_the_edge(offset) => Int(offset) / 8
    :far(offset) => offset
  }
}

// Pairs are drawn from just the window's positions, so that `arbitrary` has few to leave out.
fn widened(pair: (WindowPosition, WindowPosition)) -> (Position, Position) { (pair.0, pair.1) }

test "any steps over a small window give what the plain version does" (
  pairs: List<(WindowPosition, WindowPosition)>,
  offsets: [(Near, Near); window_size],
  ranks: [WindowPosition; 3],
  height: Side,
  width: Side,
  seed: u8,
) {
  expect_plain_results(
    arbitrary(:sort(window_size), pairs.map(widened)),
    random_picture(height, width, seed),
    offsets.map(((down, right)) => Offset { down, right }),
    ranks.map(rank => Int(rank)),
  )
}

test "any steps over a window that reaches any distance give what the plain version does" (
  pairs: List<(WindowPosition, WindowPosition)>,
  offsets: [(Reach, Reach); window_size],
  height: Side,
  width: Side,
  seed: u8,
) {
  window = offsets.map(((down, right)) => Offset { down: down.offset(), right: right.offset() })
  expect_plain_results(
    arbitrary(:sort(window_size), pairs.map(widened)),
    random_picture(height, width, seed),
    window,
    [0, 1, 2, 3],
  )
}

test "the farthest offsets in both directions give what the plain version does" {
  (least, greatest) = (Int.min_value(), Int.max_value())
  window = offsets_of([(least, greatest), (greatest, least), (0, least), (greatest, 0)])
  picture = random_picture(each(1, 2, 4), each(1, 2, 6), 1)
  expect_plain_results(arbitrary(:sort(window_size), []), picture, window, [0, 1, 2, 3])
}

test "no place is missed or misread where one strip of a long row meets the next" {
  width = sliding.strip_width + each(-1, 0, 1, sliding.strip_width + 700)
  reach = each(1, sliding.strip_width + 300)
  window = offsets_of([(0, -reach), (1, 0), (0, reach)])
  expect_plain_results(sorting(3), random_picture(2, width, 2), window, [2, 0])
}

test "no place is missed or misread where one band of a narrow picture's rows meets the next" {
  width = each(1, 7, sliding.strip_width / 2)
  height = sliding.strip_width / width + each(0, 1, 5)
  window = offsets_of([(-1, 0), (0, min(width - 1, 2)), (2, 0)])
  expect_plain_results(sorting(3), random_picture(height, width, 3), window, [2, 0])
}

// With 400 positions, the table has room for about 327 columns.
test "no place is missed or misread where a large window leaves room for fewer rows in a band" {
  (height, width) = each((45, 21), (4, 162), (3, 163), (2, 330))
  least = Schedule.of(:sort(400), List.filled_by(399, i => Step { low: 0, high: i + 1 }))
  expect_plain_results(least, random_picture(height, width, 4), centered_rectangle(20, 20), [0])
}

type RunSize = Int where 1 <= it <= 10

// With no steps, each rank gives the items at one offset.
fn expect_plain_windows(picture: [List<F64>], window: [Offset]) {
  ranks = List.filled_by(window.size, rank => rank)
  expect_plain_results(Schedule.of(:sort(window.size), []), picture, window, ranks)
}

test "offsets that lie side by side give what the plain version does" (
  runs: [(Near, Reach, RunSize); 2],
  height: Side,
  narrow_width: Side,
  is_wide: Bool,
  seed: u8,
) {
  var window = List<Offset>()
  for (down, reach, size) in runs {
    for i in 0..size { window.push(Offset { down, right: reach.offset() +% i }) }
  }

  width = if is_wide { narrow_width + 12 } else { narrow_width }
  expect_plain_windows(random_picture(height / 2, width, seed), window)
}

test "the least Int isn't read as the offset that lies beside the greatest" {
  first = Int.max_value() - each(3, 7, 15)
  window = List.filled_by(16, i => Offset { down: 1, right: first +% i })
  expect_plain_windows(random_picture(3, each(1, 6), 5), window)
}

test "offsets that lie side by side are read rightly where one strip meets the next" {
  expect_plain_windows(random_picture(1, sliding.strip_width + 9, 6), centered_rectangle(1, 7))
}
