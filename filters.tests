const signal_s: List<Int> = [4, 9, 2, 8, 3]

fn median_of(length: Size) -> Schedule { selecting(length, [length / 2]) }

fn medians<T: Ordered + Plain>(signal: [T], length: Size, edge: Edge<T>) -> List<T> {
  median_of(length).filter_signal(signal, centered_run(length), edge, length / 2)
}

fn any_edge() -> Edge<Int> {
  each(Edge<Int>.nearest, Edge<Int>.mirror, Edge<Int>.fill(-1), Edge<Int>.inside)
}

test "an even run has its extra item before the place" {
  expect centered_run(4) == [-2, -1, 0, 1] and centered_run(3) == [-1, 0, 1]
  expect centered_run(1) == [0] and centered_run(0).is_empty()
}

test "the median of three follows each edge rule, and leaves the signal as it was" {
  signal: List<Int> = [4, 9, 2, 8, 3]
  expect medians(signal, 3, :nearest) == [4, 4, 8, 3, 3]
  expect medians(signal, 3, :mirror) == [9, 4, 8, 3, 8]
  expect medians(signal, 3, :fill(5)) == [5, 4, 8, 3, 5]
  expect medians(signal, 3, :inside) == [4, 8, 3]
  expect signal == signal_s
}

test "there's a signal for each rank, in the order listed and with repeats" {
  expect selecting(4, [3, 0, 3]).filter_signal_ranks(signal_s, centered_run(4), :nearest, [3, 0, 3])
    == [[9, 9, 9, 9, 8], [4, 2, 2, 2, 2], [9, 9, 9, 9, 8]]
  expect selecting(4, []).filter_signal_ranks(signal_s, centered_run(4), :nearest, []).is_empty()
  expect sorting(0).filter_signal_ranks(signal_s, [], any_edge(), []).is_empty()
}

test "a window may trail, repeat an offset or leave out the place" {
  expect selecting(3, [2]).filter_signal(signal_s, [-2, -1, 0], :nearest, 2) == [4, 9, 9, 9, 8]
  expect selecting(3, [2]).filter_signal(signal_s, [-2, -1, 0], :inside, 2) == [9, 9, 8]
  expect selecting(3, [0]).filter_signal(signal_s, [1, 1, 3], :inside, 0) == [8, 2]
}

test "a signal may be shorter than the window, or empty" {
  expect medians([5, 1, 3], 9, :nearest) == [5, 3, 3]
  expect medians([5, 1, 3], 9, :mirror) == [3, 1, 3]
  expect medians([5, 1, 3], 9, :fill(0)) == [0, 0, 0]
  expect medians([5, 1, 3], 9, :inside).is_empty()
  expect medians([7], 9, :mirror) == [7]
  expect medians(List<Int>(), 9, any_edge()).is_empty()
}

test "an offset may be the greatest Int" {
  window = [Int.max_value()]
  expect sorting(1).filter_signal(signal_s, window, :nearest, 0) == [3, 3, 3, 3, 3]
  expect sorting(1).filter_signal(signal_s, window, :mirror, 0) == [9, 4, 9, 2, 8]
  expect sorting(1).filter_signal(signal_s, window, :inside, 0).is_empty()
}

test "a filter puts a NaN last, in both sizes of float" {
  signal = [1.0, F64.nan(), 3.0, 2.0, F64.nan(), F64.nan(), 6.0]
  expect "{medians(signal, 3, :nearest)}" == "[1, 3, 3, 3, NaN, NaN, 6]"
  expect "{medians(signal.map(F32), 3, :nearest)}" == "[1, 3, 3, 3, NaN, NaN, 6]"
}

fn bits_in(lines: [List<F64>]) -> List<List<u64>> { lines.map(line => line.map(x => x.bits())) }

test "a filter keeps the sign of a zero, in both sizes of float" {
  zeros = [0.0, -0.0, 0.0]
  wide = sorting(2).filter_signal_ranks(zeros, centered_run(2), :inside, [0, 1])
  narrow = sorting(2).filter_signal_ranks(zeros.map(F32), centered_run(2), :inside, [0, 1])
  expect bits_in(wide) == bits_in([[0.0, -0.0], [-0.0, 0.0]])
  expect bits_in(narrow.map(line => line.map(F64))) == bits_in(wide)
}

test "a filter uses a hand-written schedule unchecked" {
  wrong = Schedule.of(:sort(3), [Step { low: 0, high: 1 }])
  expect wrong.filter_signal(signal_s, centered_run(3), :nearest, 1) == [4, 9, 9, 8, 8]
}

test "a wrong window, a wrong rank or a merge is refused, even over an empty signal" {
  (signal, edge) = (signal_s[..each(0, 5)], any_edge())
  expect median_of(9).filter_signal(signal, centered_run(8), edge, 4) fails WrongWindow {
    positions: 9,
    offsets: 8,
  }

  for rank in [3, 9, -1] {
    expect median_of(9).filter_signal(signal, centered_run(9), edge, rank) fails NotAnOutput {
      position: rank,
    }
  }

  expect merging(2, 2).filter_signal(signal, centered_run(4), edge, 0) fails NotASort {}
}

test "a wrong window or a merge is refused even if no rank is wanted" {
  expect median_of(9)
    .filter_signal_ranks(signal_s, centered_run(10), :mirror, []) fails WrongWindow { .. }
  expect merging(4, 0).filter_signal_ranks(signal_s, centered_run(4), :mirror, []) fails NotASort {}
}

test "a filter's failures say what was wrong" {
  expect "{WrongWindow { positions: 9, offsets: 1 }}"
    == "the window has 1 offset, but the schedule has 9 positions"
  expect "{NotASort {}}" == "a merging schedule can't filter, since a window isn't two sorted runs"
}

const picture_p: List<List<Int>> = [[1, 9, 2, 7], [8, 3, 12, 4], [5, 11, 6, 10]]

fn offsets_of(pairs: [(Int, Int)]) -> List<Offset> {
  pairs.map(((down, right)) => Offset { down, right })
}

fn picture_medians(picture: [List<Int>], window: [Offset], edge: Edge<Int>) -> List<List<Int>> {
  median_of(window.size).filter_picture(picture, window, edge, window.size / 2)
}

test "a rectangle is listed row by row, and each side is centered as a run is" {
  expect centered_rectangle(2, 3)
    == offsets_of([(-1, -1), (-1, 0), (-1, 1), (0, -1), (0, 0), (0, 1)])
  expect centered_rectangle(3, 2)
    == offsets_of([(-1, -1), (-1, 0), (0, -1), (0, 0), (1, -1), (1, 0)])
  expect centered_rectangle(0, 1 << 56).is_empty() and centered_rectangle(1 << 56, 0).is_empty()
}

test "the 3 by 3 median follows each edge rule" {
  square = centered_rectangle(3, 3)
  expect picture_medians(picture_p, square, :nearest)
    == [[3, 3, 7, 7], [5, 6, 7, 7], [5, 6, 10, 10]]
  expect picture_medians(picture_p, square, :mirror) == [[3, 8, 4, 7], [8, 6, 7, 6], [5, 8, 6, 10]]
  expect picture_medians(picture_p, square, :fill(0)) == [[0, 2, 3, 0], [3, 6, 7, 4], [0, 5, 4, 0]]
  expect picture_medians(picture_p, square, :inside) == [[6, 7]]
}

test "a window may be a plus shape" {
  plus = offsets_of([(-1, 0), (0, -1), (0, 0), (0, 1), (1, 0)])
  expect picture_medians(picture_p, plus, :nearest) == [[1, 3, 7, 7], [5, 9, 4, 7], [5, 6, 10, 10]]
}

test "inside drops each row that has no place left" {
  expect picture_medians(picture_p, centered_rectangle(1, 3), :inside) == [[2, 7], [8, 4], [6, 10]]
  expect picture_medians(picture_p, centered_rectangle(3, 1), :inside) == [[5, 9, 6, 7]]
  expect picture_medians(picture_p, centered_rectangle(1, 5), :inside).is_empty()
}

test "a picture may have no rows, or empty ones" {
  (picture, edge) = (List.filled(each(0, 4), List<Int>()), any_edge())
  found = picture_medians(picture, centered_rectangle(3, 3), edge)
  expect if edge is :inside { found.is_empty() } else { found == picture }
}

test "there's a picture for each rank, in the order listed and with repeats" {
  above = offsets_of([(-1, 0), (0, 0)])
  greater: List<List<Int>> = [[8, 9, 12, 7], [8, 11, 12, 10]]
  expect sorting(2).filter_picture_ranks(picture_p, above, :inside, [1, 0, 1])
    == [greater, [[1, 3, 2, 4], [5, 3, 6, 4]], greater]
  expect sorting(2).filter_picture_ranks(picture_p, above, any_edge(), []).is_empty()
}

test "a picture with uneven rows is refused, even if no rank is wanted" {
  uneven: List<List<Int>> = [[1, 2], [3, 4], [5]]
  square = centered_rectangle(3, 3)
  expect median_of(9).filter_picture(uneven, square, any_edge(), 4) fails UnevenRow { index: 2 }
  expect median_of(9).filter_picture_ranks(uneven, square, :inside, []) fails UnevenRow { index: 2 }
  expect picture_medians([[], [1]], square, :mirror) fails UnevenRow { index: 1 }
}

test "a wrong window, a wrong rank or a merge is refused for a picture too" {
  (picture, square) = (picture_p[..each(0, 3)], centered_rectangle(2, 2))
  expect median_of(9).filter_picture(picture, square, :mirror, 4) fails WrongWindow { .. }
  expect median_of(4).filter_picture(picture, square, :mirror, 1) fails NotAnOutput { position: 1 }
  expect merging(2, 2).filter_picture(picture, square, :mirror, 1) fails NotASort {}
}
