fn shifted(line: [Int], offset: Int, from: Size, to: Size, edge: Edge<Int>) -> List<Int> {
  var out = List<Int>()
  append_shifted(line, offset, from, to, edge, edit out)
  out
}

test "each edge rule goes on in both directions" {
  (edge, extended) = each(
    (Edge<Int>.nearest, [1, 1, 1, 1, 1, 1, 1, 2, 3, 3, 3, 3, 3, 3, 3]),
    (Edge<Int>.mirror, [3, 2, 1, 2, 3, 2, 1, 2, 3, 2, 1, 2, 3, 2, 1]),
    (Edge<Int>.fill(0), [0, 0, 0, 0, 0, 0, 1, 2, 3, 0, 0, 0, 0, 0, 0]),
  )

  for offset in -6..=6 {
    for to in 1..=3 {
      for from in 0..to {
        expect shifted([1, 2, 3], offset, from, to, edge)
          == extended[6 + from + offset..6 + to + offset]
      }
    }
  }
}

test "a single item repeats in a mirror" (offset: Int) {
  expect shifted([7], offset, 0, 1, :mirror) == [7]
}

test "the farthest offsets don't overflow" {
  line = [1, 2, 3, 4]
  expect shifted(line, Int.max_value(), 0, 4, :nearest) == [4, 4, 4, 4]
  expect shifted(line, Int.min_value(), 0, 4, :nearest) == [1, 1, 1, 1]
  expect shifted(line, each(Int.min_value(), Int.max_value()), 0, 4, :fill(0)) == [0, 0, 0, 0]

  // The period is 6. These offsets are 1 and 4 more than a multiple of it.
  expect shifted(line, Int.max_value(), 0, 4, :mirror) == [2, 3, 4, 3]
  expect shifted(line, Int.min_value(), 0, 4, :mirror) == [3, 2, 1, 2]
}
