import random
import ../helpers { Key, steps_of }

// Sorts and merges

test "a sorting schedule agrees with the standard sort" (given: List<Int>) {
  var items = copy given
  sorting(items.size).apply(edit items)
  expect items == given.sorted()
}

test "a merging schedule agrees with the standard sort" (first: List<Int>, second: List<Int>) {
  var items = first.sorted() + second.sorted()
  merging(first.size, second.size).apply(edit items)
  expect items == (first + second).sorted()
}

test "a merge doesn't refuse runs that aren't in order" {
  var items = [3, 1, 2, 4]
  merging(2, 2).apply(edit items)
  expect items == [2, 1, 3, 4]
}

fn is_key_greater(a: (Key, Text), b: (Key, Text)) -> Bool { a.0 > b.0 }

test "built schedules follow the caller's order, and keep items that tie in it" (
  first: List<(Key, Text)>,
  second: List<(Key, Text)>,
) {
  given = first + second
  keys = given.map(item => item.0).sorted().reversed()
  var whole = copy given
  var merged = first.sorted().reversed() + second.sorted().reversed()
  sorting(given.size).apply_with(edit whole, is_key_greater)
  merging(first.size, second.size).apply_with(edit merged, is_key_greater)
  for items in [whole, merged] {
    expect items.map(item => item.0) == keys and items.sorted() == given.sorted()
  }
}

test "sorts take as many steps as Knuth gives for Batcher's method" {
  expect List.filled_by(17, length => sorting(length).steps.size)
    == [0, 0, 1, 3, 5, 9, 12, 16, 19, 26, 31, 37, 41, 48, 53, 59, 63]
  expect sorting(1024).steps.size == 24_063
}

test "merges take as many steps as Knuth gives for Batcher's method" {
  expect List.filled_by(10, length => merging(length, length).steps.size)
    == [0, 1, 3, 6, 9, 13, 17, 21, 25, 30]
  expect merging(0, 5).steps.is_empty() and merging(5, 0).steps.is_empty()
}

test "a merge of three and two has these steps and rounds" {
  expect merging(3, 2).steps == steps_of([(0, 3), (2, 3), (1, 4), (1, 2), (3, 4)])
  expect "{merging(3, 2)}" == "0:3 1:4\n2:3\n1:2 3:4"
}

test "long schedules agree with the standard sort" {
  var rng = random.new(2)
  given = List.filled_by(each(1000, 1025), _ => rng.below(500))
  var whole = copy given
  var selected = copy given
  var merged = given[..333].sorted() + given[333..].sorted()
  sorting(given.size).apply_with(edit whole, (a, b) => a < b)
  selecting(given.size, [500]).apply(edit selected)
  merging(333, given.size - 333).apply(edit merged)
  expect whole == given.sorted() and merged == whole and selected[500] == whole[500]
}

// Selections

test "the median of nine takes 22 of the sort's 26 steps" (given: [Int; 9]) {
  median = selecting(9, [4])
  expect median.steps.size == 22 and median.outputs == [4]

  var items = given
  median.apply(edit items)
  expect items[4] == given.sorted()[4]
}

test "the least item takes one step for each of the others" {
  length = each(1..40)
  expect selecting(length, [0]).steps.size == length - 1
}

test "the greatest item takes one step for each of the others" {
  length = each(1..40)
  expect selecting(length, [length - 1]).steps.size == length - 1
}

type ShortLength = Int where 1 <= it <= 70

test "ranks take as many steps whichever end they're counted from" (
  length: ShortLength,
  picks: List<u8>,
) {
  ranks = picks.map(pick => Int(pick) % length)
  opposites = ranks.map(rank => length - 1 - rank)
  expect selecting(length, ranks).steps.size == selecting(length, opposites).steps.size
}

test "wanted outputs may be in any order, repeated, all or none" {
  expect selecting(5, [3, 0, 3]).outputs == [0, 3]
  expect selecting(5, [4, 3, 2, 1, 0]).steps == sorting(5).steps
  expect selecting(5, []).steps.is_empty() and selecting(0, []).outputs.is_empty()
}

test "a rank that's out of range is refused" {
  rank = each(-1, 9, Int.min_value(), Int.max_value())
  expect selecting(9, [4, rank]) fails NotAnOutput { position: rank }
}

test "a long selection refuses the first rank that's out of range without building anything" {
  expect selecting(3_000_000, [-1]) fails NotAnOutput { position: -1 }
  expect selecting(1_000_000, [0, 1_000_000, -1]) fails NotAnOutput { position: 1_000_000 }
  expect selecting(Size.largest(), [0, -1]) fails NotAnOutput { position: -1 }
}

test "a selection of the greatest of five has these steps and rounds" {
  expect selecting(5, [4]).steps == steps_of([(3, 4), (0, 1), (1, 2), (2, 4)])
  expect "{selecting(5, [4])}" == "3:4 0:1\n1:2\n2:4"
}
