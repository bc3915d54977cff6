// This file is only here for its proofs. They follow whole uses of the package, from building a
// schedule to reading its outputs, and compare those with the standard sort.
import ./schedules
import ./steps { has_rank }

pub fn select(given: [Int], rank: Int) -> Int {
  claim succeeds == (0 <= rank < given.size)
  claim if succeeds { result == given.sorted()[rank] }

  var items = copy given
  schedules.selecting(items.size, [rank]).apply(edit items)
  proof rank_is_sorted_index(given, given.sorted(), items[rank], rank)
  items[rank]
}

pub fn sort(given: [Int]) -> List<Int> {
  claim succeeds and result == given.sorted()

  var items = copy given
  schedules.sorting(items.size).apply(edit items)
  prove every rank in 0..items.size { items[rank] == given.sorted()[rank] } by {
    rank_is_sorted_index(given, given.sorted(), items[rank], rank)
  }

  items
}

pub fn merge(first: [Int], second: [Int]) -> List<Int> {
  require first.is_sorted(), second.is_sorted()
  claim succeeds and result == (first + second).sorted()

  given = first + second
  var items = copy given
  schedules.merging(first.size, second.size).apply(edit items)
  prove every rank in 0..items.size { items[rank] == given.sorted()[rank] } by {
    rank_is_sorted_index(given, given.sorted(), items[rank], rank)
  }

  items
}

proof fn rank_is_sorted_index(items: [Int], sorted: [Int], value: Int, rank: Int) {
  require has_rank(items, value, rank), is_permutation(sorted, items), 0 <= rank < sorted.size
  require every j in 0..sorted.size {
    every i in 0..j { sorted[i] <= sorted[j] }
  }

  claim sorted[rank] == value

  if sorted[rank] < value {
    prove sorted[..rank + 1].count(item => item < value) == rank + 1
  } else if sorted[rank] > value {
    prove sorted[rank..].count(item => item <= value) == 0
  }
}
