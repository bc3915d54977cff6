// Carries claims about Ints over to items of any type, in any order. Nothing here is compiled.
//
// Each item is given a key, which is the number of items that belong before it. Keys compare just
// as their items do, so the steps move both in the same way.

import ./steps {
  Step, after_step, after_step_by, fits, has_rank, is_in_order, is_less, outcome, outcome_by,
}

// Whether sorting the items would put this value, or one that ties with it, at the index `rank`.
pub spec fn has_rank_by<T: Any>(
  items: [T],
  value: T,
  rank: Int,
  is_before: fn(T, T) -> Bool,
) -> Bool {
  items.count(item => is_before(item, value)) <= rank
    and rank < items.count(item => not is_before(value, item))
}

pub spec fn is_in_order_by<T: Any>(
  items: [T],
  from: Int,
  to: Int,
  is_before: fn(T, T) -> Bool,
) -> Bool {
  0 <= from
    and to <= items.size
    and every i in from + 1..to { not is_before(items[i], items[i - 1]) }
}

spec fn key_of<T: Any>(value: T, items: [T], is_before: fn(T, T) -> Bool) -> Int {
  claim 0 <= result <= items.size

  items.count(item => is_before(item, value))
}

pub spec fn keys_of<T: Any>(items: [T], is_before: fn(T, T) -> Bool) -> [Int] {
  claim result.size == items.size
  claim every i in 0..items.size { result[i] == key_of(items[i], items, is_before) }
  claim every key in result { 0 <= key <= items.size }

  items.map(item => key_of(item, items, is_before))
}

// Whether the keys compare as the items at the same indexes do.
pub spec fn are_keys<T: Any>(keys: [Int], items: [T], is_before: fn(T, T) -> Bool) -> Bool {
  keys.size == items.size and every i in 0..items.size {
    every j in 0..items.size { is_before(items[i], items[j]) == (keys[i] < keys[j]) }
  }
}

pub proof fn keys_keep_order<T: Any>(items: [T], is_before: fn(T, T) -> Bool) {
  require is_strict_weak_order(items, is_before)
  claim are_keys(keys_of(items, is_before), items, is_before)
}

// Returns the index that the item at this position came from.
spec fn source_of(steps: [Step], keys: [Int], position: Int) -> Int {
  require 0 <= position < keys.size
  claim 0 <= result < keys.size

  last = steps.last() else return position
  earlier = steps[..steps.size - 1]
  before = outcome(earlier, keys)
  is_swapped = fits(last, keys.size) and before[last.high] < before[last.low]
  source_of(
    earlier,
    keys,
    if is_swapped and position == last.low {
      last.high
    } else if is_swapped and position == last.high {
      last.low
    } else {
      position
    },
  )
}

proof fn items_follow_keys<T: Any>(
  steps: [Step],
  keys: [Int],
  items: [T],
  position: Int,
  is_before: fn(T, T) -> Bool,
) {
  require are_keys(keys, items, is_before), 0 <= position < items.size

  spec source = source_of(steps, keys, position)
  claim outcome(steps, keys)[position] == keys[source]
  claim identical(outcome_by(steps, items, is_before)[position], items[source])

  if steps.last() is some(last) {
    earlier = steps[..steps.size - 1]
    items_follow_keys(earlier, keys, items, position, is_before)
    if fits(last, items.size) {
      items_follow_keys(earlier, keys, items, last.low, is_before)
      items_follow_keys(earlier, keys, items, last.high, is_before)
    }
  }
}

// An output has the right item if the same steps give it the right key.
pub proof fn rank_follows_key<T: Any>(
  steps: [Step],
  keys: [Int],
  items: [T],
  position: Int,
  is_before: fn(T, T) -> Bool,
) {
  require are_keys(keys, items, is_before), 0 <= position < items.size
  require has_rank(keys, outcome(steps, keys)[position], position)
  claim has_rank_by(items, outcome_by(steps, items, is_before)[position], position, is_before)

  items_follow_keys(steps, keys, items, position, is_before)
}

pub proof fn outcome_by_less<T: Ordered>(steps: [Step], items: [T]) {
  claim identical(outcome(steps, items), outcome_by(steps, items, is_less))

  if steps.size > 0 { outcome_by_less(steps[..steps.size - 1], items) }
}
