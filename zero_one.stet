// Definitions for claims about inputs of zeros and ones, and the zero-one principle, which carries
// those claims over to other items. Nothing here is compiled.

import ./steps { Step, after_step, has_rank, is_in_order, outcome }

pub spec fn is_zero_one(bits: [u8]) -> Bool {
  every bit in bits { bit <= 1 }
}

pub spec fn zeros(bits: [u8]) -> Int {
  claim 0 <= result <= bits.size

  bits.count(bit => bit == 0)
}

// Whether the positions from..to hold this many zeros, and then no others.
pub spec fn is_split(bits: [u8], from: Int, to: Int, count: Int) -> Bool {
  0 <= from
    and to <= bits.size
    and 0 <= count <= to - from
    and every i in from..to { (bits[i] == 0) == (i < from + count) }
}

// Whether the steps leave a zero at this position exactly if sorting would.
pub spec fn is_right_at(steps: [Step], bits: [u8], position: Int) -> Bool {
  0 <= position < bits.size and (outcome(steps, bits)[position] == 0) == (position < zeros(bits))
}

// Replaces each item that's below the limit with a zero, and the others with ones.
pub spec fn cut(items: [Int], limit: Int) -> [u8] {
  claim result.size == items.size and is_zero_one(result)
  claim every i in 0..items.size { (result[i] == 0) == (items[i] < limit) }

  items.map(item => if item < limit { u8(0) } else { u8(1) })
}

// An output has the right item if it's right for the cuts just below and just above that item.
pub proof fn zero_one_principle(steps: [Step], items: [Int], position: Int) {
  require 0 <= position < items.size

  spec found = outcome(steps, items)[position]

  require is_right_at(steps, cut(items, found), position),
    is_right_at(steps, cut(items, found + 1), position)

  claim has_rank(items, found, position)

  // The lower cut bounds how many items are less than the one that was found.
  steps_commute_with_cut(steps, items, found)

  // The upper cut bounds how many are no greater.
  steps_commute_with_cut(steps, items, found + 1)
}

pub proof fn steps_commute_with_cut(steps: [Step], items: [Int], limit: Int) {
  claim outcome(steps, cut(items, limit)) == cut(outcome(steps, items), limit)

  if steps.last() is some(last) {
    earlier = steps[..steps.size - 1]
    steps_commute_with_cut(earlier, items, limit)
  }
}

pub proof fn sorted_run_is_split(bits: [u8], from: Int, to: Int) {
  require 0 <= from <= to <= bits.size, is_in_order(bits, from, to)
  decreases to - from
  claim is_split(bits, from, to, zeros(bits[from..to]))

  if from < to { sorted_run_is_split(bits, from, to - 1) }
}
