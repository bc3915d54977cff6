// Removes the steps that can't affect some outputs.

part proofs/trim

import ./steps { Step, all_fit, outcome }

// Returns the steps that can affect a position that's marked in `is_wanted`.
pub fn needed_steps(steps: [Step], is_wanted: [Bool]) -> List<Step> {
  proved require all_fit(steps, is_wanted.size)
  claim all_fit(result, is_wanted.size)
  claim result == linked_steps(steps, is_wanted)
  claim keeps_outputs(result, steps, is_wanted)

  // Going back from the end, a position is needed if it's wanted or a later kept step reads it.
  var is_needed = copy is_wanted, kept = List<Step>()
  for at, step in reverse steps {
    invariant needed(steps[..at], is_needed) + kept.reversed() == needed(steps, is_wanted)
    invariant is_needed.size == is_wanted.size and every position in 0..is_wanted.size {
      is_needed[position] == reaches(steps[at..], position, is_wanted)
    }

    // So the steps that are kept are the linked ones.
    invariant kept.reversed() == linked_steps(steps[at..], is_wanted)

    if is_needed[step.low] or is_needed[step.high] {
      is_needed[step.low] = true
      is_needed[step.high] = true
      kept.push(step)
    }
  }

  kept.reverse()
  prove kept == needed(steps, is_wanted)
  proof needed_keeps_outputs(steps, is_wanted)
  kept
}

// Returns whether each position below the length is one of these.
pub fn marks(positions: [Int], length: Size) -> List<Bool> {
  proved require every position in positions { 0 <= position < length }
  claim result.size == length
  claim every position in 0..length { result[position] == positions.has(position) }

  var is_marked = List.filled(length, false)
  for position in positions { is_marked[position] = true }
  is_marked
}

// What `marks` has to return, for use in claims.
pub spec fn marked(positions: [Int], length: Size) -> [Bool] {
  range_list(0, length).map(position => positions.has(position))
}

// The steps whose items can reach a wanted position, in their order. This follows each step's items
// forward, where the code works back from the outputs.
pub spec fn linked_steps(steps: [Step], is_wanted: [Bool]) -> [Step] {
  first = steps.first() else return []
  later = linked_steps(steps[1..], is_wanted)
  if reaches(steps, first.low, is_wanted) { [first] + later } else { later }
}

// Whether the item at this position would end up at a wanted one, if the right steps swapped.
spec fn reaches(steps: [Step], position: Int, is_wanted: [Bool]) -> Bool {
  first = steps.first() else return is_wanted.get(position) == true
  if position == first.low or position == first.high {
    reaches(steps[1..], first.low, is_wanted) or reaches(steps[1..], first.high, is_wanted)
  } else {
    reaches(steps[1..], position, is_wanted)
  }
}

// Whether the kept steps leave the same item at each wanted position as all the steps do, for Ints,
// bytes and floats.
pub spec fn keeps_outputs(kept: [Step], steps: [Step], is_wanted: [Bool]) -> Bool {
  keeps_outputs_of<Int>(kept, steps, is_wanted)
    and keeps_outputs_of<u8>(kept, steps, is_wanted)
    and keeps_outputs_of<F32>(kept, steps, is_wanted)
    and keeps_outputs_of<F64>(kept, steps, is_wanted)
}

spec fn keeps_outputs_of<T: Ordered>(kept: [Step], steps: [Step], is_wanted: [Bool]) -> Bool {
  every items: List<T> {
    if items.size == is_wanted.size {
      agree_on(is_wanted, outcome(kept, items), outcome(steps, items))
    }
  }
}

spec fn agree_on<T: Exact>(is_wanted: [Bool], first: [T], second: [T]) -> Bool {
  first.size == is_wanted.size
    and second.size == is_wanted.size
    and every position in 0..is_wanted.size {
      if is_wanted[position] { identical(first[position], second[position]) }
    }
}
