// Removes the steps that can't affect some outputs.

part proofs/trim

import ./steps { Step, all_fit, outcome }

// Returns the steps that can affect a position that's marked in `is_wanted`.
pub fn needed_steps(steps: [Step], is_wanted: [Bool]) -> List<Step> {
  proved require all_fit(steps, is_wanted.size)
  claim all_fit(result, is_wanted.size)
  claim every items: List<Int> {
    if items.size == is_wanted.size {
      agree_on(is_wanted, outcome(result, items), outcome(steps, items))
    }
  } by {
    trimming_is_safe(steps, is_wanted, items)
  }

  // Going back from the end, a position is needed if it's wanted or a later kept step reads it.
  var is_needed = copy is_wanted, kept = List<Step>()
  for at, step in reverse steps {
    invariant needed(steps[..at], is_needed) + kept.reversed() == needed(steps, is_wanted)

    if is_needed[step.low] or is_needed[step.high] {
      is_needed[step.low] = true
      is_needed[step.high] = true
      kept.push(step)
    }
  }

  kept.reverse()
  prove kept == needed(steps, is_wanted)
  kept
}

pub spec fn agree_on(is_wanted: [Bool], first: [Int], second: [Int]) -> Bool {
  first.size == is_wanted.size
    and second.size == is_wanted.size
    and every position in 0..is_wanted.size {
      if is_wanted[position] { first[position] == second[position] }
    }
}
