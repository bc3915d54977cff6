// Removes the steps that can't affect some outputs.

import ./steps { Step }

// Returns the steps that can affect a position that's marked in `is_wanted`.
pub fn needed_steps(steps: [Step], is_wanted: [Bool]) -> List<Step> {
  // Going back from the end, a position is needed if it's wanted or a later kept step reads it.
  var is_needed = copy is_wanted, kept = List<Step>()
  for step in reverse steps {
    if is_needed[step.low] or is_needed[step.high] {
      is_needed[step.low] = true
      is_needed[step.high] = true
      kept.push(step)
    }
  }

  kept.reverse()
  kept
}
