part of trim

// The steps that `needed_steps` keeps.
spec fn needed(steps: [Step], is_wanted: [Bool]) -> [Step] {
  last = steps.last() else return []
  earlier = steps[..steps.size - 1]
  if is_wanted.get(last.low) == true or is_wanted.get(last.high) == true {
    needed(earlier, also_wanting(last, is_wanted)) + [last]
  } else {
    needed(earlier, is_wanted)
  }
}

spec fn also_wanting(step: Step, is_wanted: [Bool]) -> [Bool] {
  if max(step.low, step.high) >= is_wanted.size { return is_wanted }
  is_wanted.with_item_at(step.low, true).with_item_at(step.high, true)
}

proof fn trimming_is_safe(steps: [Step], is_wanted: [Bool], items: [Int]) {
  require all_fit(steps, items.size), is_wanted.size == items.size
  claim agree_on(is_wanted, outcome(needed(steps, is_wanted), items), outcome(steps, items))

  if steps.last() is some(last) {
    trimming_is_safe(steps[..steps.size - 1], is_wanted, items)
    trimming_is_safe(steps[..steps.size - 1], also_wanting(last, is_wanted), items)
  }
}
