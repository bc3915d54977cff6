part of trim

// The steps that `needed_steps` keeps.
spec fn needed(steps: [Step], is_wanted: [Bool]) -> [Step] {
  last = steps.last() else return []
  earlier = steps[..steps.size - 1]
  if is_wanted.get(last.low) == true or is_wanted.get(last.high) == true {
    needed(earlier, also_wanting(last, is_wanted)) + [last]
  } else {
    needed(earlier, is_wanted)
  }
}

spec fn also_wanting(step: Step, is_wanted: [Bool]) -> [Bool] {
  if max(step.low, step.high) >= is_wanted.size { return is_wanted }
  is_wanted.with_item_at(step.low, true).with_item_at(step.high, true)
}

proof fn needed_keeps_outputs(steps: [Step], is_wanted: [Bool]) {
  require all_fit(steps, is_wanted.size)
  claim keeps_outputs(needed(steps, is_wanted), steps, is_wanted)

  needed_keeps_outputs_of<Int>(steps, is_wanted)
  needed_keeps_outputs_of<u8>(steps, is_wanted)
  needed_keeps_outputs_of<F32>(steps, is_wanted)
  needed_keeps_outputs_of<F64>(steps, is_wanted)
}

proof fn needed_keeps_outputs_of<T: Ordered>(steps: [Step], is_wanted: [Bool]) {
  require all_fit(steps, is_wanted.size)
  claim keeps_outputs_of<T>(needed(steps, is_wanted), steps, is_wanted)

  // By induction, a last step either is kept and has the same two items, or touches nothing wanted.
  prove every items: List<T> {
    if items.size == is_wanted.size {
      agree_on(is_wanted, outcome(needed(steps, is_wanted), items), outcome(steps, items))
    }
  } by {
    trimming_is_safe(steps, is_wanted, items)
  }
}

// By induction from the last step. If that's kept, the earlier steps have to keep both its items.
proof fn trimming_is_safe<T: Exact + Ordered>(steps: [Step], is_wanted: [Bool], items: [T]) {
  require all_fit(steps, items.size), is_wanted.size == items.size
  claim agree_on(is_wanted, outcome(needed(steps, is_wanted), items), outcome(steps, items))

  if steps.last() is some(last) {
    trimming_is_safe(steps[..steps.size - 1], is_wanted, items)
    trimming_is_safe(steps[..steps.size - 1], also_wanting(last, is_wanted), items)
  }
}
