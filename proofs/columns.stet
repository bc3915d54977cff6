part of columns

// Whether this one step has been taken on the columns from..to, and nothing else has changed.
spec fn took_step<T: Exact + Ordered>(
  step: Step,
  before: [List<T>],
  after: [List<T>],
  width: Int,
  from: Int,
  to: Int,
) -> Bool {
  fits(step, before.size)
    and after.size == before.size
    and has_width(before, width)
    and has_width(after, width)
    and every position in 0..before.size {
      every index in 0..width {
        is_swapped =
          from <= index < to and is_less(before[step.high][index], before[step.low][index])
        source = if is_swapped and position == step.low {
          step.high
        } else if is_swapped and position == step.high {
          step.low
        } else {
          position
        }

        identical(after[position][index], before[source][index])
      }
    }
}

proof fn one_more_step<T: Exact + Ordered>(
  steps: [Step],
  given: [List<T>],
  before: [List<T>],
  after: [List<T>],
  width: Int,
  from: Int,
  to: Int,
) {
  require steps.size > 0, took_steps(steps[..steps.size - 1], given, before, width, from, to)
  require took_step(steps[steps.size - 1], before, after, width, from, to)
  claim took_steps(steps, given, after, width, from, to)
}
