// Applies steps to many inputs at once, which are the columns of a table.
//
// Nothing here may have a `proved require`. See `is_valid_step` for why.

part proofs/columns

import ./steps {
  Step, after_step, all_fit, are_valid_steps, fits, goes_before, is_less, is_valid_step, outcome,
}

// Every step is taken on this many columns before the next ones are started, so that their items
// stay in the processor's cache.
const block_width = 512

// Takes the steps on every column.
pub simd fn apply<T: Ordered + Plain>(steps: [Step], edit rows: [List<T>], width: Size) {
  require are_valid_steps(steps, rows.size)
  require rows.all(row => row.size == width)
  claim took_steps(steps, old rows, rows, width, 0, width)

  // Each block is visited once and in order.
  claim before apply_to_block(taken, _, start, end) {
    taken == steps
      and start == apply_to_block.calls.size * block_width
      and end == min(start + block_width, width)
  }

  claim apply_to_block.calls.size == width.ceil_div(block_width)
  claim order_pair.calls.size == steps.size * width

  for block in 0..width.ceil_div(block_width) {
    invariant rows.all(row => row.size == width)
    invariant took_steps(steps, old rows, rows, width, 0, min(block * block_width, width))
    invariant order_pair.calls.size == steps.size * min(block * block_width, width)

    from = block * block_width
    apply_to_block(steps, edit rows, from, min(from + block_width, width))
  }
}

inline fn apply_to_block<T: Ordered + Plain>(
  steps: [Step],
  edit rows: [List<T>],
  from: Size,
  to: Size,
) {
  spec width = width_of(old rows)
  require are_valid_steps(steps, rows.size)
  require from <= to, rows.all(row => row.size == rows[0].size and to <= row.size)
  claim took_steps(steps, old rows, rows, width, from, to)

  // Each step is taken once and in order, on the whole block.
  claim before take_step(step, _, start, end) {
    steps.get(take_step.calls.size) == step and start == from and end == to
  }

  claim take_step.calls.size == steps.size
  claim order_pair.calls.size == steps.size * (to - from)

  for done, step in steps {
    // The rows keep their lengths, and the block has had the steps so far.
    invariant rows.all(row => to <= row.size)
    invariant took_steps(steps[..done], old rows, rows, width, from, to)
    invariant order_pair.calls.size == done * (to - from)

    spec before = rows
    take_step(step, edit rows, from, to)
    proof one_more_step(steps[..done + 1], old rows, before, rows, width, from, to)
  }
}

inline fn take_step<T: Ordered + Plain>(step: Step, edit rows: [List<T>], from: Size, to: Size) {
  spec width = width_of(old rows)
  require is_valid_step(step, rows.size)
  require from <= to, to <= rows[step.low].size, to <= rows[step.high].size
  claim if has_width(old rows, width) { took_step(step, old rows, rows, width, from, to) }
  claim order_pair.calls.size == to - from

  rows.edit_two(step.low, step.high, (edit lows, edit highs) => {
    order_pairs(edit lows[from..to], edit highs[from..to])
  })
}

inline fn order_pairs<T: Ordered + Plain>(edit lows: [T], edit highs: [T]) {
  require lows.size == highs.size
  claim every i in 0..lows.size {
    is_swapped = is_less((old highs)[i], (old lows)[i])
    identical(lows[i], if is_swapped { (old highs)[i] } else { (old lows)[i] })
      and identical(highs[i], if is_swapped { (old lows)[i] } else { (old highs)[i] })
  }

  // Each pair is compared once and in order.
  claim before order_pair(_, _, i) { i == order_pair.calls.size }
  claim order_pair.calls.size == lows.size

  for i in 0..lows.size { order_pair(edit lows, edit highs, i) }
}

inline fn order_pair<T: Ordered + Plain>(edit lows: [T], edit highs: [T], i: Size) {
  require i < lows.size, i < highs.size

  (first, second) = (lows[i], highs[i])
  lows[i] = if goes_before(second, first) { second } else { first }
  highs[i] = if goes_before(second, first) { first } else { second }
}

pub spec fn width_of<T: Exact>(rows: [List<T>]) -> Int {
  if rows.size == 0 { 0 } else { rows[0].size }
}

pub spec fn has_width<T: Exact>(rows: [List<T>], width: Int) -> Bool {
  every row in rows { row.size == width }
}

// The items at this index of each row.
pub spec fn column<T: Exact>(rows: [List<T>], index: Int) -> [T] {
  require every row in rows { 0 <= index < row.size }
  claim result.size == rows.size
  claim every position in 0..rows.size { identical(result[position], rows[position][index]) }

  rows.map(row => row[index])
}

// Whether the steps have been taken on the columns from..to, and nothing else has changed.
pub spec fn took_steps<T: Exact + Ordered>(
  steps: [Step],
  before: [List<T>],
  after: [List<T>],
  width: Int,
  from: Int,
  to: Int,
) -> Bool {
  after.size == before.size
    and has_width(before, width)
    and has_width(after, width)
    and every index in 0..width {
      given = column(before, index)
      identical(
        column(after, index),
        if from <= index < to { outcome(steps, given) } else { given },
      )
    }
}
