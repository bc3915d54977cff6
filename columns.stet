// Applies steps to many inputs at once, which are the columns of a table.

import ./steps { Step }

// Every step is taken on this many columns before the next ones are started, so that their items
// stay in the processor's cache.
const block_width = 512

// Every row has to be `width` items long.
pub simd fn apply<T: Ordered + Plain>(steps: [Step], edit rows: [List<T>], width: Size) {
  for from in 0..width by block_width {
    to = min(from + block_width, width)
    for step in steps {
      rows.edit_two(step.low, step.high, (edit lows, edit highs) => {
        order_pairs(edit lows[from..to], edit highs[from..to])
      })
    }
  }
}

inline fn order_pairs<T: Ordered + Plain>(edit lows: [T], edit highs: [T]) {
  require lows.size == highs.size

  for i in 0..lows.size {
    (first, second) = (lows[i], highs[i])
    lows[i] = if second < first { second } else { first }
    highs[i] = if second < first { first } else { second }
  }
}
