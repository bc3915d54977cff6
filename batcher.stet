// Batcher's odd-even merge, and the sort that's built from it, for any lengths. They're described
// in Knuth's The Art of Computer Programming, volume 3, section 5.3.4.

import ./steps { Step, all_fit }

// Returns steps that sort the items at the positions from..to.
pub fn sort_steps(from: Size, to: Size) -> List<Step> {
  decreases to - from
  claim all_fit(result, to)

  if to - from < 2 { return [] }
  middle = (from + to) / 2

  // allow(deep-input): each call halves the length.
  sort_steps(from, middle) + sort_steps(middle, to) + merge_steps(from, middle, to)
}

// Returns steps that merge the sorted runs at from..middle and middle..to.
pub fn merge_steps(from: Size, middle: Size, to: Size) -> List<Step> {
  require from <= middle <= to
  claim all_fit(result, to)

  merge_runs(positions(from, middle), positions(middle, to))
}

// Each run is a rising list of positions, and all of the first's come before the second's.
fn merge_runs(first: [Size], second: [Size]) -> List<Step> {
  proved require is_rising(first + second)
  decreases first.size + second.size
  claim terminates
  claim every step in result { step.low < step.high and (first + second).has(step.high) }

  if first.is_empty() or second.is_empty() { return [] }
  if first.size == 1 and second.size == 1 { return [Step { low: first[0], high: second[0] }] }

  (first_evens, first_odds) = deal(first)
  (second_evens, second_odds) = deal(second)

  // allow(deep-input): each call halves both runs.
  merge_runs(first_evens, second_evens) + merge_runs(first_odds, second_odds) + join(first + second)
}

// Once the evens are merged and so are the odds, each item is at most one place from where it
// belongs. Whatever the runs' lengths, only the pairs at indexes 1 and 2, 3 and 4, and so on can be
// out of order.
fn join(run: [Size]) -> List<Step> {
  List.filled_by((run.size - 1) / 2, i => Step { low: run[2 * i + 1], high: run[2 * i + 2] })
}

// Returns the positions at the even indexes of a run, and those at the odd ones.
fn deal(run: [Size]) -> (List<Size>, List<Size>) {
  (
    List.filled_by((run.size + 1) / 2, i => run[2 * i]),
    List.filled_by(run.size / 2, i => run[2 * i + 1]),
  )
}

fn positions(from: Size, to: Size) -> List<Size> { List.filled_by(to - from, i => Size(from + i)) }

spec fn is_rising(run: [Size]) -> Bool {
  every j in 0..run.size {
    every i in 0..j { run[i] < run[j] }
  }
}
