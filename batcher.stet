// Batcher's odd-even merge, and the sort that's built from it, for any lengths. They're described
// in Knuth's The Art of Computer Programming, volume 3, section 5.3.4.

part proofs/batcher

import ./steps { Step, after_step, all_fit, outcome, outcome_of_both }
import ./zero_one { is_split, zeros }

// Returns steps that sort the items at the positions from..to.
pub fn sort_steps(from: Size, to: Size) -> List<Step> {
  require from <= to
  decreases to - from
  claim stays_between(result, from, to) and sorts(result, from, to)

  if to - from < 2 { return [] }

  middle = (from + to) / 2

  // allow(deep-input): each call halves the length.
  first = sort_steps(from, middle)
  second = sort_steps(middle, to)
  merge = merge_steps(from, middle, to)
  proof halves_sort(first, second, merge, from, middle, to)
  first + second + merge
}

// Returns steps that merge the sorted runs at from..middle and middle..to.
pub fn merge_steps(from: Size, middle: Size, to: Size) -> List<Step> {
  require from <= middle <= to
  claim stays_between(result, from, to) and merges(result, from, middle, to)

  (first, second) = (positions(from, middle), positions(middle, to))
  merge = merge_runs(first, second)
  proof adjacent_runs_merge(merge, first, second, from, middle, to)
  merge
}

// Each run is a rising list of positions, and all of the first's come before the second's.
fn merge_runs(first: [Size], second: [Size]) -> List<Step> {
  proved require is_rising(first + second)
  decreases max(first.size, second.size)
  claim terminates
  claim stays_on(result, first + second) and merges_runs(result, first, second)

  if first.is_empty() or second.is_empty() { return [] }
  if first.size == 1 and second.size == 1 { return [Step { low: first[0], high: second[0] }] }

  // allow(deep-input): each call halves both runs.
  even_steps = merge_runs(every_other(first, 0), every_other(second, 0))
  odd_steps = merge_runs(every_other(first, 1), every_other(second, 1))
  last_steps = join(first + second)
  proof hands_merge(even_steps, odd_steps, last_steps, first, second)
  even_steps + odd_steps + last_steps
}

// Once the evens are merged and so are the odds, each item is at most one place from where it
// belongs. Whatever the runs' lengths, only the pairs at indexes 1 and 2, 3 and 4, and so on can be
// out of order.
fn join(run: [Size]) -> List<Step> {
  claim is_join(result, run)

  List.filled_by((run.size - 1) / 2, i => Step { low: run[2 * i + 1], high: run[2 * i + 2] })
}

// Returns the positions at a run's even indexes if `start` is 0, and its odd ones if that's 1.
fn every_other(run: [Size], start: Size) -> List<Size> {
  require start <= 1
  claim result.size == (run.size + 1 - start) / 2
  claim result == hand(run, start)

  List.filled_by((run.size + 1 - start) / 2, i => run[2 * i + start])
}

fn positions(from: Size, to: Size) -> List<Size> {
  require from <= to

  List.filled_by(to - from, i => Size(from + i))
}

pub spec fn stays_between(steps: [Step], from: Int, to: Int) -> Bool {
  every step in steps { from <= step.low < step.high < to }
}

// Whether the steps sort any zeros and ones at from..to.
pub spec fn sorts(steps: [Step], from: Int, to: Int) -> Bool {
  opaque
  every bits: List<u8> {
    if 0 <= from <= to <= bits.size {
      is_split(outcome(steps, bits), from, to, zeros(bits[from..to]))
    }
  }
}

// An input with p zeros in its first run, and q in its second.
pub spec data Runs { bits: List<u8>, p: Int, q: Int }

// Whether the steps merge any sorted runs of zeros and ones at from..middle and middle..to.
pub spec fn merges(steps: [Step], from: Int, middle: Int, to: Int) -> Bool {
  opaque
  every runs: Runs {
    if is_split(runs.bits, from, middle, runs.p) and is_split(runs.bits, middle, to, runs.q) {
      is_split(outcome(steps, runs.bits), from, to, runs.p + runs.q)
    }
  }
}
