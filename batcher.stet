// Batcher's odd-even merge, and the sort that's built from it, for any lengths. They're described
// in Knuth's The Art of Computer Programming, volume 3, section 5.3.4.

import ./steps { Step }

// Returns steps that sort the items at the positions from..to.
pub fn sort_steps(from: Size, to: Size) -> List<Step> {
  if to - from < 2 { return [] }
  middle = (from + to) / 2
  sort_steps(from, middle) + sort_steps(middle, to) + merge_steps(from, middle, to)
}

// Returns steps that merge the sorted runs at from..middle and middle..to.
pub fn merge_steps(from: Size, middle: Size, to: Size) -> List<Step> {
  merge_runs(positions(from, middle), positions(middle, to))
}

// Each run is a rising list of positions, and all of the first's come before the second's.
fn merge_runs(first: [Size], second: [Size]) -> List<Step> {
  if first.is_empty() or second.is_empty() { return [] }
  if first.size == 1 and second.size == 1 { return [Step { low: first[0], high: second[0] }] }

  (first_evens, first_odds) = deal(first)
  (second_evens, second_odds) = deal(second)
  merge_runs(first_evens, second_evens)
    + merge_runs(first_odds, second_odds)
    + join(first_evens + second_evens, first_odds + second_odds)
}

// Once the evens are merged and so are the odds, taking them in turn gives a list that's sorted,
// except that an odd may belong after the even that follows it.
fn join(evens: [Size], odds: [Size]) -> List<Step> {
  // If the first run's length is odd, the second run's evens are at odd places in the whole. So
  // there the even has the earlier position of the two, and has to get the lesser item.
  List.filled_by(min(odds.size, evens.size - 1), i => {
    Step { low: min(odds[i], evens[i + 1]), high: max(odds[i], evens[i + 1]) }
  })
}

// Returns the positions at the even indexes of a run, and those at the odd ones.
fn deal(run: [Size]) -> (List<Size>, List<Size>) {
  (
    List.filled_by((run.size + 1) / 2, i => run[2 * i]),
    List.filled_by(run.size / 2, i => run[2 * i + 1]),
  )
}

fn positions(from: Size, to: Size) -> List<Size> { List.filled_by(to - from, i => Size(from + i)) }
