// A sorted run of zeros and ones is described by how many zeros it has. If two runs have p and q,
// their evens have half of each rounded up, and their odds have half of each rounded down. Those
// totals differ by at most 2, which is why one more round finishes the merge.

part of batcher

spec fn is_rising(run: [Size]) -> Bool {
  every j in 0..run.size {
    every i in 0..j { run[i] < run[j] }
  }
}

// Every other position of a run, from the index `start`.
spec fn hand(run: [Size], start: Int) -> [Size] {
  require 0 <= start <= 1
  claim result.size == (run.size + 1 - start) / 2
  claim every i in 0..result.size { result[i] == run[2 * i + start] }

  range_list(0, (run.size + 1 - start) / 2).map(i => run.get(2 * i + start) else 0)
}

spec fn hands(first: [Size], second: [Size], start: Int) -> [Size] {
  require 0 <= start <= 1

  hand(first, start) + hand(second, start)
}

spec fn is_join(steps: [Step], run: [Size]) -> Bool {
  steps.size == (run.size - 1) / 2 and every i in 0..steps.size {
    steps[i].low == run[2 * i + 1] and steps[i].high == run[2 * i + 2]
  }
}

spec fn stays_on(steps: [Step], run: [Size]) -> Bool {
  every step in steps {
    run.has(step.low) and run.has(step.high) and step.low < step.high
  }
}

// Whether a run's positions hold this many zeros, and then no others.
spec fn is_split_on(bits: [u8], run: [Size], count: Int) -> Bool {
  0 <= count <= run.size
    and every i in 0..run.size { run[i] < bits.size and (bits[run[i]] == 0) == (i < count) }
}

spec fn merges_runs(steps: [Step], first: [Size], second: [Size]) -> Bool {
  opaque
  every runs: Runs {
    if is_split_on(runs.bits, first, runs.p) and is_split_on(runs.bits, second, runs.q) {
      is_split_on(outcome(steps, runs.bits), first + second, runs.p + runs.q)
    }
  }
}

proof fn untouched(steps: [Step], bits: [u8], position: Int) {
  require 0 <= position < bits.size,
    every step in steps { step.low != position and step.high != position }
  claim outcome(steps, bits)[position] == bits[position]
}

proof fn hands_are_apart(first: [Size], second: [Size]) {
  require is_rising(first + second)

  spec evens = hands(first, second, 0)
  spec odds = hands(first, second, 1)
  claim is_rising(evens) and is_rising(odds)
  claim every even in evens {
    every odd in odds { even != odd }
  }

  claim every even in evens { (first + second).has(even) }
  claim every odd in odds { (first + second).has(odd) }
}

proof fn split_survives(steps: [Step], touched: [Size], bits: [u8], run: [Size], count: Int) {
  require stays_on(steps, touched), is_split_on(bits, run, count)
  require every a in touched {
    every b in run { a != b }
  }

  claim is_split_on(outcome(steps, bits), run, count)
}

// What the first `done` steps of a join leave at index i of its run.
spec fn is_zero_after_join(bits: [u8], run: [Size], done: Int, i: Int) -> Bool {
  if i == 0 or i > 2 * done {
    is_zero_at(bits, run, i)
  } else if i % 2 == 1 {
    is_zero_at(bits, run, i) or is_zero_at(bits, run, i + 1)
  } else {
    is_zero_at(bits, run, i - 1) and is_zero_at(bits, run, i)
  }
}

spec fn is_zero_at(bits: [u8], run: [Size], i: Int) -> Bool {
  0 <= i < run.size and run[i] < bits.size and bits[run[i]] == 0
}

proof fn join_orders_pairs(steps: [Step], run: [Size], bits: [u8], done: Int) {
  require is_join(steps, run), is_rising(run), 0 <= done <= steps.size
  require every position in run { position < bits.size }
  decreases done
  claim every i in 0..run.size {
    is_zero_at(outcome(steps[..done], bits), run, i) == is_zero_after_join(bits, run, done, i)
  }

  if done > 0 { join_orders_pairs(steps, run, bits, done - 1) }
}

// Whether index i of two joined runs holds a zero, once their evens and their odds are merged.
spec fn is_zero_before_join(first_size: Int, even_zeros: Int, odd_zeros: Int, i: Int) -> Bool {
  if i < first_size or first_size % 2 == 0 {
    if i % 2 == 0 { i / 2 < even_zeros } else { i / 2 < odd_zeros }
  } else {
    if i % 2 == 0 { i / 2 - 1 < odd_zeros } else { i / 2 + 1 < even_zeros }
  }
}

proof fn merged_hands_interleave(
  bits: [u8],
  first: [Size],
  second: [Size],
  even_zeros: Int,
  odd_zeros: Int,
  i: Int,
) {
  require is_split_on(bits, hands(first, second, 0), even_zeros),
    is_split_on(bits, hands(first, second, 1), odd_zeros)
  require 0 <= i < first.size + second.size
  claim (first + second)[i] < bits.size
  claim is_zero_at(bits, first + second, i)
    == is_zero_before_join(first.size, even_zeros, odd_zeros, i)

  // Index i belongs to the evens or the odds, and this is its place among them.
  start = if i < first.size { i % 2 } else { (i - first.size) % 2 }
  at = if i < first.size { i / 2 } else { hand(first, start).size + (i - first.size) / 2 }
  prove hands(first, second, start)[at] == (first + second)[i]
}

proof fn join_finishes(steps: [Step], bits: [u8], first: [Size], second: [Size], p: Int, q: Int) {
  spec even_zeros = (p + 1) / 2 + (q + 1) / 2
  spec odd_zeros = p / 2 + q / 2
  spec run = first + second

  require is_join(steps, run),
    is_rising(run),
    0 < first.size,
    0 <= p <= first.size,
    0 <= q <= second.size
  require is_split_on(bits, hands(first, second, 0), even_zeros),
    is_split_on(bits, hands(first, second, 1), odd_zeros)

  claim is_split_on(outcome(steps, bits), run, p + q)

  prove every i in 0..run.size {
    run[i] < bits.size
      and is_zero_at(bits, run, i) == is_zero_before_join(first.size, even_zeros, odd_zeros, i)
  } by {
    merged_hands_interleave(bits, first, second, even_zeros, odd_zeros, i)
  }

  join_orders_pairs(steps, run, bits, steps.size)
}

proof fn hands_merge(
  even_steps: [Step],
  odd_steps: [Step],
  last_steps: [Step],
  first: [Size],
  second: [Size],
) {
  require is_rising(first + second), is_join(last_steps, first + second), first.size > 0
  require stays_on(even_steps, hands(first, second, 0)),
    merges_runs(even_steps, hand(first, 0), hand(second, 0))
  require stays_on(odd_steps, hands(first, second, 1)),
    merges_runs(odd_steps, hand(first, 1), hand(second, 1))

  spec steps = even_steps + odd_steps + last_steps
  claim stays_on(steps, first + second) and merges_runs(steps, first, second)

  hands_are_apart(first, second)
  prove every runs: Runs {
    if is_split_on(runs.bits, first, runs.p) and is_split_on(runs.bits, second, runs.q) {
      is_split_on(outcome(steps, runs.bits), first + second, runs.p + runs.q)
    }
  } by {
    (bits, p, q) = (runs.bits, runs.p, runs.q)
    use_merges_runs(even_steps, hand(first, 0), hand(second, 0), bits, (p + 1) / 2, (q + 1) / 2)
    split_survives(even_steps, hands(first, second, 0), bits, hand(first, 1), p / 2)
    split_survives(even_steps, hands(first, second, 0), bits, hand(second, 1), q / 2)
    midway = outcome(even_steps, bits)
    use_merges_runs(odd_steps, hand(first, 1), hand(second, 1), midway, p / 2, q / 2)

    // Merging the odds leaves the merged evens alone.
    split_survives(
      odd_steps,
      hands(first, second, 1),
      midway,
      hands(first, second, 0),
      (p + 1) / 2 + (q + 1) / 2,
    )
    join_finishes(last_steps, outcome(odd_steps, midway), first, second, p, q)

    // The three parts act one after another.
    outcome_of_both(even_steps, odd_steps, bits)
    outcome_of_both(even_steps + odd_steps, last_steps, bits)
  }
}

proof fn use_merges_runs(steps: [Step], first: [Size], second: [Size], bits: [u8], p: Int, q: Int) {
  require merges_runs(steps, first, second),
    is_split_on(bits, first, p),
    is_split_on(bits, second, q)
  claim is_split_on(outcome(steps, bits), first + second, p + q)

  unfold merges_runs(steps, first, second)
  runs = Runs { bits, p, q }
  prove is_split_on(outcome(steps, runs.bits), first + second, runs.p + runs.q)
}

spec fn is_range(run: [Size], from: Int, to: Int) -> Bool {
  from >= 0 and run.size == to - from and every i in 0..run.size { run[i] == from + i }
}

proof fn split_on_range(bits: [u8], run: [Size], from: Int, to: Int, count: Int) {
  require is_range(run, from, to), to <= bits.size
  claim is_split_on(bits, run, count) == is_split(bits, from, to, count)

  prove every i in from..to { run[i - from] == i }
}

proof fn adjacent_runs_merge(
  steps: [Step],
  first: [Size],
  second: [Size],
  from: Int,
  middle: Int,
  to: Int,
) {
  require is_range(first, from, middle),
    is_range(second, middle, to),
    merges_runs(steps, first, second)
  claim merges(steps, from, middle, to)

  prove every runs: Runs {
    if is_split(runs.bits, from, middle, runs.p) and is_split(runs.bits, middle, to, runs.q) {
      is_split(outcome(steps, runs.bits), from, to, runs.p + runs.q)
    }
  } by {
    (bits, p, q) = (runs.bits, runs.p, runs.q)
    split_on_range(bits, first, from, middle, p)
  }
}

pub proof fn use_merges(
  steps: [Step],
  bits: [u8],
  from: Int,
  middle: Int,
  to: Int,
  p: Int,
  q: Int,
) {
  require merges(steps, from, middle, to),
    is_split(bits, from, middle, p),
    is_split(bits, middle, to, q)
  claim is_split(outcome(steps, bits), from, to, p + q)

  unfold merges(steps, from, middle, to)
  runs = Runs { bits, p, q }
  prove is_split(outcome(steps, runs.bits), from, to, runs.p + runs.q)
}

proof fn halves_sort(
  first: [Step],
  second: [Step],
  merge: [Step],
  from: Int,
  middle: Int,
  to: Int,
) {
  require 0 <= from <= middle <= to
  require stays_between(first, from, middle), sorts(first, from, middle)
  require stays_between(second, middle, to),
    sorts(second, middle, to),
    merges(merge, from, middle, to)
  claim sorts(first + second + merge, from, to)

  prove every bits: List<u8> {
    if to <= bits.size {
      is_split(outcome(first + second + merge, bits), from, to, zeros(bits[from..to]))
    }
  } by {
    (p, q) = (zeros(bits[from..middle]), zeros(bits[middle..to]))
    midway = outcome(first, bits)
    halves = outcome(second, midway)
    prove every i in middle..to { midway[i] == bits[i] } by { untouched(first, bits, i) }
    prove every i in from..middle { halves[i] == midway[i] } by { untouched(second, midway, i) }
    use_merges(merge, halves, from, middle, to, p, q)

    outcome_of_both(first, second, bits)
  }
}
