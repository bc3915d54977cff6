import ./helpers { zero_one_inputs }

// Counts the draws that have each key.
fn tally<K: Key + Copy + Owned>(job: Job, draws: Size, key: fn([u8]) -> K) -> Map<K, Int> {
  var counts = Map<K, Int>()
  for index in 0..draws { counts.increment(key(drawn_input(job, index))) }
  counts
}

fn ones(input: [u8]) -> Int { input.count(item => item == 1) }

// Whether a count is within five standard deviations of what's expected.
fn is_about(count: Int, expected: Int) -> Bool { (count - expected).pow(2) <= 25 * expected }

test "a sort's draws favor no count of ones, and no placing of them" {
  length = each(0..=5)
  inputs = zero_one_inputs(:sort(length))
  counts = tally(:sort(length), 10_000 * (length + 1), input => copy input)
  expect counts.keys().sorted() == inputs.sorted()
  for input, count in counts {
    placings = inputs.count(other => ones(other) == ones(input))
    expect is_about(count, 10_000 / placings)
  }
}

test "a long sort's draws favor no count of ones, and put a lone zero or one anywhere" {
  by_ones = tally(:sort(70), 71 * 1000, ones)
  expect by_ones.size == 71 and by_ones.all((_, count) => is_about(count, 1000))

  lone = each(u8(0), u8(1))
  by_place = tally(:sort(70), 71 * 1400, input => {
    if input.count(item => item == lone) == 1 { input.find(lone) } else { none }
  })

  for place in 0..70 {
    expect by_place.get(place) is some(count) and is_about(count, 20)
  }
}

test "a merge's draws are two runs in order, and favor no counts of ones" {
  job = each(Job.merge(0, 0), Job.merge(0, 4), Job.merge(4, 0), Job.merge(3, 3), Job.merge(2, 9))
  inputs = zero_one_inputs(job)
  counts = tally(job, 1000 * inputs.size, input => copy input)
  expect counts.keys().sorted() == inputs.sorted()
  expect counts.all((_, count) => is_about(count, 1000))
}
