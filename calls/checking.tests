import ../helpers { Position, arbitrary, few, steps_of, zero_one_inputs }

// Applies the schedule to one input, with none of the code that a check uses.
fn output_for_bits(schedule: Schedule, input: [u8]) -> List<u8> {
  var items = copy input
  schedule.apply_with(edit items, (a, b) => a < b)
  items
}

fn without_step(schedule: Schedule, index: Size) -> Schedule {
  var kept = copy schedule.steps
  _ = kept.remove(index)
  Schedule.of(schedule.job, kept)
}

// The job has to allow the input, and the schedule has to get it wrong just as it says.
fn expect_real(found: Counterexample, schedule: Schedule) {
  expect found.input.all(item => item <= 1) and schedule.outputs.has(found.position)
  expect found.output == output_for_bits(schedule, found.input)
  expect found.output[found.position] != found.input.sorted()[found.position]
  if schedule.job is :merge(first, _) {
    expect found.input[..first].is_sorted() and found.input[first..].is_sorted()
  }
}

// Returns the counterexample that the check has to fail with.
fn refuted(schedule: Schedule, tries: Int, max_work: Int = default_max_work) -> Counterexample {
  schedule.check(max_work, tries) catch Counterexample(found) {
    expect_real(found, schedule)
    return found
  }

  panic("the check passed")
}

// Full checks

test "built sorts and selections pass their check" {
  length = each(0..=14)
  expect sorting(length).check() succeeds
  for rank in 0..length { expect selecting(length, [rank]).check() succeeds }
}

test "built merges pass their check" {
  first = each(0..=12)
  for second in 0..=12 { expect merging(first, second).check() succeeds }
}

test "a check reports an input that's sorted wrongly" {
  one_pass = Schedule.of(:sort(3), steps_of([(0, 1), (1, 2)]))
  one_pass.check() catch e {
    expect "{e}" == "110 becomes 101, which is wrong at position 0"
    expect one_pass.trimmed([2]).check() succeeds
    return
  }

  expect false
}

test "steps that merge aren't taken to sort" {
  expect Schedule.of(:sort(8), merging(4, 4).steps).check() fails Counterexample { .. }
  expect Schedule.of(:merge(3, 5), merging(4, 4).steps).check() fails Counterexample { .. }
}

test "a check that's too much work is refused, whatever the limit" {
  expect sorting(4).check(max_work: 16 * (5 + 4)) succeeds
  expect sorting(4).check(max_work: 16 * (5 + 4) - 1) fails TooLarge { max_work: 143 }
  expect merging(2, 2).check(max_work: 9 * (3 + 4)) succeeds
  expect merging(2, 2).check(max_work: 9 * (3 + 4) - 1) fails TooLarge { .. }
  expect sorting(33).check() fails TooLarge { max_work: default_max_work }
  expect sorting(each(62, 63, 64, 70)).check(max_work: Int.max_value()) fails TooLarge { .. }
}

// Running that check would take twenty seconds.
test "the default limit allows a sort of 32 items" {
  expect sorting(32).work_to_check() is some(work) and work <= default_max_work
}

// Leaving one item out of a search for the least goes wrong only when that's the only zero.
test "a check finds the one wrong input among thousands" {
  skipped = each(1..12)
  var others = List<Step>()
  for high in 1..12 {
    if high != skipped { others.push(Step { low: 0, high }) }
  }

  only_zero = List.filled_by(12, i => u8(Int(i != skipped)))
  expect Schedule.of(:sort(12), others).trimmed([0]).check() fails Counterexample {
    input: only_zero,
    position: 0,
    ..,
  }
}

test "a full check reports a merge that lacks its last step" {
  damaged = Schedule.of(:merge(2, 2), steps_of([(0, 2), (1, 3)]))
  expect "{refuted(damaged, 0)}" == "0101 becomes 0101, which is wrong at position 1"
}

// Tries

test "tries expose a median of 49 that lacks its last step, and without them it's refused" {
  steps = selecting(49, [24]).steps
  damaged = Schedule.of(:sort(49), copy steps[..steps.size - 1]).trimmed([24])
  expect refuted(damaged, 10_000).position == 24
  expect damaged.check() fails TooLarge { max_work: default_max_work }
  expect damaged.check(tries: each(0, -1, Int.min_value())) fails TooLarge {
    max_work: default_max_work,
  }
}

test "tries give the same counterexample each time, however many more there are" {
  damaged = without_step(sorting(64), 0)
  found = refuted(damaged, 10_000)
  expect refuted(damaged, each(10_000, 10_001, Int.max_value())) == found
}

test "tries find a mistake that needs a lone zero" {
  steps = List.filled_by(47, i => Step { low: 0, high: i + 1 })
  found = refuted(Schedule.of(:sort(49), steps).trimmed([0]), 100_000)
  expect found.input == List.filled(48, u8(1)) + [0] and found.position == 0
}

test "tries find a mistake that needs a lone one" {
  steps = List.filled_by(98, i => Step { low: i + 1, high: 99 })
  found = refuted(Schedule.of(:sort(100), steps).trimmed([99]), 1_000_000)
  expect found.input == [u8(1)] + List.filled(99, u8(0)) and found.position == 99
}

test "tries go on drawing new inputs after the first 262,144" {
  set_time_limit(120s)
  steps = List.filled_by(498, i => Step { low: 0, high: i + 1 })
  least = Schedule.of(:sort(500), steps).trimmed([0])
  expect least.check(tries: 300_000) fails TooLarge { max_work: default_max_work }
  found = refuted(least, 500_000)
  expect found.input == List.filled(499, u8(1)) + [0] and found.position == 0
}

test "a million tries miss a real slip in the median of 49" {
  damaged = without_step(selecting(49, [24]), 271).trimmed([24])
  expect damaged.check(tries: 1_000_000) fails TooLarge { max_work: default_max_work }

  input = "1111111110101111111011010000001100000001000001001".bytes.map(digit => digit - '0')
  expect output_for_bits(damaged, input)[24] == 0 and input.sorted()[24] == 1
}

test "tries expose a long merge that lacks its last round, with runs that are in order" {
  grouped = merging(5000, 5000).rounds()
  steps = grouped[..grouped.size - 1].flat_map(round => copy round)
  damaged = Schedule.of(:merge(5000, 5000), steps)
  expect damaged.check() fails TooLarge { .. }
  found = refuted(damaged, 1000)
  expect found.input[..5000].is_sorted() and found.input[5000..].is_sorted()
}

test "a schedule is checked in full within the limit, and by tries over it" {
  damaged = Schedule.of(:sort(4), steps_of([(0, 1), (2, 3), (0, 2), (1, 3)]))
  expect "{refuted(damaged, each(1, 0, -1, 1000))}"
    == "1010 becomes 0101, which is wrong at position 1"
  expect digits(refuted(damaged, 1000, max_work: 0).input) is "0101" | "0110" | "1001" | "1010"
}

test "a full check reports the earliest wrong output, and tries report the earliest wrong input" {
  one_step = Schedule.of(:sort(3), steps_of([(0, 1)]))
  expect "{refuted(one_step, 0)}" == "110 becomes 110, which is wrong at position 0"
  expect "{refuted(one_step, 1000, max_work: 0)}" == "100 becomes 010, which is wrong at position 1"
}

test "a right schedule that's within the limit passes, whatever the tries" {
  expect sorting(9).check(tries: 1) succeeds
  expect selecting(9, [4]).check(tries: each(1_000_000, Int.max_value())) succeeds
}

test "a schedule that's over the limit doesn't pass, even if every try comes out right" {
  right = each(selecting(49, [24]), sorting(64), merging(3, 200), sorting(0), merging(0, 0))
  expect right.check(max_work: -1, tries: 1000) fails TooLarge { max_work: -1 }

  // This is wrong on one input, which so few tries don't reach.
  steps = List.filled_by(98, i => Step { low: i + 1, high: 99 })
  expect Schedule.of(:sort(100), steps).trimmed([99]).check(tries: 10) fails TooLarge { .. }
}

test "200,000 tries expose each way to leave a step out of the sort of 64" {
  whole = sorting(64)
  expect whole.steps.size == 543
  for index in 0..543 { _ = refuted(without_step(whole, index), 200_000) }
}

// The plain version of a check, which tries one input at a time against the standard sort.

fn expect_honest_check(schedule: Schedule) {
  inputs = zero_one_inputs(schedule.job)
  schedule.check() catch Counterexample(found) {
    expect inputs.has(found.input)
    expect_real(found, schedule)
    return
  }

  for input in inputs {
    (actual, expected) = (output_for_bits(schedule, input), input.sorted())
    expect schedule.outputs.all(position => actual[position] == expected[position])
  }
}

test "a check of any steps agrees with the plain version" (
  pairs: List<(Position, Position)>,
  first: Position,
  output: Position,
) {
  for job in [Job.sort(few), Job.merge(first, few - first)] {
    expect_honest_check(arbitrary(job, pairs))
    expect_honest_check(arbitrary(job, pairs).trimmed([output]))
  }
}

test "a sort or a median that lacks one step is judged as the plain version judges it" {
  whole = sorting(9)
  damaged = without_step(whole, each(0..26))
  expect damaged.check() fails Counterexample { .. }
  expect_honest_check(damaged)
  expect_honest_check(damaged.trimmed([4]))
}

test "a merge is checked on runs that need more than one batch" {
  long = each(63, 64, 65, 130)
  whole = each(merging(2, long), merging(long, 2))
  expect whole.check() succeeds
  for index in 0..whole.steps.size by 13 {
    expect without_step(whole, index).check() fails Counterexample { .. }
  }

  expect_honest_check(without_step(whole, whole.steps.size - 1))
}

// The plain version of the tries, which takes one input at a time.

// Returns the index of the first try that comes out wrong.
fn first_wrong_try(schedule: Schedule, tries: Int) -> Int? {
  for index in 0..tries {
    input = drawn_input(schedule.job, index)
    (actual, expected) = (output_for_bits(schedule, input), input.sorted())
    if schedule.outputs.any(position => actual[position] != expected[position]) { return index }
  }

  none
}

// The check has to miss the first wrong input with one try too few, and to report it with enough.
fn expect_honest_tries(schedule: Schedule, tries: Int) {
  wrong = first_wrong_try(schedule, tries)
  expect schedule.check(max_work: 0, tries: wrong else tries) fails TooLarge { max_work: 0 }
  index = wrong else return
  for enough in [index + 1, tries] {
    expect refuted(schedule, enough, max_work: 0).input == drawn_input(schedule.job, index)
  }
}

test "tries of any steps agree with the plain version" (
  pairs: List<(Position, Position)>,
  first: Position,
  output: Position,
  tries: u8,
) {
  for job in [Job.sort(few), Job.merge(first, few - first)] {
    expect_honest_tries(arbitrary(job, pairs), tries)
    expect_honest_tries(arbitrary(job, pairs).trimmed([output]), tries)
  }
}

// Many of these mistakes are rare enough to show only after the first batch.
test "tries of a schedule that lacks one step stop where the plain version stops" {
  whole = each(sorting(16), merging(20, 13))
  for index in 0..whole.steps.size {
    expect_honest_tries(without_step(whole, index), 500)
    expect_honest_tries(without_step(whole, index).trimmed([8]), 500)
  }
}
