import ./helpers { Position, arbitrary, few, steps_of }

test "a step has to compare two different positions that the job has" {
  bad = each(Step { low: 1, high: 1 }, Step { low: 0, high: 3 }, Step { low: 3, high: 0 })
  job = each(Job.sort(3), Job.merge(1, 2))
  expect Schedule.of(job, [Step { low: 0, high: 2 }, bad]) fails InvalidStep {
    index: 1,
    length: 3,
    ..,
  }
}

test "of several bad steps, the first is named" {
  _ = Schedule.of(:sort(3), steps_of([(0, 1), (2, 2), (0, 3)])) catch e {
    expect "{e}" == "step 1 compares 2 with 2, but needs two different positions below 3"
    return
  }

  expect false
}

test "the longest runs have a length that can be worked out" {
  expect Job.merge(Size.max_items(), Size.max_items()).length() == 2 * Size.max_items()
  expect RunLength.of(Size.max_items() + 1) is none
}

test "a schedule prints a round on each line" {
  expect "{sorting(4)}" == "0:1 2:3\n0:2 1:3\n1:2"
  expect "{sorting(1)}" == ""
}

test "sorting 2^k items takes k(k + 1)/2 rounds, and merging two halves takes k" {
  k = each(1..=8)
  expect sorting(1 << k).rounds().size == k * (k + 1) / 2
  expect merging(1 << (k - 1), 1 << (k - 1)).rounds().size == k
}

fn uses_position(step: Step, position: Int) -> Bool {
  step.low == position or step.high == position
}

test "rounds share no position, and keep each position's steps in order" (
  pairs: List<(Position, Position)>,
) {
  schedule = arbitrary(:sort(few), pairs)
  grouped = schedule.rounds()
  for position in 0..few {
    expect grouped.all(round => round.count(step => uses_position(step, position)) <= 1)
    expect grouped.flat_map(round => round.filter(step => uses_position(step, position)))
      == schedule.steps.filter(step => uses_position(step, position))
  }
}

test "no round is empty, and no step could be in an earlier one" (
  pairs: List<(Position, Position)>,
) {
  grouped = arbitrary(:sort(few), pairs).rounds()
  expect grouped.all(round => not round.is_empty())
  for index in 1..grouped.size {
    for step in grouped[index] {
      expect grouped[index - 1].any(s => uses_position(s, step.low) or uses_position(s, step.high))
    }
  }
}

test "failures say what was wrong" {
  expect "{InvalidStep { index: 2, step: Step { low: 1, high: 3 }, length: 3 }}"
    == "step 2 compares 1 with 3, but needs two different positions below 3"
  expect "{NotAnOutput { position: -1 }}" == "position -1 isn't one of the schedule's outputs"
  expect "{WrongLength { expected: 9, actual: 8 }}" == "the schedule takes 9 items, not 8"
  expect "{UnevenRow { index: 2 }}" == "row 2 isn't as long as row 0"
  expect "{TooLarge { max_work: 5 }}" == "checking the schedule would exceed max_work, which is 5"
}
