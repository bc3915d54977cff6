import ../helpers { Position, arbitrary, few, steps_of }

test "an output that was trimmed away can't be asked for again" {
  expect selecting(9, [3, 4]).trimmed([4]).steps == selecting(9, [4]).steps
  expect selecting(9, [4]).trimmed([3]) fails NotAnOutput { position: 3 }
}

test "of several positions that aren't outputs, a trim names the first" {
  expect selecting(9, [3, 4]).trimmed([4, 5, -1]) fails NotAnOutput { position: 5 }
}

test "a wrong schedule that's trimmed to no positions has no steps, and passes its check" {
  nothing = Schedule.of(:sort(3), steps_of([(1, 0)])).trimmed([])
  expect nothing.steps.is_empty() and nothing.outputs.is_empty()
  expect nothing.check() succeeds
}

test "trimming any steps leaves the wanted outputs unchanged" (
  pairs: List<(Position, Position)>,
  wanted: List<Position>,
  given: [Int; few],
) {
  whole = arbitrary(:sort(few), pairs)
  var expected = given, actual = given
  whole.apply(edit expected)
  whole.trimmed(wanted.map(position => Int(position))).apply(edit actual)
  expect wanted.all(position => actual[position] == expected[position])
}

// Follows a step's two items forward, to every position that they could reach.
fn can_affect(steps: [Step], index: Size, output: Int) -> Bool {
  var reached = Set.of([steps[index].low, steps[index].high])
  for step in steps[index..] {
    if reached.has(step.low) or reached.has(step.high) { reached.extend([step.low, step.high]) }
  }

  reached.has(output)
}

test "trimming keeps just the steps that can affect an output" (
  pairs: List<(Position, Position)>,
  wanted: [Position; 2],
) {
  whole = arbitrary(:sort(few), pairs)
  var expected = List<Step>()
  for index, step in whole.steps {
    if wanted.any(output => can_affect(whole.steps, index, output)) { expected.push(step) }
  }

  expect whole.trimmed([wanted[0], wanted[1]]).steps == expected
}
