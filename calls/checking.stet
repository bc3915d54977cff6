// The call that checks a schedule against inputs of zeros and ones.

part of schedules

// A schedule turned this input of zeros and ones into this output, which is wrong at this position.
pub data Counterexample { input: List<u8>, output: List<u8>, position: Int }

Counterexample is Shown {
  fn text(self) -> Text {
    "{digits(@input)} becomes {digits(@output)}, which is wrong at position {@position}"
  }
}

fn digits(items: [u8]) -> Text { items.map(item => "{item}").join("") }

// Checking the schedule in full would take more work than this, and no try found a mistake.
pub data TooLarge { max_work: Int }

TooLarge is Shown {
  fn text(self) -> Text {
    "checking the schedule would exceed max_work, which is {@max_work}"
  }
}

// This is enough to check a sort of 32 items, which takes about twenty seconds.
pub const default_max_work = 1_000_000_000_000

// Tries every input of zeros and ones that the job allows, and fails if an output is ever wrong. A
// schedule that gets all of those right gets any items right.
//
// The work is the number of inputs, times the number of steps and positions. It more than doubles
// with each item of a sort, so a check that would take more than `max_work` isn't started. Instead,
// `tries` inputs are drawn, and the first that comes out wrong is the counterexample. If none does,
// the schedule may still be wrong, so the check fails with `TooLarge`.
pub fn Schedule.check(self, max_work: Int = default_max_work, tries: Int = 0)
    fails Counterexample | TooLarge uses nothing {
  spec is_too_large = @job.input_count() * (@steps.size + @length()) > max_work
  claim if succeeds { @is_right() }
  claim if @is_right() { never fails Counterexample }
  claim if fails Counterexample(found) { found.refutes(self) }
  claim (fails TooLarge) == (is_too_large and @passes_draws(tries))

  // The tries play no part within the limit. Over it, nothing passes, and the first mistake counts.
  claim if is_too_large { fails } else { mistakes.find_drawn_mistake never called }
  claim if is_too_large and fails Counterexample(found) { @is_first_wrong_draw(found.input, tries) }

  // Work is only a fair measure of time if every job shares each pass over the steps among many
  // inputs. A pass has room for 64, and all but the smallest jobs use at least half of that.
  claim if not is_too_large {
    mistakes.apply_to_lanes.calls.size <= max(@job.input_count() / 32, 32)
  }

  claim if is_too_large {
    mistakes.apply_to_lanes.calls.size <= max(tries, 0).ceil_div(64)
  }

  proof if @job is :merge(first, second) { merge_fills_lanes(first, second) }
  found: mistakes.Mistake? = if @work_to_check() is some(work) and work <= max_work {
    match @job {
      :sort(length) => mistakes.find_sorting_mistake(@steps, @outputs, length)
      :merge(first, second) => mistakes.find_merging_mistake(@steps, @outputs, first, second)
    }
  } else {
    mistakes.find_drawn_mistake(@steps, @outputs, @job, tries) else fail TooLarge { max_work }
  }

  proof if found is none { bits_are_enough(self) }
  mistake = found else return
  proof if @is_right() { bits_come_out_right(self, mistake.input, mistake.position) }
  var output = copy mistake.input
  @apply(edit output) catch _ { panic("the input was made with the schedule's length") }
  fail Counterexample { input: mistake.input, output, position: mistake.position }
}

// Returns none if that's too much for an Int.
fn Schedule.work_to_check(self) -> Int? {
  claim result == Int.of(@job.input_count() * (@steps.size + @length()))

  inputs = match @job {
    :sort(length) => if length < 63 { 1 << length } else { return none }
    :merge(first, second) => try (first + 1).checked_mul(second + 1)
  }

  inputs.checked_mul(@steps.size + @length())
}

// The claims above are written in terms of these definitions, which are never compiled.

// How many inputs of zeros and ones the job allows.
pub spec fn Job.input_count(self) -> Int {
  match self {
    :sort(length) => 1 << length
    :merge(first, second) => (first + 1) * (second + 1)
  }
}

// Whether the schedule has to handle this input, and really gives this output, and that has a zero
// where sorting would put a one, or the reverse.
pub spec fn Counterexample.refutes(self, schedule: Schedule) -> Bool {
  is_zero_one(@input)
    and schedule.job.allows(@input)
    and @output == outcome(schedule.steps, @input)
    and schedule.outputs.has(@position)
    and 0 <= @position < @output.size
    and (@output[@position] == 0) != (@position < zeros(@input))
}

// Whether every output comes out right on each of the first `tries` inputs that are drawn.
pub spec fn Schedule.passes_draws(self, tries: Int) -> Bool {
  every index in 0..tries { mistakes.passes(@steps, @outputs, drawn_input(@job, index)) }
}

// Whether this input is drawn within so many tries, and all those before it come out right.
pub spec fn Schedule.is_first_wrong_draw(self, input: [u8], tries: Int) -> Bool {
  any index in 0..tries { input == drawn_input(@job, index) and @passes_draws(index) }
}
