// Fixed lists of compare-and-swap steps that sort, merge or select, also known as sorting networks.

pub module

must be proved
must not panic
must terminate

part calls/building, calls/trimming, calls/filtering, proofs/schedules

import ./batcher
import ./columns { column, has_width, width_of }
import ./draws { drawn_input }
import ./edges
import ./mirror
import ./mistakes
import ./orders { has_rank_by, is_in_order_by }
import ./rounds
import ./sliding
import ./steps {
  all_fit, compare_and_select, compare_and_swap, has_rank, is_in_order, is_less, outcome,
  outcome_by,
}
import ./trim
import ./windows { is_filtered_picture, is_filtered_signal }
import ./zero_one { cut, is_right_at, is_zero_one, sorted_run_is_split, zero_one_principle, zeros }

pub type Step = steps.Step

// What a schedule is for. `:sort(9)` puts any nine items in order. `:merge(4, 5)` does so only if
// the first four are already in order, and so are the last five.
pub type Job = sort(Size) | merge(RunLength, RunLength)

// No list has more items than this, and two such lengths add up to a Size.
pub type RunLength = Int where 0 <= it <= Size.max_items()

pub fn Job.length(self) -> Size {
  match self {
    :sort(length) => length
    :merge(first, second) => first + second
  }
}

pub type Schedule {
  pub readonly job: Job,
  pub readonly steps: List<Step>,

  // The positions, in rising order, that are meant to end up with the item that a full sort would
  // put there. The other positions get the other items, in no useful order.
  pub readonly outputs: List<Int>,
}
  // This repeats the next claim, since a claim can't prove a guard for an importer's type of item.
  where steps.all(
    step => step.low < job.length() and step.high < job.length() and step.low != step.high
  )
  claim all_fit(@steps, @job.length())
  claim @job.length() <= Size.max_items()
  claim every position in @outputs { 0 <= position < @job.length() }
  claim @outputs.strictly_sorted((a, b) => a < b)

fn Schedule.untrimmed(job: Job, take steps: List<Step>) -> Schedule {
  proved require all_fit(steps, job.length())
  claim result.job == job and result.steps == old steps and result.has_every_output()

  // allow(slow-guard): one more pass over the steps, once, saves `apply` from testing each position.
  Schedule { job, steps, outputs: List.filled_by(job.length(), position => position) }
}

// The step at this index names one position twice, or one that the job doesn't have.
pub data InvalidStep { index: Size, step: Step, length: Size }

InvalidStep is Shown {
  fn text(self) -> Text {
    "step {@index} compares {@step.low} with {@step.high}, "
      + "but needs two different positions below {@length}"
  }
}

// Makes a schedule of your own steps. This doesn't find out whether they do the job.
pub fn Schedule.of(job: Job, take steps: List<Step>) -> Schedule fails InvalidStep {
  claim succeeds == all_fit(old steps, job.length())
  claim if succeeds {
    result.job == job and result.steps == old steps and result.has_every_output()
  }

  length = job.length()
  for index, step in steps {
    if step.low >= length or step.high >= length or step.low == step.high {
      fail InvalidStep { index, step, length }
    }
  }

  Schedule.untrimmed(job, steps)
}

// The number of items that the schedule takes.
pub fn Schedule.length(self) -> Size { @job.length() }

// Groups the steps into as few rounds as their order allows. No position appears twice in a round,
// so a round's steps can be taken in any order, or all at once. Each call does the grouping again.
pub fn Schedule.rounds(self) -> List<List<Step>> {
  claim every round in result { rounds.is_independent(round) }
  claim rounds.has_same_effect(result, @steps)
  claim rounds.has_same_steps(result, @steps) and rounds.is_packed(result)

  rounds.group(@steps, @length())
}

// A schedule prints as a line for each round, with each step as low:high.
Schedule is Shown {
  fn text(self) -> Text {
    @rounds().map(round => round.map(step => "{step.low}:{step.high}").join(" ")).join("\n")
  }
}

// A schedule was given more or fewer items than it takes.
pub data WrongLength { expected: Size, actual: Size }

WrongLength is Shown {
  fn text(self) -> Text {
    "the schedule takes {@expected.with_noun("item", "items")}, not {@actual}"
  }
}

fn Schedule.require_length(self, actual: Size) fails WrongLength {
  if actual != @length() { fail WrongLength { expected: @length(), actual } }
}

// Takes the steps in place, in the standard sort's order: by `<`, except that items which are or
// contain a NaN tie, and go last. It copies both items at each step, which is the fastest way for
// numbers. For items that own memory, such as Texts, `apply_with` is faster.
pub fn Schedule.apply<T: Ordered + Copy>(self, edit items: [T]) fails WrongLength {
  claim succeeds == (items.size == @length())
  claim identical(items, if succeeds { outcome(@steps, old items) } else { old items })
  claim is_permutation(items, old items)
  claim if succeeds and @is_right() { @has_right_outputs(old items, items, is_less) } by {
    outcome_is_right(self, old items)
  }

  // Each step is taken once and in order, whatever the items are.
  claim before compare_and_select(step, _) { @steps.get(compare_and_select.calls.size) == step }
  claim if succeeds { compare_and_select.calls.size == @steps.size }

  @require_length(items.size)
  for step in @steps { compare_and_select(step, edit items) }
}

// Takes the steps in place, on items of any type and without copying them. `is_before(a, b)` says
// whether a belongs before b.
pub fn Schedule.apply_with<T: Any>(self, edit items: [T], is_before: fn(T, T) -> Bool)
    fails WrongLength {
  claim succeeds == (items.size == @length())
  claim identical(
    items,
    if succeeds { outcome_by(@steps, old items, is_before) } else { old items },
  )
  claim is_permutation(items, old items)
  claim if succeeds and @is_right() { @has_right_outputs(old items, items, is_before) } by {
    right_in_any_order(self, old items, is_before)
  }

  // Each step is taken once and in order, whatever the items are.
  claim before compare_and_swap(step, _, _) { @steps.get(compare_and_swap.calls.size) == step }
  claim if succeeds { compare_and_swap.calls.size == @steps.size }

  @require_length(items.size)
  for step in @steps { compare_and_swap(step, edit items, is_before) }
}

// The row at this index isn't as long as the first row.
pub data UnevenRow { index: Size }

UnevenRow is Shown {
  fn text(self) -> Text { "row {@index} isn't as long as row 0" }
}

// Does what `apply` would to each column of a table that has a row for each position. Numbers are
// handled by vector instructions, so this is by far the fastest way through many inputs.
pub fn Schedule.apply_to_columns<T: Ordered + Plain>(self, edit rows: [List<T>])
    fails WrongLength | UnevenRow {
  spec given_width = width_of(old rows)
  claim succeeds == (rows.size == @length() and has_width(old rows, given_width))
  claim if fails { identical(rows, old rows) }
  claim if succeeds {
    has_width(rows, given_width) and every index in 0..given_width {
      identical(column(rows, index), outcome(@steps, column(old rows, index)))
    }
  }

  claim if succeeds {
    every index in 0..given_width { is_permutation(column(rows, index), column(old rows, index)) }
  } by {
    steps.outcome_keeps_items(@steps, column(old rows, index))
  }

  // Each step is taken once on each column, whatever the items are. The claims in columns.stet give
  // the order.
  claim before columns.apply(taken, _, columns_wide) {
    taken == @steps and columns_wide == given_width
  }

  claim if succeeds { columns.order_pair.calls.size == @steps.size * given_width }

  @require_length(rows.size)
  if rows.is_empty() { return }

  width = rows[0].size
  if rows.find_where(row => row.size != width) is some(index) { fail UnevenRow { index } }
  columns.apply(@steps, edit rows, width)
}

// A schedule turned this input of zeros and ones into this output, which is wrong at this position.
pub data Counterexample { input: List<u8>, output: List<u8>, position: Int }

Counterexample is Shown {
  fn text(self) -> Text {
    "{digits(@input)} becomes {digits(@output)}, which is wrong at position {@position}"
  }
}

fn digits(items: [u8]) -> Text { items.map(item => "{item}").join("") }

// Checking the schedule in full would take more work than this, and no try found a mistake.
pub data TooLarge { max_work: Int }

TooLarge is Shown {
  fn text(self) -> Text {
    "checking the schedule would exceed max_work, which is {@max_work}"
  }
}

// This is enough to check a sort of 32 items, which takes about twenty seconds.
pub const default_max_work = 1_000_000_000_000

// Tries every input of zeros and ones that the job allows, and fails if an output is ever wrong. A
// schedule that gets all of those right gets any items right.
//
// The work is the number of inputs, times the number of steps and positions. It more than doubles
// with each item of a sort, so a check that would take more than `max_work` isn't started. Instead,
// `tries` inputs are drawn, and the first that comes out wrong is the counterexample. If none does,
// the schedule may still be wrong, so the check fails with `TooLarge`.
pub fn Schedule.check(self, max_work: Int = default_max_work, tries: Int = 0)
    fails Counterexample | TooLarge uses nothing {
  spec is_too_large = @job.input_count() * (@steps.size + @length()) > max_work
  claim if succeeds { @is_right() }
  claim if @is_right() { never fails Counterexample }
  claim if fails Counterexample(found) { found.refutes(self) }
  claim (fails TooLarge) == (is_too_large and @passes_draws(tries))

  // The tries play no part within the limit. Over it, nothing passes, and the first mistake counts.
  claim if is_too_large { fails } else { mistakes.find_drawn_mistake never called }
  claim if is_too_large and fails Counterexample(found) { @is_first_wrong_draw(found.input, tries) }

  // Work is only a fair measure of time if every job shares each pass over the steps among many
  // inputs. A pass has room for 64, and all but the smallest jobs use at least half of that.
  claim if not is_too_large {
    mistakes.apply_to_lanes.calls.size <= max(@job.input_count() / 32, 32)
  }

  claim if is_too_large {
    mistakes.apply_to_lanes.calls.size <= max(tries, 0).ceil_div(64)
  }

  proof if @job is :merge(first, second) { merge_fills_lanes(first, second) }
  found: mistakes.Mistake? = if @work_to_check() is some(work) and work <= max_work {
    match @job {
      :sort(length) => mistakes.find_sorting_mistake(@steps, @outputs, length)
      :merge(first, second) => mistakes.find_merging_mistake(@steps, @outputs, first, second)
    }
  } else {
    mistakes.find_drawn_mistake(@steps, @outputs, @job, tries) else fail TooLarge { max_work }
  }

  proof if found is none { bits_are_enough(self) }
  mistake = found else return
  proof if @is_right() { bits_come_out_right(self, mistake.input, mistake.position) }
  var output = copy mistake.input
  @apply(edit output) catch _ { panic("the input was made with the schedule's length") }
  fail Counterexample { input: mistake.input, output, position: mistake.position }
}

// Returns none if that's too much for an Int.
fn Schedule.work_to_check(self) -> Int? {
  claim result == Int.of(@job.input_count() * (@steps.size + @length()))

  inputs = match @job {
    :sort(length) => if length < 63 { 1 << length } else { return none }
    :merge(first, second) => try (first + 1).checked_mul(second + 1)
  }

  inputs.checked_mul(@steps.size + @length())
}

// The claims above are written in terms of these definitions, which are never compiled.

// Whether these items are an input that the job has to handle.
pub spec fn Job.allows<T: Exact + Ordered>(self, items: [T]) -> Bool {
  match self {
    :sort(length) => items.size == length
    :merge(first, second) => items.size == first + second
      and is_in_order(items, 0, first)
      and is_in_order(items, first, items.size)
  }
}

// How many inputs of zeros and ones the job allows.
pub spec fn Job.input_count(self) -> Int {
  match self {
    :sort(length) => 1 << length
    :merge(first, second) => (first + 1) * (second + 1)
  }
}

// Whether every output gets the item that sorting would put there, on every input of the job.
pub spec fn Schedule.is_right(self) -> Bool {
  every items: List<Int> {
    if @job.allows(items) {
      every position in @outputs {
        0 <= position < items.size and has_rank(items, outcome(@steps, items)[position], position)
      }
    }
  }
}

// Whether these items are an input that the job has to handle, in this order. An order has to be
// one that items can be sorted by, which a plain `<` may not be if there's a NaN among them.
pub spec fn Job.allows_by<T: Any>(self, items: [T], is_before: fn(T, T) -> Bool) -> Bool {
  is_strict_weak_order(items, is_before) and match self {
    :sort(length) => items.size == length
    :merge(first, second) => items.size == first + second
      and is_in_order_by(items, 0, first, is_before)
      and is_in_order_by(items, first, items.size, is_before)
  }
}

// Whether each output of `applied` has the item that sorting `given` would put there, or one that
// ties with it. Nothing is asked if the job doesn't allow that input.
pub spec fn Schedule.has_right_outputs<T: Any>(
  self,
  given: [T],
  applied: [T],
  is_before: fn(T, T) -> Bool,
) -> Bool {
  not @job.allows_by(given, is_before) or every position in @outputs {
    0 <= position < applied.size and has_rank_by(given, applied[position], position, is_before)
  }
}

// Whether the schedule has to handle this input, and really gives this output, and that has a zero
// where sorting would put a one, or the reverse.
pub spec fn Counterexample.refutes(self, schedule: Schedule) -> Bool {
  is_zero_one(@input)
    and schedule.job.allows(@input)
    and @output == outcome(schedule.steps, @input)
    and schedule.outputs.has(@position)
    and 0 <= @position < @output.size
    and (@output[@position] == 0) != (@position < zeros(@input))
}

// Whether every output comes out right on each of the first `tries` inputs that are drawn.
pub spec fn Schedule.passes_draws(self, tries: Int) -> Bool {
  every index in 0..tries { mistakes.passes(@steps, @outputs, drawn_input(@job, index)) }
}

// Whether this input is drawn within so many tries, and all those before it come out right.
pub spec fn Schedule.is_first_wrong_draw(self, input: [u8], tries: Int) -> Bool {
  any index in 0..tries { input == drawn_input(@job, index) and @passes_draws(index) }
}

pub spec fn Schedule.has_outputs(self, positions: [Int]) -> Bool {
  every position: Int { @outputs.has(position) == positions.has(position) }
}

pub spec fn Schedule.has_every_output(self) -> Bool {
  every position in 0..@job.length() { @outputs.has(position) }
}

// A right schedule is right for any type that has `<`, so it's right for each column of a table.
pub proof fn outcome_is_right<T: Ordered>(schedule: Schedule, items: [T]) {
  require schedule.is_right(), items.size <= 1 << 48
  claim schedule.has_right_outputs(items, outcome(schedule.steps, items), is_less)

  orders.outcome_by_less(schedule.steps, items)
  right_in_any_order(schedule, items, is_less)
}
