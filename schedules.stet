// Fixed lists of compare-and-swap steps that sort, merge or select, also known as sorting networks.
//
// This file has the schedule itself. Each part in calls/ has one thing that a user does with it.

pub module

must be proved
must not panic
must terminate

part calls/building, calls/trimming, calls/applying, calls/checking, calls/filtering
part proofs/schedules

import ./batcher
import ./columns { column, has_width, width_of }
import ./draws { drawn_input }
import ./edges
import ./mirror
import ./mistakes
import ./orders { has_rank_by, is_in_order_by }
import ./rounds
import ./sliding
import ./steps {
  all_fit, are_valid_steps, compare_and_select, compare_and_swap, has_rank, is_in_order, is_less,
  is_valid_step, outcome, outcome_by,
}
import ./trim
import ./windows { is_filtered_picture, is_filtered_signal }
import ./zero_one { cut, is_right_at, is_zero_one, sorted_run_is_split, zero_one_principle, zeros }

pub type Step = steps.Step

// What a schedule is for. `:sort(9)` puts any nine items in order. `:merge(4, 5)` does so only if
// the first four are already in order, and so are the last five.
pub type Job = sort(Size) | merge(RunLength, RunLength)

// No list has more items than this, and two such lengths add up to a Size.
pub type RunLength = Int where 0 <= it <= Size.max_items()

pub fn Job.length(self) -> Size {
  match self {
    :sort(length) => length
    :merge(first, second) => first + second
  }
}

pub type Schedule {
  pub readonly job: Job,
  pub readonly steps: List<Step>,

  // The positions, in rising order, that are meant to end up with the item that a full sort would
  // put there. The other positions get the other items, in no useful order.
  pub readonly outputs: List<Int>,
}
  // This repeats the next claim, for the reason that's given at `is_valid_step`.
  where are_valid_steps(steps, job.length())
  claim all_fit(@steps, @job.length())
  claim @job.length() <= Size.max_items()
  claim every position in @outputs { 0 <= position < @job.length() }
  claim @outputs.strictly_sorted((a, b) => a < b)

fn Schedule.untrimmed(job: Job, take steps: List<Step>) -> Schedule {
  proved require all_fit(steps, job.length())
  claim result.job == job and result.steps == old steps and result.has_every_output()

  // allow(slow-guard): one more pass over the steps, once, saves `apply` from testing each position.
  Schedule { job, steps, outputs: List.filled_by(job.length(), position => position) }
}

// The step at this index names one position twice, or one that the job doesn't have.
pub data InvalidStep { index: Size, step: Step, length: Size }

InvalidStep is Shown {
  fn text(self) -> Text {
    "step {@index} compares {@step.low} with {@step.high}, "
      + "but needs two different positions below {@length}"
  }
}

// Makes a schedule of your own steps. This doesn't find out whether they do the job.
pub fn Schedule.of(job: Job, take steps: List<Step>) -> Schedule fails InvalidStep {
  claim succeeds == all_fit(old steps, job.length())
  claim if succeeds {
    result.job == job and result.steps == old steps and result.has_every_output()
  }

  length = job.length()
  for index, step in steps {
    if not is_valid_step(step, length) { fail InvalidStep { index, step, length } }
  }

  Schedule.untrimmed(job, steps)
}

// The number of items that the schedule takes.
pub fn Schedule.length(self) -> Size { @job.length() }

// Groups the steps into as few rounds as their order allows. No position appears twice in a round,
// so a round's steps can be taken in any order, or all at once. Each call does the grouping again.
pub fn Schedule.rounds(self) -> List<List<Step>> {
  claim every round in result { rounds.is_independent(round) }
  claim rounds.has_same_effect(result, @steps)
  claim rounds.has_same_steps(result, @steps) and rounds.is_packed(result)

  rounds.group(@steps, @length())
}

// A schedule prints as a line for each round, with each step as low:high.
Schedule is Shown {
  fn text(self) -> Text {
    @rounds().map(round => round.map(step => "{step.low}:{step.high}").join(" ")).join("\n")
  }
}

// These definitions are never compiled. The claims in every part are written in terms of them.

// Whether these items are an input that the job has to handle.
pub spec fn Job.allows<T: Exact + Ordered>(self, items: [T]) -> Bool {
  match self {
    :sort(length) => items.size == length
    :merge(first, second) => items.size == first + second
      and is_in_order(items, 0, first)
      and is_in_order(items, first, items.size)
  }
}

// Whether every output gets the item that sorting would put there, on every input of the job.
pub spec fn Schedule.is_right(self) -> Bool {
  every items: List<Int> {
    if @job.allows(items) {
      every position in @outputs {
        0 <= position < items.size and has_rank(items, outcome(@steps, items)[position], position)
      }
    }
  }
}

pub spec fn Schedule.has_outputs(self, positions: [Int]) -> Bool {
  every position: Int { @outputs.has(position) == positions.has(position) }
}

pub spec fn Schedule.has_every_output(self) -> Bool {
  every position in 0..@job.length() { @outputs.has(position) }
}
