// Fixed lists of compare-and-swap steps that sort, merge or select, also known as sorting networks.

pub module

import ./batcher
import ./steps { all_fit, compare_and_select, compare_and_swap, outcome }

pub type Step = steps.Step

// What a schedule is for. `:sort(9)` puts any nine items in order. `:merge(4, 5)` does so only if
// the first four are already in order, and so are the last five.
pub type Job = sort(Size) | merge(Size, Size)

pub fn Job.length(self) -> Size {
  match self {
    :sort(length) => length
    :merge(first, second) => first + second
  }
}

pub type Schedule { pub readonly job: Job, pub readonly steps: List<Step> }
  claim all_fit(@steps, @job.length())

// Builds a schedule that sorts this many items.
pub fn sorting(length: Size) -> Schedule {
  Schedule { job: :sort(length), steps: batcher.sort_steps(0, length) }
}

// Builds a schedule that merges a sorted run of `first` items with the sorted run of `second` items
// that follows it.
pub fn merging(first: Size, second: Size) -> Schedule {
  Schedule { job: :merge(first, second), steps: batcher.merge_steps(0, first, first + second) }
}

// The step at this index names one position twice, or one that the job doesn't have.
pub data InvalidStep { index: Size, step: Step, length: Size }

InvalidStep is Shown {
  fn text(self) -> Text {
    "step {@index} compares {@step.low} with {@step.high}, "
      + "but needs two different positions below {@length}"
  }
}

// Makes a schedule of your own steps. This doesn't find out whether they do the job.
pub fn Schedule.of(job: Job, take steps: List<Step>) -> Schedule fails InvalidStep {
  claim succeeds == all_fit(old steps, job.length())
  claim if succeeds { result.job == job and result.steps == old steps }

  length = job.length()
  for index, step in steps {
    if step.low >= length or step.high >= length or step.low == step.high {
      fail InvalidStep { index, step, length }
    }
  }

  Schedule { job, steps }
}

// The number of items that the schedule takes.
pub fn Schedule.length(self) -> Size { @job.length() }

// A schedule was given more or fewer items than it takes.
pub data WrongLength { expected: Size, actual: Size }

WrongLength is Shown {
  fn text(self) -> Text {
    "the schedule takes {@expected.with_noun("item", "items")}, not {@actual}"
  }
}

fn Schedule.require_length(self, actual: Size) fails WrongLength {
  if actual != @length() { fail WrongLength { expected: @length(), actual } }
}

// Takes the steps in place, comparing with `<`. It copies both items at each step, which is the
// fastest way for numbers. For items that own memory, such as Texts, `apply_with` is faster.
pub fn Schedule.apply<T: Ordered + Copy>(self, edit items: [T]) fails WrongLength {
  claim succeeds == (items.size == @length())
  claim identical(items, if succeeds { outcome(@steps, old items) } else { old items })
  claim is_permutation(items, old items)

  @require_length(items.size)
  for done, step in @steps {
    invariant identical(items, outcome(@steps[..done], old items))
    invariant is_permutation(items, old items)

    compare_and_select(step, edit items)
  }
}

// Takes the steps in place, on items of any type and without copying them. `is_before(a, b)` says
// whether a belongs before b.
pub fn Schedule.apply_with<T: Any>(self, edit items: [T], is_before: fn(T, T) -> Bool)
    fails WrongLength {
  claim succeeds == (items.size == @length())
  claim is_permutation(items, old items)

  // Each step is taken once and in order, whatever the items are.
  claim before compare_and_swap(step, _, _) { @steps.get(compare_and_swap.calls.size) == step }
  claim if succeeds { compare_and_swap.calls.size == @steps.size }

  @require_length(items.size)
  for step in @steps { compare_and_swap(step, edit items, is_before) }
}
