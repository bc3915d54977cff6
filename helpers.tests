// Helpers that the tests of more than one file use.

import ./schedules { Job, Schedule, Step }

pub fn steps_of(pairs: [(Size, Size)]) -> List<Step> {
  pairs.map(((low, high)) => Step { low, high })
}

// Generated schedules have few positions, so that their steps often overlap.
pub const few = 7

pub type Position = Int where 0 <= it < few

// Makes a schedule of whichever pairs are valid steps. It seldom does its job.
pub fn arbitrary(job: Job, pairs: [(Position, Position)]) -> Schedule {
  steps = pairs.map(((low, high)) => Step { low, high })
  Schedule.of(job, steps.filter(s => s.low != s.high and max(s.low, s.high) < job.length()))
}

// With only three keys most items tie.
pub type Key = Int where 0 <= it < 3

pub fn bits_of(items: [F64]) -> List<u64> { items.map(item => item.bits()) }

// Returns every input of zeros and ones that the job allows.
pub fn zero_one_inputs(job: Job) -> List<List<u8>> {
  match job {
    :sort(length) => List.filled_by(1 << length, n => List.filled_by(length, i => u8((n >> i) & 1)))
    :merge(first, second) => {
      sorted_runs(first).flat_map(run => sorted_runs(second).map(other => run + other))
    }
  }
}

fn sorted_runs(length: Size) -> List<List<u8>> {
  List.filled_by(length + 1, zeros => List.filled_by(length, i => u8(Int(i >= zeros))))
}
