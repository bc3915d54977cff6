// Times ten million medians of nine bytes, and the building and checking of large schedules.
import random
import ../schedules

const windows = 10_000_000

// The work returns a number that's printed, so that it can't be optimized away.
fn time<E>(name: Str, work: fn() -> Int fails E) fails E {
  start = Clock.monotonic()
  answer = work()
  Console.print("{name}: {(Clock.monotonic() - start).ms()} ms ({answer})")
}

// Adds up the median of each window, given a way to bring it to position 4.
fn sum_of_medians<E>(signal: [u8], select: fn(edit [u8]) fails E) -> Int fails E {
  var window = [u8(0); 9], total = 0
  for at in 0..windows {
    window.copy_from(signal[at..at + 9])
    select(edit window)
    total += window[4]
  }

  total
}

fn main() {
  var rng = random.new(1)
  signal = List.filled_by(windows + 8, _ => u8(rng.below(256)))
  median = schedules.selecting(9, [4])

  time("the standard sort", () => sum_of_medians(signal, (edit window) => window.sort()))
  time("apply_with", () => {
    sum_of_medians(signal, (edit window) => median.apply_with(edit window, (a, b) => a < b))
  })

  time("apply", () => sum_of_medians(signal, (edit window) => median.apply(edit window)))
  time("apply_to_columns", () => {
    var rows = List.filled_by(9, offset => copy signal[offset..offset + windows])
    median.apply_to_columns(edit rows)
    rows[4].sum(item => Int(item))
  })

  time("build a sort of 100,000", () => schedules.sorting(100_000).steps.size)
  time("build a median of 100,001", () => schedules.selecting(100_001, [50_000]).rounds().size)
  time("check a sort of 32", () => {
    schedule = schedules.sorting(32)
    schedule.check()
    schedule.steps.size
  })

  time("check a merge of 3,000 and 3,000", () => {
    schedule = schedules.merging(3000, 3000)
    schedule.check()
    schedule.steps.size
  })
}
