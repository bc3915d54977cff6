// Times ten million medians of nine numbers, and the building and checking of large schedules.
import random
import ../schedules

const windows = 10_000_000

// A table holds this many windows at a time. One for all of them would mostly time its allocation.
const strip = 10_000

// The work returns a number that's printed, so that it can't be optimized away.
fn time<E>(name: Str, work: fn() -> Int fails E) fails E {
  start = Clock.monotonic()
  answer = work()
  Console.print("{name}: {(Clock.monotonic() - start).ms()} ms ({answer})")
}

// Counts the windows whose median is below the signal's first item, given a way to bring the median
// to position 4.
fn count_low_medians<T: Ordered + Plain, E>(signal: [T], select: fn(edit [T]) fails E) -> Int
    fails E {
  var window = [signal[0]; 9], count = 0
  for at in 0..windows {
    window.copy_from(signal[at..at + 9])
    select(edit window)
    count += Int(window[4] < signal[0])
  }

  count
}

fn time_medians<T: Ordered + Plain>(kind: Str, signal: [T]) {
  median = schedules.selecting(9, [4])
  time("{kind}, the standard sort", () => count_low_medians(signal, (edit window) => window.sort()))
  time("{kind}, apply_with", () => {
    count_low_medians(signal, (edit window) => median.apply_with(edit window, (a, b) => a < b))
  })

  time("{kind}, apply", () => count_low_medians(signal, (edit window) => median.apply(edit window)))
  time("{kind}, apply_to_columns", () => {
    var rows = List.filled(9, List.filled(strip, signal[0])), count = 0
    for at in 0..windows by strip {
      for offset in 0..9 {
        rows[offset].copy_from(signal[at + offset..at + offset + strip])
      }

      median.apply_to_columns(edit rows)
      count += rows[4].count(item => item < signal[0])
    }

    count
  })
}

fn main() {
  var rng = random.new(1)
  signal = List.filled_by(windows + 8, _ => u8(rng.below(256)))
  time_medians("bytes", signal)
  time_medians("Ints", signal.map(Int))
  time_medians("F32s", signal.map(F32))
  time_medians("F64s", signal.map(F64))

  time("build a sort of 100,000", () => schedules.sorting(100_000).steps.size)
  time("build a median of 100,001", () => schedules.selecting(100_001, [50_000]).rounds().size)
  time("check a sort of 32", () => {
    schedule = schedules.sorting(32)
    schedule.check()
    schedule.steps.size
  })

  time("check a merge of 3,000 and 3,000", () => {
    schedule = schedules.merging(3000, 3000)
    schedule.check()
    schedule.steps.size
  })
}
