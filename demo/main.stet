// A program that uses the package. It takes the spikes out of a signal with a median of nine, and
// then checks a hand-written schedule that has a mistake in it.
import ../schedules { Schedule, Step }

const signal = [
  1, 1, 7, 1, 2, 2, 3, 3, 0, 4, 5, 5, 6, 0, 7, 7, 7, 0, 0, 6, 6, 5, 5, 4, 3, 7, 2, 2, 1, 1, 7, 0, 0,
  0,
]

const bars = ["▁", "▂", "▃", "▄", "▅", "▆", "▇", "█"]

fn chart(levels: [Int]) -> Text { levels.map(level => bars[level]).join("") }

fn main() {
  median = schedules.selecting(9, [4])
  sort = schedules.sorting(9)
  Console.print(
    "The median of nine takes {median.steps.size} of the sort's {sort.steps.size} steps:"
  )
  Console.print("{median}")
  smoothed = median.filter_signal(signal, schedules.centered_run(9), :mirror, 4)
  Console.print("noisy     {chart(signal)}")
  Console.print("smoothed  {chart(smoothed)}")

  // Sorting four items needs one more step, which compares the middle two.
  steps = [(0, 1), (2, 3), (0, 2), (1, 3)].map(((low, high)) => Step { low, high })
  Schedule.of(:sort(4), steps).check() catch schedules.Counterexample(found) {
    Console.print("Four steps don't sort four items: {found}")
  }
}
