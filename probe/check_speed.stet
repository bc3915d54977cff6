// Checks the sort of one length, or the merge of two, for test/check_speed.py to measure. It prints
// the work that this was, as `max_work` counts it.
import ../schedules

fn main() {
  lengths = Env.args().map(arg => arg.to_int() else panic("each argument is a length"))
  (schedule, inputs) = match lengths {
    [length] => (schedules.sorting(length), 1 << length)
    [first, second] => (schedules.merging(first, second), (first + 1) * (second + 1))
    else => panic("there are one or two lengths")
  }

  schedule.check()
  Console.print("{inputs * (schedule.steps.size + schedule.length())}")
}
