// Checks two medians of 49 with the number of tries that it's given, for test/tries.py. The first
// is right, so every try is made, and the second lacks its last step.
import ../schedules { Schedule }

fn main() {
  [arg] = Env.args() else panic("there is one argument")
  tries = arg.to_int() else panic("it's the number of tries")
  median = schedules.selecting(49, [24])
  damaged = Schedule.of(:sort(49), copy median.steps[..median.steps.size - 1]).trimmed([24])
  for schedule in [median, damaged] {
    schedule.check(tries: tries) catch e { Console.print("{e}") }
  }
}
