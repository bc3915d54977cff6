import system { FakeLog, FakeStdout }

test "the demo removes the spikes, and finds the schedule's mistake" {
  var stdout = FakeStdout.new()
  code = with Console = edit stdout, Log = FakeLog.new() { main() }
  printed = stdout.out.utf8_lossy()
  expect code == 0
  expect printed.starts_with("The median of nine takes 22 of the sort's 26 steps:\n")
  expect printed.contains("smoothed  ▂▂▃▃▃▃▄▄▄▄▅▆▆▆▆▇▇▇▇▆▆▆▆▆▅▄▄▃▃▂▂▁▁▁\n")
  expect printed.ends_with("1010 becomes 0101, which is wrong at position 1\n")
}
