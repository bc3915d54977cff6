// Finds medians of nine as bytes, Ints and floats, for test/same_instructions.py to measure. It
// takes no branch of its own on the values.
import io
import ../schedules

// Cuts the signal into nine rows. Returns the median of each column by `apply_to_columns`, and then
// again by `apply`.
fn medians<T: Ordered + Plain>(signal: [T]) -> List<T> {
  median = schedules.selecting(9, [4])
  width = signal.size / 9
  var rows = List.filled_by(9, row => copy signal[row * width..(row + 1) * width])
  median.apply_to_columns(edit rows)

  var found = copy rows[4]
  for column in 0..width {
    var window = List.filled_by(9, row => signal[row * width + column])
    median.apply(edit window)
    found.push(window[4])
  }

  found
}

fn main() {
  signal = io.read("signal")
  ints = medians(signal.map(Int)).map(item => u8(item))
  floats = medians(signal.map(F64)).map(item => u8(item.to_int() else panic("it was a byte")))
  io.save("medians", medians(signal) + ints + floats)
}
