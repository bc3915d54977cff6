// Finds medians of nine as bytes, Ints and floats, for test/same_instructions.py to measure. It
// takes no branch of its own on the values.
import io
import ../schedules { Edge, Offset }

// Cuts the signal into nine rows. Returns the median of each column by `apply_to_columns`, again by
// `apply`, and then by filters with each edge rule.
fn medians<T: Ordered + Plain>(signal: [T]) -> List<T> {
  median = schedules.selecting(9, [4])
  width = signal.size / 9
  picture = List.filled_by(9, row => copy signal[row * width..(row + 1) * width])
  var rows = copy picture
  median.apply_to_columns(edit rows)

  var found = copy rows[4]
  for column in 0..width {
    var window = List.filled_by(9, row => signal[row * width + column])
    median.apply(edit window)
    found.push(window[4])
  }

  // The first row's windows are the columns. The other rows' windows reach past an edge.
  below = List.filled_by(9, down => Offset { down, right: 0 })
  later = List.filled_by(9, row => row * width)

  // Here they're the windows of the first column, whose offsets lie side by side.
  turned = List.filled_by(width, column => picture.map(row => row[column]))
  beside = List.filled_by(9, right => Offset { down: 0, right })
  for edge in [Edge<T>.nearest, :mirror, :fill(signal[0]), :inside] {
    found.extend(median.filter_picture(picture, below, edge, 4)[0])
    found.extend(median.filter_picture(turned, beside, edge, 4).map(row => row[0]))
    found.extend(median.filter_signal(signal, later, edge, 4)[..width])
  }

  found
}

// As a float, the greatest byte stands for a NaN, so every type has the same medians.
const levels = List.filled_by(256, byte => if byte == 255 { F64.nan() } else { F64(byte) })

fn float_medians<T: Float + Ordered>(signal: [u8]) -> List<u8> {
  medians(signal.map(byte => T(levels[byte]))).map(item => {
    u8(F64(item).min_ignoring_nan(255.0).to_int() else panic("it was a byte"))
  })
}

fn main() {
  signal = io.read("signal")
  ints = medians(signal.map(Int)).map(item => u8(item))
  floats = float_medians<F32>(signal) + float_medians<F64>(signal)
  io.save("medians", medians(signal) + ints + floats)
}
