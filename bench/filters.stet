// Times median filters over twelve million items, beside filling a table by hand for each row.
import random
import ../probe/by_hand
import ../schedules { Edge, Offset }

const items = 12_000_000

// Returns the best of five times. The work returns a size, so that it can't be optimized away.
fn time<E>(work: fn() -> Size fails E) -> Text fails E {
  times = List.filled_by(5, _ => {
    start = Clock.monotonic()
    if work() > items { panic("a result is no larger than its input") }
    Clock.monotonic() - start
  })

  "{times.sorted()[0].ms()} ms"
}

fn time_picture<T: Ordered + Plain>(kind: Str, signal: [T], width: Size, side: Size) {
  picture = signal.chunks(width).map(row => copy row)
  rank = side * side / 2
  median = schedules.selecting(side * side, [rank])
  square = schedules.centered_rectangle(side, side)
  far = square.map(offset => Offset {
    ..offset,
    right: offset.right + 1_000_000 * (width - 1) - width,
  })

  Console.print("{kind}, {width} wide, {side} by {side}")
  Console.print("  by hand: {time(() => by_hand.filter_picture(median, picture, side, rank).size)}")
  for (name, window, edge) in [
    ("nearest", square[..], Edge<T>.nearest),
    ("mirror", square[..], Edge<T>.mirror),
    ("fill", square[..], Edge<T>.fill(signal[0])),
    ("inside", square[..], Edge<T>.inside),
    ("mirror, read backward from far away", far[..], Edge<T>.mirror),
  ] {
    Console.print("  {name}: {time(() => median.filter_picture(picture, window, edge, rank).size)}")
  }
}

fn time_items<T: Ordered + Plain>(kind: Str, signal: [T]) {
  for side in [3, 5] { time_picture(kind, signal, 4000, side) }

  (median, run) = (schedules.selecting(9, [4]), schedules.centered_run(9))
  Console.print("{kind}, a signal, a run of 9")
  Console.print("  mirror: {time(() => median.filter_signal(signal, run, :mirror, 4).size)}")
}

fn main() {
  var rng = random.new(1)
  signal = List.filled_by(items, _ => u8(rng.below(256)))
  time_items("bytes", signal)
  time_items("Ints", signal.map(Int))
  time_items("F32s", signal.map(F32))
  time_items("F64s", signal.map(F64))
  for width in [10, 100, 640] { time_picture("bytes", signal, width, 3) }
}
