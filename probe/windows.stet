// Filters a random picture by one rank of a square, for test/large_windows.py to measure.
import random
import ../bench/filters { by_hand }
import ../schedules { Offset }

fn filter<T: Ordered + Plain>(way: Str, picture: [List<T>], side: Size, rank: Int) {
  schedule = schedules.selecting(side * side, [rank])
  square = schedules.centered_rectangle(side, side)
  by_columns = square.map(offset => Offset { down: offset.right, right: offset.down })

  // With the other edge rules, this has as many places as are inside the whole picture.
  cropped = picture[side - 1..].map(row => copy row[side - 1..])
  found = match way {
    "by hand" => by_hand(schedule, picture, side, rank)
    "by columns" => schedule.filter_picture(picture, by_columns, :inside, rank)
    "nearest" => schedule.filter_picture(cropped, square, :nearest, rank)
    "mirror" => schedule.filter_picture(cropped, square, :mirror, rank)
    "fill" => schedule.filter_picture(cropped, square, :fill(picture[0][0]), rank)
    else => schedule.filter_picture(picture, square, :inside, rank)
  }

  if way == "compared" and found != by_hand(schedule, picture, side, rank) {
    panic("the filter's result isn't the one by hand")
  }

  Console.print("{found[0].size} by {found.size}")
}

fn main() {
  args = Env.args()
  (way, kind) = ("{args[0]}", "{args[1]}")
  [width, height, side, rank] = args[2..].map(
    arg => arg.to_int() else panic("it's a number")
  ) else {
    panic("the arguments are a way, a kind of item, a width, a height, a side and a rank")
  }

  var rng = random.new(1)
  picture = List.filled_by(height, _ => List.filled_by(width, _ => rng.below(1 << 40)))
  match kind {
    "bytes" => filter(way, picture.map(row => row.map(item => u8.wrap(item))), side, rank)
    "F64s" => filter(way, picture.map(row => row.map(F64)), side, rank)
    else => filter(way, picture, side, rank)
  }
}
