// Filters a picture by one rank of a square, or does so by hand, for test/large_filters.py and
// test/filter_instructions.py to measure. It prints the result's height and width.
//
// The arguments are a way, a kind of picture, its height and width, the square's side and a rank.
// With just `counts`, it prints what two ranks make of a large picture of dots.
import random
import ./by_hand
import ../schedules { Edge, Offset }

type Way =
  | by_hand
  | inside
  | compared    // Does both of those, and panics if they differ.
  | by_columns  // Like `inside`, but no offset lies just right of the one before it.
  | nearest     // These three crop the picture, so that they have as many places as by hand.
  | mirror
  | fill
  | mirror_uncropped

// The first three are random.
type Kind = bytes | ints | f64s | dots

fn filter<T: Ordered + Plain>(way: Way, picture: [List<T>], side: Size, rank: Int) {
  schedule = schedules.selecting(side * side, [rank])
  square = schedules.centered_rectangle(side, side)
  found = match way {
    :by_hand => by_hand.filter_picture(schedule, picture, side, rank)
    :inside | :compared => schedule.filter_picture(picture, square, :inside, rank)
    :by_columns => {
      turned = square.map(offset => Offset { down: offset.right, right: offset.down })
      schedule.filter_picture(picture, turned, :inside, rank)
    }
    :nearest => schedule.filter_picture(cropped(picture, side), square, :nearest, rank)
    :mirror => schedule.filter_picture(cropped(picture, side), square, :mirror, rank)
    :fill => schedule.filter_picture(cropped(picture, side), square, :fill(picture[0][0]), rank)
    :mirror_uncropped => schedule.filter_picture(picture, square, :mirror, rank)
  }

  if way is :compared and found != by_hand.filter_picture(schedule, picture, side, rank) {
    panic("the filter's result isn't the one by hand")
  }

  Console.print("{found.size} by {found[0].size}")
}

fn cropped<T: Plain>(picture: [List<T>], side: Size) -> List<List<T>> {
  picture[side - 1..].map(row => copy row[side - 1..])
}

fn random_ints(height: Size, width: Size) -> List<List<Int>> {
  var rng = random.new(1)
  List.filled_by(height, _ => List.filled_by(width, _ => rng.below(1 << 40)))
}

// This has 255 wherever the row and the column are both multiples of 7, and 100 elsewhere. It's so
// quick to make that it hides little of a small window's cost.
fn dots(height: Size, width: Size) -> List<List<u8>> {
  plain = List.filled(width, u8(100))
  dotted = List.filled_by(width, column => if column % 7 == 0 { u8(255) } else { 100 })
  List.filled_by(height, row => copy if row % 7 == 0 { dotted } else { plain })
}

fn count(picture: [List<u8>], level: u8) -> Int {
  picture.sum(row => row.count(item => item == level))
}

fn print_counts() {
  (schedule, square) = (schedules.selecting(9, [4, 8]), schedules.centered_rectangle(3, 3))
  for found in schedule.filter_picture_ranks(dots(3000, 4000), square, :mirror, [4, 8]) {
    Console.print("{found.size} rows, {count(found, 100)} of 100, {count(found, 255)} of 255")
  }
}

fn main() {
  args = Env.args().map(arg => "{arg}")
  if args == ["counts"] { return print_counts() }

  way = Way.from_name(args[0]) else panic("there's no way called {args[0]}")
  kind = Kind.from_name(args[1]) else panic("there's no kind of picture called {args[1]}")
  numbers = args[2..].map(arg => arg.to_int() else panic("{arg} isn't a number"))
  [height, width, side, rank] = numbers else panic("there are four numbers")
  match kind {
    :bytes => {
      picture = random_ints(height, width).map(row => row.map(item => u8.wrap(item)))
      filter(way, picture, side, rank)
    }
    :ints => filter(way, random_ints(height, width), side, rank)
    :f64s => filter(way, random_ints(height, width).map(row => row.map(F64)), side, rank)
    :dots => filter(way, dots(height, width), side, rank)
  }
}
