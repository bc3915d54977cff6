// Filters a picture of bytes, 3 by 3, for test/large_picture.py. It has 255 wherever the row and
// the column are both multiples of 7, and 100 elsewhere.
import ../bench/filters { by_hand }
import ../schedules

fn count(picture: [List<u8>], level: u8) -> Int {
  picture.sum(row => row.count(item => item == level))
}

fn main() {
  [way, first, second] = Env.args() else panic("the arguments are a way, a height and a width")
  height = first.to_int() else panic("the height is a number")
  width = second.to_int() else panic("the width is a number")
  plain = List.filled(width, u8(100))
  dotted = List.filled_by(width, column => if column % 7 == 0 { u8(255) } else { 100 })
  picture = List.filled_by(height, row => copy if row % 7 == 0 { dotted } else { plain })

  square = schedules.centered_rectangle(3, 3)
  median = schedules.selecting(9, [4])
  if way == "counts" {
    for found in schedules.selecting(9, [4, 8])
        .filter_picture_ranks(picture, square, :mirror, [4, 8]) {
      Console.print("{found.size} rows, {count(found, 100)} of 100, {count(found, 255)} of 255")
    }
  } else if way == "by hand" {
    Console.print("{by_hand(median, picture, 3, 4).size} rows")
  } else {
    Console.print("{median.filter_picture(picture, square, :mirror, 4).size} rows")
  }
}
