// What a user would write without the filters. The probes and the benchmarks compare them with it.
import ../schedules { Schedule }

// Filters by a square, and fills a table of columns for each row. It leaves out the edges, as
// `:inside` does.
pub fn filter_picture<T: Ordered + Plain>(
  schedule: Schedule,
  picture: [List<T>],
  side: Size,
  rank: Int,
) -> List<List<T>> {
  width = picture[0].size - side + 1
  var table = List.filled(side * side, List.filled(width, picture[0][0]))
  List.filled_by(picture.size - side + 1, top => {
    for down in 0..side {
      for right in 0..side {
        table[down * side + right].copy_from(picture[top + down][right..right + width])
      }
    }

    schedule.apply_to_columns(edit table)
    copy table[rank]
  })
}
