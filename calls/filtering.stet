// The calls that slide a schedule over a signal or a picture.

part of schedules

// What a filter does where a window reaches outside the input: `:nearest`, `:mirror`, `:fill(item)`
// or `:inside`.
pub type Edge<T: Plain> = edges.Edge<T>

pub type Offset = windows.Offset

// Returns the window of this many items around a place. An even run has its extra item before the
// place, so a run of four is -2, -1, 0, 1.
pub fn centered_run(length: Size) -> List<Int> {
  claim result == range_list(-(length / 2), (length + 1) / 2)

  List.filled_by(length, i => i - length / 2)
}

// Returns the window of a rectangle around a place, row by row from the top left. Each side is
// centered as a run is.
pub fn centered_rectangle(height: Size, width: Size) -> List<Offset> {
  claim result.size == height * width
  claim every i, offset in result {
    offset.down == i / width - height / 2 and offset.right == i % width - width / 2
  }

  var window = List<Offset>()
  if width == 0 { return window }  // However many rows it has.

  for row in 0..height {
    for column in 0..width {
      window.push(Offset { down: row - height / 2, right: column - width / 2 })
    }
  }

  window
}

// A window has more or fewer offsets than the schedule has positions.
pub data WrongWindow { positions: Size, offsets: Size }

WrongWindow is Shown {
  fn text(self) -> Text {
    "the window has {@offsets.with_noun("offset", "offsets")}, "
      + "but the schedule has {@positions.with_noun("position", "positions")}"
  }
}

// A filter was given a merging schedule.
pub data NotASort {}

NotASort is Shown {
  fn text(self) -> Text {
    "a merging schedule can't filter, since a window isn't two sorted runs"
  }
}

fn Schedule.require_filter(self, offsets: Size, ranks: [Int])
    fails WrongWindow | NotAnOutput | NotASort {
  claim succeeds == @can_filter(offsets, ranks)
  claim if succeeds {
    offsets == @length() and ranks.all(rank => 0 <= rank < offsets)
  }

  if offsets != @length() { fail WrongWindow { positions: @length(), offsets } }
  @require_outputs(ranks)
  if @job is :merge(_, _) { fail NotASort {} }
}

// Applies the schedule to the window of each place in the signal, and returns the items that it
// leaves at this rank. The window has an offset from the place for each of the schedule's
// positions.
pub fn Schedule.filter_signal<T: Ordered + Plain>(
  self,
  signal: [T],
  window: [Int],
  edge: Edge<T>,
  rank: Int,
) -> List<T> fails WrongWindow | NotAnOutput | NotASort {
  claim succeeds == @can_filter(window.size, [rank])
  claim if succeeds {
    is_filtered_signal(result, @steps, signal, window, edge, rank)
  }

  var results = @filter_signal_ranks(signal, window, edge, [rank])
  results.remove(0)
}

// Does that for several ranks in one pass, and returns a signal for each, in the order listed.
pub fn Schedule.filter_signal_ranks<T: Ordered + Plain>(
  self,
  signal: [T],
  window: [Int],
  edge: Edge<T>,
  ranks: [Int],
) -> List<List<T>> fails WrongWindow | NotAnOutput | NotASort {
  claim succeeds == @can_filter(window.size, ranks)
  claim if succeeds { result.size == ranks.size }
  claim if succeeds {
    every index, rank in ranks {
      is_filtered_signal(result[index], @steps, signal, window, edge, rank)
    }
  }

  // There's one pass over the places, a strip at a time, whatever the items and the ranks are.
  spec places = edges.kept(window, signal.size, edge).size
  claim before columns.apply(taken, _, wide) { taken == @steps and wide <= sliding.strip_width }
  claim if succeeds { columns.order_pair.calls.size == @steps.size * places }

  @require_filter(window.size, ranks)
  sliding.SignalFilter { steps: @steps, signal, window, edge, ranks }.results()
}

// Does what `filter_signal` does, to a picture. That's a list of equally long rows.
pub fn Schedule.filter_picture<T: Ordered + Plain>(
  self,
  picture: [List<T>],
  window: [Offset],
  edge: Edge<T>,
  rank: Int,
) -> List<List<T>> fails WrongWindow | NotAnOutput | NotASort | UnevenRow {
  claim succeeds == (@can_filter(window.size, [rank]) and has_width(picture, width_of(picture)))
  claim if succeeds {
    is_filtered_picture(result, @steps, picture, window, edge, rank)
  }

  var results = @filter_picture_ranks(picture, window, edge, [rank])
  results.remove(0)
}

// Does that for several ranks in one pass, and returns a picture for each, in the order listed.
pub fn Schedule.filter_picture_ranks<T: Ordered + Plain>(
  self,
  picture: [List<T>],
  window: [Offset],
  edge: Edge<T>,
  ranks: [Int],
) -> List<List<List<T>>> fails WrongWindow | NotAnOutput | NotASort | UnevenRow {
  claim succeeds == (@can_filter(window.size, ranks) and has_width(picture, width_of(picture)))
  claim if succeeds { result.size == ranks.size }
  claim if succeeds {
    every index, rank in ranks {
      is_filtered_picture(result[index], @steps, picture, window, edge, rank)
    }
  }

  // There's one pass over the places, a strip at a time, whatever the items and the ranks are.
  spec places = windows.kept_count(picture.size, width_of(picture), window, edge)
  claim before columns.apply(taken, _, wide) { taken == @steps and wide <= sliding.strip_width }
  claim if succeeds { columns.order_pair.calls.size == @steps.size * places }

  // The table is no wider than a row of the result, unless it's a megabyte of Ints at most.
  spec row_size = windows.kept_width(picture.size, width_of(picture), window, edge)
  claim before columns.apply<T>(_, table, wide) {
    table.size == window.size and (wide <= row_size or table.size * wide <= 131_072)
  }

  @require_filter(window.size, ranks)
  width = if picture.is_empty() { 0 } else { picture[0].size }
  if picture.find_where(row => row.size != width) is some(index) { fail UnevenRow { index } }
  sliding.PictureFilter { steps: @steps, picture, width, window, edge, ranks }.results()
}

// Whether a filter accepts this schedule, with a window of this many offsets and these ranks.
pub spec fn Schedule.can_filter(self, offsets: Int, ranks: [Int]) -> Bool {
  @job is :sort(length) and offsets == length and every rank in ranks { @outputs.has(rank) }
}
