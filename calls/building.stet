// The calls that build a schedule by Batcher's method.

part of schedules

// Builds a schedule that sorts this many items.
pub fn sorting(length: Size) -> Schedule {
  claim result.job == :sort(length) and result.has_every_output() and result.is_right()

  schedule = Schedule.untrimmed(:sort(length), batcher.sort_steps(0, length))
  proof sort_is_right(schedule, length)
  schedule
}

// Builds a schedule that merges a sorted run of `first` items with the sorted run of `second` items
// that follows it.
pub fn merging(first: RunLength, second: RunLength) -> Schedule {
  claim result.job == :merge(first, second) and result.has_every_output() and result.is_right()

  schedule =
    Schedule.untrimmed(:merge(first, second), batcher.merge_steps(0, first, first + second))
  proof merge_is_right(schedule, first, second)
  schedule
}

// Builds a schedule that leaves the item of each of these ranks at that position, where rank 0 is
// the least. So `selecting(9, [4])` leaves the median of nine items at position 4.
pub fn selecting(length: Size, ranks: [Int]) -> Schedule fails NotAnOutput {
  claim succeeds == every rank in ranks { 0 <= rank < length }
  claim if succeeds {
    result.job == :sort(length) and result.has_outputs(ranks) and result.is_right()
  }

  // A refusal names the first rank that's out of range, and comes before anything is built.
  claim if fails NotAnOutput(refused) {
    ranks.first_where(rank => not (0 <= rank < length)) == refused.position
  }

  claim if fails { sorting never called and Schedule.untrimmed never called }

  // It's the sort or its mirror image, whichever keeps fewer steps when it's trimmed.
  spec wanted = trim.marked(ranks, length)
  spec plain_steps = trim.linked_steps(sorting(length).steps, wanted)
  spec mirror_steps = trim.linked_steps(mirror.mirrored(sorting(length).steps, length), wanted)
  claim if succeeds {
    result.steps == if mirror_steps.size < plain_steps.size { mirror_steps } else { plain_steps }
  }

  for rank in ranks {
    if not (0 <= rank < length) { fail NotAnOutput { position: rank } }
  }

  // At most lengths Batcher's sort is lopsided. Of nine items, 8 steps lead to the first position
  // and 20 to the last. Its mirror image sorts too, and leans the other way.
  sort = sorting(length)
  plain = sort.trimmed(ranks)
  image = sort.mirrored().trimmed(ranks)
  if image.steps.size < plain.steps.size { image } else { plain }
}

// Returns the mirror image of a whole sort.
fn Schedule.mirrored(self) -> Schedule {
  proved require @job is :sort(length) and batcher.sorts(@steps, 0, length)
  claim result.job == @job and result.has_every_output() and result.is_right()
  claim result.steps == mirror.mirrored(@steps, @length())

  image = Schedule.untrimmed(@job, mirror.mirrored(@steps, @length()))
  proof mirror_is_right(image, @steps, @length())
  image
}
