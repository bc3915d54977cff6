part of schedules

spec fn Schedule.is_right_on_bits(self) -> Bool {
  every input: List<u8> {
    if is_zero_one(input) and @job.allows(input) {
      every position in @outputs { is_right_at(@steps, input, position) }
    }
  }
}

proof fn bits_are_enough(schedule: Schedule) {
  require schedule.is_right_on_bits()
  claim schedule.is_right()

  prove every items: List<Int> {
    if schedule.job.allows(items) {
      every position in schedule.outputs {
        0 <= position < items.size
          and has_rank(items, outcome(schedule.steps, items)[position], position)
      }
    }
  } by {
    output_has_rank(schedule, items)
  }
}

proof fn output_has_rank(schedule: Schedule, items: [Int]) {
  require schedule.is_right_on_bits(), schedule.job.allows(items), items.size <= Size.max_items()
  claim every position in schedule.outputs {
    0 <= position < items.size
      and has_rank(items, outcome(schedule.steps, items)[position], position)
  } by {
    found = outcome(schedule.steps, items)[position]
    prove schedule.job.allows(cut(items, found)) and schedule.job.allows(cut(items, found + 1))
    zero_one_principle(schedule.steps, items, position)
  }
}

// The converse of `bits_are_enough`, for one input and one output.
proof fn bits_come_out_right(schedule: Schedule, input: [u8], position: Int) {
  require schedule.is_right(), is_zero_one(input), schedule.job.allows(input)
  require schedule.outputs.has(position), input.size <= Size.max_items()
  claim is_right_at(schedule.steps, input, position)

  // The bits come out right as Ints, and cutting those at 1 gives the bits back.
  items = input.map(bit => Int(bit))
  prove schedule.job.allows(items)
  zero_one.steps_commute_with_cut(schedule.steps, items, 1)
  found = outcome(schedule.steps, items)[position]
  prove has_rank(items, found, position)
}

// The left side is how many passes a merge's full check takes.
proof fn merge_fills_lanes(first: Size, second: Size) {
  claim (min(first, second) + 1) * (max(first, second) / 64 + 1)
    <= max((first + 1) * (second + 1) / 32, 32)
}

proof fn sort_is_right(schedule: Schedule, length: Size) {
  require schedule.job == :sort(length), batcher.sorts(schedule.steps, 0, length)
  claim schedule.is_right()

  bits_are_enough(schedule)
}

proof fn mirror_is_right(schedule: Schedule, original: [Step], length: Size) {
  require schedule.job == :sort(length), batcher.sorts(original, 0, length)
  require mirror.is_mirror(schedule.steps, original, length)
  claim schedule.is_right()

  prove every input: List<u8> {
    if is_zero_one(input) and input.size == length {
      zero_one.is_split(outcome(schedule.steps, input), 0, length, zeros(input))
    }
  } by {
    mirror.image_sorts(schedule.steps, original, input)
  }

  bits_are_enough(schedule)
}

proof fn merge_is_right(schedule: Schedule, first: RunLength, second: RunLength) {
  spec length = first + second

  require schedule.job == :merge(first, second), batcher.merges(schedule.steps, 0, first, length)

  claim schedule.is_right()

  prove every input: List<u8> {
    if schedule.job.allows(input) {
      zero_one.is_split(outcome(schedule.steps, input), 0, length, zeros(input))
    }
  } by {
    sorted_run_is_split(input, 0, first)
    (p, q) = (zeros(input[0..first]), zeros(input[first..length]))
    batcher.use_merges(schedule.steps, input, 0, first, length, p, q)
  }

  bits_are_enough(schedule)
}

proof fn right_in_any_order<T: Any>(schedule: Schedule, items: [T], is_before: fn(T, T) -> Bool) {
  require schedule.is_right(), items.size <= Size.max_items()
  claim schedule.has_right_outputs(items, outcome_by(schedule.steps, items, is_before), is_before)

  if schedule.job.allows_by(items, is_before) {
    keys = orders.keys_of(items, is_before)
    orders.keys_keep_order(items, is_before)
    prove schedule.job.allows(keys)
    prove every position in schedule.outputs {
      has_rank_by(
        items,
        outcome_by(schedule.steps, items, is_before)[position],
        position,
        is_before,
      )
    } by {
      orders.rank_follows_key(schedule.steps, keys, items, position, is_before)
    }
  }
}
