// The calls that take a schedule's steps on some items, or on each column of a table.

part of schedules

// A schedule was given more or fewer items than it takes.
pub data WrongLength { expected: Size, actual: Size }

WrongLength is Shown {
  fn text(self) -> Text {
    "the schedule takes {@expected.with_noun("item", "items")}, not {@actual}"
  }
}

fn Schedule.require_length(self, actual: Size) fails WrongLength {
  if actual != @length() { fail WrongLength { expected: @length(), actual } }
}

// Takes the steps in place, in the standard sort's order: by `<`, except that items which are or
// contain a NaN tie, and go last. It copies both items at each step, which is the fastest way for
// numbers. For items that own memory, such as Texts, `apply_with` is faster.
pub fn Schedule.apply<T: Ordered + Copy>(self, edit items: [T]) fails WrongLength {
  claim succeeds == (items.size == @length())
  claim identical(items, if succeeds { outcome(@steps, old items) } else { old items })
  claim is_permutation(items, old items)
  claim if succeeds and @is_right() { @has_right_outputs(old items, items, is_less) } by {
    outcome_is_right(self, old items)
  }

  // Each step is taken once and in order, whatever the items are.
  claim before compare_and_select(step, _) { @steps.get(compare_and_select.calls.size) == step }
  claim if succeeds { compare_and_select.calls.size == @steps.size }

  @require_length(items.size)
  for step in @steps { compare_and_select(step, edit items) }
}

// Takes the steps in place, on items of any type and without copying them. `is_before(a, b)` says
// whether a belongs before b.
pub fn Schedule.apply_with<T: Any>(self, edit items: [T], is_before: fn(T, T) -> Bool)
    fails WrongLength {
  claim succeeds == (items.size == @length())
  claim identical(
    items,
    if succeeds { outcome_by(@steps, old items, is_before) } else { old items },
  )
  claim is_permutation(items, old items)
  claim if succeeds and @is_right() { @has_right_outputs(old items, items, is_before) } by {
    right_in_any_order(self, old items, is_before)
  }

  // Each step is taken once and in order, whatever the items are.
  claim before compare_and_swap(step, _, _) { @steps.get(compare_and_swap.calls.size) == step }
  claim if succeeds { compare_and_swap.calls.size == @steps.size }

  @require_length(items.size)
  for step in @steps { compare_and_swap(step, edit items, is_before) }
}

// The row at this index isn't as long as the first row.
pub data UnevenRow { index: Size }

UnevenRow is Shown {
  fn text(self) -> Text { "row {@index} isn't as long as row 0" }
}

// Does what `apply` would to each column of a table that has a row for each position. Numbers are
// handled by vector instructions, so this is by far the fastest way through many inputs.
pub fn Schedule.apply_to_columns<T: Ordered + Plain>(self, edit rows: [List<T>])
    fails WrongLength | UnevenRow {
  spec given_width = width_of(old rows)
  claim succeeds == (rows.size == @length() and has_width(old rows, given_width))
  claim if fails { identical(rows, old rows) }
  claim if succeeds {
    has_width(rows, given_width) and every index in 0..given_width {
      identical(column(rows, index), outcome(@steps, column(old rows, index)))
    }
  }

  claim if succeeds {
    every index in 0..given_width { is_permutation(column(rows, index), column(old rows, index)) }
  } by {
    steps.outcome_keeps_items(@steps, column(old rows, index))
  }

  // Each step is taken once on each column, whatever the items are. The claims in columns.stet give
  // the order.
  claim before columns.apply(taken, _, columns_wide) {
    taken == @steps and columns_wide == given_width
  }

  claim if succeeds { columns.order_pair.calls.size == @steps.size * given_width }

  @require_length(rows.size)
  if rows.is_empty() { return }

  width = rows[0].size
  if rows.find_where(row => row.size != width) is some(index) { fail UnevenRow { index } }
  columns.apply(@steps, edit rows, width)
}

// The claims above are written in terms of these definitions, which are never compiled.

// Whether these items are an input that the job has to handle, in this order. An order has to be
// one that items can be sorted by, which a plain `<` may not be if there's a NaN among them.
pub spec fn Job.allows_by<T: Any>(self, items: [T], is_before: fn(T, T) -> Bool) -> Bool {
  is_strict_weak_order(items, is_before) and match self {
    :sort(length) => items.size == length
    :merge(first, second) => items.size == first + second
      and is_in_order_by(items, 0, first, is_before)
      and is_in_order_by(items, first, items.size, is_before)
  }
}

// Whether each output of `applied` has the item that sorting `given` would put there, or one that
// ties with it. Nothing is asked if the job doesn't allow that input.
pub spec fn Schedule.has_right_outputs<T: Any>(
  self,
  given: [T],
  applied: [T],
  is_before: fn(T, T) -> Bool,
) -> Bool {
  not @job.allows_by(given, is_before) or every position in @outputs {
    0 <= position < applied.size and has_rank_by(given, applied[position], position, is_before)
  }
}

// A right schedule is right for any type that has `<`, so it's right for each column of a table.
pub proof fn outcome_is_right<T: Ordered>(schedule: Schedule, items: [T]) {
  require schedule.is_right(), items.size <= Size.max_items()
  claim schedule.has_right_outputs(items, outcome(schedule.steps, items), is_less)

  orders.outcome_by_less(schedule.steps, items)
  right_in_any_order(schedule, items, is_less)
}
