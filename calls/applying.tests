import random
import ../helpers { Position, arbitrary, few, steps_of }

fn sort_of_three() -> Schedule { Schedule.of(:sort(3), steps_of([(0, 1), (1, 2), (0, 1)])) }

// One list of items

test "a step leaves the lesser item at low, even if that's the later position" {
  var items = [1, 2]
  Schedule.of(:sort(2), steps_of([(1, 0)])).apply(edit items)
  expect items == [2, 1]
}

test "both ways of applying a schedule sort numbers" (items: [Int; 3]) {
  var selected = items, swapped = items
  sort_of_three().apply(edit selected)
  sort_of_three().apply_with(edit swapped, (a, b) => a < b)
  expect selected[..] == items.sorted() and swapped == selected
}

test "a schedule sorts text" {
  var names: List<Text> = ["tern", "gull", "heron"]
  sort_of_three().apply(edit names)
  expect names == ["gull", "heron", "tern"]
}

unique type Ticket { number: Int }

test "a schedule sorts items that can't be copied, in the caller's order" {
  var tickets = [Ticket { number: 2 }, Ticket { number: 1 }, Ticket { number: 3 }]
  sort_of_three().apply_with(edit tickets, (a, b) => a.number > b.number)
  expect tickets.map(ticket => ticket.number) == [3, 2, 1]
}

test "a NaN isn't lost or repeated, and nor is the item that it meets" {
  var items = [2.0, 1.0, 0.0 / 0.0]
  items.swap(each(0..3), 2)
  sort_of_three().apply(edit items)
  expect items.count(item => item.is_nan()) == 1 and items.has(1.0) and items.has(2.0)
}

test "the wrong number of items is refused, and they're left as they were" {
  given = List.filled_by(each(0, 2, 4), i => -i)
  var items = copy given
  expect sort_of_three().apply(edit items) fails WrongLength { expected: 3, .. }
  expect sort_of_three().apply_with(edit items, (a, b) => a < b) fails WrongLength { .. }
  expect items == given
}

test "a schedule of one item says so when it's given two" {
  var items = [1, 2]
  sorting(1).apply(edit items) catch e {
    expect "{e}" == "the schedule takes 1 item, not 2"
    return
  }

  expect false
}

test "the positions that are compared don't depend on the values" (values: [Int; 9]) {
  median = selecting(9, [4])

  // The items are indexes into `values`, and `order` follows where each one has got to.
  var items = List.filled_by(9, i => i), order = List.filled_by(9, i => i), seen = List<Step>()
  median.apply_with(edit items, (a, b) => {
    (high, low) = (order.find(a) else panic("lost"), order.find(b) else panic("lost"))
    seen.push(Step { low, high })
    if values[a] < values[b] { order.swap(low, high) }
    values[a] < values[b]
  })

  expect seen == median.steps and items == order
}

// The columns of a table

fn expect_columns_match_apply(schedule: Schedule, width: Size, seed: Int) {
  var rng = random.new(seed)
  given = List.filled_by(schedule.length(), _ => List.filled_by(width, _ => rng.below(20)))
  var rows = copy given
  schedule.apply_to_columns(edit rows)
  for column in 0..width {
    var expected = given.map(row => row[column])
    schedule.apply(edit expected)
    expect rows.map(row => row[column]) == expected
  }
}

test "each column gets what apply would give it" (pairs: List<(Position, Position)>, seed: u8) {
  expect_columns_match_apply(arbitrary(:sort(few), pairs), 5, seed)
}

test "no column is missed at the edge of a block" {
  expect_columns_match_apply(selecting(9, [4]), each(0, 1, 511, 512, 513, 1100), 1)
}

test "a column keeps its NaN, and the item that it meets" {
  var rows: List<List<F64>> = [[0.0 / 0.0, 1.0], [2.0, 0.0 / 0.0]]
  sorting(2).apply_to_columns(edit rows)
  expect rows[0][0] == 2.0 and rows[1][0].is_nan() and rows[0][1] == 1.0 and rows[1][1].is_nan()
}

test "a table of the wrong shape is refused, and left as it was" {
  var rows: List<List<Int>> = [[3, 3], [2, 2], [1]]
  expect sorting(2).apply_to_columns(edit rows) fails WrongLength { expected: 2, actual: 3 }
  expect sorting(3).apply_to_columns(edit rows) fails UnevenRow { index: 2 }
  expect rows == [[3, 3], [2, 2], [1]]
}

test "a schedule of no items takes a table of no rows" {
  var rows = List<List<Int>>()
  expect sorting(0).apply_to_columns(edit rows) succeeds
}
