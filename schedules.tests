fn steps_of(pairs: [(Size, Size)]) -> List<Step> { pairs.map(((low, high)) => Step { low, high }) }

fn sort_of_three() -> Schedule { Schedule.of(:sort(3), steps_of([(0, 1), (1, 2), (0, 1)])) }

test "a step has to compare two different positions that the job has" {
  bad = each(Step { low: 1, high: 1 }, Step { low: 0, high: 3 }, Step { low: 3, high: 0 })
  job = each(Job.sort(3), Job.merge(1, 2))
  expect Schedule.of(job, [Step { low: 0, high: 2 }, bad]) fails InvalidStep {
    index: 1,
    length: 3,
    ..,
  }
}

test "a step leaves the lesser item at low, even if that's the later position" {
  var items = [1, 2]
  Schedule.of(:sort(2), steps_of([(1, 0)])).apply(edit items)
  expect items == [2, 1]
}

test "both ways of applying a schedule sort numbers" (items: [Int; 3]) {
  var selected = items, swapped = items
  sort_of_three().apply(edit selected)
  sort_of_three().apply_with(edit swapped, (a, b) => a < b)
  expect selected[..] == items.sorted() and swapped == selected
}

test "a schedule sorts text" {
  var names: List<Text> = ["tern", "gull", "heron"]
  sort_of_three().apply(edit names)
  expect names == ["gull", "heron", "tern"]
}

unique type Ticket { number: Int }

test "a schedule sorts items that can't be copied, in the caller's order" {
  var tickets = [Ticket { number: 2 }, Ticket { number: 1 }, Ticket { number: 3 }]
  sort_of_three().apply_with(edit tickets, (a, b) => a.number > b.number)
  expect tickets.map(ticket => ticket.number) == [3, 2, 1]
}

test "a NaN isn't lost or repeated, and nor is the item that it meets" {
  var items = [2.0, 1.0, 0.0 / 0.0]
  items.swap(each(0..3), 2)
  sort_of_three().apply(edit items)
  expect items.count(item => item.is_nan()) == 1 and items.has(1.0) and items.has(2.0)
}

test "the wrong number of items is refused, and they're left as they were" {
  given = List.filled_by(each(0, 2, 4), i => -i)
  var items = copy given
  expect sort_of_three().apply(edit items) fails WrongLength { expected: 3, .. }
  expect sort_of_three().apply_with(edit items, (a, b) => a < b) fails WrongLength { .. }
  expect items == given
}

test "a sorting schedule agrees with the standard sort" (given: List<Int>) {
  var items = copy given
  sorting(items.size).apply(edit items)
  expect items == given.sorted()
}

test "a merging schedule agrees with the standard sort" (first: List<Int>, second: List<Int>) {
  var items = first.sorted() + second.sorted()
  merging(first.size, second.size).apply(edit items)
  expect items == (first + second).sorted()
}

test "sorts take as many steps as Knuth gives for Batcher's method" {
  expect List.filled_by(17, length => sorting(length).steps.size)
    == [0, 0, 1, 3, 5, 9, 12, 16, 19, 26, 31, 37, 41, 48, 53, 59, 63]
  expect sorting(1024).steps.size == 24_063
}

test "merges take as many steps as Knuth gives for Batcher's method" {
  expect List.filled_by(10, length => merging(length, length).steps.size)
    == [0, 1, 3, 6, 9, 13, 17, 21, 25, 30]
  expect merging(0, 5).steps.is_empty() and merging(5, 0).steps.is_empty()
}
