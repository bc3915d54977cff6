// The compare-and-swap step, and what a list of them does to some items.

// Compares the items at two positions, and leaves the lesser at `low` and the greater at `high`.
// Items that tie stay where they are. Either position may be the larger number.
pub data Step { low: Size, high: Size }

// Whether a step compares two different positions below the length.
//
// This and the next function are the compiled forms of `fits` and `all_fit`, which only claims can
// use. Code that's generic in its items needs them, since an importer's release proves that code
// again for its own type of item. A claim can't prove a guard there. And a `proved require` would
// have to be proved from the claims about order, which Stet may not manage for that type, so it
// could stop the release. So such code gets each fact about a position or a size from a plain
// `require`, a `where` or a test, even if a claim already says it. test/release.py checks this.
pub inline fn is_valid_step(step: Step, length: Size) -> Bool {
  step.low < length and step.high < length and step.low != step.high
}

pub inline fn are_valid_steps(steps: [Step], length: Size) -> Bool {
  steps.all(step => is_valid_step(step, length))
}

// Swaps the step's two items if they're out of order.
pub inline fn compare_and_swap<T: Any>(step: Step, edit items: [T], is_before: fn(T, T) -> Bool) {
  require is_valid_step(step, items.size)
  claim identical(items, after_step_by(step, old items, is_before))

  if is_before(items[step.high], items[step.low]) { items.swap(step.low, step.high) }
}

// Does the same by writing both positions every time. For numbers that takes no branch, and so is
// about four times as fast on unpredictable data.
pub inline fn compare_and_select<T: Ordered + Copy>(step: Step, edit items: [T]) {
  require is_valid_step(step, items.size)
  claim identical(items, after_step(step, old items))

  (first, second) = (items[step.low], items[step.high])
  items[step.low] = copy if goes_before(second, first) { second } else { first }
  items[step.high] = copy if goes_before(second, first) { first } else { second }
}

// Whether the standard sort puts a before b. It makes the same three comparisons whatever they are,
// where `and` and `or` would branch on a NaN.
pub inline fn goes_before<T: Ordered>(a: T, b: T) -> Bool {
  claim result == is_less(a, b)

  // Only an item that is or contains a NaN fails `x <= x`. For arrays, `x == x` is much slower.
  (a <= a) & ((not (b <= b)) | (a < b))
}

// The order that `apply` uses. Items that are or contain a NaN tie, and come after all the others.
pub spec fn is_less<T: Exact + Ordered>(a: T, b: T) -> Bool {
  if has_nan(a) or has_nan(b) { not has_nan(a) } else { a < b }
}

// `item != item` means the same, but Stet can't relate that to code for a tuple that holds an array
// of floats. end_to_end/nans.stet checks this against `is_nan`.
spec fn has_nan<T: Exact + Ordered>(item: T) -> Bool { not (item <= item) }

// Whether a step compares two different positions of a list of this length.
pub spec fn fits(step: Step, length: Int) -> Bool {
  step.low < length and step.high < length and step.low != step.high
}

pub spec fn all_fit(steps: [Step], length: Int) -> Bool {
  every step in steps { fits(step, length) }
}

pub spec fn after_step<T: Exact + Ordered>(step: Step, items: [T]) -> [T] {
  if fits(step, items.size) and is_less(items[step.high], items[step.low]) {
    items.swapped(step.low, step.high)
  } else {
    items
  }
}

// What the items become when the steps are taken in order. Claims about results are in these terms.
pub spec fn outcome<T: Exact + Ordered>(steps: [Step], items: [T]) -> [T] {
  claim result.size == items.size

  last = steps.last() else return items
  after_step(last, outcome(steps[..steps.size - 1], items))
}

// The same two definitions, for an order that the caller chooses.
pub spec fn after_step_by<T: Any>(step: Step, items: [T], is_before: fn(T, T) -> Bool) -> [T] {
  claim result.size == items.size

  if fits(step, items.size) and is_before(items[step.high], items[step.low]) {
    items.swapped(step.low, step.high)
  } else {
    items
  }
}

pub spec fn outcome_by<T: Any>(steps: [Step], items: [T], is_before: fn(T, T) -> Bool) -> [T] {
  claim result.size == items.size

  last = steps.last() else return items
  after_step_by(last, outcome_by(steps[..steps.size - 1], items, is_before), is_before)
}

// Whether the items at from..to are sorted.
pub spec fn is_in_order<T: Exact + Ordered>(items: [T], from: Int, to: Int) -> Bool {
  0 <= from and to <= items.size and every i in from + 1..to { not is_less(items[i], items[i - 1]) }
}

// Whether sorting the items would put this value at the index `rank`.
pub spec fn has_rank(items: [Int], value: Int, rank: Int) -> Bool {
  items.count(item => item < value) <= rank < items.count(item => item <= value)
}

pub proof fn outcome_of_both<T: Exact + Ordered>(first: [Step], second: [Step], items: [T]) {
  claim identical(outcome(first + second, items), outcome(second, outcome(first, items)))

  if second.size > 0 { outcome_of_both(first, second[..second.size - 1], items) }
}

pub proof fn outcome_keeps_items<T: Exact + Ordered>(steps: [Step], items: [T]) {
  claim is_permutation(outcome(steps, items), items)

  if steps.size > 0 { outcome_keeps_items(steps[..steps.size - 1], items) }
}
