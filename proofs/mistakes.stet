part of mistakes

spec fn in_lane(words: [u64], lane: Int) -> [u8] {
  claim result.size == words.size and is_zero_one(result)
  claim every i in 0..words.size { (result[i] == 1) == has_bit(words[i], lane) }

  words.map(word => if has_bit(word, lane) { u8(1) } else { u8(0) })
}

spec fn Batch.has_length(self, length: Int) -> Bool {
  @inputs.size == length and @sorted.size == length
}

// Whether each lane of `sorted` is that lane's input in order.
spec fn Batch.is_valid(self) -> Bool {
  @sorted.size == @inputs.size and every lane in 0..lanes {
    every i in 0..@sorted.size {
      has_bit(@sorted[i], lane) == (i >= zeros(in_lane(@inputs, lane)))
    }
  }
}

// Taking the steps on every lane at once.

proof fn word_operations(a: u64, b: u64) {
  claim every lane in 0..lanes {
    has_bit(a & b, lane) == (has_bit(a, lane) and has_bit(b, lane))
  }

  claim every lane in 0..lanes {
    has_bit(a | b, lane) == (has_bit(a, lane) or has_bit(b, lane))
  }

  claim every lane in 0..lanes {
    has_bit(a ^ b, lane) == (has_bit(a, lane) != has_bit(b, lane))
  }
}

proof fn constant_words() {
  claim every lane in 0..lanes { has_bit(all_lanes, lane) and not has_bit(0, lane) }
}

spec fn after_word_step(step: Step, words: [u64]) -> [u64] {
  if max(step.low, step.high) >= words.size { return words }
  (first, second) = (words[step.low], words[step.high])
  words.with_item_at(step.low, first & second).with_item_at(step.high, first | second)
}

proof fn step_on_lanes(step: Step, words: [u64]) {
  require step.low < words.size, step.high < words.size, step.low != step.high
  claim every lane in 0..lanes {
    in_lane(after_word_step(step, words), lane) == after_step(step, in_lane(words, lane))
  }

  word_operations(words[step.low], words[step.high])
}

// Every input of a sort is in some batch. Its head, read in binary, is its lane, and the rest is
// the batch's tail.

spec fn binary(number: Int, length: Int) -> [u8] {
  claim result.size == max(length, 0) and is_zero_one(result)
  claim every i in 0..length { (result[i] == 1) == has_digit(number, i) }

  range_list(0, length).map(i => if has_digit(number, i) { u8(1) } else { u8(0) })
}

spec fn has_digit(number: Int, i: Int) -> Bool {
  0 <= i < 63 and 0 <= number < 1 << 62 and (number >> i) & 1 == 1
}

spec fn number_of(digits: [u8]) -> Int {
  if digits.size == 0 { 0 } else { digits[0] + 2 * number_of(digits[1..]) }
}

proof fn binary_reads_back(digits: [u8]) {
  require is_zero_one(digits), digits.size < 63
  claim 0 <= number_of(digits) < 1 << digits.size
  claim binary(number_of(digits), digits.size) == digits

  if digits.size > 0 {
    binary_reads_back(digits[1..])
    number = number_of(digits)
    prove 0 <= number < 1 << digits.size and number < 1 << 62
    prove every i in 1..digits.size { has_digit(number, i) == (digits[i] == 1) }
  }
}

spec fn input_word(head: Batch, tail: [u8], i: Int) -> u64 {
  head.inputs.get(i) else (if tail.get(i - head.inputs.size) == 1 { all_lanes } else { 0 })
}

spec fn sorted_word(head: Batch, tail_zeros: Int, i: Int) -> u64 {
  if i < tail_zeros {
    0
  } else if i - tail_zeros < head.sorted.size {
    head.sorted[i - tail_zeros]
  } else {
    all_lanes
  }
}

proof fn sort_batch(batch: Batch, head: Batch, tail: [u8]) {
  require head.is_valid(), is_zero_one(tail), batch.has_length(head.inputs.size + tail.size)
  require every i in 0..batch.inputs.size { batch.inputs[i] == input_word(head, tail, i) }
  require every i in 0..batch.sorted.size { batch.sorted[i] == sorted_word(head, zeros(tail), i) }
  claim every lane in 0..lanes {
    in_lane(batch.inputs, lane) == in_lane(head.inputs, lane) + tail
  }

  claim batch.is_valid()

  constant_words()
  prove every lane in 0..lanes {
    in_lane(batch.inputs, lane) == in_lane(head.inputs, lane) + tail
  }

  prove every lane in 0..lanes {
    zeros(in_lane(batch.inputs, lane)) == zeros(in_lane(head.inputs, lane)) + zeros(tail)
  }
}

spec fn passes_tails_below(steps: [Step], outputs: [Int], length: Size, limit: Int) -> Bool {
  every input: List<u8> {
    if is_zero_one(input)
        and input.size == length
        and 0 <= number_of(input[min(length, lane_bits)..]) < limit {
      passes(steps, outputs, input)
    }
  }
}

proof fn one_more_tail(steps: [Step], outputs: [Int], inputs: [u64], tail: Int) {
  spec head_length = min(inputs.size, lane_bits)

  require inputs.size < 63, passes_tails_below(steps, outputs, inputs.size, tail)
  require every lane in 0..lanes {
    in_lane(inputs, lane) == binary(lane, head_length) + binary(tail, inputs.size - head_length)
  }

  require every lane in 0..lanes { passes(steps, outputs, in_lane(inputs, lane)) }

  claim passes_tails_below(steps, outputs, inputs.size, tail + 1)

  prove every input: List<u8> {
    if is_zero_one(input)
        and input.size == inputs.size
        and number_of(input[head_length..]) == tail {
      passes(steps, outputs, input)
    }
  } by {
    binary_reads_back(input[..head_length])
    binary_reads_back(input[head_length..])
  }
}

proof fn tails_cover_all(steps: [Step], outputs: [Int], length: Size) {
  require length < 63,
    passes_tails_below(steps, outputs, length, 1 << (length - min(length, lane_bits)))
  claim every input: List<u8> {
    if is_zero_one(input) and input.size == length { passes(steps, outputs, input) }
  } by {
    binary_reads_back(input[min(length, lane_bits)..])
  }
}

// Every input of a merge is in some batch, which is found from how many zeros each run has.

spec fn is_one_in_runs(first: Int, p: Int, q: Int, i: Int) -> Bool {
  if i < first { i >= p } else { i >= first + q }
}

spec fn two_runs(first: Int, second: Int, p: Int, q: Int) -> [u8] {
  require first >= 0, second >= 0
  claim result.size == first + second and is_zero_one(result)
  claim every i in 0..result.size { (result[i] == 1) == is_one_in_runs(first, p, q, i) }
  claim is_two_runs(result, first, second)

  range_list(0, first + second).map(i => if is_one_in_runs(first, p, q, i) { u8(1) } else { u8(0) })
}

proof fn zeros_of_split(items: [u8], count: Int) {
  require is_split(items, 0, items.size, count)
  claim zeros(items) == count
}

proof fn zeros_of_runs(first: Int, second: Int, p: Int, q: Int) {
  require first >= 0, second >= 0, p >= 0, q >= 0
  claim zeros(two_runs(first, second, p, q)) == min(p, first) + min(q, second)

  zeros_of_split(two_runs(first, second, p, q)[..first], min(p, first))
  zeros_of_split(two_runs(first, second, p, q)[first..], min(q, second))
}

// Puts the zeros of the shorter run and of the longer one in the order that the runs have.
spec fn by_run(first: Int, second: Int, short_zeros: Int, long_zeros: Int) -> (Int, Int) {
  if first > second { (long_zeros, short_zeros) } else { (short_zeros, long_zeros) }
}

spec fn merge_input(first: Int, second: Int, short_zeros: Int, long_zeros: Int) -> [u8] {
  require first >= 0, second >= 0

  (p, q) = by_run(first, second, short_zeros, long_zeros)
  two_runs(first, second, p, q)
}

spec fn holds_merge_at(
  batch: Batch,
  first: Int,
  short_zeros: Int,
  long_zeros: Int,
  i: Int,
) -> Bool {
  second = batch.inputs.size - first
  0 <= i < batch.inputs.size and i < batch.sorted.size and every lane in 0..lanes {
    (p, q) = by_run(first, second, short_zeros, long_zeros + lane)
    has_bit(batch.inputs[i], lane) == is_one_in_runs(first, p, q, i)
      and has_bit(batch.sorted[i], lane) == (i >= min(p, first) + min(q, second))
  }
}

proof fn merge_batch(batch: Batch, first: Int, short_zeros: Int, long_zeros: Int) {
  spec length = batch.inputs.size
  spec second = length - first

  require batch.has_length(length), 0 <= short_zeros <= min(first, second), long_zeros >= 0
  require every i in 0..length { holds_merge_at(batch, first, short_zeros, long_zeros, i) }

  claim every lane in 0..lanes {
    in_lane(batch.inputs, lane) == merge_input(first, second, short_zeros, long_zeros + lane)
  }

  claim batch.is_valid()

  prove every lane in 0..lanes {
    in_lane(batch.inputs, lane) == merge_input(first, second, short_zeros, long_zeros + lane)
  }

  prove every lane in 0..lanes {
    zeros(in_lane(batch.inputs, lane)) == short_zeros + min(long_zeros + lane, max(first, second))
  } by {
    (p, q) = by_run(first, second, short_zeros, long_zeros + lane)
    zeros_of_runs(first, second, p, q)
  }
}

spec fn passes_merges_below(
  steps: [Step],
  outputs: [Int],
  first: Size,
  second: Size,
  short_zeros: Int,
  limit: Int,
) -> Bool {
  every long_zeros in 0..limit {
    passes(steps, outputs, merge_input(first, second, short_zeros, long_zeros))
  }
}

proof fn runs_cover_all(steps: [Step], outputs: [Int], first: Size, second: Size) {
  require every short_zeros in 0..min(first, second) + 1 {
    passes_merges_below(steps, outputs, first, second, short_zeros, max(first, second) + 1)
  }

  claim every input: List<u8> {
    if is_zero_one(input) and is_two_runs(input, first, second) { passes(steps, outputs, input) }
  } by {
    sorted_run_is_split(input, 0, first)
    sorted_run_is_split(input, first, input.size)
    (p, q) = (zeros(input[0..first]), zeros(input[first..input.size]))
    (short_zeros, long_zeros) = if first > second { (q, p) } else { (p, q) }
    prove input == merge_input(first, second, short_zeros, long_zeros)
  }
}

// Drawn inputs go into a batch a lane at a time.

spec fn has_lane_replaced(word: u64, before: u64, lane: Int, is_set: Bool) -> Bool {
  every other in 0..lanes {
    has_bit(word, other) == if other == lane { is_set } else { has_bit(before, other) }
  }
}

proof fn lane_is_replaced(batch: Batch, before: Batch, lane: Int, input: [u8]) {
  require batch.has_length(input.size), before.has_length(input.size), before.is_valid()
  require 0 <= lane < lanes, is_zero_one(input)
  require every i in 0..input.size {
    has_lane_replaced(batch.inputs[i], before.inputs[i], lane, input[i] == 1)
      and has_lane_replaced(batch.sorted[i], before.sorted[i], lane, i >= zeros(input))
  }

  claim every other in 0..lanes {
    in_lane(batch.inputs, other)
      == if other == lane { input } else { in_lane(before.inputs, other) }
  }

  claim batch.is_valid()
}
