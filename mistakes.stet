// Searches inputs of zeros and ones for one that some steps get wrong.
//
// Inputs are tried 64 at a time. Each position has a word, and bit k of every word, which is called
// lane k, belongs to one input. The lesser of two bits is their AND, and the greater is their OR.

part proofs/mistakes

import ./draws { drawn_input }
import ./schedules { Job }
import ./steps { Step, after_step, all_fit, is_in_order, outcome }
import ./zero_one { is_right_at, is_split, is_zero_one, sorted_run_is_split, zeros }

const lanes = 64
const all_lanes = u64.max_value()

// The lanes have room for every combination of this many items.
const lane_bits = 6

// An input, and an output position where the steps don't leave what sorting it would.
pub data Mistake { input: List<u8>, position: Int }

// 64 inputs, and what they'd be if they were sorted.
type Batch { inputs: List<u64>, sorted: List<u64> }

fn Batch.new(length: Size) -> Batch {
  Batch { inputs: List.filled(length, u64(0)), sorted: List.filled(length, u64(0)) }
}

// Tries every input of this length.
pub fn find_sorting_mistake(steps: [Step], outputs: [Int], length: Size) -> Mistake? {
  require length < 63
  proved require all_fit(steps, length), are_positions(outputs, length)
  claim if result is some(mistake) {
    mistake.input.size == length and mistake.is_real(steps, outputs)
  }

  claim if result is none {
    every input: List<u8> {
      if is_zero_one(input) and input.size == length { passes(steps, outputs, input) }
    }
  }

  claim apply_to_lanes.calls.size <= 1 << max(length - lane_bits, 0)

  head = Batch.of_every_input(min(length, lane_bits))
  var batch = Batch(length), scratch = List.filled(length, u64(0))
  for tail in 0..1 << (length - head.inputs.size) {
    // Every input with a lower tail has been tried, and came out right.
    invariant passes_tails_below(steps, outputs, length, tail)

    batch.fill_for_sort(head, tail)
    if batch.find_first_wrong_output(steps, outputs, edit scratch) is some(mistake) {
      return mistake
    }

    proof one_more_tail(steps, outputs, batch.inputs, tail)
  }

  proof tails_cover_all(steps, outputs, length)
  none
}

// Tries every input that's a sorted run of `first` items, and then one of `second` items.
pub fn find_merging_mistake(steps: [Step], outputs: [Int], first: Size, second: Size) -> Mistake? {
  require first + second <= Size.largest()
  proved require all_fit(steps, first + second), are_positions(outputs, first + second)
  claim if result is some(mistake) {
    is_two_runs(mistake.input, first, second) and mistake.is_real(steps, outputs)
  }

  claim if result is none {
    every input: List<u8> {
      if is_zero_one(input) and is_two_runs(input, first, second) { passes(steps, outputs, input) }
    }
  }

  claim apply_to_lanes.calls.size <= (min(first, second) + 1) * (max(first, second) / lanes + 1)

  // The lanes differ in the longer run, since the shorter may have too few inputs to fill them.
  blocks = max(first, second) / lanes + 1
  var batch = Batch(first + second), scratch = List.filled(first + second, u64(0))
  for short_zeros in 0..min(first, second) + 1 {
    invariant apply_to_lanes.calls.size == short_zeros * blocks

    for block in 0..blocks {
      invariant passes_merges_below(steps, outputs, first, second, short_zeros, block * lanes)
      invariant apply_to_lanes.calls.size == short_zeros * blocks + block

      batch.fill_for_merge(first, short_zeros, block * lanes)
      if batch.find_first_wrong_output(steps, outputs, edit scratch) is some(mistake) {
        return mistake
      }
    }
  }

  proof runs_cover_all(steps, outputs, first, second)
  none
}

// Finds the first output that's wrong in any lane, and then the first lane where it's wrong. That
// order decides which counterexample a full check gives.
fn Batch.find_first_wrong_output(
  self,
  steps: [Step],
  outputs: [Int],
  edit scratch: [u64],
) -> Mistake? {
  require scratch.size == @inputs.size
  proved require @is_valid() and all_fit(steps, @inputs.size), are_positions(outputs, @inputs.size)
  claim if result is some(mistake) {
    mistake.is_real(steps, outputs)
      and any lane in 0..lanes { mistake.input == in_lane(@inputs, lane) }
  }

  claim if result is none {
    every lane in 0..lanes { passes(steps, outputs, in_lane(@inputs, lane)) }
  }

  scratch.copy_from(@inputs)
  apply_to_lanes(steps, edit scratch)
  for done, position in outputs {
    // The outputs so far are right in every lane.
    invariant every lane in 0..lanes { passes(steps, outputs[..done], in_lane(@inputs, lane)) }

    wrong = scratch[position] ^ @sorted[position]
    if wrong != 0 {
      return Mistake { input: lane_of(@inputs, wrong.trailing_zeros()), position }
    }
  }

  none
}

// Tries this many drawn inputs, and stops at the first that comes out wrong.
pub fn find_drawn_mistake(steps: [Step], outputs: [Int], job: Job, tries: Int) -> Mistake? {
  proved require job.length() <= Size.max_items()
  proved require all_fit(steps, job.length()), are_positions(outputs, job.length())
  claim if result is some(mistake) {
    job.allows(mistake.input) and mistake.is_real(steps, outputs)
  }

  claim if result is some(mistake) {
    any index in 0..tries {
      mistake.input == drawn_input(job, index)
        and every earlier in 0..index { passes(steps, outputs, drawn_input(job, earlier)) }
    }
  }

  claim if result is none {
    every index in 0..tries { passes(steps, outputs, drawn_input(job, index)) }
  }

  claim apply_to_lanes.calls.size <= max(tries, 0).ceil_div(lanes)

  // A plain refusal costs nothing, however long the schedule is.
  if tries <= 0 { return none }

  length = job.length()
  var batch = Batch(length), scratch = List.filled(length, u64(0)), tried = 0
  while tried < tries {
    invariant batch.has_length(length) and batch.is_valid()
    invariant 0 <= tried <= tries and (tried == tries or tried % lanes == 0)
    invariant every index in 0..tried { passes(steps, outputs, drawn_input(job, index)) }
    invariant apply_to_lanes.calls.size == tried.ceil_div(lanes)

    used = min(tries - tried, lanes)
    for lane in 0..used {
      invariant batch.has_length(length) and batch.is_valid()
      invariant every index in tried..tried + lane {
        in_lane(batch.inputs, index - tried) == drawn_input(job, index)
      }

      batch.set_lane(lane, drawn_input(job, tried + lane))
    }

    if batch.find_first_wrong_lane(used, steps, outputs, edit scratch) is some(mistake) {
      return mistake
    }

    tried += used
  }

  none
}

// Finds the first of the `used` lanes that has any output wrong, and then its first wrong output.
// Tries need that order, so that more of them never change a counterexample that fewer found.
fn Batch.find_first_wrong_lane(
  self,
  used: Size,
  steps: [Step],
  outputs: [Int],
  edit scratch: [u64],
) -> Mistake? {
  require scratch.size == @inputs.size, used <= lanes
  proved require @is_valid() and all_fit(steps, @inputs.size), are_positions(outputs, @inputs.size)
  claim if result is some(mistake) {
    mistake.is_real(steps, outputs) and any lane in 0..used {
      mistake.input == in_lane(@inputs, lane)
        and every earlier in 0..lane { passes(steps, outputs, in_lane(@inputs, earlier)) }
    }
  }

  claim if result is none {
    every lane in 0..used { passes(steps, outputs, in_lane(@inputs, lane)) }
  }

  scratch.copy_from(@inputs)
  apply_to_lanes(steps, edit scratch)
  var first_lane: Int = used, wrong_position = 0
  for done, position in outputs {
    invariant 0 <= first_lane <= used
    invariant every lane in 0..first_lane { passes(steps, outputs[..done], in_lane(@inputs, lane)) }
    invariant if first_lane < used {
      outputs.has(wrong_position)
        and not is_right_at(steps, in_lane(@inputs, first_lane), wrong_position)
    }

    lane = (scratch[position] ^ @sorted[position]).trailing_zeros()
    if lane < first_lane {
      first_lane = lane
      wrong_position = position
    }
  }

  if first_lane == used { return none }
  Mistake { input: lane_of(@inputs, first_lane), position: wrong_position }
}

fn apply_to_lanes(steps: [Step], edit words: [u64]) {
  proved require all_fit(steps, words.size)
  claim every lane in 0..lanes {
    in_lane(words, lane) == outcome(steps, in_lane(old words, lane))
  }

  for done, step in steps {
    proof step_on_lanes(step, words)
    spec next = after_word_step(step, words)
    (first, second) = (words[step.low], words[step.high])
    words[step.low] = first & second
    words[step.high] = first | second
    prove words == next and steps[..done + 1][..done] == steps[..done]
  }
}

// Each lane's input is the bits of its own number, so inputs repeat if the length is less than 6.
fn Batch.of_every_input(length: Size) -> Batch {
  require length <= lane_bits
  claim result.has_length(length) and result.is_valid()
  claim every lane in 0..lanes { in_lane(result.inputs, lane) == binary(lane, length) }

  inputs = List.filled_by(length, i => lanes_where(lane => (lane >> i) & 1 == 1))
  sorted = List.filled_by(length, i => {
    lanes_where(lane => i >= lane_of(inputs, lane).count(item => item == 0))
  })

  Batch { inputs, sorted }
}

// Makes each lane's input that of `head`, followed by the bits of `tail`.
fn Batch.fill_for_sort(edit self, head: Batch, tail: Int) {
  spec length = old @inputs.size
  spec head_length = head.inputs.size
  spec tail_items = binary(tail, length - head_length)
  proved require @has_length(length),
    head.is_valid(),
    head_length <= length < 63,
    0 <= tail < 1 << 62
  claim @has_length(length) and @is_valid()
  claim every lane in 0..lanes {
    in_lane(@inputs, lane) == in_lane(head.inputs, lane) + tail_items
  }

  var tail_zeros = 0
  for i in 0..@inputs.size {
    invariant @has_length(length) and tail_zeros == zeros(tail_items[..max(i - head_length, 0)])

    if i < head.inputs.size {
      @inputs[i] = head.inputs[i]
    } else {
      is_one = (tail >> (i - head.inputs.size)) & 1 == 1
      @inputs[i] = if is_one { all_lanes } else { 0 }
      tail_zeros += Int(not is_one)
    }
  }

  // In order, the tail's zeros come first, then the head's items, and then the tail's ones.
  for i in 0..@sorted.size {
    @sorted[i] = if i < tail_zeros { 0 } else { head.sorted.get(i - tail_zeros) else all_lanes }
  }

  proof sort_batch(self, head, tail_items)
}

// Starts the shorter run with `short_zeros` zeros, and lane k's longer run with `long_zeros + k`.
// If that's more than the run holds, it's all zeros. A tie makes the second run the longer.
fn Batch.fill_for_merge(edit self, first: Size, short_zeros: Size, long_zeros: Size) {
  spec length = old @inputs.size
  proved require @has_length(length), short_zeros <= min(first, length - first)
  claim @has_length(length) and @is_valid()
  claim every lane in 0..lanes {
    in_lane(@inputs, lane) == merge_input(first, length - first, short_zeros, long_zeros + lane)
  }

  second = @inputs.size - first
  for i in 0..@inputs.size {
    index = if i < first { i } else { i - first }
    is_in_longer = if first > second { i < first } else { i >= first }
    @inputs[i] = if is_in_longer {
      lanes_up_to(index - long_zeros)
    } else if index >= short_zeros {
      all_lanes
    } else {
      0
    }

    @sorted[i] = if i >= short_zeros + max(first, second) {
      all_lanes
    } else {
      lanes_up_to(i - short_zeros - long_zeros)
    }
  }

  proof merge_batch(self, first, short_zeros, long_zeros)
}

// Replaces one lane's input, and leaves the others as they are.
fn Batch.set_lane(edit self, lane: Int, input: [u8]) {
  require 0 <= lane < lanes
  proved require @has_length(input.size) and @is_valid(), is_zero_one(input)
  claim @has_length(input.size) and @is_valid()
  claim every other in 0..lanes {
    in_lane(@inputs, other) == if other == lane { input } else { in_lane(old @inputs, other) }
  }

  first_one = input.count(item => item == 0)
  for i, item in input {
    @inputs[i] = with_lane(@inputs[i], lane, item == 1)
    @sorted[i] = with_lane(@sorted[i], lane, i >= first_one)
  }

  proof lane_is_replaced(self, old self, lane, input)
}

fn with_lane(word: u64, lane: Int, is_set: Bool) -> u64 {
  require 0 <= lane < lanes
  claim has_lane_replaced(result, word, lane, is_set)

  bit = u64(1) << lane
  (word & ~bit) | (if is_set { bit } else { 0 })
}

fn lanes_up_to(last: Int) -> u64 {
  claim every lane in 0..lanes { has_bit(result, lane) == (lane <= last) }

  if last < 0 { 0 } else if last >= lanes { all_lanes } else { all_lanes >> (lanes - 1 - last) }
}

inline fn lanes_where(is_set: fn(Int) -> Bool) -> u64 {
  claim every lane in 0..lanes { has_bit(result, lane) == is_set(lane) }

  var word: u64 = 0
  for lane in 0..lanes {
    invariant every other in 0..lanes { has_bit(word, other) == (other < lane and is_set(other)) }

    word |= if is_set(lane) { u64(1) << lane } else { 0 }
  }

  word
}

fn lane_of(words: [u64], lane: Int) -> List<u8> {
  require 0 <= lane < lanes
  claim result == in_lane(words, lane)

  words.map(word => u8((word >> lane) & 1))
}

pub spec fn Mistake.is_real(self, steps: [Step], outputs: [Int]) -> Bool {
  is_zero_one(@input)
    and outputs.has(@position)
    and 0 <= @position < @input.size
    and not is_right_at(steps, @input, @position)
}

pub spec fn are_positions(outputs: [Int], length: Int) -> Bool {
  every position in outputs { 0 <= position < length }
}

pub spec fn passes(steps: [Step], outputs: [Int], input: [u8]) -> Bool {
  every position in outputs { is_right_at(steps, input, position) }
}

pub spec fn is_two_runs(input: [u8], first: Int, second: Int) -> Bool {
  input.size == first + second
    and is_in_order(input, 0, first)
    and is_in_order(input, first, input.size)
}
