// Searches all the inputs of zeros and ones for one that some steps get wrong.
//
// Inputs are tried 64 at a time. Each position has a word, and bit k of every word, which is called
// lane k, belongs to one input. The lesser of two bits is their AND, and the greater is their OR.

import ./steps { Step }

const lanes = 64
const all_lanes = u64.max_value()

// The lanes have room for every combination of this many items.
const lane_bits = 6

// An input, and an output position where the steps don't leave what sorting it would.
pub data Mistake { input: List<u8>, position: Int }

// 64 inputs, and what they'd be if they were sorted.
type Batch { inputs: List<u64>, sorted: List<u64> }

fn Batch.new(length: Size) -> Batch {
  Batch { inputs: List.filled(length, u64(0)), sorted: List.filled(length, u64(0)) }
}

// Tries every input of this length.
pub fn find_sorting_mistake(steps: [Step], outputs: [Int], length: Size) -> Mistake? {
  require length < 63

  head = Batch.of_every_input(min(length, lane_bits))
  var batch = Batch(length), scratch = List.filled(length, u64(0))
  for tail in 0..1 << (length - head.inputs.size) {
    batch.fill_for_sort(head, tail)
    if batch.find_mistake(steps, outputs, edit scratch) is some(mistake) { return mistake }
  }

  none
}

// Tries every input that's a sorted run of `first` items, and then one of `second` items.
pub fn find_merging_mistake(steps: [Step], outputs: [Int], first: Size, second: Size) -> Mistake? {
  var batch = Batch(first + second), scratch = List.filled(first + second, u64(0))
  for first_zeros in 0..first + 1 {
    for block in 0..second / lanes + 1 {
      batch.fill_for_merge(first, first_zeros, block * lanes)
      if batch.find_mistake(steps, outputs, edit scratch) is some(mistake) { return mistake }
    }
  }

  none
}

fn Batch.find_mistake(self, steps: [Step], outputs: [Int], edit scratch: [u64]) -> Mistake? {
  scratch.copy_from(@inputs)
  apply_to_lanes(steps, edit scratch)
  for position in outputs {
    wrong = scratch[position] ^ @sorted[position]
    if wrong != 0 {
      return Mistake { input: lane_of(@inputs, wrong.trailing_zeros()), position }
    }
  }

  none
}

fn apply_to_lanes(steps: [Step], edit words: [u64]) {
  for step in steps {
    (first, second) = (words[step.low], words[step.high])
    words[step.low] = first & second
    words[step.high] = first | second
  }
}

// Each lane's input is the bits of its own number, so inputs repeat if the length is less than 6.
fn Batch.of_every_input(length: Size) -> Batch {
  require length <= lane_bits

  inputs = List.filled_by(length, i => lanes_where(lane => (lane >> i) & 1 == 1))
  sorted = List.filled_by(length, i => {
    lanes_where(lane => i >= lane_of(inputs, lane).count(item => item == 0))
  })

  Batch { inputs, sorted }
}

// Makes each lane's input that of `head`, followed by the bits of `tail`.
fn Batch.fill_for_sort(edit self, head: Batch, tail: Int) {
  var tail_zeros = 0
  for i in 0..@inputs.size {
    if i < head.inputs.size {
      @inputs[i] = head.inputs[i]
    } else {
      is_one = (tail >> (i - head.inputs.size)) & 1 == 1
      @inputs[i] = if is_one { all_lanes } else { 0 }
      tail_zeros += Int(not is_one)
    }
  }

  // In order, the tail's zeros come first, then the head's items, and then the tail's ones.
  for i in 0..@sorted.size {
    @sorted[i] = if i < tail_zeros { 0 } else { head.sorted.get(i - tail_zeros) else all_lanes }
  }
}

// Starts the first run with `first_zeros` zeros, and lane k's second run with `second_zeros + k`.
// If that's more than the run holds, it's all zeros.
fn Batch.fill_for_merge(edit self, first: Size, first_zeros: Size, second_zeros: Size) {
  second = @inputs.size - first
  for i in 0..@inputs.size {
    @inputs[i] = if i >= first {
      lanes_up_to(i - first - second_zeros)
    } else if i >= first_zeros {
      all_lanes
    } else {
      0
    }

    @sorted[i] = if i >= first_zeros + second {
      all_lanes
    } else {
      lanes_up_to(i - first_zeros - second_zeros)
    }
  }
}

fn lanes_up_to(last: Int) -> u64 {
  if last < 0 { 0 } else if last >= lanes { all_lanes } else { all_lanes >> (lanes - 1 - last) }
}

fn lanes_where(is_set: fn(Int) -> Bool) -> u64 {
  var word: u64 = 0
  for lane in 0..lanes {
    word |= if is_set(lane) { u64(1) << lane } else { 0 }
  }

  word
}

fn lane_of(words: [u64], lane: Int) -> List<u8> {
  require 0 <= lane < lanes

  words.map(word => u8((word >> lane) & 1))
}
