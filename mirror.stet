// Reflects steps, so that they do to the greatest items what they did to the least.

import ./steps { Step, all_fit, outcome }
import ./zero_one { is_split, is_zero_one, zeros }

// Returns the steps with their positions counted from the other end.
pub fn mirrored(steps: [Step], length: Size) -> List<Step> {
  proved require all_fit(steps, length)
  claim is_mirror(result, steps, length)

  steps.map(step => Step { low: length - 1 - step.high, high: length - 1 - step.low })
}

pub spec fn is_mirror(image: [Step], steps: [Step], length: Int) -> Bool {
  image.size == steps.size and every i in 0..steps.size {
    image[i].low + steps[i].high == length - 1 and image[i].high + steps[i].low == length - 1
  }
}

// Reverses the bits, and exchanges zeros and ones. Sorted bits stay sorted.
pub spec fn flipped(bits: [u8]) -> [u8] {
  claim result.size == bits.size and is_zero_one(result)
  claim every i in 0..bits.size { (result[i] == 0) == (bits[bits.size - 1 - i] != 0) }

  bits.reversed().map(bit => if bit == 0 { u8(1) } else { u8(0) })
}

// The image sorts an input if the steps sort its flipped form.
pub proof fn image_sorts(image: [Step], steps: [Step], bits: [u8]) {
  require is_mirror(image, steps, bits.size), is_zero_one(bits)
  require is_split(outcome(steps, flipped(bits)), 0, bits.size, zeros(flipped(bits)))
  claim is_split(outcome(image, bits), 0, bits.size, zeros(bits))

  outcome_is_flipped(image, steps, bits)
  zeros_of_flipped(bits)
}

proof fn outcome_is_flipped(image: [Step], steps: [Step], bits: [u8]) {
  require is_mirror(image, steps, bits.size), is_zero_one(bits)
  claim outcome(image, bits) == flipped(outcome(steps, flipped(bits)))
  claim is_zero_one(outcome(steps, flipped(bits)))

  if steps.size > 0 {
    outcome_is_flipped(image[..steps.size - 1], steps[..steps.size - 1], bits)
  }
}

proof fn zeros_of_flipped(bits: [u8]) { claim zeros(flipped(bits)) == bits.size - zeros(bits) }
