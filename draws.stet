// Draws the inputs of zeros and ones that a check tries when it can't try them all.

import random
import ./schedules { Job }
import ./steps { is_in_order }
import ./zero_one { is_zero_one }

// Any seed would do, but another would change the counterexamples that callers get.
const seed = 0

// Returns the input for the try at this index, which is the same on every run.
//
// It draws a count and then places the items. Tossing a coin for each item would almost never give
// a long input a lone zero, and some mistakes show on nothing else.
pub fn drawn_input(job: Job, index: Int) -> List<u8> {
  proved require job.length() <= Size.max_items()
  claim is_zero_one(result) and job.allows(result)

  var rng = random.stream(seed, index)
  match job {
    :sort(length) => {
      var input = drawn_run(length, edit rng)
      rng.shuffle(edit input)
      input
    }
    :merge(first, second) => drawn_run(first, edit rng) + drawn_run(second, edit rng)
  }
}

// Returns some zeros and then some ones. Every count of ones is equally likely, from none to all.
fn drawn_run(length: Size, edit rng: random.Rng) -> List<u8> {
  proved require length <= Size.max_items()
  claim result.size == length and is_zero_one(result) and is_in_order(result, 0, length)

  first_one = rng.between(0, length)
  List.filled_by(length, i => u8(Int(i >= first_one)))
}
