// Groups steps into rounds, whose steps are independent of each other.

part proofs/rounds

import ./steps { Step, after_step, all_fit, outcome, outcome_of_both }

// Puts each step in the first round that follows every earlier step on either of its positions.
pub fn group(steps: [Step], length: Size) -> List<List<Step>> {
  proved require all_fit(steps, length)
  claim every round in result { is_independent(round) }
  claim has_same_effect(result, steps)
  claim has_same_steps(result, steps)
  claim is_packed(result)

  var rounds = List<List<Step>>(), free_from = List.filled(length, Size(0))
  for done, step in steps {
    invariant free_from.size == length and tracks_use(free_from, rounds)

    // A step only moves ahead of steps that share no position with it, which changes no result.
    invariant has_same_effect(rounds, steps[..done])

    // Nor does it change the order in which any position meets its steps.
    invariant has_same_steps(rounds, steps[..done])
    invariant is_packed(rounds) and tracks_last_use(free_from, rounds)

    round = max(free_from[step.low], free_from[step.high])
    if round == rounds.size { rounds.push([]) }
    proof placing_keeps_effect(rounds, round, step, steps[..done])
    proof placing_keeps_steps(rounds, round, step, steps[..done])
    rounds[round].push(step)
    free_from[step.low] = round + 1
    free_from[step.high] = round + 1
  }

  rounds
}

// Whether no position appears twice in a round.
pub spec fn is_independent(round: [Step]) -> Bool {
  (every step in round { step.low != step.high }) and every j in 0..round.size {
    every i in 0..j { are_apart(round[i], round[j]) }
  }
}

spec fn are_apart(a: Step, b: Step) -> Bool {
  a.low != b.low and a.low != b.high and a.high != b.low and a.high != b.high
}

// Whether taking the rounds in order always gives what taking the steps does, for Ints, bytes
// and floats.
pub spec fn has_same_effect(rounds: [List<Step>], steps: [Step]) -> Bool {
  has_same_effect_on<Int>(rounds, steps)
    and has_same_effect_on<u8>(rounds, steps)
    and has_same_effect_on<F32>(rounds, steps)
    and has_same_effect_on<F64>(rounds, steps)
}

spec fn has_same_effect_on<T: Ordered>(rounds: [List<Step>], steps: [Step]) -> Bool {
  every items: List<T> {
    identical(outcome(in_order(rounds), items), outcome(steps, items))
  }
}

// Whether the rounds hold just these steps, and each position meets its own in the same order.
pub spec fn has_same_steps(rounds: [List<Step>], steps: [Step]) -> Bool {
  is_permutation(in_order(rounds), steps) and every position: Size {
    steps_on(in_order(rounds), position) == steps_on(steps, position)
  }
}

spec fn steps_on(steps: [Step], position: Int) -> [Step] {
  steps.filter(step => step.low == position or step.high == position)
}

// Whether no round is empty, and each step shares a position with one in the round just before it,
// so that it couldn't go any earlier.
pub spec fn is_packed(rounds: [List<Step>]) -> Bool {
  (every round in rounds { round.size > 0 }) and every index in 1..rounds.size {
    every step in rounds[index] {
      any earlier in rounds[index - 1] { not are_apart(earlier, step) }
    }
  }
}

spec fn in_order(rounds: [List<Step>]) -> [Step] {
  last = rounds.last() else return []
  in_order(rounds[..rounds.size - 1]) + last
}
