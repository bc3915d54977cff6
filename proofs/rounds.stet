part of rounds

// Whether each position is unused in its `free_from` round and all later ones.
spec fn tracks_use(free_from: [Size], rounds: [List<Step>]) -> Bool {
  (every round in free_from { round <= rounds.size }) and every round in 0..rounds.size {
    every step in rounds[round] {
      step.low < free_from.size
        and step.high < free_from.size
        and round < free_from[step.low]
        and round < free_from[step.high]
    }
  }
}

// Whether each position is used in the round just before its `free_from`, if there is one.
spec fn tracks_last_use(free_from: [Size], rounds: [List<Step>]) -> Bool {
  every position, round in free_from {
    round == 0
      or (round <= rounds.size
        and any step in rounds[round - 1] { step.low == position or step.high == position })
  }
}

proof fn placing_keeps_effect(rounds: [List<Step>], round: Int, step: Step, steps: [Step]) {
  require 0 <= round < rounds.size, has_same_effect(rounds, steps)
  require every later in round..rounds.size {
    every other in rounds[later] { are_apart(other, step) }
  }

  claim has_same_effect(rounds.with_item_at(round, rounds[round] + [step]), steps + [step])

  placing_keeps_effect_on<Int>(rounds, round, step, steps)
  placing_keeps_effect_on<u8>(rounds, round, step, steps)
  placing_keeps_effect_on<F32>(rounds, round, step, steps)
  placing_keeps_effect_on<F64>(rounds, round, step, steps)
}

proof fn placing_keeps_effect_on<T: Ordered>(
  rounds: [List<Step>],
  round: Int,
  step: Step,
  steps: [Step],
) {
  require 0 <= round < rounds.size, has_same_effect_on<T>(rounds, steps)
  require every later in round..rounds.size {
    every other in rounds[later] { are_apart(other, step) }
  }

  spec placed = rounds.with_item_at(round, rounds[round] + [step])
  claim has_same_effect_on<T>(placed, steps + [step])

  prove every items: List<T> {
    identical(outcome(in_order(placed), items), outcome(steps + [step], items))
  } by {
    placed_step_acts_last(rounds, round, step, items)
  }
}

proof fn placed_step_acts_last<T: Exact + Ordered>(
  rounds: [List<Step>],
  round: Int,
  step: Step,
  items: [T],
) {
  require 0 <= round < rounds.size
  require every later in round..rounds.size {
    every other in rounds[later] { are_apart(other, step) }
  }

  spec placed = rounds.with_item_at(round, rounds[round] + [step])
  claim identical(
    outcome(in_order(placed), items),
    after_step(step, outcome(in_order(rounds), items)),
  )

  last = rounds.size - 1
  earlier = rounds[..last]
  if round < last {
    placed_step_acts_last(earlier, round, step, items)
    outcome_of_both(in_order(placed[..last]), rounds[last], items)
    apart_steps_commute(rounds[last], step, outcome(in_order(earlier), items))
  }
}

proof fn apart_steps_commute<T: Exact + Ordered>(others: [Step], step: Step, items: [T]) {
  require every other in others { are_apart(other, step) }
  claim identical(
    outcome(others, after_step(step, items)),
    after_step(step, outcome(others, items)),
  )

  if others.last() is some(last) {
    earlier = others[..others.size - 1]
    apart_steps_commute(earlier, step, items)
  }
}

proof fn placing_keeps_steps(rounds: [List<Step>], round: Int, step: Step, steps: [Step]) {
  require 0 <= round < rounds.size, has_same_steps(rounds, steps)
  require every later in round..rounds.size {
    every other in rounds[later] { are_apart(other, step) }
  }

  spec placed = rounds.with_item_at(round, rounds[round] + [step])
  claim has_same_steps(placed, steps + [step])

  prove every other in in_order(placed) + steps + [step] {
    in_order(placed).count_of(other) == (steps + [step]).count_of(other)
  } by {
    placed_step_is_counted(rounds, round, step, other)
  }

  prove every position: Size {
    steps_on(in_order(placed), position) == steps_on(steps + [step], position)
  } by {
    placed_step_is_met_last(rounds, round, step, position)
  }
}

proof fn placed_step_is_counted(rounds: [List<Step>], round: Int, step: Step, other: Step) {
  require 0 <= round < rounds.size

  spec placed = rounds.with_item_at(round, rounds[round] + [step])
  claim in_order(placed).count_of(other)
    == in_order(rounds).count_of(other) + [step].count_of(other)

  if round < rounds.size - 1 {
    placed_step_is_counted(rounds[..rounds.size - 1], round, step, other)
  }
}

proof fn placed_step_is_met_last(rounds: [List<Step>], round: Int, step: Step, position: Int) {
  require 0 <= round < rounds.size
  require every later in round..rounds.size {
    every other in rounds[later] { are_apart(other, step) }
  }

  spec placed = rounds.with_item_at(round, rounds[round] + [step])
  claim steps_on(in_order(placed), position)
    == steps_on(in_order(rounds), position) + steps_on([step], position)

  last = rounds.size - 1
  if round < last {
    placed_step_is_met_last(rounds[..last], round, step, position)
    prove steps_on([step], position).size == 0 or steps_on(rounds[last], position).size == 0
  }
}
