// Groups steps into rounds, whose steps are independent of each other.

import ./steps { Step }

// Puts each step in the first round that follows every earlier step on either of its positions.
pub fn group(steps: [Step], length: Size) -> List<List<Step>> {
  var rounds = List<List<Step>>(), free_from = List.filled(length, Size(0))
  for step in steps {
    round = max(free_from[step.low], free_from[step.high])
    if round == rounds.size { rounds.push([]) }
    rounds[round].push(step)
    free_from[step.low] = round + 1
    free_from[step.high] = round + 1
  }

  rounds
}
