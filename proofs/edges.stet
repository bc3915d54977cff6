part of edges

// From this index to the end of its period, the line runs forward and then backward.
proof fn reflected_run(at: Int, phase: Int, size: Int) {
  spec period = max(2 * size - 2, 1)

  require size > 0, phase == at.floor_mod(period)

  claim every later in at..at - phase + period {
    ahead = phase + later - at
    reflected(later, size) == if ahead < size { ahead } else { period - ahead }
  } by {
    reflected_repeats(at.floor_div(period), phase + later - at, size)
  }
}

proof fn reflected_repeats(periods: Int, phase: Int, size: Int) {
  spec period = max(2 * size - 2, 1)

  require size > 0, 0 <= phase < period
  decreases periods.abs()

  claim reflected(periods * period + phase, size)
    == if phase < size { phase } else { period - phase }

  if periods > 0 {
    reflected_repeats(periods - 1, phase, size)
  } else if periods < 0 {
    reflected_repeats(periods + 1, phase, size)
  }
}
