// The call that trims a schedule to the outputs that are wanted.

part of schedules

// The position is out of range, or an earlier trim has already given it up.
pub data NotAnOutput { position: Int }

NotAnOutput is Shown {
  fn text(self) -> Text { "position {@position} isn't one of the schedule's outputs" }
}

// Returns a schedule with just the wanted outputs, and without the steps that can't affect them.
// They may be listed in any order, and more than once.
pub fn Schedule.trimmed(self, wanted: [Int]) -> Schedule fails NotAnOutput {
  claim succeeds == every position in wanted { @outputs.has(position) }
  claim if succeeds { result.job == @job and result.has_outputs(wanted) }
  claim if succeeds and @is_right() { result.is_right() }

  // A step stays exactly if a chain of later steps links it to a wanted output.
  claim if succeeds {
    result.steps == trim.linked_steps(@steps, trim.marked(wanted, @length()))
  }

  // Every wanted output is unchanged, even if the schedule is a wrong one.
  claim if succeeds {
    every items: List<Int> {
      if items.size == @length() {
        every position in wanted {
          outcome(result.steps, items)[position] == outcome(@steps, items)[position]
        }
      }
    }
  }

  // That holds for bytes and floats too, down to the sign of a zero.
  claim if succeeds {
    trim.keeps_outputs(result.steps, @steps, trim.marked(wanted, @length()))
  }

  @require_outputs(wanted)
  is_wanted = trim.marks(wanted, @length())

  // allow(slow-guard): as in `untrimmed`.
  Schedule {
    job: @job,
    steps: trim.needed_steps(@steps, is_wanted),
    outputs: @outputs.filter(position => is_wanted[position]),
  }
}

fn Schedule.require_outputs(self, wanted: [Int]) fails NotAnOutput {
  claim succeeds == every position in wanted { @outputs.has(position) }
  claim if succeeds { wanted.all(position => 0 <= position < @length()) }

  for position in wanted {
    // The range is tested too, since the filters rely on it. See `is_valid_step` for why.
    if not (0 <= position < @length() and @has_output(position)) { fail NotAnOutput { position } }
  }
}

fn Schedule.has_output(self, position: Int) -> Bool {
  claim result == @outputs.has(position)

  @outputs.get(@outputs.partition_point(output => output < position)) == position
}
