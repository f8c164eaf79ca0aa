// The counts for a finished run, which its summary line and its exit code both go by.
import ./genealogy { Genealogy }
import ./simulation { Run }

pub data Totals {
  inputs: Size,
  acknowledged: Size,
  set_aside: Size,
  left_waiting: Size,
  replays: Int,  // This includes the retries.
  outputs: Size,
}

pub fn Totals.of(run: Run, genealogy: Genealogy) -> Totals {
  inputs = genealogy.inputs
  Totals {
    inputs: inputs.size,
    acknowledged: inputs.count(input => input.standing == :acknowledged),
    set_aside: inputs.count(input => input.standing == :set_aside),
    left_waiting: inputs.count(input => input.standing == :left_waiting),
    replays: inputs.sum(input => input.attempts.size - 1),
    outputs: run.outputs.size,
  }
}
