// Asks the caller whether to stop, often enough for a deadline, and not so often that it's slow.
// Long work takes a `pace` closure, which calls `Watch.step`, and calls it before each step.

// The caller wants the run to stop.
pub data Canceled {}

// The most tokens that are fed, or steps of repairs that are listed, between two checks.
const steps_per_check = 64

pub data Watch { unchecked_steps: Size = 0 }

pub fn Watch.check(edit self, is_canceled: fn() -> Bool) {
  @unchecked_steps = 0
  if is_canceled() { fail Canceled {} }
}

// Counts a step that's about to be taken, and checks first if that's due.
pub fn Watch.step(edit self, is_canceled: fn() -> Bool) {
  if @unchecked_steps >= steps_per_check { @check(is_canceled) }
  @unchecked_steps += 1
}
