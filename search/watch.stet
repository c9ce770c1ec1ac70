// Asks the caller whether to stop, often enough for a deadline, and not so often that it's slow.
// Each run has one `pace` closure, which calls `Watch.pace`. Whatever can take long is given that
// closure, and calls it before each piece of work.

// The caller wants the run to stop.
pub data Canceled {}

// The piece of work that's about to be done.
pub type Work =
  // Making a move of the search, or trying a place to resume. The caller is asked before each.
  | attempt
  // Feeding a token, or listing a step of a repair. The caller is only asked now and then.
  | step

// The most steps between two checks.
const steps_per_check = 64

pub data Watch { unchecked_steps: Size = 0 }

// Fails if it's time to ask the caller, and the caller wants to stop. It's inline so that
// the `match` costs nothing for each token.
pub inline fn Watch.pace(edit self, work: Work, is_canceled: fn() -> Bool) {
  match work {
    :attempt => @check(is_canceled)
    :step => {
      if @unchecked_steps >= steps_per_check { @check(is_canceled) }
      @unchecked_steps += 1
    }
  }
}

fn Watch.check(edit self, is_canceled: fn() -> Bool) {
  @unchecked_steps = 0
  if is_canceled() { fail Canceled {} }
}
