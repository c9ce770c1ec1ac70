// Finds a place to resume, for a run that has used up its budget with no repair. That's the first
// position, from the rejected token on, where the parser accepts the required tokens or finishes.

import ./input { Input }
import ./parser {
  Parser, Scratch, StateId, accepted_tokens, copies_are_released, is_live, tokens_between,
}
import ./vetting { InconsistentParser, required_tokens }
import ./watch { Canceled, Work }

// It's kept between runs, so that a later one doesn't try the same positions again.
pub type Resumer {
  // Parsing can't resume after skipping fewer tokens than this.
  skipped: Size,
}

pub fn Resumer.new() -> Resumer { Resumer { skipped: 0 } }

// The fewest tokens to skip for parsing to resume, or none if no number will do.
pub fn Resumer.find_place(
  edit self,
  origin: StateId,
  input: Input,
  pace: fn(Work) fails Canceled,
) -> Size? {
  claim copies_are_released()
  claim before Parser.copy_state(id) { id == origin or is_live(id) }

  // Nothing more is fed to `at_failure`, since `can_resume` only feeds a fork of it.
  claim never uses Parser.feed except [copy_at_failure, can_resume]

  // Every position is tried on a fork of one copy, so the earlier tokens are only fed once.
  at_failure = copy_at_failure(origin, input, pace)
  place = @skip_until_parsed(at_failure, input, pace) catch e {
    at_failure.release()
    fail e
  }

  at_failure.release()
  place
}

fn Resumer.skip_until_parsed(
  edit self,
  at_failure: Scratch,
  input: Input,
  pace: fn(Work) fails Canceled,
) -> Size? {
  claim copies_are_released()

  while input.failure + @skipped < input.finish() {
    invariant copies_are_released()

    pace(:attempt)
    if can_resume(at_failure, input, input.failure + @skipped, pace) { return @skipped }
    @skipped += 1
  }

  none
}

// Returns a new copy of `origin` that has accepted the earlier tokens.
fn copy_at_failure(origin: StateId, input: Input, pace: fn(Work) fails Canceled) -> Scratch {
  claim Parser.copy_state.calls.size <= 1
  claim before Parser.feed(id, _) { Parser.copy_state(origin) returned id and is_live(id) }
  claim if succeeds {
    Parser.copy_state(origin) returned result.id()
      and accepted_tokens() == tokens_between(input.tokens, 0, input.failure)
      and not (Parser.feed returned false)
  }

  // The copy is the caller's to release, unless this fails.
  claim if succeeds { Parser.release never called } else { copies_are_released() }

  scratch = Scratch.of(origin)
  {
    stop = scratch.parse(input.tokens, 0, input.failure, pace)
    if stop < input.failure { fail InconsistentParser {} }
  } catch e {
    scratch.release()
    fail e
  }

  scratch
}

// Whether parsing can continue from the point of failure, if it skips from there to `position`.
fn can_resume(
  at_failure: Scratch,
  input: Input,
  position: Size,
  pace: fn(Work) fails Canceled,
) -> Bool {
  claim Parser.copy_state.calls.size <= 1
  claim before Parser.feed(id, _) {
    Parser.copy_state(at_failure.id()) returned id and is_live(id)
  }

  claim if succeeds { result == not (Parser.feed returned false) }
  claim if succeeds and result { accepted_tokens() == required_tokens(input, position) }
  claim copies_are_released()

  target = input.target(position)
  scratch = at_failure.fork()
  stop = scratch.parse(input.tokens, position, target, pace) catch e {
    scratch.release()
    fail e
  }

  scratch.release()
  stop == target
}
