import ./fakes { input_of, never_cancel, origin, parser_after }

with Parser = parser_after("n")

test "a place to resume suits the state after the earlier tokens, which are only fed once" {
  input = Input { ..input_of("+?+n+n"), failure: 1 }
  at_failure = copy_at_failure(origin, input, never_cancel)
  answers = [1, 2, 3].map(at => can_resume(at_failure, input, at, never_cancel)) catch _ { [] }
  at_failure.release()
  expect answers == [false, false, true]
  expect Parser.copies.is_empty() and Parser.feeds == 1 + 1 + 1 + 3
}

fn copy_and_release(input: Input) uses Parser {
  copy_at_failure(origin, input, never_cancel).release()
}

test "there's no state at the point of failure if an earlier token is rejected" {
  input = Input { ..input_of("++n"), failure: 2 }
  expect copy_and_release(input) fails InconsistentParser {}
  expect Parser.copies.is_empty()
}
