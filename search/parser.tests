import ./fakes { never_cancel, origin, parser_after, steps_of, tokens_of }

with Parser = parser_after("(n")

test "a fork is fed and released without changing its source" {
  source = Scratch.of(origin)
  fork = source.fork()
  expect fork.follow(steps_of("i)"), never_cancel) and fork.fingerprint() != source.fingerprint()
  fork.release()
  expect Parser.copies.size == 1 and not source.feed(none, never_cancel)
  source.release()
  expect Parser.copies.is_empty() and Parser.release.calls.size == 2
}

test "a copy that's still held is released by its cleanup" {
  _ = Held { id: Parser.copy_state(origin) }
  expect Parser.copies.is_empty() and Parser.release.calls.size == 1
}

fn follows(steps: Str) -> Bool uses Parser {
  scratch = Scratch.of(origin)
  is_accepted = scratch.follow(steps_of(steps), never_cancel)
  scratch.release()
  is_accepted
}

test "following steps skips deleted tokens, and stops at a rejected one" {
  expect follows("d? i+ an")
  expect not follows("i+ a+ an")
}

fn parse(text: Str, start: Size, limit: Size) -> Size uses Parser {
  scratch = Scratch.of(origin)
  stop = scratch.parse(tokens_of(text), start, limit, never_cancel)
  scratch.release()
  stop
}

test parse {
  "+n)", 0, 4  => 4
  "+n", 0, 3   => 2
  "+n?)", 0, 5 => 2
  "+n?)", 0, 1 => 1
  "+n?)", 3, 5 => 5
}
