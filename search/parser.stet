// The caller's parser, and the copies of its states that the search works on.

import ./steps { Path, Step, Token }
import ./watch { Work }

// The caller's name for one of its parser states, such as an index into a table of them.
pub type StateId = u64

// The callbacks of the caller's parser. The same tokens must always get the same answers.
pub port Parser {
  // Makes a new state that's equal to `state`, and that can be fed without changing it.
  copy_state(state: StateId) -> StateId

  // Gives a copied state one token, or none for the end of the input, and says whether it was
  // accepted. After a rejection or the end of the input, the state is only released.
  feed(state: StateId, token: Token?) -> Bool

  // Frees a copied state. It's called exactly once for each copy.
  release(state: StateId)

  // A hash of the whole state, or none if the parser has no such thing. Searches are merged when
  // their states have the same fingerprint, so those states have to accept the same input.
  fingerprint(state: StateId) readonly -> u64?
}

// Each id has been released exactly as often as `copy_state` has returned it. It can be more than
// once, since a caller may reuse the id of a copy that's gone.
pub spec fn copies_are_released() -> Bool {
  every id: StateId {
    Parser.copy_state.calls.count(call => call.result == id)
      == Parser.release.calls.count(call => call.args.state == id)
  }
}

// The id is that of a copy which has been made, and hasn't been released yet.
pub spec fn is_live(id: StateId) -> Bool {
  Parser.copy_state.calls.count(call => call.result == id)
    > Parser.release.calls.count(call => call.args.state == id)
}

// The tokens that the parser has accepted so far, in order.
pub spec fn accepted_tokens() -> [Token?] {
  Parser.feed.calls.filter(call => call.result == true).map(call => call.args.token)
}

// The parser has rejected the input's token at this position, or its end.
pub spec fn was_rejected(tokens: [Token], position: Int) -> Bool {
  any Parser.feed(_, token) returned false { token == tokens.get(position) }
}

// The tokens that these steps give to the parser.
pub spec fn tokens_given(steps: [Step]) -> [Token?] {
  steps.filter(step => step is not :delete(_)).map(step => match step {
    :insert(token) | :advance(token) | :delete(token) => some(token)
  })
}

// The input from `start` up to `stop`, with none for its end.
pub spec fn tokens_between(tokens: [Token], start: Int, stop: Int) -> [Token?] {
  range_list(start, stop).map(position => tokens.get(position))
}

// Releases a copy if the call is aborted, as when a callback fails.
unique type Held { id: StateId } cleanup release_after_abort(id)

fn release_after_abort(id: StateId) { Parser.release(id) }

// A copy of a parser state. It can't just be dropped, because a cleanup whose callback fails is run
// again, which would release the state twice.
pub unique type Scratch { held: Held } must finish

pub fn Scratch.of(state: StateId) -> Scratch {
  Scratch { held: Held { id: Parser.copy_state(state) } }
}

pub spec fn Scratch.id(self) -> StateId { @held.id }

pub fn Scratch.fork(self) -> Scratch { Scratch.of(@held.id) }

pub fn Scratch.release(take self) {
  claim if succeeds {
    Parser.release.calls.size == 1 and Parser.release(@id()) called
  }

  Scratch { held } = take self
  id = held.id
  held.cancel_cleanup()
  Parser.release(id)
}

pub fn Scratch.fingerprint(self) -> u64? { Parser.fingerprint(@held.id) }

// `pace` can cancel the work by failing, and then the token isn't fed.
pub fn Scratch.feed<E>(self, token: Token?, pace: fn(Work) fails E) -> Bool {
  pace(:step)
  Parser.feed(@held.id, token)
}

// Takes the steps in order, and returns false if the parser rejects one.
pub fn Scratch.follow<E>(self, steps: [Step], pace: fn(Work) fails E) -> Bool {
  claim if succeeds and result { accepted_tokens() == tokens_given(steps) }
  claim if succeeds { result == not (Parser.feed returned false) }
  claim Parser.feed.calls.size <= steps.size

  for done, step in steps {
    invariant Parser.feed.calls.size <= done
    invariant accepted_tokens() == tokens_given(steps[..done])
    invariant not (Parser.feed returned false)

    if step.fed() is some(token) and not @feed(token, pace) { return false }
  }

  true
}

// Feeds the input up to the path's start, and then takes its steps. Returns false if the parser
// rejects any of that.
pub fn Scratch.replay<E>(self, tokens: [Token], path: Path, pace: fn(Work) fails E) -> Bool {
  require path.start <= tokens.size
  claim if succeeds and result {
    accepted_tokens() == tokens_between(tokens, 0, path.start) + tokens_given(path.steps)
  }

  claim if succeeds { result == not (Parser.feed returned false) }
  claim if succeeds { Parser.feed.calls.size <= path.start + path.steps.size }

  @parse(tokens, 0, path.start, pace) == path.start and @follow(path.steps, pace)
}

// Feeds the input from position `start` up to `limit`, and returns the position of the token that
// was rejected, or else `limit`. The end of the input counts as a token, at `tokens.size`.
// It's inline because most calls only feed a token or two.
pub inline fn Scratch.parse<E>(
  self,
  tokens: [Token],
  start: Size,
  limit: Size,
  pace: fn(Work) fails E,
) -> Size {
  require start <= limit <= tokens.size + 1
  claim if succeeds { start <= result <= limit }
  claim if succeeds { accepted_tokens() == tokens_between(tokens, start, result) }
  claim if succeeds { (result < limit) == (Parser.feed returned false) }
  claim if succeeds and result < limit { was_rejected(tokens, result) }
  claim if succeeds { Parser.feed.calls.size == min(result + 1, limit) - start }

  for position in start..limit {
    invariant Parser.feed.calls.size == position - start
    invariant accepted_tokens() == tokens_between(tokens, start, position)
    invariant not (Parser.feed returned false)

    if not @feed(tokens.get(position), pace) { return position }
  }

  limit
}
