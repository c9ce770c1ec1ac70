// Decides what the caller is shown. The search only proposes steps, and each proposal is replayed,
// priced and ranked here, so that neither a slip in the search nor a bad fingerprint can get a
// wrong repair through.

import ./favorites { Favorites }
import ./input { Input }
import ./parser {
  Parser, Scratch, StateId, accepted_tokens, copies_are_released, is_live, tokens_between,
  tokens_given, was_rejected,
}
import ./steps { Path, Step, Token, TokenCosts }
import ./watch { Canceled, Work }

// A way to get past a syntax error.
pub data Repair {
  // How many tokens before the rejected one it starts.
  back: Size = 0,
  // What to do from there, up to the last edit.
  steps: List<Step>,
  // The total cost of the insertions and deletions.
  cost: Int,
  // How far parsing then gets, in tokens from the point of failure, up to the `lookahead`. The end
  // of the input counts as one more token.
  reach: Size,
}

// The parser rejected tokens that should have worked. Either its copies aren't independent, or two
// different states have the same fingerprint, or a run was given another state than the one before,
// or the earlier tokens don't follow from the state that was given.
pub data InconsistentParser {}

InconsistentParser is Shown {
  fn text(self) -> Text {
    "the parser's answers disagree: check its copies, its fingerprints and any earlier tokens"
  }
}

// No step inserts a token that the caller's table says should never be inserted.
pub spec fn are_permitted(steps: [Step], costs: [TokenCosts]) -> Bool {
  every step in steps {
    if step is :insert(token) { costs.get(token)?.insert is not none }
  }
}

// What the caller's table charges for these steps, if they're permitted.
pub spec fn price(steps: [Step], costs: [TokenCosts]) -> Int {
  steps.sum(step => match step {
    :insert(token) => Int(costs.get(token)?.insert else 0)
    :delete(token) => Int(costs.get(token)?.delete else 0)
    :advance(_) => 0
  })
}

pub spec fn is_ranked(repairs: [Repair]) -> Bool {
  every later in 0..repairs.size {
    every earlier in 0..later {
      repairs[earlier].cost < repairs[later].cost
        or (repairs[earlier].cost == repairs[later].cost
          and repairs[earlier].reach >= repairs[later].reach)
    }
  }
}

// The place of the favorite that the repair's first step inserts, or none if it isn't favored.
spec fn favorite_place(repair: Repair, favorites: Favorites) -> Size? {
  if repair.steps.first() is some(:insert(token)) { favorites.places.get(token) } else { none }
}

// Whatever comes before a favored repair, and ties with it, has the same favorite or a better one.
pub spec fn favorites_lead_ties(repairs: [Repair], favorites: Favorites) -> Bool {
  every later in 0..repairs.size {
    every earlier in 0..later {
      if repairs[earlier].cost == repairs[later].cost
          and repairs[earlier].reach == repairs[later].reach
          and favorite_place(repairs[later], favorites) is some(place) {
        favorite_place(repairs[earlier], favorites) is some(better) and better <= place
      }
    }
  }
}

// The tokens that these steps take from the input.
spec fn tokens_used(steps: [Step]) -> [Token] {
  steps.filter_map(step => match step {
    :delete(token) | :advance(token) => some(token)
    :insert(_) => none
  })
}

// What the parser has to accept from `start` on: any tokens that are left before the rejected one,
// and then the required number, or else all that are left and then the end of the input.
pub spec fn required_tokens(input: Input, start: Int) -> [Token?] {
  counted_from = if start < input.failure { input.failure } else { start }
  stop = min(counted_from + input.options.required, input.tokens.size + 1)
  tokens_between(input.tokens, start, stop)
}

// A parser that gets to `stop` has had the input up to any nearer position on the way.
proof fn runs_on(tokens: [Token], given: [Token?], start: Int, nearer: Int, stop: Int) {
  require start <= nearer <= stop
  claim (given + tokens_between(tokens, start, nearer)).is_prefix_of(
    given + tokens_between(tokens, start, stop)
  )
}

// Replays the path on a new copy of `origin`, and returns none unless it repairs the error.
pub fn vet(origin: StateId, input: Input, path: Path, pace: fn(Work) fails Canceled) -> Repair? {
  // One copy of `origin` is fed, up to its first rejection.
  claim Parser.copy_state.calls.size <= 1
  claim before Parser.feed(id, _) {
    Parser.copy_state(origin) returned id and not (Parser.feed returned false)
  }

  claim before Parser.feed(id, _) { is_live(id) }

  // It accepted the earlier tokens before a repair, its steps, and then the required tokens.
  spec used = tokens_used(path.steps)
  spec given = tokens_between(input.tokens, 0, path.start) + tokens_given(path.steps)
  spec after = path.start + used.size
  claim if succeeds and result is some(repair) {
    path.start == input.failure - repair.back
      and used.is_prefix_of(input.tokens[path.start..])
      and (given + required_tokens(input, after)).is_prefix_of(accepted_tokens())
  }

  // The reach is where that copy stopped accepting the input, or the lookahead if that's nearer.
  claim if succeeds and result is some(repair) {
    parsed_to = after + accepted_tokens().size - given.size
    accepted_tokens() == given + tokens_between(input.tokens, after, parsed_to)
      and repair.reach == min(parsed_to - input.failure, input.options.lookahead)
      and (parsed_to - input.failure >= input.options.lookahead
        or parsed_to == input.tokens.size + 1
        or was_rejected(input.tokens, parsed_to))
  }

  claim copies_are_released()
  claim if succeeds and result is some(repair) {
    repair.steps == path.steps
      and are_permitted(path.steps, input.costs)
      and repair.cost == price(path.steps, input.costs)
  }

  back = try Size.of(input.failure - path.start)
  consumed = path.steps.filter_map(step => step.consumed())
  if input.tokens[path.start..].first_items(consumed.size) != consumed { return none }

  next = path.start + consumed.size
  target = input.target(next)

  scratch = Scratch.of(origin)
  stop = {
    limit = max(target, input.horizon())
    is_accepted = scratch.replay(input.tokens, path, pace)
    if is_accepted { scratch.parse(input.tokens, next, limit, pace) } else { 0 }
  } catch e {
    scratch.release()
    fail e
  }

  scratch.release()

  if stop < target { return none }

  prove accepted_tokens() == given + tokens_between(input.tokens, after, stop)
  prove required_tokens(input, after) == tokens_between(input.tokens, after, target)
  proof runs_on(input.tokens, given, after, target, stop)
  cost = path.steps.sum(step => step.cost(input.costs))
  Repair { back, steps: path.steps, cost, reach: min(stop, input.horizon()) - input.failure }
}

// `vet` has returned this repair.
pub spec fn was_vetted(repair: Repair, origin: StateId, input: Input) -> Bool {
  any vet(state, problem, _, _) returned found {
    state == origin and problem == input and found == repair
  }
}

// Returns a repair for each proposal, best first. Those that tie and are equally favored keep their
// order.
pub fn vet_and_rank(
  origin: StateId,
  input: Input,
  proposals: [Path],
  pace: fn(Work) fails Canceled,
) -> List<Repair> {
  claim if succeeds {
    every repair in result { was_vetted(repair, origin, input) }
  }

  claim copies_are_released()
  claim before Parser.feed(id, _) { is_live(id) }
  claim if succeeds { result.size == proposals.size and is_ranked(result) }
  claim if succeeds { favorites_lead_ties(result, input.favorites) }
  claim if succeeds {
    every repair in result {
      are_permitted(repair.steps, input.costs) and repair.cost == price(repair.steps, input.costs)
    }
  }

  var repairs = List<Repair>()
  for path in proposals {
    invariant copies_are_released()

    repairs.push(vet(origin, input, path, pace) else fail InconsistentParser {})
  }

  repairs.sort_by(
    repair => (repair.cost, -repair.reach, input.favorites.rank(repair.steps.first()))
  )
  repairs
}
