// Sets up and runs the hand-written examples of repair.tests, looking_back.tests and
// favorites.tests.

import /repair { Outcome, Search }
import /search/fakes {
  FakeParser, Fingerprints, origin, parser_after, steps_of, tokens_of, unit_costs,
}
import /search/input { Options }
import /search/parser { Parser }
import /search/steps { TokenCosts }
import /search/vetting { Repair }

// A budget that's enough for an ordinary example.
pub const ample = 100_000

// The largest count or budget.
pub const no_limit = 1 << 56

// A syntax error: a search that's yet to be run, and the parser to run it with.
pub data Example { parser: FakeParser, search: Search }

// The arithmetic parser has accepted `before`, and `rest` is still to come.
pub fn arithmetic(
  before: Str,
  rest: Str,
  options: Options = Options {},
  costs: [TokenCosts] = unit_costs,
) -> Example {
  Example { parser: parser_after(before), search: Search.new(tokens_of(rest), costs, options) }
}

// README.md's parser of balanced parentheses, with its costs and with none open before `earlier`.
pub fn parentheses(earlier: Str, rest: Str, options: Options = Options {}) -> Example {
  var costs = copy unit_costs
  costs[tokens_of(")")[0]].delete = 2
  search = Search.looking_back(tokens_of(earlier), tokens_of(rest), costs, options)
  Example { parser: FakeParser { grammar: :balanced }, search }
}

pub fn Example.favoring(take self, favorites: Str) -> Example {
  @search.set_favorites(tokens_of(favorites))
  self
}

// Runs the search once. A test that calls this is run both with fingerprints and without. Unless
// the run found nothing within its budget, it has to finish the search.
pub fn Example.outcome(take self, budget: Size = ample) -> Outcome {
  var fake = FakeParser { ..@parser, fingerprints: each(Fingerprints.exact, :absent) }
  outcome = with Parser = edit fake { @search.run(origin, budget, () => false) }
  expect @search.is_finished() or outcome is :out_of_budget(_)
  expect fake.copies.is_empty()
  outcome
}

// Repairs of one cost and reach, each given by how far back it starts and its steps.
pub fn tied(cost: Int, reach: Size, repairs: [(Size, Str)]) -> Outcome {
  :repaired(repairs.map(((back, steps)) => Repair { back, steps: steps_of(steps), cost, reach }))
}
