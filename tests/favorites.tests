// Favorite kinds of token. The cases that need the sample checker's parser are in hosts/rust/.

import /repair { Outcome, Search, UnknownFavorite }
import /search/fakes {
  FakeParser, Fingerprints, origin, parser_after, steps_of, tokens_of, unit_costs,
}
import /search/input { Options }
import /search/parser { Parser }
import /search/steps { TokenCosts }
import /search/vetting { Repair }

const ample = 100_000

fn outcome_of(parser: FakeParser, take search: Search, favorites: Str) -> Outcome {
  var fake = FakeParser { ..parser, fingerprints: each(Fingerprints.exact, :absent) }
  search.set_favorites(tokens_of(favorites))
  outcome = with Parser = edit fake { search.run(origin, ample, () => false) }
  expect search.is_finished() and fake.copies.is_empty()
  outcome
}

// Repairs of one cost and reach, each given by how far back it starts and its steps.
fn tied(cost: Int, reach: Size, repairs: [(Size, Str)]) -> Outcome {
  :repaired(repairs.map(((back, steps)) => Repair { back, steps: steps_of(steps), cost, reach }))
}

// README.md's balanced parentheses, where `(()` has ended too soon.
fn unclosed(favorites: Str) -> Outcome {
  var costs = copy unit_costs
  costs[tokens_of(")")[0]].delete = 2
  search = Search.looking_back(tokens_of("(()"), [], costs, Options {})
  outcome_of(FakeParser { grammar: :balanced }, search, favorites)
}

test "a favored repair pushes another off the list, wherever it starts" {
  expect unclosed(")") == tied(1, 1, [(0, "i)"), (1, "i)"), (2, "i)")])
}

test "deleting a favorite doesn't count" {
  expect unclosed(each("(", "")) == tied(1, 1, [(0, "i)"), (1, "i)"), (2, "d(")])
}

// The repairs for `rest`, when the arithmetic parser has accepted one number.
fn after_number(
  rest: Str,
  favorites: Str,
  options: Options = Options {},
  costs: [TokenCosts] = unit_costs,
) -> Outcome {
  outcome_of(parser_after("n"), Search.new(tokens_of(rest), costs, options), favorites)
}

test "inserting a favorite in a later step doesn't count" {
  expect after_number("(n", ")", Options { max_repairs: 5 }) == tied(2, 3, [
    (0, "d( dn"),
    (0, "i+ d("),
    (0, "i+ a( an i)"),
    (0, "i* d("),
    (0, "i* a( an i)"),
  ])
}

test "a favorite that may never be inserted has no effect" {
  var costs = copy unit_costs
  costs[tokens_of("*")[0]].insert = none
  expect after_number("n", "*", costs: costs) == tied(1, 2, [(0, "dn"), (0, "i+")])
}

test "a favored repair doesn't outrank a cheaper one" {
  // Both of the costlier ones get past the `)`.
  expect after_number("n+n+n)", "*", Options { max_repairs: 5 }) == :repaired([
    Repair { steps: steps_of("i*"), cost: 1, reach: 5 },
    Repair { steps: steps_of("dn"), cost: 1, reach: 5 },
    Repair { steps: steps_of("i+"), cost: 1, reach: 5 },
    Repair { steps: steps_of("i* i("), cost: 2, reach: 7 },
    Repair { steps: steps_of("i* an a+ i("), cost: 2, reach: 7 },
  ])
}

test "a favored repair doesn't outrank one that gets further, or push it off the list" {
  // Both repairs cost 2. Inserting `*` leaves the `(` unclosed.
  var costs = copy unit_costs
  costs[tokens_of("*")[0]].insert = 2
  costs[tokens_of("+")[0]].insert = none
  far = Repair { steps: steps_of("d( dn"), cost: 2, reach: 7 }
  favored = Repair { steps: steps_of("i*"), cost: 2, reach: 6 }
  max_repairs = each(1, 2)
  expect after_number("(n+n+n", "*", Options { max_repairs }, costs)
    == :repaired([far, favored].first_items(max_repairs))
}

test "a favorite that has no costs is refused, and no state is copied"
    with Parser = FakeParser { grammar: :balanced } {
  costs = [TokenCosts {}, TokenCosts { delete: 2 }]
  var search = Search.new([], costs, Options {})
  expect search.set_favorites([2]) fails UnknownFavorite { token: 2 }
  expect search.set_favorites([1, 9, 2]) fails UnknownFavorite { token: 9 }
  expect Parser.copy_state never called
}

test "each run has the last favorites that weren't refused" with Parser = parser_after("n") {
  var search = Search.new(tokens_of("n"), unit_costs, Options { max_repairs: 1 })
  expect search.run(origin, ample, () => false) == tied(1, 2, [(0, "dn")])

  search.set_favorites(tokens_of("*"))
  expect search.set_favorites(tokens_of("+") + [99]) fails UnknownFavorite { token: 99 }
  expect search.run(origin, 0, () => false) == tied(1, 2, [(0, "i*")])

  search.set_favorites([])
  expect search.run(origin, 0, () => false) == tied(1, 2, [(0, "dn")])
}
