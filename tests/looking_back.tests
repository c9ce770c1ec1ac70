// Repairs that start before the rejected token, mostly with README.md's balanced parentheses.

import ./examples { ample, no_limit, parentheses, tied }
import /repair { Search, UnknownToken }
import /search/fakes { FakeParser, Fingerprints, origin, steps_of, unit_costs }
import /search/input { Options }
import /search/parser { Parser }
import /search/vetting { InconsistentParser, Repair }

with Parser = FakeParser { grammar: :balanced }

test "of repairs that tie, those that start nearer the rejected token come first" {
  expect parentheses("()", ")(").outcome()
    == tied(2, 3, [(0, "i( a) d("), (0, "i( a) a( i)"), (1, "i( a) a) d(")])
}

test "with no earlier tokens, every repair starts at the rejected one" {
  expect parentheses("", ")(").outcome() == tied(2, 3, [(0, "i( a) d("), (0, "i( a) a( i)")])
}

test "a repair can start by inserting before an earlier token, or by deleting one" {
  expect parentheses("(()", "").outcome() == tied(1, 1, [(0, "i)"), (1, "i)"), (2, "d(")])
}

test "earlier tokens don't count among the required ones" {
  // Inserting `(` 6 back lets the parser accept seven tokens, but only one of those is required.
  expect parentheses("()()()", "))").outcome()
    == tied(2, 3, [(0, "i( i("), (0, "i( a) i("), (1, "i( i(")])
}

test "a repair can edit again from the rejected token on, however far back its last edit was" {
  outcome = parentheses("()()", "))", Options { max_repairs: no_limit }).outcome()
  :repaired(repairs) = outcome else panic("there are repairs")
  expect repairs.size == 19 and repairs.all(repair => repair.cost == 2 and repair.reach == 3)
  expect List.filled_by(5, back => repairs.count(repair => repair.back == back)) == [2, 3, 4, 5, 5]

  // None advances three tokens, since the next is still an earlier one.
  expect repairs.filter(repair => repair.back == 4).map(repair => repair.steps) == [
    steps_of("i( i("),
    steps_of("i( a( i("),
    steps_of("i( a( a) i("),
    steps_of("i( a( a) a( a) i("),
    steps_of("i( a( a) a( a) a) i("),
  ]
}

test "a parser that has fingerprints for only some states gets the same repairs" {
  Parser.fingerprints = each(Fingerprints.at_even_depths, :at_odd_depths)
  options = Options { max_repairs: no_limit }
  var search = parentheses("()()", "))", options).search
  outcome = search.run(origin, ample, () => false)
  expect outcome is :repaired(repairs) and repairs.size == 19
  expect outcome == parentheses("()()", "))", options).outcome()
}

test "with no lookahead, a costlier repair can't get further" {
  expect parentheses("", ")()())").outcome() == :repaired([
    Repair { steps: steps_of("i("), cost: 1, reach: 5 },
    Repair { steps: steps_of("i( i("), cost: 2, reach: 7 },
    Repair { steps: steps_of("i( a) i("), cost: 2, reach: 7 },
  ])

  expect parentheses("", ")()())", Options { lookahead: 0 }).outcome() == tied(1, 0, [(0, "i(")])
}

test "with one token required, edits are only apart if the later is at the rejected token" {
  options = Options { required: 1, max_repairs: no_limit }
  expect parentheses("()", "))", options).outcome() == :repaired([
    Repair { back: 0, steps: steps_of("i("), cost: 1, reach: 1 },
    Repair { back: 1, steps: steps_of("i("), cost: 1, reach: 1 },
    Repair { back: 2, steps: steps_of("i("), cost: 1, reach: 1 },
    Repair { back: 0, steps: steps_of("i( i("), cost: 2, reach: 3 },
    Repair { back: 1, steps: steps_of("i( i("), cost: 2, reach: 3 },
    Repair { back: 1, steps: steps_of("i( a) i("), cost: 2, reach: 3 },
    Repair { back: 2, steps: steps_of("i( i("), cost: 2, reach: 3 },
    Repair { back: 2, steps: steps_of("i( a( a) i("), cost: 2, reach: 3 },
  ])
}

test "the place to resume counts from the rejected token" {
  var search = parentheses("()", "))()").search
  expect search.run(origin, 0, () => false) == :out_of_budget(2) and Parser.copies.is_empty()
}

test "an earlier token that's rejected fails the run, whatever the budget" {
  var search = parentheses("())", "))()").search
  expect search.run(origin, each(0, 1, ample), () => false) fails InconsistentParser {}
  expect Parser.copies.is_empty()
  expect search.run(origin, each(0, ample), () => false) fails InconsistentParser {}
}

test "a token that has no costs is refused, by its position among all that were given" {
  expect Search.looking_back([0, 6], [7], unit_costs, Options {}) fails UnknownToken {
    position: 1,
    token: 6,
  }

  expect Search.looking_back([0, 1], [7], unit_costs, Options {}) fails UnknownToken {
    position: 2,
    token: 7,
  }
}

// The repairs of cost 1 for a `)` that comes after 200 numbers, each with a `+` but the last.
fn starts_of_repairs(budget: Size) -> List<Size> {
  // This takes only the costs from the parentheses, and has the arithmetic parser.
  example = parentheses("n+".repeat(199) + "n", ")", Options { max_repairs: 1000 })
  var fake = FakeParser {}, search = example.search
  outcome = with Parser = edit fake { search.run(origin, budget, () => false) }
  :repaired(repairs) = outcome else return []
  repairs.map(repair => repair.back)
}

test "the last edit can be any distance back" {
  expect starts_of_repairs(1_000_000) == List.filled_by(200, numbers => 2 * numbers + 1)
}

test "earlier tokens are charged each time that they're fed, and the nearest are edited first" {
  // Each place takes two moves, and each move feeds about 400 tokens.
  expect starts_of_repairs(400) == [] and starts_of_repairs(4000) == [1, 3]
}
