// Favorite kinds of token. The cases that need the sample checker's parser are in hosts/rust/.

import ./examples { ample, arithmetic, parentheses, tied }
import /repair { Search, UnknownFavorite }
import /search/fakes { FakeParser, origin, parser_after, steps_of, tokens_of, unit_costs }
import /search/input { Options }
import /search/parser { Parser }
import /search/steps { TokenCosts }
import /search/vetting { Repair }

test "a favored repair pushes another off the list, wherever it starts" {
  expect parentheses("(()", "").favoring(")").outcome()
    == tied(1, 1, [(0, "i)"), (1, "i)"), (2, "i)")])
}

test "deleting a favorite doesn't count" {
  expect parentheses("(()", "").favoring(each("(", "")).outcome()
    == tied(1, 1, [(0, "i)"), (1, "i)"), (2, "d(")])
}

test "inserting a favorite in a later step doesn't count" {
  expect arithmetic("n", "(n", Options { max_repairs: 5 }).favoring(")").outcome() == tied(2, 3, [
    (0, "d( dn"),
    (0, "i+ d("),
    (0, "i+ a( an i)"),
    (0, "i* d("),
    (0, "i* a( an i)"),
  ])
}

test "a favorite that may never be inserted has no effect" {
  var costs = copy unit_costs
  costs[tokens_of("*")[0]].insert = none
  expect arithmetic("n", "n", costs: costs).favoring("*").outcome()
    == tied(1, 2, [(0, "dn"), (0, "i+")])
}

test "a favored repair doesn't outrank a cheaper one" {
  // Both of the costlier ones get past the `)`.
  expect arithmetic("n", "n+n+n)", Options { max_repairs: 5 }).favoring("*").outcome()
    == :repaired([
      Repair { steps: steps_of("i*"), cost: 1, reach: 5 },
      Repair { steps: steps_of("dn"), cost: 1, reach: 5 },
      Repair { steps: steps_of("i+"), cost: 1, reach: 5 },
      Repair { steps: steps_of("i* i("), cost: 2, reach: 7 },
      Repair { steps: steps_of("i* an a+ i("), cost: 2, reach: 7 },
    ])
}

test "a favored repair doesn't outrank one that gets further, or push it off the list" {
  // Both repairs cost 2. Inserting `*` leaves the `(` unclosed.
  var costs = copy unit_costs
  costs[tokens_of("*")[0]].insert = 2
  costs[tokens_of("+")[0]].insert = none
  far = Repair { steps: steps_of("d( dn"), cost: 2, reach: 7 }
  favored = Repair { steps: steps_of("i*"), cost: 2, reach: 6 }
  max_repairs = each(1, 2)
  expect arithmetic("n", "(n+n+n", Options { max_repairs }, costs).favoring("*").outcome()
    == :repaired([far, favored].first_items(max_repairs))
}

test "a favorite that has no costs is refused, and no state is copied"
    with Parser = FakeParser { grammar: :balanced } {
  costs = [TokenCosts {}, TokenCosts { delete: 2 }]
  var search = Search.new([], costs, Options {})
  expect search.set_favorites([2]) fails UnknownFavorite { token: 2 }
  expect search.set_favorites([1, 9, 2]) fails UnknownFavorite { token: 9 }
  expect Parser.copy_state never called
}

test "each run has the last favorites that weren't refused" with Parser = parser_after("n") {
  var search = Search.new(tokens_of("n"), unit_costs, Options { max_repairs: 1 })
  expect search.run(origin, ample, () => false) == tied(1, 2, [(0, "dn")])

  search.set_favorites(tokens_of("*"))
  expect search.set_favorites(tokens_of("+") + [99]) fails UnknownFavorite { token: 99 }
  expect search.run(origin, 0, () => false) == tied(1, 2, [(0, "i*")])

  search.set_favorites([])
  expect search.run(origin, 0, () => false) == tied(1, 2, [(0, "dn")])
}
