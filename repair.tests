import ./search/fakes {
  FakeParser, Fingerprints, Mode, origin, parser_after, steps_of, tokens_of, unit_costs,
}
import ./search/parser { Parser }
import ./search/steps { Step }
import ./tests/examples { Example, ample, arithmetic, no_limit, parentheses }

fn Outcome.steps(self) -> List<List<Step>> {
  :repaired(repairs) = self else return []
  repairs.map(repair => repair.steps)
}

fn all_of(texts: [Str]) -> List<List<Step>> { texts.map(text => steps_of(text)) }

test "a missing operator has three repairs, two of which were merged" {
  expect arithmetic("n", "n+n").outcome().steps() == all_of(["dn", "i+", "i*"])
}

test "unclosed parentheses are closed at the end of the input" {
  expect arithmetic("(((n", "").outcome()
    == :repaired([Repair { steps: steps_of("i) i) i)"), cost: 3, reach: 1 }])
}

test "a token is replaced by an insertion and then a deletion, and never the other way round" {
  expect arithmetic("n+", "?").outcome().steps() == all_of(["in d?"])
}

test "two errors that are close together get one repair" {
  expect arithmetic("n", "?+?n").outcome().steps() == all_of(["d? a+ d?"])
}

test "of two repairs that cost the same, the one that gets further is first" {
  // Both repairs cost 2. The deletions leave `)` unmatched.
  var costs = copy unit_costs
  costs[tokens_of("+")[0]].insert = 2
  costs[tokens_of("*")[0]].insert = none
  :repaired(repairs) =
    arithmetic("n", "(n+n+n)", costs: costs).outcome() else panic("it has repairs")
  expect repairs == [
    Repair { steps: steps_of("i+"), cost: 2, reach: 8 },
    Repair { steps: steps_of("d( dn"), cost: 2, reach: 6 },
  ]
}

// The cost and the reach of the repairs for a `?`, when there's a stray `)` at position `stray`.
// Deleting the `?` only gets that far. Inserting `(` too, in either of two places, gets to the end.
fn scores_with_stray(stray: Size, options: Options) -> List<(Int, Size)> {
  rest = "?" + "n+".repeat(stray / 2 - 1) + "n)"
  :repaired(repairs) = arithmetic("n+", rest, options).outcome(no_limit) else return []
  repairs.map(repair => (repair.cost, repair.reach))
}

test scores_with_stray {
  // The default lookahead is 250.
  20, Options {}                          => [(1, 20), (2, 22), (2, 22)]
  248, Options {}                         => [(1, 248), (2, 250), (2, 250)]
  250, Options {}                         => [(1, 250)]
  252, Options {}                         => [(1, 250)]
  70_000, Options { lookahead: no_limit } => [(1, 70_000), (2, 70_002), (2, 70_002)]
}

test "a mistake is part of the repair if it's among the required tokens, however many they are" {
  required = each(4, 20, 300)
  rest = "?" + "+n".repeat(required / 2 - 1) + "+?n"
  between = "a+ an ".repeat(required / 2 - 1) + "a+"
  expect arithmetic("n", rest, Options { required, extra_cost: 0 }).outcome(no_limit).steps()
    == all_of(["d? {between} d?"])
  expect arithmetic("n", rest, Options { required: required - 1, extra_cost: 0 }).outcome().steps()
    == all_of(["d?"])
}

test "a costlier repair is shown last, if it gets further" {
  :repaired(repairs) = arithmetic("n", "?+n+n)").outcome() else panic("it has repairs")
  expect repairs == [
    Repair { steps: steps_of("d?"), cost: 1, reach: 5 },
    Repair { steps: steps_of("d? a+ i("), cost: 2, reach: 7 },
  ]
  expect arithmetic("n", "?+n+n)", Options { extra_cost: 0 }).outcome().steps() == all_of(["d?"])
}

test "nothing costlier is tried once there are max_repairs, even if they were merged" {
  // Inserting `+` or `*` leads to one state, and then gets as far as the `?`.
  var costs = copy unit_costs
  costs[tokens_of("n")[0]].delete = 5
  options = Options { max_repairs: 2, extra_cost: 1000 }
  rest = "n+".repeat(50) + "?"
  expect arithmetic("n", rest, options, costs).outcome(1000).steps() == all_of(["i+", "i*"])
}

test "the caller's costs decide what's cheapest" {
  var costs = copy unit_costs
  costs[tokens_of("n")[0]].delete = 5
  costs[tokens_of("+")[0]].insert = 2
  expect arithmetic("n", "n", costs: costs).outcome().steps() == all_of(["i*"])
}

test "there's no repair if what's missing may not be inserted" {
  costs = unit_costs.map(_ => TokenCosts { insert: none })
  expect arithmetic("(n", "+n", costs: costs).outcome() == :no_repair
}

test "each of many kinds of token is offered, whether or not they lead to the same state" {
  kinds = 300
  modes = [false, true].map(can_end => Mode { next: List.filled(kinds, some(u8(1))), can_end })
  search = Search.new([], List.filled(kinds, TokenCosts {}), Options { max_repairs: 1000 })
  outcome = Example { parser: FakeParser { grammar: :automaton(modes) }, search }.outcome()
  expect outcome.steps() == List.filled_by(kinds, kind => List.filled(1, Step.insert(u32(kind))))
}

test "repairs that are merged don't crowd out one that comes between them" {
  // Any one token will do. The first and the last kind lead to the same state.
  modes = [false, true, true].map(can_end => Mode { next: [u8(1), u8(2), u8(1)], can_end })
  search = Search.new([], unit_costs[..3], Options { max_repairs: 2 })
  outcome = Example { parser: FakeParser { grammar: :automaton(modes) }, search }.outcome()
  expect outcome.steps() == [[Step.insert(0)], [Step.insert(1)]]
}

test "input that has no error needs no steps" {
  expect arithmetic("n", "+n").outcome() == :repaired([Repair { steps: [], cost: 0, reach: 3 }])
}

test "a token that has no costs is refused" {
  expect Search.new([0, 6], unit_costs, Options {}) fails UnknownToken { position: 1, token: 6 }
}

fn search_of(rest: Str) -> Search { Search.new(tokens_of(rest), unit_costs, Options {}) }

test "a search that runs out of budget gives the first place where parsing can resume" {
  expect arithmetic("n", "??+n?+n+n").outcome(each(0, 1, 20)) == :out_of_budget(5)
}

test "the end of the input is a place to resume only if the parser can finish there" {
  expect arithmetic("n", "???").outcome(1) == :out_of_budget(3)
  expect arithmetic("(n", "???").outcome(1) == :out_of_budget(none)
}

test "a search with no end stops at its budget" with Parser = parser_after("(n") {
  var costs = copy unit_costs
  costs[tokens_of(")")[0]].insert = none
  var search = Search.new([], costs, Options {})
  expect search.run(origin, 1000, () => false) == :out_of_budget(none)
  expect 1000 <= Parser.feeds < 1050 and not search.is_finished()
}

test "repairs that were found before the budget ran out are returned"
    with Parser = parser_after("n") {
  var search = search_of("n+n")
  expect search.run(origin, 2, () => false).steps() == all_of(["dn"])
  expect not search.is_finished()
  expect search.run(origin, ample, () => false).steps() == all_of(["dn", "i+", "i*"])
  expect search.is_finished()
}

// How many repairs a budget finds, and how many tokens are fed, when each repair has 200 to parse.
fn spending(budget: Size) -> (Size, Int) {
  var fake = parser_after("n"), search = search_of("n+".repeat(100) + "n")
  outcome = with Parser = edit fake { search.run(origin, budget, () => false) }
  (outcome.steps().size, fake.feeds)
}

// Measuring a repair's reach is charged, even between two insertions of one move. Checking a repair
// feeds as much again, and isn't.
test spending {
  // The first token is rejected, and then the deletion feeds 201.
  2   => (1, 1 + 2 * 201)
  203 => (1, 1 + 2 * 201)
  // Inserting `n` is rejected, and then inserting `+` feeds 203.
  204 => (1, 2 + 2 * 201)
  205 => (2, 2 + 2 * 201 + 2 * 203)
}

test "a canceled search has released its states, and can carry on"
    with Parser = parser_after("((n") {
  var search = search_of("?+"), asked = 0
  cancel_at = each(1..=20)
  outcome = search.run(origin, ample, () => {
    asked += 1
    asked == cancel_at
  })

  expect outcome == :canceled and asked == cancel_at and Parser.copies.is_empty()
  expect search.run(origin, ample, () => false) == arithmetic("((n", "?+").outcome()
}

test "looking for a place to resume can be canceled" with Parser = parser_after("n") {
  var search = search_of("?????+n")
  expect search.run(origin, 0, () => Parser.feeds == 2) == :canceled
  expect Parser.feeds == 2 and Parser.copies.is_empty()
  expect search.run(origin, 0, () => false) == :out_of_budget(5)
}

// Work that's long, though it's all in one move, or comes after the last.
type LongWork =
  | reach
  | required_tokens
  | insertions
  | ties
  | full_list
  | place_to_resume
  | earlier_tokens
  | earlier_tokens_to_resume

// A search at a stray `)`, with this many earlier tokens.
fn looking_far_back(count: Size) -> Search {
  Search.looking_back(tokens_of("+n".repeat(count / 2)), tokens_of(")"), unit_costs, Options {})
}

// A parser, a search that does that work, and a budget for it.
fn LongWork.prepare(self) -> (FakeParser, Search, Size) {
  sums = tokens_of("?" + "+n".repeat(200))
  far = Options { lookahead: no_limit }
  strict = Options { required: no_limit }
  match self {
    :reach => (parser_after("n"), Search.new(sums, unit_costs, far), 10)
    :required_tokens => (parser_after("n"), Search.new(sums, unit_costs, strict), 10)
    :place_to_resume => (parser_after("n"), Search.new(sums, unit_costs, strict), 0)
    :earlier_tokens => (parser_after("n"), looking_far_back(70), ample)
    :earlier_tokens_to_resume => (parser_after("n"), looking_far_back(400), 0)
    :full_list => {
      // There are 27 repairs that stop at the `?`, and no budget for one that gets past it.
      rest = tokens_of("nnn" + "+n".repeat(20) + "?")
      options = Options { max_repairs: 20, extra_cost: 1000 }
      (parser_after("n"), Search.new(rest, unit_costs, options), 2000)
    }
    :insertions => {
      // Only the last of 300 kinds of token is accepted.
      next = List.filled_by(300, kind => if kind == 299 { some(u8(1)) } else { none })
      modes = [Mode { next, can_end: false }, Mode { next, can_end: true }]
      costs = List.filled(300, TokenCosts {})
      (FakeParser { grammar: :automaton(modes) }, Search.new([], costs, Options {}), ample)
    }
    :ties => {
      // Any 8 tokens will do, and there are two kinds.
      modes = List.filled_by(9, at => Mode { next: [u8(min(at + 1, 8)); 2], can_end: at == 8 })
      search = Search.new([], unit_costs[..2], Options { max_repairs: 100 })
      (FakeParser { grammar: :automaton(modes) }, search, ample)
    }
  }
}

test "no more than 64 tokens are fed without asking whether to stop" {
  (fake, prepared, budget) = each(LongWork.all).prepare()
  var parser = fake, search = prepared, fed_when_asked = 0
  with Parser = edit parser {
    _ = search.run(origin, budget, () => {
      expect Parser.feed.calls.size - fed_when_asked <= 64
      fed_when_asked = Parser.feed.calls.size
      false
    })
  }

  expect parser.feeds > 300 and parser.feeds - fed_when_asked <= 64
}

test "long work stops at once when it's canceled, and ends the same way when it's run again" {
  (fake, prepared, budget) = each(LongWork.all).prepare()
  var parser = copy fake, whole = copy prepared, checks = 0
  expected = with Parser = edit parser {
    whole.run(origin, budget, () => {
      checks += 1
      false
    })
  }

  for cancel_at in 1..=checks {
    var watched = copy fake, search = copy prepared, asked = 0, fed = 0
    with Parser = edit watched {
      outcome = search.run(origin, budget, () => {
        asked += 1
        fed = Parser.feed.calls.size
        asked == cancel_at
      })

      expect outcome == :canceled and asked == cancel_at and Parser.feed.calls.size == fed
      expect not search.is_finished()
      expect search.run(origin, budget, () => false) == expected
      if whole.is_finished() { expect search.is_finished() }
    }

    expect watched.copies.is_empty()
  }
}

test "listing the repairs that tie can be canceled, before any is checked" {
  (fake, prepared, budget) = LongWork.ties.prepare()
  var parser = fake, search = prepared
  expect (with Parser = edit parser { search.run(origin, budget, () => false) }).steps().size == 100
  fed = parser.feeds
  expect (with Parser = edit parser { search.run(origin, budget, () => true) }) == :canceled
  expect parser.feeds == fed
}

test "a search that's continued from another state fails for good"
    with Parser = parser_after("((n") {
  var search = search_of("")
  expect search.run(origin, 7, () => false) == :out_of_budget(none)
  Parser.start = parser_after("n+").start
  expect search.run(origin, ample, () => false) fails InconsistentParser {}
  expect Parser.copies.is_empty()

  Parser.start = parser_after("((n").start
  expect search.run(origin, each(0, ample), () => false) fails InconsistentParser {}
}

// How many tokens the parser is fed while six parentheses are closed.
fn feeds_with(fingerprints: Fingerprints) -> Int {
  var fake = FakeParser { ..parser_after("((((((n"), fingerprints }, search = search_of("")
  outcome = with Parser = edit fake { search.run(origin, ample, () => false) }
  expect outcome.steps() == all_of(["i) i) i) i) i) i)"])
  fake.feeds
}

test "merging saves most of the work" { expect 10 * feeds_with(:exact) < feeds_with(:absent) }

test "a finished search whose next run is canceled is unfinished, until a run returns its repairs"
    with Parser = FakeParser { grammar: :balanced } {
  var search = parentheses("", ")" + "()".repeat(100)).search
  expected = Outcome.repaired([Repair { steps: steps_of("i("), cost: 1, reach: 202 }])
  expect search.run(origin, ample, () => false) == expected and search.is_finished()
  expect search.run(origin, ample, () => true) == :canceled and not search.is_finished()
  expect search.run(origin, 0, () => false) == expected and search.is_finished()
  expect Parser.copies.is_empty()
}
