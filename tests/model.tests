// Compares the library with a model that tries every sequence of steps, on random grammars.

import random
import /repair { Outcome, Search }
import /search/explorer { Explorer }
import /search/fakes { FakeParser, Fingerprints, Grammar, Mode, State, never_cancel, origin }
import /search/favorites { Favorites }
import /search/input { Input, Options }
import /search/parser { Parser }
import /search/steps { Path, Step, Token, TokenCosts }
import /search/vetting { InconsistentParser, Repair }
import /search/watch { Canceled }

data Case {
  grammar: Grammar,
  start: State,
  tokens: List<Token>,
  // How many of `tokens` come before the rejected one. `start` is the state before them all.
  earlier: Size = 0,
  costs: List<TokenCosts>,
  options: Options,
  rotation: u8,
  favorites: List<Token>,
  // The model only looks at repairs up to this cost.
  max_cost: Int = 4,
}

fn random_automaton(edit rng: random.Rng, kinds: Size) -> Grammar {
  size = 2 + rng.below(5)
  modes = List.filled_by(size, _ => Mode {
    next: List.filled_by(kinds, _ => if rng.below(2) == 0 { u8(rng.below(size)) } else { none }),
    can_end: rng.below(3) == 0,
  })

  :automaton(modes)
}

fn random_case(seed: u64) -> Case {
  var rng = random.new(seed)
  is_arithmetic = rng.below(3) == 0
  kinds = if is_arithmetic { 6 } else { 2 + rng.below(3) }
  Case {
    grammar: if is_arithmetic { :arithmetic } else { random_automaton(edit rng, kinds) },
    start: State { mode: u8(rng.below(2)), depth: if is_arithmetic { rng.below(3) } else { 0 } },
    tokens: List.filled_by(rng.below(9), _ => u32(rng.below(kinds))),
    costs: List.filled_by(kinds, _ => TokenCosts {
      insert: if rng.below(6) == 0 { none } else { u32(1 + rng.below(4) / 3) },
      delete: u32(1 + rng.below(4) / 3),
    }),
    options: Options {
      required: 1 + rng.below(3),
      lookahead: rng.below(14),
      max_repairs: [1, 2, 3, 1000][rng.below(4)],
      extra_cost: u32(rng.below(3)),
    },
    rotation: u8(rng.below(64)),
    favorites: List.filled_by(rng.below(4), _ => u32(rng.below(kinds))),
  }
}

// Up to `size` tokens that the parser accepts. They're fewer if it gets stuck.
fn Case.valid_tokens(self, edit rng: random.Rng, size: Size) -> List<Token> {
  var tokens = List<Token>(), state = @start
  while tokens.size < size {
    kinds = List.filled_by(@costs.size, kind => u32(kind))
    token = rng.choice(kinds.filter(kind => @grammar.next(state, kind) is not none)) else break
    state = @grammar.next(state, token) else panic("it was chosen for that")
    tokens.push(token)
  }

  tokens
}

// Drops or adds a token, somewhere among the first `span`.
fn Case.make_mistake(self, edit rng: random.Rng, edit tokens: List<Token>, span: Size) {
  at = rng.below(min(span, tokens.size) + 1)
  if at < tokens.size and rng.below(2) == 0 {
    _ = tokens.remove(at)
  } else {
    tokens.insert(at, u32(rng.below(@costs.size)))
  }
}

// Random tokens fail too soon for a large `required` or `lookahead` to matter, so this is valid
// input with a few mistakes in it. The first is near the start.
fn long_case(seed: u64) -> Case {
  case = random_case(seed)
  var rng = random.new(~seed)
  size = [12, 40, 400][rng.below(3)]
  var tokens = case.valid_tokens(edit rng, size)
  for span in [size, size, 12, 2].last_items(1 + rng.below(4)) {
    case.make_mistake(edit rng, edit tokens, span)
  }

  lookahead = [rng.below(size + 3), Options {}.lookahead, 1 << 56][rng.below(3)]
  options = Options { ..case.options, required: 1 + rng.below(10), lookahead }
  Case { ..case, tokens, options, max_cost: 2 }
}

// Random tokens that come after a few valid ones, which the search looks back at.
fn random_case_looking_back(seed: u64) -> Case {
  case = random_case(seed)
  var rng = random.new(~seed)
  size = 1 + rng.below(5)
  earlier = case.valid_tokens(edit rng, size)
  Case { ..case, tokens: earlier + case.tokens, earlier: earlier.size, max_cost: 3 }
}

// Valid input with a few mistakes. The search looks back at all that the parser accepts, up to 24.
fn long_case_looking_back(seed: u64) -> Case {
  case = long_case(seed)
  var rng = random.new(seed), tokens = case.valid_tokens(edit rng, 40)
  for span in [40, 16, 16].last_items(1 + rng.below(3)) {
    case.make_mistake(edit rng, edit tokens, span)
  }

  accepted = Case { ..case, tokens }.accepted(case.start, 0)
  Case { ..case, tokens, earlier: min(accepted, min(tokens.size, 24)) }
}

// The same, with one more mistake at the rejected token or just after it. Few tokens are required
// and many repairs are wanted, so that those whose edits are far apart are listed.
fn two_slip_case(seed: u64) -> Case {
  case = long_case_looking_back(seed)
  var rng = random.new(~seed), rest = copy case.tokens[case.earlier..]
  options = Options { ..case.options, required: 1 + rng.below(3), max_repairs: 1000 }
  case.make_mistake(edit rng, edit rest, options.required)
  Case { ..case, tokens: case.tokens[..case.earlier] + rest, options }
}

// A test that calls one of these is run on each kind of case that it has.
fn each_case_looking_back(seed: u64) -> Case {
  if each(false, true) { return two_slip_case(seed) }
  if each(false, true) { long_case_looking_back(seed) } else { random_case_looking_back(seed) }
}

fn each_case(seed: u64) -> Case {
  if each(false, true) { return each_case_looking_back(seed) }
  if each(false, true) { long_case(seed) } else { random_case(seed) }
}

// The state after the first `count` of the earlier tokens.
fn Case.state_after(self, count: Size) -> State {
  var state = @start
  for token in @tokens[..count] { state = @grammar.next(state, token) else panic("it's valid") }
  state
}

// How many tokens the parser accepts from `position` on. The end of the input counts as one.
fn Case.accepted(self, state: State, position: Size) -> Int {
  token = @tokens.get(position) else return if @grammar.can_end(state) { 1 } else { 0 }
  next = @grammar.next(state, token) else return 0
  1 + @accepted(next, position + 1)
}

fn Case.can_continue(self, state: State, position: Size) -> Bool {
  accepted = @accepted(state, position)
  left_before_rejected = max(@earlier - position, 0)
  accepted >= left_before_rejected + @options.required or position + accepted > @tokens.size
}

// Every repair that starts `back` tokens back and begins with `steps`, which end in an edit and
// leave the parser at `position`.
fn Case.repairs_after(
  self,
  back: Size,
  steps: [Step],
  cost: Int,
  start: State,
  position: Size,
) -> List<Repair> {
  if cost > @max_cost { return [] }

  var repairs = List<Repair>(), path = copy steps, state = start
  if @can_continue(start, position) {
    reach = min(position + @accepted(start, position) - @earlier, @options.lookahead)
    repairs.push(Repair { back, steps, cost, reach })
  }

  // An edit that came after the required tokens would belong to the next error, but their count
  // starts again at the rejected token.
  for at in position..max(position, @earlier) + @options.required {
    may_edit = at < position + @options.required or at >= @earlier
    for kind, costs in @costs {
      price = costs.insert else continue
      next = @grammar.next(state, u32(kind)) else continue
      if not may_edit or path.last() is some(:delete(_)) { continue }
      repairs.append(@repairs_after(back, path + [Step.insert(u32(kind))], cost + price, next, at))
    }

    token = @tokens.get(at) else break
    if may_edit {
      price = @costs[token].delete
      repairs.append(@repairs_after(back, path + [Step.delete(token)], cost + price, state, at + 1))
    }

    state = @grammar.next(state, token) else break
    path.push(:advance(token))
  }

  repairs
}

// The repairs that are worth showing, best first.
fn Case.expected(self) -> List<Repair> {
  var all = List<Repair>()
  for back in 0..=@earlier {
    found = @repairs_after(back, [], 0, @state_after(@earlier - back), @earlier - back)

    // One that starts earlier does so by deleting that token, or by inserting before it.
    all.append(
      found.filter(each => back == 0 or each.steps.first() is some(:insert(_) | :delete(_)))
    )
  }

  cheapest = all.map(repair => repair.cost).min() else return []
  all
    .filter(repair => repair.cost <= cheapest + @options.extra_cost)
    .filter(repair => all.all(other => other.cost >= repair.cost or other.reach < repair.reach))
    .sorted_by(repair => {
      ranks = repair.steps.map(step => @rank(step))
      (repair.cost, -repair.reach, @favorites_above(repair), repair.back, ranks)
    })
}

// How many favorites are listed before the one that the first step inserts, or else all of them.
fn Case.favorites_above(self, repair: Repair) -> Size {
  @favorites.find_where(kind => repair.steps.first() == Step.insert(kind)) else @favorites.size
}

// Repairs that tie, and start at one place, are in the dictionary order of their steps.
fn Case.rank(self, step: Step) -> (Int, Int, Int) {
  match step {
    :delete(token) => (-Int(@costs[token].delete), 0, 0)
    :insert(token) => (-Int(@costs[token].insert else panic("it was inserted")), 1, token)
    :advance(_) => (0, 0, 0)
  }
}

fn Case.parser(self, fingerprints: Fingerprints = :exact) -> FakeParser {
  FakeParser { grammar: @grammar, start: @start, fingerprints, rotation: @rotation }
}

fn Case.search(self) -> Search {
  var search = Search.looking_back(@tokens[..@earlier], @tokens[@earlier..], @costs, @options)
  search.set_favorites(@favorites)
  search
}

// How a search ended, and how many tokens it fed in all.
data Run { outcome: Outcome, is_finished: Bool, feeds: Int }

fn Run.repairs(self) -> List<Repair> {
  if @outcome is :repaired(repairs) { repairs } else { [] }
}

// Gives one search each of the budgets in turn, until it's finished.
fn Case.run(self, budgets: [Size], fingerprints: Fingerprints = :exact) -> Run {
  var fake = @parser(fingerprints)
  var search = @search(), outcome = Outcome.canceled
  for budget in budgets {
    outcome = with Parser = edit fake { search.run(origin, budget, () => false) }
    expect fake.copies.is_empty()
    if search.is_finished() { break }
  }

  Run { outcome, is_finished: search.is_finished(), feeds: fake.feeds }
}

// This is enough for every repair up to `max_cost`, even with no merging. Each earlier token is
// another place to start from.
fn Case.full_budget(self) -> Size { 20_000 + 5000 * @earlier }

// One run with the full budget, or none if that doesn't finish the search.
fn Case.finished_run(self, fingerprints: Fingerprints = :exact) -> Run? {
  run = @run([@full_budget()], fingerprints)
  if run.is_finished { run } else { none }
}

test "the repairs are the model's best, in its order, with or without merging" (seed: u64) {
  case = each_case(seed)
  repairs = case.run([case.full_budget()], each(Fingerprints.exact, :absent)).repairs()
  found = repairs.filter(repair => repair.cost <= case.max_cost)
  expect found == case.expected().first_items(case.options.max_repairs)
  expect repairs.size <= case.options.max_repairs
}

test "merging never makes a search feed more" (seed: u64) {
  case = each_case(seed)
  apart = case.finished_run(:absent) else return
  expect case.finished_run(:exact) is some(merged) and merged.feeds <= apart.feeds
}

test "no token is fed for a costlier repair once there's no room for it" (seed: u64) {
  drawn = each_case(seed)
  case = Case { ..drawn, options: Options { ..drawn.options, extra_cost: 1000 } }
  last = case.expected().get(case.options.max_repairs - 1) else return
  extra_cost = u32(last.cost - case.expected()[0].cost)
  tight = Case { ..case, options: Options { ..case.options, extra_cost } }
  fingerprints = each(Fingerprints.exact, :absent)
  expect case.finished_run(fingerprints)?.feeds == tight.finished_run(fingerprints)?.feeds
}

// The model's costs are only 1 and 2.
test "multiplying all the costs changes nothing else" (seed: u64) {
  case = each_case(seed)
  factor = each(u32(1000), u32.max_value() / 2)
  costs = case.costs.map(each => TokenCosts {
    insert: each.insert.map(cost => cost * factor),
    delete: each.delete * factor,
  })

  options = Options { ..case.options, extra_cost: case.options.extra_cost * factor }
  expect Case { ..case, costs, options }.run([2000]).repairs()
    == case.run([2000]).repairs().map(repair => Repair { ..repair, cost: repair.cost * factor })
}

test "a search that's run a little at a time ends the same way" (seed: u64, budget: u8) {
  case = each_case(seed)
  if case.expected().is_empty() { return }
  in_pieces = case.run(List.filled(case.full_budget(), 1 + budget % 8))
  expect in_pieces.outcome == case.run([case.full_budget()]).outcome
}

// What a whole search proposes, if it's canceled after each of these numbers of steps in turn.
fn Case.proposals(self, stretches: [u8]) -> List<Path> {
  favorites = Favorites.of(@favorites)
  input = Input { tokens: @tokens, failure: @earlier, costs: @costs, options: @options, favorites }
  var fake = @parser(), explorer = Explorer.new(input), cancellations = 0, steps = 0
  while not explorer.is_finished(input) {
    with Parser = edit fake {
      explorer.make_move(origin, input, Int.max_value(), _ => {
        if stretches.get(cancellations) is some(stretch) and steps == stretch { fail Canceled {} }
        steps += 1
      }) catch Canceled(_) {
        cancellations += 1
        steps = 0
      }
    }

    expect fake.copies.is_empty()
  }

  explorer.proposals(input, never_cancel)
}

// A run only asks now and then, so this cancels the explorer itself, to reach every step.
test "a search that's canceled at any steps ends the same way" (seed: u64) {
  case = each_case(seed)
  if case.expected().is_empty() { return }
  var rng = random.new(seed)
  expect case.proposals(List.filled_by(200, _ => u8(rng.below(12)))) == case.proposals([])
}

test "with no budget, the place to resume is the first that works" (seed: u64) {
  case = each_case(seed)
  state = case.state_after(case.earlier)
  places = List.filled_by(case.tokens.size - case.earlier + 1, skipped => case.earlier + skipped)
  first = places.find_where(at => case.can_continue(state, at))
  expect case.run([0]).outcome == :out_of_budget(first)
}

// Whether the steps fit the input, and let the parser continue.
fn Case.is_repaired_by(self, repair: Repair) -> Bool {
  var position = @earlier - repair.back, state = @state_after(position)
  for step in repair.steps {
    if step is :delete(token) | :advance(token) {
      if @tokens.get(position) != token { return false }
      position += 1
    }

    if step is :insert(token) | :advance(token) {
      state = @grammar.next(state, token) else return false
    }
  }

  @can_continue(state, position)
}

test "no budget and no bad fingerprint lets a wrong repair through" (seed: u64, budget: u8) {
  case = each_case(seed)
  fingerprints = each(Fingerprints.all)
  repairs = case.run([budget], fingerprints).repairs() catch InconsistentParser(_) {
    expect fingerprints == :colliding
    return
  }

  expect repairs.all(repair => case.is_repaired_by(repair))
  expect repairs.map(repair => repair.cost).is_sorted()
}

test "a run that's cut short gives the cheapest repair or none" (seed: u64, budget: u8) {
  case = each_case(seed)
  cheapest = case.expected().first() else return
  run = case.run([budget])
  expect run.outcome is :out_of_budget(_) or run.repairs().first()?.cost == cheapest.cost
}

fn Case.limited_to(self, max_repairs: Size) -> Case {
  Case { ..self, options: Options { ..@options, max_repairs } }
}

// The whole list of a search that finishes, unless it has over 2,000 repairs.
fn Case.whole_list(self) -> List<Repair>? {
  run = try @limited_to(2001).finished_run()
  if run.repairs().size <= 2000 { run.repairs() } else { none }
}

test "favorites only reorder the repairs, and only those that tie" (seed: u64) {
  case = each_case(seed)
  without = Case { ..case, favorites: [] }.whole_list() else return
  favored = case.whole_list() else panic("it finished without favorites")
  expect Set.of(favored) == Set.of(without)
  expect favored.map(each => (each.cost, each.reach))
    == without.map(each => (each.cost, each.reach))
}

test "a limit gives the start of the whole list, however it's searched" (seed: u64, budget: u8) {
  case = each_case(seed)
  whole = case.whole_list() else return
  if whole.is_empty() or whole.any(repair => repair.cost > case.max_cost) { return }
  limit = 1 + Int(budget) / 8 % whole.size
  full = case.full_budget()
  budgets: List<Size> = List.filled(full, each(1 + Int(budget) % 8, full))
  run = case.limited_to(limit).run(budgets, each(Fingerprints.exact, :absent))
  expect run.repairs() == whole[..limit]
}

test "favorites change no place to resume, and no repair that a budget finds" (
  seed: u64,
  budget: u8,
) {
  case = each_case(seed).limited_to(1 << 56)
  favored = case.run([budget])
  without = Case { ..case, favorites: [] }.run([budget])
  expect Set.of(favored.repairs()) == Set.of(without.repairs())
  if favored.outcome is not :repaired(_) { expect favored.outcome == without.outcome }
}

// The same error, for a caller that only gives the last `count` of the earlier tokens.
fn Case.keeping(self, count: Size) -> Case {
  dropped = @earlier - count
  Case { ..self, start: @state_after(dropped), tokens: @tokens[dropped..], earlier: count }
}

test "looking back never makes the first repair costlier, or get less far" (seed: u64) {
  case = each_case_looking_back(seed)
  shorter = case.keeping(each(0, case.earlier / 2)).finished_run() else return
  without = shorter.repairs().first() else return
  longer = case.finished_run() else return
  best = longer.repairs().first() else panic("a repair was lost")
  expect (best.cost, -best.reach) <= (without.cost, -without.reach)
}

test "a run fails if any earlier token is rejected" (seed: u64, budget: u8) {
  valid = each_case(seed)
  accepted = valid.accepted(valid.start, 0)
  if accepted >= valid.tokens.size { return }
  case = Case { ..valid, earlier: each(accepted + 1, valid.tokens.size) }
  var fake = case.parser(), search = case.search()
  with Parser = edit fake {
    expect search.run(origin, each(0, Int(budget)), () => false) fails InconsistentParser {}
  }

  expect fake.copies.is_empty()
}
