// Draws the syntax errors that properties.tests tries, on random grammars.

import random
import /search/fakes { Grammar, Mode, State }
import /search/input { Options }
import /search/steps { Token, TokenCosts }

pub data Case {
  grammar: Grammar,
  start: State,
  tokens: List<Token>,
  // How many of `tokens` come before the rejected one. `start` is the state before them all.
  earlier: Size = 0,
  costs: List<TokenCosts>,
  options: Options,
  rotation: u8,
  favorites: List<Token>,
  // The model only looks at repairs up to this cost.
  max_cost: Int = 4,
}

// The state after the first `count` of the earlier tokens.
pub fn Case.state_after(self, count: Size) -> State {
  var state = @start
  for token in @tokens[..count] { state = @grammar.next(state, token) else panic("it's valid") }
  state
}

// How many tokens the parser accepts from `position` on. The end of the input counts as one.
pub fn Case.accepted(self, state: State, position: Size) -> Int {
  token = @tokens.get(position) else return if @grammar.can_end(state) { 1 } else { 0 }
  next = @grammar.next(state, token) else return 0
  1 + @accepted(next, position + 1)
}

pub fn Case.limited_to(self, max_repairs: Size) -> Case {
  Case { ..self, options: Options { ..@options, max_repairs } }
}

// The same error, for a caller that only gives the last `count` of the earlier tokens.
pub fn Case.keeping(self, count: Size) -> Case {
  dropped = @earlier - count
  Case { ..self, start: @state_after(dropped), tokens: @tokens[dropped..], earlier: count }
}

fn random_automaton(edit rng: random.Rng, kinds: Size) -> Grammar {
  size = 2 + rng.below(5)
  modes = List.filled_by(size, _ => Mode {
    next: List.filled_by(kinds, _ => if rng.below(2) == 0 { u8(rng.below(size)) } else { none }),
    can_end: rng.below(3) == 0,
  })

  :automaton(modes)
}

fn random_case(seed: u64) -> Case {
  var rng = random.new(seed)
  is_arithmetic = rng.below(3) == 0
  kinds = if is_arithmetic { 6 } else { 2 + rng.below(3) }
  Case {
    grammar: if is_arithmetic { :arithmetic } else { random_automaton(edit rng, kinds) },
    start: State { mode: u8(rng.below(2)), depth: if is_arithmetic { rng.below(3) } else { 0 } },
    tokens: List.filled_by(rng.below(9), _ => u32(rng.below(kinds))),
    costs: List.filled_by(kinds, _ => TokenCosts {
      insert: if rng.below(6) == 0 { none } else { u32(1 + rng.below(4) / 3) },
      delete: u32(1 + rng.below(4) / 3),
    }),
    options: Options {
      required: 1 + rng.below(3),
      lookahead: rng.below(14),
      max_repairs: [1, 2, 3, 1000][rng.below(4)],
      extra_cost: u32(rng.below(3)),
    },
    rotation: u8(rng.below(64)),
    favorites: List.filled_by(rng.below(4), _ => u32(rng.below(kinds))),
  }
}

// Up to `size` tokens that the parser accepts. They're fewer if it gets stuck.
fn Case.valid_tokens(self, edit rng: random.Rng, size: Size) -> List<Token> {
  var tokens = List<Token>(), state = @start
  while tokens.size < size {
    kinds = List.filled_by(@costs.size, kind => u32(kind))
    token = rng.choice(kinds.filter(kind => @grammar.next(state, kind) is not none)) else break
    state = @grammar.next(state, token) else panic("it was chosen for that")
    tokens.push(token)
  }

  tokens
}

// Drops or adds a token, somewhere among the first `span`.
fn Case.make_mistake(self, edit rng: random.Rng, edit tokens: List<Token>, span: Size) {
  at = rng.below(min(span, tokens.size) + 1)
  if at < tokens.size and rng.below(2) == 0 {
    _ = tokens.remove(at)
  } else {
    tokens.insert(at, u32(rng.below(@costs.size)))
  }
}

// Random tokens fail too soon for a large `required` or `lookahead` to matter, so this is valid
// input with a few mistakes in it. The first is near the start.
fn long_case(seed: u64) -> Case {
  case = random_case(seed)
  var rng = random.new(~seed)
  size = [12, 40, 400][rng.below(3)]
  var tokens = case.valid_tokens(edit rng, size)
  for span in [size, size, 12, 2].last_items(1 + rng.below(4)) {
    case.make_mistake(edit rng, edit tokens, span)
  }

  lookahead = [rng.below(size + 3), Options {}.lookahead, 1 << 56][rng.below(3)]
  options = Options { ..case.options, required: 1 + rng.below(10), lookahead }
  Case { ..case, tokens, options, max_cost: 2 }
}

// Random tokens that come after a few valid ones, which the search looks back at.
fn random_case_looking_back(seed: u64) -> Case {
  case = random_case(seed)
  var rng = random.new(~seed)
  size = 1 + rng.below(5)
  earlier = case.valid_tokens(edit rng, size)
  Case { ..case, tokens: earlier + case.tokens, earlier: earlier.size, max_cost: 3 }
}

// Valid input with a few mistakes. The search looks back at all that the parser accepts, up to 24.
fn long_case_looking_back(seed: u64) -> Case {
  case = long_case(seed)
  var rng = random.new(seed), tokens = case.valid_tokens(edit rng, 40)
  for span in [40, 16, 16].last_items(1 + rng.below(3)) {
    case.make_mistake(edit rng, edit tokens, span)
  }

  accepted = Case { ..case, tokens }.accepted(case.start, 0)
  Case { ..case, tokens, earlier: min(accepted, min(tokens.size, 24)) }
}

// The same, with one more mistake at the rejected token or just after it. Few tokens are required
// and many repairs are wanted, so that those whose edits are far apart are listed.
fn two_slip_case(seed: u64) -> Case {
  case = long_case_looking_back(seed)
  var rng = random.new(~seed), rest = copy case.tokens[case.earlier..]
  options = Options { ..case.options, required: 1 + rng.below(3), max_repairs: 1000 }
  case.make_mistake(edit rng, edit rest, options.required)
  Case { ..case, tokens: case.tokens[..case.earlier] + rest, options }
}

// A test that calls one of these is run on each kind of case that it has.
pub fn each_case_looking_back(seed: u64) -> Case {
  if each(false, true) { return two_slip_case(seed) }
  if each(false, true) { long_case_looking_back(seed) } else { random_case_looking_back(seed) }
}

pub fn each_case(seed: u64) -> Case {
  if each(false, true) { return each_case_looking_back(seed) }
  if each(false, true) { long_case(seed) } else { random_case(seed) }
}
