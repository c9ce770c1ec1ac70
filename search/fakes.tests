// A fake parser for the tests, which panics if its states are misused.

import ./input { Input, Options }
import ./parser { Parser, StateId }
import ./steps { Path, Step, Token, TokenCosts }
import ./watch { Work }

// Tests write their tokens as these characters. `n` is a number, and `?` is never valid.
const alphabet = "n+*()?"

pub const unit_costs: List<TokenCosts> = List.filled(alphabet.size, TokenCosts {})

pub fn tokens_of(text: Str) -> List<Token> {
  text.bytes.map(byte => u32(alphabet.find(byte) else panic("not in the alphabet")))
}

// Reads steps such as "in d? a+", which inserts a number, deletes `?` and advances over `+`.
pub fn steps_of(text: Str) -> List<Step> {
  text.words().map(word => {
    token = tokens_of(word[1..])[0]
    match word[0] {
      'i' => Step.insert(token)
      'd' => Step.delete(token)
      else => Step.advance(token)
    }
  })
}

pub fn path_of(text: Str, start: Size = 0) -> Path { Path { start, steps: steps_of(text) } }

pub data State { mode: u8 = 0, depth: Size = 0 }

// One mode of a finite automaton: the mode after each kind of token, and whether it can end.
pub data Mode { next: List<u8?>, can_end: Bool }

// `arithmetic` has numbers, two operators and parentheses. `balanced` has just the parentheses.
pub type Grammar = arithmetic | balanced | automaton(List<Mode>)

const wants_operand: u8 = 0
const wants_operator: u8 = 1

// The state after `token`, or none if it's rejected.
pub fn Grammar.next(self, state: State, token: Token) -> State? {
  if self is :automaton(modes) { return State { mode: try modes[state.mode].next[token] } }
  if self is :balanced {
    return match alphabet[token] {
      '(' => State { depth: state.depth + 1 }
      ')' if state.depth > 0 => State { depth: state.depth - 1 }
      else => none
    }
  }

  match (state.mode == wants_operand, alphabet[token]) {
    (true, 'n') => State { ..state, mode: wants_operator }
    (true, '(') => State { ..state, depth: state.depth + 1 }
    (false, '+' | '*') => State { ..state, mode: wants_operand }
    (false, ')') if state.depth > 0 => State { ..state, depth: state.depth - 1 }
    else => none
  }
}

pub fn Grammar.can_end(self, state: State) -> Bool {
  match self {
    :arithmetic => state.mode == wants_operator and state.depth == 0
    :balanced => state.depth == 0
    :automaton(modes) => modes[state.mode].can_end
  }
}

// The id of the caller's own state.
pub const origin: StateId = 0

// `colliding` gives every state the same one. The last two give an exact one only to the states
// that have an even, or an odd, number of parentheses open.
pub type Fingerprints = exact | absent | colliding | at_even_depths | at_odd_depths

pub data FakeParser {
  grammar: Grammar = :arithmetic,
  start: State = State {},
  fingerprints: Fingerprints = :exact,
  // How far an exact fingerprint's bits are rotated, so that states can differ in any of them.
  rotation: u8 = 0,
  // The copies that haven't been released. One that has rejected a token, or ended, is none.
  copies: Map<StateId, State?> = Map(),
  last_id: StateId = origin,
  feeds: Int = 0,
}

// An arithmetic parser that has already accepted `text`.
pub fn parser_after(text: Str) -> FakeParser {
  var start = State {}
  for token in tokens_of(text) {
    start = Grammar.arithmetic.next(start, token) else panic("the text has an error")
  }

  FakeParser { start }
}

fn FakeParser.usable_copy(self, id: StateId) -> State {
  entry = @copies.get(id) else panic("this isn't a live copy")
  entry else panic("this copy can only be released")
}

pub FakeParser is Parser {
  fn copy_state(edit self, state: StateId) -> StateId {
    copied = if state == origin { @start } else { @usable_copy(state) }
    @last_id += 1
    @copies[@last_id] = copied
    @last_id
  }

  fn feed(edit self, state: StateId, token: Token?) -> Bool {
    current = @usable_copy(state)
    @feeds += 1
    @copies[state] = none
    kind = token else return @grammar.can_end(current)
    next = @grammar.next(current, kind)
    @copies[state] = next
    next is not none
  }

  fn release(edit self, state: StateId) {
    if @copies.swap_remove(state) is none { panic("this isn't a live copy") }
  }

  fn fingerprint(self, state: StateId) -> u64? {
    current = @usable_copy(state)
    exact = u64(current.depth * 256 + current.mode).rotate_left(@rotation % 64)
    match @fingerprints {
      :exact => exact
      :absent => none
      :colliding => 0
      :at_even_depths => if current.depth % 2 == 0 { exact } else { none }
      :at_odd_depths => if current.depth % 2 == 1 { exact } else { none }
    }
  }
}

pub fn input_of(text: Str, options: Options = Options {}) -> Input {
  Input { tokens: tokens_of(text), costs: unit_costs, options }
}

// The pace of work that's never canceled.
pub fn never_cancel(_work: Work) {}
