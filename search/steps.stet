// Tokens, what it costs to edit them, and the steps that a repair is made of.

// A kind of token, such as "identifier" or "semicolon". It's an index into the table of costs.
pub type Token = u32

// The cost of one edit. It can't be 0, or there would be no end to the free repairs.
pub type Cost = u32 where it >= 1

// What it costs to edit one kind of token.
pub data TokenCosts {
  // This is none for a token that should never be inserted.
  insert: Cost? = 1,
  delete: Cost = 1,
}

// One step of a repair.
pub type Step =
  // Give the parser this token, which isn't in the input.
  | insert(Token)
  // Skip the next token of the input, which is this one.
  | delete(Token)
  // Give the parser the next token of the input, which is this one.
  | advance(Token)

// Steps that begin at the position `start`. The input before that is parsed as it is.
pub data Path { start: Size = 0, steps: List<Step> }

// The token that the step gives to the parser.
pub fn Step.fed(self) -> Token? {
  match self {
    :insert(token) | :advance(token) => token
    :delete(_) => none
  }
}

// The token that the step takes from the input.
pub fn Step.consumed(self) -> Token? {
  match self {
    :delete(token) | :advance(token) => token
    :insert(_) => none
  }
}

pub fn Step.cost(self, costs: [TokenCosts]) -> Int {
  match self {
    :insert(token) => costs[token].insert else panic("only tokens with a cost are inserted")
    :delete(token) => costs[token].delete
    :advance(_) => 0
  }
}
