// What a search is asked to do.

import ./favorites { Favorites }
import ./steps { Token, TokenCosts }

pub type Count = Size where it >= 1

// The settings of a search.
pub data Options {
  // How many tokens the parser has to accept after a repair's last edit, unless it finishes.
  required: Count = 3,
  // How far past the point of failure to parse, when comparing repairs.
  lookahead: Size = 250,
  // The most repairs to return.
  max_repairs: Count = 3,
  // How much more than the cheapest repair another may cost, if it gets further.
  extra_cost: u32 = 1,
}

// Positions are indexes into `tokens`.
pub data Input {
  tokens: List<Token>,
  // The point of failure, which is the position of the token that the parser rejected. The tokens
  // before it are the earlier ones.
  failure: Size = 0,
  costs: List<TokenCosts>,
  options: Options,
  favorites: Favorites = Favorites {},
} where failure <= tokens.size

// The position after the end of the input, where a parser is when it has finished.
pub fn Input.finish(self) -> Size { @tokens.size + 1 }

// The position that a parser has to get to, if the last edit left it at `position`. Earlier tokens
// don't count among the required ones.
pub fn Input.target(self, position: Size) -> Size {
  min(max(position, @failure) + @options.required, @finish())
}

// Repairs that get to this position are all equally good.
pub fn Input.horizon(self) -> Size { min(@failure + @options.lookahead, @finish()) }
