// Finds the cheapest token insertions and deletions that let a parser continue after an error.

import ./search/explorer { Explorer }
import ./search/input { Input, Options }
import ./search/parser { StateId }
import ./search/steps { Token, TokenCosts }
import ./search/vetting { InconsistentParser, Repair, vet_and_rank }

// The input has a kind of token that the table of costs doesn't.
pub data UnknownToken { position: Size, token: Token }

UnknownToken is Shown {
  fn text(self) -> Text { "token {@position} is of kind {@token}, which has no costs" }
}

// How a run ended.
pub type Outcome =
  // At least one repair, best first.
  | repaired(List<Repair>)
  // No insertions and deletions can help.
  | no_repair

// The search for the repairs of one syntax error. It holds no parser states between calls.
pub type Search { input: Input, explorer: Explorer }

// Prepares a search. `tokens` is the rest of the input, from the one that the parser rejected, and
// is empty if the input ended too soon. `costs` has an entry for each kind of token.
export fn Search.new(tokens: [Token], costs: [TokenCosts], options: Options) -> Search
    fails UnknownToken {
  require costs.size <= 1 << 32, "a kind of token has to fit in 32 bits"

  if tokens.find_where(token => token >= costs.size) is some(position) {
    fail UnknownToken { position, token: tokens[position] }
  }

  problem = Input { tokens, costs, options }
  Search { explorer: Explorer.new(problem), input: problem }
}

// Searches from `state`, which is the parser's state before it was given the token that it
// rejected. That state is only copied, and stays the caller's.
export fn Search.run(edit self, state: StateId) -> Outcome fails InconsistentParser {
  while not @explorer.is_finished(@input) { @explorer.make_move(state, @input) }

  repairs = vet_and_rank(state, @input, @explorer.proposals(@input))
  if repairs.is_empty() { :no_repair } else { :repaired(repairs) }
}
