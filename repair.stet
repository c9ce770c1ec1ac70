// Finds the cheapest token insertions and deletions that let a parser continue after an error.

import ./search/explorer { Explorer }
import ./search/favorites { Favorites }
import ./search/input { Input, Options }
import ./search/parser { Parser, Scratch, StateId, copies_are_released, is_live }
import ./search/resuming { Resumer }
import ./search/steps { Token, TokenCosts }
import ./search/vetting {
  InconsistentParser, Repair, are_permitted, favorites_lead_ties, is_ranked, price, vet_and_rank,
  was_vetted,
}
import ./search/watch { Canceled, Watch, Work }

claim never uses Parser except [Search.run]

// Feeding a token in any other way wouldn't give a cancellation its chance.
claim never uses Parser.feed except [Scratch.feed]

// What's claimed of `Scratch.release` has to cover every release, except an abort's cleanup.
claim never uses Parser.release except [Scratch.release, parser.release_after_abort]

// The input has a kind of token that the table of costs doesn't. Its position counts from the first
// token that was given, which is the first earlier one if there are any.
pub data UnknownToken { position: Size, token: Token }

UnknownToken is Shown {
  fn text(self) -> Text { "token {@position} is of kind {@token}, which has no costs" }
}

// A favorite is of a kind that the table of costs doesn't have.
pub data UnknownFavorite { token: Token }

UnknownFavorite is Shown {
  fn text(self) -> Text { "a favorite is of kind {@token}, which has no costs" }
}

// How a run ended.
pub type Outcome =
  // At least one repair, best first.
  | repaired(List<Repair>)
  // No repair was found within the budget. This is the fewest tokens to skip, from the rejected one
  // on, for the parser to accept the required tokens or finish, or none if no number will do. It
  // goes on from its state just before the rejected token.
  | out_of_budget(Size?)
  // No insertions and deletions can help.
  | no_repair
  | canceled

// The search for the repairs of one syntax error. It holds no parser states between calls.
pub type Search {
  input: Input,
  explorer: Explorer,
  resumer: Resumer,
  // What was explored can't be trusted once the parser has contradicted itself.
  is_spoiled: Bool = false,
  // The last run was canceled, so it may have had repairs that it didn't return.
  was_canceled: Bool = false,
}

// Prepares a search. `tokens` is the rest of the input, from the one that the parser rejected, and
// is empty if the input ended too soon. `costs` has an entry for each kind of token.
export fn Search.new(tokens: [Token], costs: [TokenCosts], options: Options) -> Search
    fails UnknownToken {
  require costs.size <= 1 << 32, "a kind of token has to fit in 32 bits"

  claim fails == tokens.any(token => token >= costs.size)
  claim if succeeds { result.input == Input { tokens, costs, options } }

  Search.looking_back([], tokens, costs, options)
}

// Prepares a search whose repairs may also start among the `earlier` tokens, which are those that
// the parser accepted just before it rejected the first of `tokens`. Run it with the state from
// before the first of them.
export fn Search.looking_back(
  earlier: [Token],
  tokens: [Token],
  costs: [TokenCosts],
  options: Options,
) -> Search fails UnknownToken {
  require costs.size <= 1 << 32, "a kind of token has to fit in 32 bits"

  claim fails == (earlier + tokens).any(token => token >= costs.size)
  claim if succeeds {
    result.input == Input { tokens: earlier + tokens, failure: earlier.size, costs, options }
  }

  // This is most of the time for a long file with many errors. `earlier + tokens` is slower, and so
  // is comparing each token with a wider number.
  var all = copy earlier
  all.extend(tokens)
  if u32.of(costs.size) is some(kinds)
      and all.find_where(token => token >= kinds) is some(position) {
    fail UnknownToken { position, token: all[position] }
  }

  problem = Input { tokens: all, failure: earlier.size, costs, options }
  Search { explorer: Explorer.new(problem), resumer: Resumer.new(), input: problem }
}

// Names the kinds of token that are likeliest to be missing, the best first, in place of any that
// were named before. Of repairs that tie on cost and reach, those whose first step inserts one come
// first, in this order, and `max_repairs` applies after that. A refused list changes nothing.
export fn Search.set_favorites(edit self, favorites: [Token]) fails UnknownFavorite {
  claim fails == favorites.any(token => token >= (old @input).costs.size)
  claim if fails { identical(self, old self) }

  // Each kind has its first place in the list, and the rest of the search is left as it was.
  claim if succeeds {
    every token: Token { @input.favorites.places.get(token) == favorites.find(token) }
  }

  claim identical(self, Search {
    ..old self,
    input: Input { ..old @input, favorites: @input.favorites },
  })

  if favorites.first_where(token => token >= @input.costs.size) is some(token) {
    fail UnknownFavorite { token }
  }

  @input.favorites = Favorites.of(favorites)
}

// Searches from `state`, which is the parser's state before it was given the token that it
// rejected, or before the earlier tokens if there are any. That state is only copied, and stays the
// caller's. Running an unfinished search again, from an equal state, carries on where it stopped.
//
// `budget` is how many tokens the search may feed or delete, earlier ones included. The edit that
// uses it up is seen through, and checking the repairs or finding a place to resume comes on top.
// `is_canceled` is asked at least once for every 64 tokens that are fed, and stops the run by
// returning true.
export fn Search.run(edit self, state: StateId, budget: Size, is_canceled: fn() -> Bool) -> Outcome
    fails InconsistentParser {
  // Every repair and every place to resume has just been tried on the parser.
  claim if succeeds and result is :repaired(repairs) {
    every repair in repairs { was_vetted(repair, state, @input) }
  }

  claim if succeeds and result is :out_of_budget(some(skipped)) {
    any resuming.copy_at_failure(origin, problem, _) returned at_failure {
      origin == state
        and problem == @input
        and resuming.can_resume(at_failure, @input, @input.failure + skipped, _) returned true
    }
  }

  // A costlier repair never outranks a cheaper one, by the caller's own costs.
  claim if succeeds and result is :repaired(repairs) {
    not repairs.is_empty()
      and is_ranked(repairs)
      and every repair in repairs { repair.cost == price(repair.steps, @input.costs) }
  }

  // Of those that tie on cost and reach, the favored ones come first, in the caller's order.
  claim if succeeds and result is :repaired(repairs) {
    favorites_lead_ties(repairs, @input.favorites)
  }

  // There aren't too many, and none inserts a token that mustn't be inserted.
  claim if succeeds and result is :repaired(repairs) {
    repairs.size <= @input.options.max_repairs
      and every repair in repairs { are_permitted(repair.steps, @input.costs) }
  }

  claim identical(@input, old @input)

  // Every token that the search feeds counts, and no move begins once they add up to the budget.
  claim before Explorer.make_move(_) { Parser.feed.calls.size < budget }

  // A caller that runs the search until it's finished gets a final answer, and not before then.
  claim if succeeds and result is :canceled | :out_of_budget(_) { not @is_finished() }
  claim if succeeds and result is :no_repair { @is_finished() }

  // Each copy is released once, and is only used until then. The caller's state is only copied.
  claim copies_are_released()
  claim before Parser.feed(id, _) { is_live(id) }
  claim before Parser.fingerprint(id) { is_live(id) }
  claim before Parser.copy_state(id) { id == state or is_live(id) }
  claim before Scratch.release(scratch) { is_live(scratch.id()) }

  if @is_spoiled { fail InconsistentParser {} }

  @was_canceled = false
  var watch = Watch {}
  @carry_on(state, budget, work => watch.pace(work, is_canceled)) catch e {
    match e {
      Canceled(_) => {
        @was_canceled = true
        :canceled
      }
      InconsistentParser(failure) => {
        @is_spoiled = true
        fail failure
      }
    }
  }
}

// Whether the outcome is final. Until then, another run may find repairs, or better ones.
export fn Search.is_finished(self) -> Bool { not @was_canceled and @explorer.is_finished(@input) }

fn Search.carry_on(
  edit self,
  state: StateId,
  budget: Size,
  pace: fn(Work) fails Canceled,
) -> Outcome {
  claim copies_are_released()
  claim before Parser.feed(id, _) { is_live(id) }
  claim before Parser.copy_state(id) { id == state or is_live(id) }

  work_limit = @explorer.work + budget
  while not @is_finished() and @explorer.work < work_limit {
    invariant copies_are_released()
    invariant Parser.feed.calls.size <= @explorer.work - old @explorer.work

    pace(:attempt)
    @explorer.make_move(state, @input, work_limit, pace)
  }

  proposals = @explorer.proposals(@input, pace)
  repairs = vet_and_rank(state, @input, proposals, pace)
  if not repairs.is_empty() { return :repaired(repairs) }
  if @is_finished() { return :no_repair }
  :out_of_budget(@resumer.find_place(state, @input, pace))
}
