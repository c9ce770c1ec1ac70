// Runs the library on a drawn case.

import ./cases { Case }
import /repair { Outcome, Search }
import /search/explorer { Explorer }
import /search/fakes { FakeParser, Fingerprints, never_cancel, origin }
import /search/favorites { Favorites }
import /search/input { Input }
import /search/parser { Parser }
import /search/steps { Path }
import /search/vetting { Repair }
import /search/watch { Canceled }

pub fn parser_for(case: Case, fingerprints: Fingerprints = :exact) -> FakeParser {
  FakeParser { grammar: case.grammar, start: case.start, fingerprints, rotation: case.rotation }
}

pub fn search_for(case: Case) -> Search {
  (earlier, rest) = (case.tokens[..case.earlier], case.tokens[case.earlier..])
  var search = Search.looking_back(earlier, rest, case.costs, case.options)
  search.set_favorites(case.favorites)
  search
}

// How a search ended, and how many tokens it fed in all.
pub data Run { outcome: Outcome, is_finished: Bool, feeds: Int }

pub fn Run.repairs(self) -> List<Repair> {
  if @outcome is :repaired(repairs) { repairs } else { [] }
}

// Gives one search each of the budgets in turn, until it's finished.
pub fn run(case: Case, budgets: [Size], fingerprints: Fingerprints = :exact) -> Run {
  var fake = parser_for(case, fingerprints)
  var search = search_for(case), outcome = Outcome.canceled
  for budget in budgets {
    outcome = with Parser = edit fake { search.run(origin, budget, () => false) }
    expect fake.copies.is_empty()
    if search.is_finished() { break }
  }

  Run { outcome, is_finished: search.is_finished(), feeds: fake.feeds }
}

// This is enough for every repair up to `max_cost`, even with no merging. Each earlier token is
// another place to start from.
pub fn full_budget(case: Case) -> Size { 20_000 + 5000 * case.earlier }

// One run with the full budget, or none if that doesn't finish the search.
pub fn finished_run(case: Case, fingerprints: Fingerprints = :exact) -> Run? {
  whole = run(case, [full_budget(case)], fingerprints)
  if whole.is_finished { whole } else { none }
}

// The whole list of a search that finishes, unless it has over 2,000 repairs.
pub fn whole_list(case: Case) -> List<Repair>? {
  repairs = (try finished_run(case.limited_to(2001))).repairs()
  if repairs.size <= 2000 { repairs } else { none }
}

// What a whole search proposes, if it's canceled after each of these numbers of steps in turn.
pub fn proposals(case: Case, stretches: [u8]) -> List<Path> {
  favorites = Favorites.of(case.favorites)
  input = Input {
    tokens: case.tokens,
    failure: case.earlier,
    costs: case.costs,
    options: case.options,
    favorites,
  }

  var fake = parser_for(case), explorer = Explorer.new(input), cancellations = 0, steps = 0
  while not explorer.is_finished(input) {
    with Parser = edit fake {
      explorer.make_move(origin, input, Int.max_value(), _ => {
        if stretches.get(cancellations) is some(stretch) and steps == stretch { fail Canceled {} }
        steps += 1
      }) catch Canceled(_) {
        cancellations += 1
        steps = 0
      }
    }

    expect fake.copies.is_empty()
  }

  explorer.proposals(input, never_cancel)
}
