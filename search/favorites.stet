// The kinds of token that the caller would most like a repair to begin by inserting.

import ./steps { Step, Token }

// Where each favorite first comes in the caller's list.
pub data Favorites { places: Map<Token, Size> = Map() }

pub fn Favorites.of(best_first: [Token]) -> Favorites {
  claim every token: Token { result.places.get(token) == best_first.find(token) }

  var places = Map<Token, Size>()
  for place, token in best_first {
    if not places.has(token) { places[token] = place }
  }

  Favorites { places }
}

// Orders the repairs that tie by their first steps, if they have any. The lowest is the best.
pub fn Favorites.rank(self, first: Step?) -> Int {
  if first is some(:insert(token)) and @places.get(token) is some(place) { return place }
  Int.max_value()
}
