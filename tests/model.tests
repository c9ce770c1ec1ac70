// A slow model of the search, which shares no code with the library. It tries every sequence of
// steps whose edits are near enough together, up to the case's `max_cost`, and merges nothing.

import ./cases { Case }
import /search/fakes { State }
import /search/steps { Step }
import /search/vetting { Repair }

// The repairs that are worth showing, best first.
pub fn best_repairs(case: Case) -> List<Repair> {
  var all = List<Repair>()
  for back in 0..=case.earlier {
    position = case.earlier - back
    found = repairs_after(case, back, [], 0, case.state_after(position), position)

    // One that starts earlier does so by deleting that token, or by inserting before it.
    all.append(
      found.filter(each => back == 0 or each.steps.first() is some(:insert(_) | :delete(_)))
    )
  }

  cheapest = all.map(repair => repair.cost).min() else return []
  all
    .filter(repair => repair.cost <= cheapest + case.options.extra_cost)
    .filter(repair => all.all(other => other.cost >= repair.cost or other.reach < repair.reach))
    .sorted_by(repair => {
      ranks = repair.steps.map(step => rank(case, step))
      (repair.cost, -repair.reach, favorites_above(case, repair), repair.back, ranks)
    })
}

// Every repair that starts `back` tokens back and begins with `steps`, which end in an edit and
// leave the parser at `position`.
fn repairs_after(
  case: Case,
  back: Size,
  steps: [Step],
  cost: Int,
  start: State,
  position: Size,
) -> List<Repair> {
  if cost > case.max_cost { return [] }

  var repairs = List<Repair>(), path = copy steps, state = start
  if can_continue(case, start, position) {
    reach = min(position + case.accepted(start, position) - case.earlier, case.options.lookahead)
    repairs.push(Repair { back, steps, cost, reach })
  }

  // An edit that came after the required tokens would belong to the next error, but their count
  // starts again at the rejected token.
  for at in position..max(position, case.earlier) + case.options.required {
    may_edit = at < position + case.options.required or at >= case.earlier
    for kind, costs in case.costs {
      price = costs.insert else continue
      next = case.grammar.next(state, u32(kind)) else continue
      if not may_edit or path.last() is some(:delete(_)) { continue }
      repairs.append(
        repairs_after(case, back, path + [Step.insert(u32(kind))], cost + price, next, at)
      )
    }

    token = case.tokens.get(at) else break
    if may_edit {
      price = case.costs[token].delete
      repairs.append(
        repairs_after(case, back, path + [Step.delete(token)], cost + price, state, at + 1)
      )
    }

    state = case.grammar.next(state, token) else break
    path.push(:advance(token))
  }

  repairs
}

fn can_continue(case: Case, state: State, position: Size) -> Bool {
  accepted = case.accepted(state, position)
  left_before_rejected = max(case.earlier - position, 0)
  accepted >= left_before_rejected + case.options.required or position + accepted > case.tokens.size
}

// How many favorites are listed before the one that the first step inserts, or else all of them.
fn favorites_above(case: Case, repair: Repair) -> Size {
  case.favorites.find_where(kind => repair.steps.first() == Step.insert(kind))
    else case.favorites.size
}

// Repairs that tie, and start at one place, are in the dictionary order of their steps.
fn rank(case: Case, step: Step) -> (Int, Int, Int) {
  match step {
    :delete(token) => (-Int(case.costs[token].delete), 0, 0)
    :insert(token) => (-Int(case.costs[token].insert else panic("it was inserted")), 1, token)
    :advance(_) => (0, 0, 0)
  }
}

// Whether the steps fit the input, and let the parser continue.
pub fn is_repaired_by(case: Case, repair: Repair) -> Bool {
  var position = case.earlier - repair.back, state = case.state_after(position)
  for step in repair.steps {
    if step is :delete(token) | :advance(token) {
      if case.tokens.get(position) != token { return false }
      position += 1
    }

    if step is :insert(token) | :advance(token) {
      state = case.grammar.next(state, token) else return false
    }
  }

  can_continue(case, state, position)
}

// The fewest tokens to skip for the parser to continue, or none if no number will do.
pub fn place_to_resume(case: Case) -> Size? {
  state = case.state_after(case.earlier)
  places = List.filled_by(case.tokens.size - case.earlier + 1, skipped => case.earlier + skipped)
  places.find_where(at => can_continue(case, state, at))
}
