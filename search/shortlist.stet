// Keeps the best ends of repairs that the search has found, and knows when no more can be better.

import ./graph { NodeId }
import ./input { Input }

// A node where a repair is complete. Every path to it has this cost, and reaches this position.
pub data Goal { node: NodeId, cost: Int, reach: Size }

// The goals that have this cost and this reach.
pub data Tie { cost: Int, reach: Size, goals: List<NodeId> }

pub type Shortlist { pub readonly best_first: List<Tie> }

pub fn Shortlist.new() -> Shortlist { Shortlist { best_first: [] } }

// Goals have to be offered in order of cost.
pub fn Shortlist.offer(edit self, goal: Goal, input: Input) {
  // A costlier repair that gets no further is mostly a cheaper one with needless edits.
  if @best_first.any(kept => kept.cost < goal.cost and kept.reach >= goal.reach) { return }

  rank = @best_first.partition_point(kept => kept.cost < goal.cost or kept.reach > goal.reach)
  if edit @best_first.get(rank) is some(tie) and tie.reach == goal.reach {
    tie.goals.push(goal.node)
    return
  }

  @best_first.insert(rank, Tie { cost: goal.cost, reach: goal.reach, goals: [goal.node] })
  @best_first.truncate(input.options.max_repairs)
}

pub fn Shortlist.highest_cost(self) -> Int? { @best_first.last()?.cost }

// Whether a goal that's yet to be offered could be worth showing, if it had this cost.
pub fn Shortlist.has_use_for(self, cost: Int, input: Input) -> Bool {
  cheapest = @best_first.first() else return true
  if cost - cheapest.cost > input.options.extra_cost { return false }

  not @best_first.any(kept => kept.cost < cost and kept.reach >= input.horizon())
}
