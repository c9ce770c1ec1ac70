import ./fakes { input_of }
import ./input { Options }

const sample = input_of("n+n+n+n+n", Options { lookahead: 8, max_repairs: 3, extra_cost: 2 })

// Offers each cost and reach, with its index as the node.
fn shortlist_of(goals: [(Int, Size)]) -> Shortlist {
  var shortlist = Shortlist.new()
  for node, (cost, reach) in goals { shortlist.offer(Goal { node, cost, reach }, sample) }
  shortlist
}

fn kept(goals: [(Int, Size)]) -> List<NodeId> {
  shortlist_of(goals).best_first.flat_map(tie => tie.goals)
}

test "the furthest come first, and ties stay in order" {
  expect kept([(1, 3), (1, 5), (1, 4), (1, 5)]) == [1, 3, 2, 0]
}

test "a goal is dropped once max_repairs other reaches are better" {
  expect kept([(1, 3), (1, 5), (1, 4), (1, 6), (1, 3)]) == [3, 1, 2]
}

test "a costlier goal comes later, and only if it gets further" {
  expect kept([(1, 4), (2, 4), (2, 5), (3, 5), (3, 8)]) == [0, 2, 4]
}

test "any cost is of use until there's a goal, and then only the extra cost more" {
  expect shortlist_of([]).has_use_for(1000, sample)
  expect shortlist_of([(1, 4)]).has_use_for(3, sample)
  expect not shortlist_of([(1, 4)]).has_use_for(4, sample)
}

test "only ties are of use once a goal reaches the horizon" {
  shortlist = shortlist_of([(1, 8)])
  expect shortlist.has_use_for(1, sample) and not shortlist.has_use_for(2, sample)
}

test "a goal that's one token short of the horizon can still be beaten" {
  expect shortlist_of([(1, 7)]).has_use_for(2, sample)
}
