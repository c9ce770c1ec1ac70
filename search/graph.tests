import ./fakes { input_of, never_cancel, path_of, steps_of, tokens_of }

// It has no earlier tokens and no favorites.
const plain = input_of("")

fn favoring(favorites: Str) -> Input {
  Input { ..plain, favorites: Favorites.of(tokens_of(favorites)) }
}

fn step(text: Str) -> Hop { :step(steps_of(text)[0]) }

fn Graph.add_step(edit self, from: NodeId, text: Str, cost: Int, fingerprint: u64?) -> NodeId? {
  @add_hop(from, step(text), cost, fingerprint, plain)
}

test "paths that reach the same state at the same cost are merged, and all are kept" {
  var graph = Graph.new()
  start = graph.add_root(0, 0)
  operator = graph.add_step(start, "i+", 1, 1) else panic("it's new")
  number = graph.add_step(operator, "an", 1, 0) else panic("it's new")
  expect graph.add_step(start, "i*", 1, 1) is none

  expect graph.place(number) == Place { position: 1, accepted: 1 } and graph.cost(number) == 1
  expect graph.first_path(number, plain, never_cancel) == path_of("i+ an")
  expect graph.paths([number], plain, 9, never_cancel) == [path_of("i+"), path_of("i*")]
}

test "a costlier path to a known state is dropped" {
  var graph = Graph.new()
  start = graph.add_root(0, 0)
  operator = graph.add_step(start, "i+", 1, 1) else panic("it's new")
  expect graph.add_step(start, "i*", 2, 1) is none
  expect graph.add_step(operator, "in", 2, 0) is none
  expect graph.paths([operator], plain, 9, never_cancel) == [path_of("i+")]
    and graph.paths([start], plain, 9, never_cancel) == [path_of("")]
}

test "the same state at another place isn't merged" {
  var graph = Graph.new()
  start = graph.add_root(0, 0)
  expect graph.add_step(start, "an", 0, 0) is not none
  expect graph.add_step(start, "dn", 1, 0) is not none
}

test "states whose fingerprints differ in any one bit aren't merged" {
  fingerprint = each(u64(0), u64.max_value())
  other = fingerprint ^ (u64(1) << each(0..64))
  var graph = Graph.new()
  start = graph.add_root(0, fingerprint)
  expect graph.add_step(start, "i+", 1, other) is not none
  expect graph.add_step(start, "d?", 1, fingerprint) is not none
  expect graph.add_step(start, "d?", 1, other) is not none
}

test "nothing is merged without a fingerprint" {
  var graph = Graph.new()
  start = graph.add_root(0, none)
  expect graph.add_step(start, "i+", 1, none) is not none
  expect graph.add_step(start, "i*", 1, none) is not none
}

// A graph that has 2^100 paths to the node that's returned. Each step inserts `+` or `*`.
fn forked_graph() -> (Graph, NodeId) {
  var graph = Graph.new()
  var last = graph.add_root(0, 0)
  for cost in 1..=100 {
    from = last
    last = graph.add_step(from, "i+", cost, u64(cost)) else panic("it's new")
    expect graph.add_step(from, "i*", cost, u64(cost)) is none
  }

  (graph, last)
}

test "a few of 2^100 paths are listed at once" {
  (graph, last) = forked_graph()
  paths = graph.paths([last], plain, 5, never_cancel)
  expect Set.of(paths).size == 5 and paths.all(path => path.steps.size == 100)
}

test "paths from different roots are merged, and the one that starts later is listed first" {
  var graph = Graph.new()
  early = graph.add_root(4, 0)
  late = graph.add_root(5, 1)
  deleted = graph.add_step(early, "dn", 1, 0) else panic("it's new")
  advanced = graph.add_step(deleted, "an", 1, 1) else panic("it's new")
  goal = graph.add_step(advanced, "i+", 2, 0) else panic("it's new")
  inserted = graph.add_step(late, "i*", 1, 2) else panic("it's new")
  kept = graph.add_step(inserted, "an", 1, 3) else panic("it's new")
  expect graph.add_step(kept, "i+", 2, 0) is none

  expect graph.first_path(goal, plain, never_cancel) == path_of("dn an i+", 4)
  expect graph.paths([goal], plain, 9, never_cancel)
    == [path_of("i* an i+", 5), path_of("dn an i+", 4)]
  expect graph.paths([goal], plain, 1, never_cancel) == [path_of("i* an i+", 5)]
}

test "the count of accepted tokens starts again at the point of failure" {
  before = Place { position: 4, accepted: 1 }
  expect before.after(step("an"), 5) == Place { position: 5 }
  expect before.after(:to_failure, 9) == Place { position: 9 }
  expect before.after(step("an"), each(0, 4, 6)) == Place { position: 5, accepted: 2 }
}

test "a hop to the point of failure is only spelled out if an edit follows it" {
  input = Input { ..input_of("n+n*n"), failure: 5 }
  var graph = Graph.new()
  root = graph.add_root(1, 0)
  deleted = graph.add_hop(root, step("d+"), 1, 1, input) else panic("it's new")
  failure = graph.add_hop(deleted, :to_failure, 1, 2, input) else panic("it's new")
  goal = graph.add_hop(failure, step("i)"), 2, 3, input) else panic("it's new")

  expect graph.first_path(failure, input, never_cancel) == path_of("d+ an a* an", 1)
  expect graph.paths([failure], input, 9, never_cancel) == [path_of("d+", 1)]
  expect graph.paths([goal], input, 9, never_cancel) == [path_of("d+ an a* an i)", 1)]
}

// Five paths tie. They start at two roots, and two pairs of them are merged.
fn first_paths(favorites: Str, limit: Size) -> List<Path> {
  var graph = Graph.new()
  early = graph.add_root(4, 0)
  late = graph.add_root(5, 1)
  goal = graph.add_step(late, "i+", 1, 2) else panic("it's new")
  expect graph.add_step(late, "i*", 1, 2) is none
  inserted = graph.add_step(early, "i(", 1, 3) else panic("it's new")
  expect graph.add_step(early, "i*", 1, 3) is none
  kept = graph.add_step(inserted, "an", 1, 4) else panic("it's new")
  deleted = graph.add_step(early, "dn", 1, 5) else panic("it's new")
  graph.paths([goal, kept, deleted], favoring(favorites), limit, never_cancel)
}

test "favored paths are listed first, whichever roots they leave, and the limit comes after" {
  (plus, times, deletion) = (path_of("i+", 5), path_of("i*", 5), path_of("dn", 4))
  (early_times, open) = (path_of("i*", 4), path_of("i(", 4))
  limit = each(0..=6)
  expect first_paths("n", limit) == [plus, times, deletion, early_times, open].first_items(limit)
  expect first_paths("*", limit) == [times, early_times, plus, deletion, open].first_items(limit)
  expect first_paths("(*", limit) == [open, times, early_times, plus, deletion].first_items(limit)
}

test "the favored few of 2^100 paths are listed at once" {
  (graph, last) = forked_graph()

  // Only the first step is chosen by the favorite.
  start = "i* " + "i+ ".repeat(98)
  expect graph.paths([last], favoring("*"), 2, never_cancel)
    == [path_of(start + "i+"), path_of(start + "i*")]
}
