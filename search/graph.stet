// The places that the search has reached, and the cheapest ways to each. It holds no parser
// states, since any of them can be rebuilt by replaying a path.

import ./favorites { Favorites }
import ./steps { Path, Step }

// Where a path has got to, apart from the parser's state.
pub data Place {
  // The next token of the input.
  position: Size = 0,
  // How many tokens of the input have been accepted since the last edit.
  accepted: Size = 0,
  follows_deletion: Bool = false,
}

pub fn Place.after(self, step: Step) -> Place {
  match step {
    :insert(_) => Place { position: @position }
    :delete(_) => Place { position: @position + 1, follows_deletion: true }
    :advance(_) => Place { position: @position + 1, accepted: @accepted + 1 }
  }
}

pub type NodeId = Size

data Link { from: NodeId, step: Step }

type Node {
  place: Place,
  fingerprint: ProofOnly<u64?>,
  cost: Int,
  // How the node was first reached. Only a root has none.
  first: Link?,
  // The other ways to reach it at the same cost.
  merged: List<Link> = [],
}

pub type Graph { nodes: List<Node>, by_state: Map<(Place, u64), NodeId> }
  // `by_state` finds a node by its place and its whole fingerprint.
  claim every (place, state), node in @by_state {
    node < @nodes.size and @nodes[node].place == place and @nodes[node].fingerprint == state
  }

  claim every node in @nodes {
    if node.fingerprint is some(state) { @by_state.has((node.place, state)) }
  }

pub fn Graph.new() -> Graph { Graph { nodes: [], by_state: Map() } }

pub fn Graph.place(self, node: NodeId) -> Place { @nodes[node].place }
pub fn Graph.cost(self, node: NodeId) -> Int { @nodes[node].cost }

// Adds a position where paths can start. Roots have to be added before any steps.
pub fn Graph.add_root(edit self, position: Size, fingerprint: u64?) -> NodeId {
  root = @nodes.size
  place = Place { position }
  if fingerprint is some(state) { @by_state[(place, state)] = root }
  @nodes.push(Node { place, fingerprint: proof_only(fingerprint), cost: 0, first: none })
  root
}

// Records a step that brings a path's total to `cost`, and returns the node that it leads to.
// Returns none if that was already reached, and so needs no more searching. Steps have to be added
// in order of cost, so that the first way to a node is a cheapest one.
pub fn Graph.add_step(
  edit self,
  from: NodeId,
  step: Step,
  cost: Int,
  fingerprint: u64?,
) -> NodeId? {
  // A path is merged only if, and whenever, it's at the same place and state as an earlier one.
  spec reached = (old self).place(from).after(step)
  claim (result is none)
    == (fingerprint is not none
      and any node in old @nodes { node.place == reached and node.fingerprint == fingerprint })

  claim if result is some(new) {
    new == (old @nodes).size
      and @nodes[new].place == reached
      and @nodes[new].fingerprint == fingerprint
  }

  link = Link { from, step }
  place = @place(from).after(step)
  added = @nodes.size
  if fingerprint is some(state) {
    known = @by_state.get_or_insert((place, state), added)
    if known != added {
      if cost == @nodes[known].cost { @nodes[known].merged.push(link) }
      return none
    }
  }

  @nodes.push(Node { place, fingerprint: proof_only(fingerprint), cost, first: link })
  added
}

// The path by which a node was first reached.
pub fn Graph.first_path<E>(self, node: NodeId, pace: fn() fails E) -> Path {
  var steps = List<Step>(), at = node
  while @nodes[at].first is some(link) {
    pace()
    steps.push(link.step)
    at = link.from
  }

  steps.reverse()
  Path { start: @place(at).position, steps }
}

// A step out of a node, and what that step costs.
data Turn { step: Step, cost: Int, to: NodeId }

// The costliest step comes first, since a repair of the same total then needs fewer others. At the
// same cost, a deletion comes before the insertions, and those go by their kind of token.
fn Turn.order(self) -> (Int, Int) {
  (-@cost, if @step is :insert(token) { Int(token) } else { -1 })
}

// The cheapest paths to some goals: where they start, and each node's turns that keep to them.
data Routes { roots: List<NodeId>, turns: Map<NodeId, List<Turn>> }

fn Graph.routes_to<E>(self, goals: [NodeId], pace: fn() fails E) -> Routes {
  var roots = List<NodeId>(), turns = Map<NodeId, List<Turn>>(), pending = copy goals
  while pending.pop() is some(to) {
    first = @nodes[to].first else {
      roots.push(to)
      continue
    }

    for link in [first] + @nodes[to].merged {
      pace()
      if not turns.has(link.from) { pending.push(link.from) }
      turn = Turn { step: link.step, cost: @cost(to) - @cost(link.from), to }
      turns.get_or_insert(link.from, []).push(turn)
    }
  }

  roots.sort_by(root => -@place(root).position)
  for _, edit choices in turns { choices.sort_by(turn => turn.order()) }
  Routes { roots, turns }
}

// A way for paths to begin. It has no turn if the root is itself a goal.
data Opening { root: NodeId, turn: Turn?, rank: Int }

// The favored ones come first, whichever roots they leave. Those of one rank keep their order.
fn Routes.openings(self, favorites: Favorites) -> List<Opening> {
  var openings = List<Opening>()
  for root in @roots {
    if @turns.get(root) is some(choices) {
      for turn in choices {
        openings.push(Opening { root, turn, rank: favorites.rank(turn.step) })
      }
    } else {
      openings.push(Opening { root, turn: none, rank: favorites.rank(none) })
    }
  }

  openings.sort_by(opening => opening.rank)
  openings
}

// Up to `limit` of the cheapest paths to the goals, none of which may be on the way to another.
// The favored ones come first, then those that start later, and then they're ordered by the first
// step where they differ, so it doesn't matter which were merged. Merging can make their number
// exponential, so the rest are never looked at.
pub fn Graph.paths<E>(
  self,
  goals: [NodeId],
  favorites: Favorites,
  limit: Size,
  pace: fn() fails E,
) -> List<Path> {
  require not goals.is_empty()
  claim if succeeds { result.size <= limit }

  routes = @routes_to(goals, pace)
  var paths = List<Path>()
  for opening in routes.openings(favorites) {
    if paths.size == limit { break }

    var steps = List<Step>(), at = opening.root
    if opening.turn is some(turn) {
      pace()
      steps.push(turn.step)
      at = turn.to
    }

    // Each turn that's yet to be taken, and how many of `steps` come before it.
    var untaken = List<(Turn, Size)>()
    while paths.size < limit {
      if routes.turns.get(at) is some(choices) {
        for turn in reverse choices { untaken.push((turn, steps.size)) }
      } else {
        paths.push(Path { start: @place(opening.root).position, steps })
      }

      (turn, shared) = untaken.pop() else break
      pace()
      steps.truncate(shared)
      steps.push(turn.step)
      at = turn.to
    }
  }

  paths
}
