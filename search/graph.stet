// The places that the search has reached, and the cheapest ways to each. It holds no parser
// states, since any of them can be rebuilt by replaying a path.

import ./favorites { Favorites }
import ./input { Input }
import ./steps { Path, Step }
import ./watch { Work }

// Where a path has got to, apart from the parser's state.
pub data Place {
  // The next token of the input.
  position: Size = 0,
  // How many tokens of the input have been accepted since the last edit, or since the point of
  // failure if that came later.
  accepted: Size = 0,
  follows_deletion: Bool = false,
}

// Once a path has got to the point of failure, its count of `accepted` tokens starts again. So from
// there on, the count is at most the number of tokens since that point.
pub fn Place.restarts_count_at(self, failure: Size) -> Bool {
  @position < failure or @accepted <= @position - failure
}

// A way from one node to the next.
pub type Hop =
  | step(Step)
  // Advances over all the earlier tokens that are left, which then need no nodes of their own.
  | to_failure

pub fn Place.after(self, hop: Hop, failure: Size) -> Place {
  match hop {
    :step(:insert(_)) => Place { position: @position }
    :step(:delete(_)) => Place { position: @position + 1, follows_deletion: true }
    :step(:advance(_)) if @position + 1 != failure => Place {
      position: @position + 1,
      accepted: @accepted + 1,
    }
    :step(:advance(_)) | :to_failure => Place { position: failure }
  }
}

pub type NodeId = Size

data Link { from: NodeId, hop: Hop }

type Node {
  place: Place,
  fingerprint: ProofOnly<u64?>,
  cost: Int,
  // How the node was first reached. Only a root has none.
  first: Link?,
  // The other ways to reach it at the same cost.
  merged: List<Link> = [],
}

pub type Graph { nodes: List<Node>, by_state: Map<(Place, u64), NodeId> }
  // `by_state` finds a node by its place and its whole fingerprint.
  claim every (place, state), node in @by_state {
    node < @nodes.size and @nodes[node].place == place and @nodes[node].fingerprint == state
  }

  claim every node in @nodes {
    if node.fingerprint is some(state) { @by_state.has((node.place, state)) }
  }

pub fn Graph.new() -> Graph { Graph { nodes: [], by_state: Map() } }

pub fn Graph.place(self, node: NodeId) -> Place { @nodes[node].place }
pub fn Graph.cost(self, node: NodeId) -> Int { @nodes[node].cost }

// Adds a position where paths can start. Roots have to be added before any hops.
pub fn Graph.add_root(edit self, position: Size, fingerprint: u64?) -> NodeId {
  root = @nodes.size
  place = Place { position }
  if fingerprint is some(state) { @by_state[(place, state)] = root }
  @nodes.push(Node { place, fingerprint: proof_only(fingerprint), cost: 0, first: none })
  root
}

// Records a hop that brings a path's total to `cost`, and returns the node that it leads to.
// Returns none if that was already reached, and so needs no more searching. Hops have to be added
// in order of cost, so that the first way to a node is a cheapest one.
pub fn Graph.add_hop(
  edit self,
  from: NodeId,
  hop: Hop,
  cost: Int,
  fingerprint: u64?,
  input: Input,
) -> NodeId? {
  // A path is merged only if, and whenever, it's at the same place and state as an earlier one.
  spec reached = (old self).place(from).after(hop, input.failure)
  claim (result is none)
    == (fingerprint is not none
      and any node in old @nodes { node.place == reached and node.fingerprint == fingerprint })

  claim if result is some(new) {
    new == (old @nodes).size
      and @nodes[new].place == reached
      and @nodes[new].fingerprint == fingerprint
  }

  link = Link { from, hop }
  place = @place(from).after(hop, input.failure)
  added = @nodes.size
  if fingerprint is some(state) {
    known = @by_state.get_or_insert((place, state), added)
    if known != added {
      if cost == @nodes[known].cost { @nodes[known].merged.push(link) }
      return none
    }
  }

  @nodes.push(Node { place, fingerprint: proof_only(fingerprint), cost, first: link })
  added
}

// The path by which a node was first reached.
pub fn Graph.first_path<E>(self, node: NodeId, input: Input, pace: fn(Work) fails E) -> Path {
  var hops = List<Hop>(), at = node
  while @nodes[at].first is some(link) {
    pace(:step)
    hops.push(link.hop)
    at = link.from
  }

  hops.reverse()
  @path_from(at, hops, input, pace)
}

// Spells out the steps of these hops.
fn Graph.path_from<E>(
  self,
  root: NodeId,
  hops: [Hop],
  input: Input,
  pace: fn(Work) fails E,
) -> Path {
  var steps = List<Step>(), place = @place(root)
  steps.reserve(hops.size)
  for hop in hops {
    match hop {
      :step(step) => steps.push(step)
      :to_failure => {
        for token in input.tokens[place.position..input.failure] {
          pace(:step)
          steps.push(:advance(token))
        }
      }
    }

    place = place.after(hop, input.failure)
  }

  Path { start: @place(root).position, steps }
}

// A hop out of a node, and what that hop costs.
data Turn { hop: Hop, cost: Int, to: NodeId }

// The costliest step comes first, since a repair of the same total then needs fewer others. At the
// same cost, a deletion comes before the insertions, and those go by their kind of token.
fn Turn.order(self) -> (Int, Int) {
  (-@cost, if @hop is :step(:insert(token)) { Int(token) } else { -1 })
}

// The cheapest paths to some goals: where they start, and each node's turns that keep to them.
data Routes { roots: List<NodeId>, turns: Map<NodeId, List<Turn>> }

fn Graph.routes_to<E>(self, goals: [NodeId], pace: fn(Work) fails E) -> Routes {
  var roots = List<NodeId>(), turns = Map<NodeId, List<Turn>>(), pending = copy goals
  while pending.pop() is some(to) {
    first = @nodes[to].first else {
      roots.push(to)
      continue
    }

    for link in [first] + @nodes[to].merged {
      pace(:step)
      if not turns.has(link.from) { pending.push(link.from) }
      turn = Turn { hop: link.hop, cost: @cost(to) - @cost(link.from), to }
      turns.get_or_insert(link.from, []).push(turn)
    }
  }

  roots.sort_by(root => -@place(root).position)
  for _, edit choices in turns { choices.sort_by(turn => turn.order()) }
  Routes { roots, turns }
}

// A way for paths to begin. It has no turn if the root is itself a goal.
data Opening { root: NodeId, turn: Turn?, rank: Int }

// The favored ones come first, whichever roots they leave. Those of one rank keep their order.
fn Routes.openings(self, favorites: Favorites) -> List<Opening> {
  var openings = List<Opening>()
  for root in @roots {
    if @turns.get(root) is some(choices) {
      for turn in choices {
        :step(step) = turn.hop else panic("only steps lead out of a root")
        openings.push(Opening { root, turn, rank: favorites.rank(step) })
      }
    } else {
      openings.push(Opening { root, turn: none, rank: favorites.rank(none) })
    }
  }

  openings.sort_by(opening => opening.rank)
  openings
}

// Up to `limit` of the cheapest paths to the goals, none of which may be on the way to another.
// Each is given up to its last edit. The favored ones come first, then those that start later, and
// then they're ordered by the first step where they differ, so it doesn't matter which were merged.
// Merging can make their number exponential, so the rest are never looked at.
pub fn Graph.paths<E>(
  self,
  goals: [NodeId],
  input: Input,
  limit: Size,
  pace: fn(Work) fails E,
) -> List<Path> {
  require not goals.is_empty()
  claim if succeeds { result.size <= limit }

  routes = @routes_to(goals, pace)
  var paths = List<Path>()
  for opening in routes.openings(input.favorites) {
    if paths.size == limit { break }

    var hops = List<Hop>(), at = opening.root
    if opening.turn is some(turn) {
      pace(:step)
      hops.push(turn.hop)
      at = turn.to
    }

    // Each turn that's yet to be taken, and how many of `hops` come before it.
    var untaken = List<(Turn, Size)>()
    while paths.size < limit {
      if routes.turns.get(at) is some(choices) {
        for turn in reverse choices { untaken.push((turn, hops.size)) }
      } else {
        last_edit = hops.find_last_where(hop => hop is :step(:insert(_) | :delete(_)))
        size = if last_edit is some(last) { last + 1 } else { 0 }
        paths.push(@path_from(opening.root, hops[..size], input, pace))
      }

      (turn, shared) = untaken.pop() else break
      pace(:step)
      hops.truncate(shared)
      hops.push(turn.hop)
      at = turn.to
    }
  }

  paths
}
