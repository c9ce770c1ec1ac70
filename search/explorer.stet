// Dijkstra's search over edits. An edit is only tried once its cost comes up, and the advances
// after it are free, so they're made at once. A node's parser state is rebuilt when it's needed,
// which keeps at most two copies alive, and none between moves.

import ./graph { Graph, NodeId }
import ./input { Input }
import ./parser { Parser, Scratch, StateId, copies_are_released }
import ./shortlist { Goal, Shortlist }
import ./steps { Step, Token }
import ./vetting { InconsistentParser }

type Action =
  | start
  | delete(NodeId)
  // Tries the insertions that cost the same as the one at this index, from there on.
  | insert(NodeId, Size)

// Work that's waiting. The paths that it makes will have this cost.
data Move { cost: Int, action: Action }

// Ties are broken the same way however the queue got there, so the results are repeatable.
fn Move.order(self) -> (Int, Int) {
  match @action {
    :start => (@cost, 0)
    :delete(node) => (@cost, 2 * node)
    :insert(node, _) => (@cost, 2 * node + 1)
  }
}

fn comes_before(a: Move, b: Move) -> Bool { a.order() < b.order() }

data Insertion { token: Token, cost: Int }

pub type Explorer {
  // Cheapest first.
  insertions: List<Insertion>,
  graph: Graph,
  moves: Heap<Move>,
  shortlist: Shortlist,
  // How many tokens have been fed or deleted so far, including those that were replayed.
  pub readonly work: Int = 0,
}

pub fn Explorer.new(input: Input) -> Explorer {
  var insertions = List<Insertion>()
  for token, costs in input.costs {
    if costs.insert is some(cost) { insertions.push(Insertion { token: u32(token), cost }) }
  }

  insertions.sort_by(insertion => insertion.cost)
  moves = Heap.of([Move { cost: 0, action: :start }], comes_before)
  Explorer { insertions, graph: Graph.new(), moves, shortlist: Shortlist.new() }
}

// Whether no move that's left could improve the proposals.
pub fn Explorer.is_finished(self, input: Input) -> Bool {
  next = @moves.peek() else return true
  not @shortlist.has_use_for(next.cost, input)
}

// The steps of the best repairs so far, each up to its last edit.
pub fn Explorer.proposals(self, input: Input) -> List<List<Step>> {
  var proposals = List<List<Step>>()
  for goal in @shortlist.best_first {
    for path in @graph.paths(goal.node, input.options.max_repairs - proposals.size) {
      proposals.push(path[..path.size - @graph.place(goal.node).accepted])
    }
  }

  proposals
}

// Makes the cheapest move that's waiting. It always tries one edit, so that any budget makes
// progress, and leaves the others for later once `work` has reached `work_limit`.
pub fn Explorer.make_move(edit self, origin: StateId, input: Input, work_limit: Int) {
  claim copies_are_released()
  claim Parser.feed.calls.size <= @work - old @work

  move = @moves.pop(comes_before) else panic("the search is finished")
  scratch = Scratch.of(origin)
  is_rebuilt = match move.action {
    :start => true
    :delete(node) | :insert(node, _) => {
      path = @graph.first_path(node)
      @work += path.size
      scratch.follow(path)
    }
  }

  if is_rebuilt { @act(move, scratch, input, work_limit) }
  scratch.release()
  if not is_rebuilt { fail InconsistentParser {} }
}

// `scratch` is the state at the move's node.
fn Explorer.act(edit self, move: Move, scratch: Scratch, input: Input, work_limit: Int) {
  match move.action {
    :start => @advance_from(@graph.add_root(scratch.fingerprint()), scratch, input)
    :delete(node) => {
      step = Step.delete(input.tokens[@graph.place(node).position])
      @work += 1
      @search_after(node, step, move.cost, scratch, input)
    }
    :insert(node, first) => @try_insertions(node, first, move.cost, scratch, input, work_limit)
  }
}

fn Explorer.try_insertions(
  edit self,
  node: NodeId,
  first: Size,
  cost: Int,
  scratch: Scratch,
  input: Input,
  work_limit: Int,
) {
  claim copies_are_released()
  claim Parser.feed.calls.size == @work - old @work

  // Only the first insertion may begin once the limit is reached.
  claim before Parser.copy_state(_) {
    Parser.copy_state never called or old @work + Parser.feed.calls.size < work_limit
  }

  var next = first
  while next < @insertions.size and @insertions[next].cost == @insertions[first].cost {
    invariant Parser.feed.calls.size == @work - old @work
    invariant Parser.copy_state never called or @work < work_limit

    token = @insertions[next].token
    fork = scratch.fork()
    @work += 1
    if fork.feed(token) { @search_after(node, :insert(token), cost, fork, input) }
    fork.release()
    next += 1
    if @work >= work_limit { break }
  }

  @queue_insertions(node, next)
}

// Carries on from an edit that `scratch` has just taken, unless another path got there first.
fn Explorer.search_after(
  edit self,
  from: NodeId,
  edit_step: Step,
  cost: Int,
  scratch: Scratch,
  input: Input,
) {
  node = @graph.add_step(from, edit_step, cost, scratch.fingerprint()) else return
  @advance_from(node, scratch, input)
}

// Feeds the input from a new node until the repair is complete, the parser rejects a token or the
// path merges with another. Edits are queued at each node on the way.
fn Explorer.advance_from(edit self, start: NodeId, scratch: Scratch, input: Input) {
  claim Parser.feed.calls.size == @work - old @work

  cost = @graph.cost(start)
  var node = start
  while @graph.place(node).accepted < input.options.required {
    invariant Parser.feed.calls.size == @work - old @work

    @queue_edits(node, input)
    next = input.tokens.get(@graph.place(node).position)
    @work += 1
    if not scratch.feed(next) { return }

    token = next else {
      @shortlist.offer(Goal { node, cost, reach: input.horizon() }, input)
      return
    }

    node = @graph.add_step(node, :advance(token), cost, scratch.fingerprint()) else return
  }

  position = min(@graph.place(node).position, input.horizon())
  reach = scratch.parse(input.tokens, position, input.horizon())
  @work += min(reach + 1, input.horizon()) - position
  @shortlist.offer(Goal { node, cost, reach }, input)
}

fn Explorer.queue_edits(edit self, node: NodeId, input: Input) {
  place = @graph.place(node)
  if input.tokens.get(place.position) is some(token) {
    cost = @graph.cost(node) + input.costs[token].delete
    @moves.push(Move { cost, action: :delete(node) }, comes_before)
  }

  // Inserting just after a deletion is the same as inserting just before it, which is tried.
  if not place.follows_deletion { @queue_insertions(node, 0) }
}

fn Explorer.queue_insertions(edit self, node: NodeId, first: Size) {
  insertion = @insertions.get(first) else return
  cost = @graph.cost(node) + insertion.cost
  @moves.push(Move { cost, action: :insert(node, first) }, comes_before)
}
