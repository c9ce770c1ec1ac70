// Dijkstra's search over edits. An edit is only tried once its cost comes up, and the advances
// after it are free, so they're made at once. A node's parser state is rebuilt when it's needed,
// which keeps at most two copies alive, and none between moves.

import ./graph { Graph, NodeId }
import ./input { Input }
import ./parser { Parser, Scratch, accepted_tokens, StateId, copies_are_released, is_live }
import ./shortlist { Goal, Shortlist }
import ./steps { Path, Step, Token }
import ./vetting { InconsistentParser }
import ./watch { Canceled, Work }

type Action =
  // Parses the earlier tokens, and adds a root before each of them and at the point of failure.
  | start
  // Carries on with the advances that a cancellation interrupted.
  | advance(NodeId)
  | delete(NodeId)
  // Tries the insertions that cost the same as the one at this index, from there on.
  | insert(NodeId, Size)
  // Ends the search if the cheaper repairs leave no room for more. A goal can stand for many of
  // them, and gains paths until the moves of its cost are all made, so they're only counted then.
  | stop_if_full

// Work that's waiting. The paths that it makes will have this cost.
data Move { cost: Int, action: Action }

// Cheaper moves come first. The second number breaks ties the same way however the queue got there,
// so the results are repeatable. It's negative for the moves that go before all edits of that cost.
fn Move.order(self) -> (Int, Int) {
  match @action {
    // This goes before any other move, since it may make them all needless.
    :stop_if_full => (@cost, -2)
    // What was interrupted comes next, as it would have without the interruption.
    :start | :advance(_) => (@cost, -1)
    // Edits go by node, the oldest first. Each node has a pair of numbers, from 0 and 1 up, so that
    // its deletion comes just before its insertions.
    :delete(node) => (@cost, 2 * node)
    :insert(node, _) => (@cost, 2 * node + 1)
  }
}

fn comes_before(a: Move, b: Move) -> Bool { a.order() < b.order() }

data Insertion { token: Token, cost: Int }

pub type Explorer {
  // Cheapest first.
  insertions: List<Insertion>,
  graph: Graph,
  moves: Heap<Move>,
  shortlist: Shortlist,
  // How many tokens have been fed or deleted so far, including those that were replayed.
  pub readonly work: Int = 0,
}

pub fn Explorer.new(input: Input) -> Explorer {
  var insertions = List<Insertion>()
  for token, costs in input.costs {
    if costs.insert is some(cost) { insertions.push(Insertion { token: u32(token), cost }) }
  }

  insertions.sort_by(insertion => insertion.cost)
  moves = Heap.of([Move { cost: 0, action: :start }], comes_before)
  Explorer { insertions, graph: Graph.new(), moves, shortlist: Shortlist.new() }
}

// Whether no move that's left could improve the proposals.
pub fn Explorer.is_finished(self, input: Input) -> Bool {
  next = @moves.peek() else return true
  not @shortlist.has_use_for(next.cost, input)
}

// The paths of the best repairs so far, each up to its last edit.
pub fn Explorer.proposals(self, input: Input, pace: fn(Work) fails Canceled) -> List<Path> {
  claim if succeeds { result.size <= input.options.max_repairs }

  var proposals = List<Path>()
  for tie in @shortlist.best_first {
    room = input.options.max_repairs - proposals.size
    if room == 0 { break }
    proposals.append(@graph.paths(tie.goals, input, room, pace))
  }

  proposals
}

// Makes the cheapest move that's waiting. It always tries one edit, so that any budget makes
// progress, and leaves the others for later once `work` has reached `work_limit`. If it's
// canceled, what's left of the move is queued again.
pub fn Explorer.make_move(
  edit self,
  origin: StateId,
  input: Input,
  work_limit: Int,
  pace: fn(Work) fails Canceled,
) {
  claim copies_are_released()
  claim if succeeds { Parser.feed.calls.size <= @work - old @work }

  move = @moves.pop(comes_before) else panic("the search is finished")
  scratch = Scratch.of(origin)
  @act(move, scratch, input, work_limit, pace) catch e {
    scratch.release()
    fail e
  }

  scratch.release()
}

// `scratch` is a new copy of the caller's state.
fn Explorer.act(
  edit self,
  move: Move,
  scratch: Scratch,
  input: Input,
  work_limit: Int,
  pace: fn(Work) fails Canceled,
) {
  claim copies_are_released()
  claim if succeeds { Parser.feed.calls.size <= @work - old @work }

  if move.action is :advance(node) | :delete(node) | :insert(node, _) {
    @rebuild(node, scratch, input, pace) catch Canceled(e) { @put_back(move, e) }
  }

  match move.action {
    :start => {
      root = @add_roots(scratch, input, pace) catch Canceled(e) { @put_back(move, e) }
      @advance_from(root, scratch, input, pace)
    }
    :advance(node) => @advance_from(node, scratch, input, pace)
    :delete(node) => {
      step = Step.delete(input.tokens[@graph.place(node).position])
      @work += 1
      @search_after(node, step, move.cost, scratch, input, pace)
    }
    :insert(node, first) =>
      @try_insertions(node, first, move.cost, scratch, input, work_limit, pace)
    :stop_if_full => {
      proposals = @proposals(input, pace) catch e { @put_back(move, e) }
      if proposals.size == input.options.max_repairs { @moves.clear() }
    }
  }
}

// Brings `scratch` to the point of failure, and returns the root there. Only edits lead out of the
// earlier roots, since a repair starts with its first one.
fn Explorer.add_roots(
  edit self,
  scratch: Scratch,
  input: Input,
  pace: fn(Work) fails Canceled,
) -> NodeId {
  claim if succeeds { Parser.feed.calls.size == @work - old @work }
  claim if succeeds { @graph.place(result).position == input.failure }

  var fingerprints = List<u64?>()
  for token in input.tokens[..input.failure] {
    fingerprints.push(scratch.fingerprint())
    if not scratch.feed(token, pace) { fail InconsistentParser {} }
    @work += 1
  }

  // Moves of one cost go by node, so this order spends a small budget near the rejected token.
  root = @graph.add_root(input.failure, scratch.fingerprint())
  for position, fingerprint in reverse fingerprints {
    @queue_edits(@graph.add_root(position, fingerprint), input)
  }

  root
}

// Brings `scratch` from the caller's state to the node.
fn Explorer.rebuild(
  edit self,
  node: NodeId,
  scratch: Scratch,
  input: Input,
  pace: fn(Work) fails Canceled,
) {
  claim if succeeds { Parser.feed.calls.size <= @work - old @work }

  path = @graph.first_path(node, input, pace)
  @work += path.start + path.steps.size
  if not scratch.replay(input.tokens, path, pace) { fail InconsistentParser {} }
}

fn Explorer.try_insertions(
  edit self,
  node: NodeId,
  first: Size,
  cost: Int,
  scratch: Scratch,
  input: Input,
  work_limit: Int,
  pace: fn(Work) fails Canceled,
) {
  claim copies_are_released()
  claim before Parser.copy_state(id) { id == scratch.id() and copies_are_released() }
  claim before Parser.feed(id, _) { is_live(id) }
  claim before Parser.fingerprint(id) { is_live(id) }
  claim before Scratch.release(released) { is_live(released.id()) }
  claim if succeeds { Parser.feed.calls.size == @work - old @work }

  // Only the first insertion may begin once the limit is reached.
  claim before Parser.copy_state(_) {
    Parser.copy_state never called or old @work + Parser.feed.calls.size < work_limit
  }

  var next = first
  while next < @insertions.size and @insertions[next].cost == @insertions[first].cost {
    invariant Parser.feed.calls.size == @work - old @work
    invariant copies_are_released()

    // After the first insertion, the loop only goes on while there's budget left.
    invariant Parser.copy_state never called or @work < work_limit

    token = @insertions[next].token
    fork = scratch.fork()
    {
      is_accepted = fork.feed(token, pace)
      @work += 1
      next += 1
      if is_accepted { @search_after(node, :insert(token), cost, fork, input, pace) }
    } catch e {
      fork.release()
      @queue_insertions(node, next)
      fail e
    }

    fork.release()
    if @work >= work_limit { break }
  }

  @queue_insertions(node, next)
}

// Carries on from an edit that `scratch` has just taken, unless another path got there first.
fn Explorer.search_after(
  edit self,
  from: NodeId,
  edit_step: Step,
  cost: Int,
  scratch: Scratch,
  input: Input,
  pace: fn(Work) fails Canceled,
) {
  claim if succeeds { Parser.feed.calls.size == @work - old @work }

  node = @graph.add_hop(from, :step(edit_step), cost, scratch.fingerprint(), input) else return
  @advance_from(node, scratch, input, pace)
}

// Feeds the input from a new node, and offers a goal if that completes a repair. It doesn't if the
// parser rejects a token too soon, or if the path merges with another.
fn Explorer.advance_from(
  edit self,
  start: NodeId,
  scratch: Scratch,
  input: Input,
  pace: fn(Work) fails Canceled,
) {
  claim if succeeds { Parser.feed.calls.size == @work - old @work }

  // A goal has had the required tokens or finished, and its reach is as far as the parser got.
  spec from = old @graph.place(start)
  claim before Shortlist.offer(_, goal, _) {
    parsed_to = from.position + accepted_tokens().size
    is_at_end = parsed_to == input.tokens.size + 1
    furthest = input.failure + input.options.lookahead
    (from.accepted + accepted_tokens().size >= input.options.required or is_at_end)
      and (parsed_to >= input.failure + input.options.required or is_at_end)
      and goal.reach == min(parsed_to, furthest)
      and (parsed_to >= furthest or is_at_end or Parser.feed returned false)
  }

  var last = @advance_over_required(start, scratch, input, pace) else return

  // If those were all earlier tokens, the count starts again at the point of failure.
  if @graph.place(last.node).position < input.failure {
    at_failure = @hop_to_failure(last.node, scratch, input, pace) else return
    last = @advance_over_required(at_failure, scratch, input, pace) else return
  }

  horizon = input.horizon()
  reach = if last.is_at_end {
    horizon
  } else {
    @parse_from(last.node, horizon, scratch, input, pace)
  }

  @offer(Goal { node: last.node, cost: @graph.cost(last.node), reach }, input)
}

// The last node of some advances, and whether the parser then accepted the end of the input.
data Advanced { node: NodeId, is_at_end: Bool }

// Feeds the input until the required number of tokens, or its end, has been accepted. Another edit
// may come before any of those, so each gets a node, and edits are queued there. Returns none if
// the parser rejects one, or if another path got there first.
fn Explorer.advance_over_required(
  edit self,
  start: NodeId,
  scratch: Scratch,
  input: Input,
  pace: fn(Work) fails Canceled,
) -> Advanced? {
  require @graph.place(start).position <= input.tokens.size
  require @graph.place(start).restarts_count_at(input.failure)

  spec from = old @graph.place(start)
  cost = @graph.cost(start)
  var node = start
  loop {
    invariant Parser.feed.calls.size == @work - old @work
    invariant @graph.place(node).position == from.position + accepted_tokens().size
    invariant @graph.place(node).position <= input.tokens.size
    invariant @graph.place(node).accepted <= from.accepted + accepted_tokens().size
    invariant @graph.place(node).restarts_count_at(input.failure)

    place = @graph.place(node)
    if place.accepted >= input.options.required { return Advanced { node, is_at_end: false } }

    next = input.tokens.get(place.position)
    is_accepted = scratch.feed(next, pace) catch e { @stop_at(node, e) }
    @work += 1
    @queue_edits(node, input)
    if not is_accepted { return none }

    token = next else return Advanced { node, is_at_end: true }
    node = try @graph.add_hop(node, :step(:advance(token)), cost, scratch.fingerprint(), input)
  }
}

// Feeds the earlier tokens that are left, and returns the node at the point of failure. Returns
// none if the parser rejects one, or if another path got there first.
fn Explorer.hop_to_failure(
  edit self,
  from: NodeId,
  scratch: Scratch,
  input: Input,
  pace: fn(Work) fails Canceled,
) -> NodeId? {
  if @parse_from(from, input.failure, scratch, input, pace) < input.failure { return none }
  @graph.add_hop(from, :to_failure, @graph.cost(from), scratch.fingerprint(), input)
}

// Feeds the input from a node up to `limit`, with no nodes or edits on the way. Returns the
// position of the token that was rejected, or else `limit`.
fn Explorer.parse_from(
  edit self,
  node: NodeId,
  limit: Size,
  scratch: Scratch,
  input: Input,
  pace: fn(Work) fails Canceled,
) -> Size {
  // With a short lookahead, the node can be past the limit already.
  start = min(@graph.place(node).position, limit)
  stop = scratch.parse(input.tokens, start, limit, pace) catch e { @stop_at(node, e) }

  // Every token that was fed is charged, which includes one that was rejected.
  rejected = if stop < limit { 1 } else { 0 }
  @work += stop - start + rejected
  stop
}

fn Explorer.offer(edit self, goal: Goal, input: Input) {
  costliest = @shortlist.highest_cost()
  @shortlist.offer(goal, input)
  if @shortlist.highest_cost() != costliest {
    @moves.push(Move { cost: goal.cost + 1, action: :stop_if_full }, comes_before)
  }
}

// Leaves the advances from this node for the next run.
fn Explorer.stop_at(edit self, node: NodeId, canceled: Canceled) -> never {
  @put_back(Move { cost: @graph.cost(node), action: :advance(node) }, canceled)
}

fn Explorer.put_back(edit self, move: Move, canceled: Canceled) -> never {
  @moves.push(move, comes_before)
  fail canceled
}

fn Explorer.queue_edits(edit self, node: NodeId, input: Input) {
  place = @graph.place(node)
  if input.tokens.get(place.position) is some(token) {
    cost = @graph.cost(node) + input.costs[token].delete
    @moves.push(Move { cost, action: :delete(node) }, comes_before)
  }

  // Inserting just after a deletion is the same as inserting just before it, which is tried.
  if not place.follows_deletion { @queue_insertions(node, 0) }
}

fn Explorer.queue_insertions(edit self, node: NodeId, first: Size) {
  insertion = @insertions.get(first) else return
  cost = @graph.cost(node) + insertion.cost
  @moves.push(Move { cost, action: :insert(node, first) }, comes_before)
}
