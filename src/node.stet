// The search tree, and how one playout grows it.
import ./game { BadAnswer, Game, RandomSource, checked_player_to_move, pick_index }
import ./playout { Playout }
import ./recommend { MoveStats }

// A position that the search has reached, with what it has learned there.
pub type Node<Move: Owned + Copy + Equal> {
  // How many playouts have reached this position.
  pub readonly visits: Int = 0,
  // How many of those went no deeper into the tree.
  pub readonly stopped: Int = 0,
  // The sum of each player's rewards from those visits. It's empty until the first.
  totals: List<F64> = [],
  // The legal moves, and whose they are. Most nodes are visited only once, so these aren't asked
  // for until the second visit.
  moves: List<Move> = [],
  player: Size = 0,
  // The moves that have been tried come first, and `children[i]` is where `moves[i]` leads.
  children: List<Node<Move>> = [],
}
  claim @visits == @stopped + @children.sum(child => child.visits)
  claim @stopped >= 0 and @children.size <= @moves.size

// A player's mean reward from the playouts that reached this position, if any have.
pub fn Node.mean_reward(self, player: Int) -> F64? { (try @totals.get(player)) / F64(@visits) }

// Where a move leads, if it has been tried.
pub fn Node.child(self, move: Move) -> read Node<Move>? {
  from self

  @children.get(try @moves.find(move))
}

// The legal moves here, most visited first. Below the root, there are none until a playout has
// gone past this node.
pub fn Node.move_stats(self) -> List<MoveStats<Move>> {
  var all = List.filled_by(@moves.size, index => @stats_of(index))
  all.sort_by(stats => -stats.visits)
  all
}

fn Node.stats_of(self, index: Size) -> MoveStats<Move> {
  move = @moves[index]
  child = @children.get(index) else return MoveStats { move, visits: 0, mean_reward: none }
  MoveStats { move, visits: child.visits, mean_reward: child.mean_reward(@player) }
}

// Makes the top of a new tree.
internal fn Node.for_position(position: any Game of Move, player_count: Size) -> Node<Move>
    fails BadAnswer {
  var node = Node<Move> {}
  node.open(position, player_count)
  node
}

// Asks the game for this node's moves, unless they're known already.
fn Node.open(edit self, position: any Game of Move, player_count: Size) fails BadAnswer {
  claim @has_statistics_of(old self)

  if not @moves.is_empty() { return }
  var moves = List<Move>()
  position.add_legal_moves(edit moves)
  if moves.is_empty() { return }
  @player = checked_player_to_move(position, player_count)
  @moves = moves
}

internal fn Node.has_move(self, move: Move) -> Bool { @moves.has(move) }

// Replaces this node with the one that a move leads to, which stands for `next`.
internal fn Node.descend(edit self, move: Move, next: any Game of Move, player_count: Size)
    fails BadAnswer {
  claim if succeeds {
    if (old self).child(move) is some(child) { @has_statistics_of(child) } else { @visits == 0 }
  }

  if @moves.find(move) is some(index) and index < @children.size {
    @children[index].open(next, player_count)
    child = @children.swap_remove(index)
    self = child
  } else {
    self = Node<Move>.for_position(next, player_count)
  }
}

// Sends one playout down from this node, whose position it starts in. Nothing is counted until the
// playout has finished, so one that fails leaves the statistics as they were.
internal fn Node.visit(
  edit self,
  edit playout: Playout<any Game of Move>,
  edit source: any RandomSource,
  exploration: F64,
) fails BadAnswer {
  claim @visits == old @visits + if succeeds { 1 } else { 0 }

  if @visits > 0 { @open(playout.position, playout.rewards.size) }

  if @moves.is_empty() {
    _ = playout.finish(edit source)
    @stopped += 1
  } else if @children.size < @moves.size {
    next = @children.size
    @moves.swap(next, next + pick_index(edit source, @moves.size - next))
    playout.position.play(@moves[next])
    var child = Node<Move> {}

    // allow(may-not-terminate): each call is a level further down, and a new node has none below.
    child.visit(edit playout, edit source, exploration)
    @children.push(child)
  } else {
    index = @most_urgent_child(exploration)
    playout.position.play(@moves[index])
    @children[index].visit(edit playout, edit source, exploration)
  }

  @visits += 1
  @totals.grow_to(playout.rewards.size, 0.0)
  for player, reward in playout.rewards { @totals[player] += reward }
}

// The UCB1 rule: a move's mean reward, plus a bonus that grows while the move is neglected.
fn Node.most_urgent_child(self, exploration: F64) -> Size {
  log_visits = F64(@visits).ln()
  @children.find_max_by(child => {
    visits = F64(child.visits)
    child.totals[@player] / visits + exploration * (log_visits / visits).sqrt()
  }) else panic("a node whose moves have all been tried has a child")
}

// Whether two nodes have the same counts and rewards, and the same tree below them.
pub spec fn Node.has_statistics_of(self, other: Node<Move>) -> Bool {
  @visits == other.visits
    and @stopped == other.stopped
    and identical(@totals, other.totals)
    and identical(@children, other.children)
    and identical(@moves[..@children.size], other.moves[..other.children.size])
}
