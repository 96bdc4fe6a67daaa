// The search tree, and how one playout grows it.
import ./game { BadAnswer, Game, RandomSource, checked_player_to_move, pick_index }
import ./playout { Playout }

// A position that the search has reached, with what it has learned there.
pub type Node<Move: Owned + Copy + Equal> {
  // How many playouts have reached this position.
  pub readonly visits: Int = 0,
  // How many of those went no deeper into the tree.
  pub readonly stopped: Int = 0,
  // The sum of each player's rewards from those visits. It's empty until the first.
  totals: List<F64> = [],
  // The legal moves, and whose they are. Most nodes are visited only once, so these aren't asked
  // for until the second visit.
  moves: List<Move> = [],
  player: Size = 0,
  // The moves that have been tried come first, and `children[i]` is where `moves[i]` leads.
  children: List<Node<Move>> = [],
}
  claim @visits == @stopped + @children.sum(child => child.visits)
  claim @stopped >= 0 and @children.size <= @moves.size

// A player's mean reward from the playouts that reached this position, if any have.
pub fn Node.mean_reward(self, player: Int) -> F64? { (try @totals.get(player)) / F64(@visits) }

// Where a move leads, if it has been tried.
pub fn Node.child(self, move: Move) -> read Node<Move>? { @children.get(try @moves.find(move)) }

// Makes a node with no visits, whose moves are known.
internal fn Node.opened(position: any Game of Move, player_count: Size) -> Node<Move>
    fails BadAnswer {
  var node = Node<Move> {}
  node.open(position, player_count)
  node
}

fn Node.open(edit self, position: any Game of Move, player_count: Size) fails BadAnswer {
  require @moves.is_empty()

  var moves = List<Move>()
  position.add_legal_moves(edit moves)
  if moves.is_empty() { return }
  @player = checked_player_to_move(position, player_count)
  @moves = moves
}

// Sends one playout down from this node, whose position it starts in. Nothing is counted until the
// playout has finished, so one that fails leaves the statistics as they were.
internal fn Node.visit(
  edit self,
  edit playout: Playout<any Game of Move>,
  edit source: any RandomSource,
  exploration: F64,
) fails BadAnswer {
  claim @visits == old @visits + if succeeds { 1 } else { 0 }

  if @moves.is_empty() and @visits > 0 { @open(playout.position, playout.rewards.size) }

  if @moves.is_empty() {
    _ = playout.finish(edit source)
    @stopped += 1
  } else if @children.size < @moves.size {
    next = @children.size
    @moves.swap(next, next + pick_index(edit source, @moves.size - next))
    playout.position.play(@moves[next])
    var child = Node<Move> {}

    // allow(may-not-terminate): each call is a level further down, and a new node has none below.
    child.visit(edit playout, edit source, exploration)
    @children.push(child)
  } else {
    index = @most_urgent_child(exploration)
    playout.position.play(@moves[index])
    @children[index].visit(edit playout, edit source, exploration)
  }

  @visits += 1
  @totals.grow_to(playout.rewards.size, 0.0)
  for player, reward in playout.rewards { @totals[player] += reward }
}

// The UCB1 rule: a move's mean reward, plus a bonus that grows while the move is neglected.
fn Node.most_urgent_child(self, exploration: F64) -> Size {
  log_visits = F64(@visits).ln()
  @children.find_max_by(child => {
    visits = F64(child.visits)
    child.totals[@player] / visits + exploration * (log_visits / visits).sqrt()
  }) else panic("a node whose moves have all been tried has a child")
}
