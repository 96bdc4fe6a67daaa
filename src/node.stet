// The search tree: what a node holds, and how one is made, opened and moved to the top. The rest is
// in parts, since they all need a node's private fields.
part node_reading, node_visit, node_selection, node_bounds, node_claims, node_lemmas

import ./average { is_average }
import ./best_play {
  Depth, are_sound, can_pay_if_cut, hold_beyond, is_average_payoff, is_no_better,
}
import ./bounds { Bounds, allows, bounds_of_bystander, bounds_of_mover, is_within, unproven }
import ./chance { Odds, is_likeliest, is_share }
import ./game {
  BadAnswer, Game, RandomSource, Reward, after_line, after_move, awaits_chance,
  checked_player_to_move, has_bad_turn, is_legal_line, legal_moves, pick_index,
}
import ./playout { Playout }
import ./recommend { MoveStats }

// Who moves next in a position.
pub type Turn = player(Size) | chance | game_over

// A position's legal moves, and whose they are. Most nodes are visited only once, so a node stays
// unopened until its second visit, unless the first finds that the game is over.
//
// Chance's moves are boxed, so that this takes no more room than a player's alone. Eight more bytes
// in each node would slow a large search by 3%.
type Choice<Move: Owned + Copy + Equal> =
  | unopened
  | game_over
  | player(Size, List<Move>)
  | chance(Box<Draw<Move>>)

data Draw<Move: Owned + Copy + Equal> { outcomes: List<Move>, odds: Odds }

// A position that the search has reached, with what it has learned there.
pub type Node<Move: Owned + Copy + Equal> {
  // How many playouts have reached this position.
  pub readonly visits: Int = 0,
  // How many of those went no deeper into the tree.
  pub readonly stopped: Int = 0,
  // The sum of each player's rewards from those visits. It's empty until the first.
  totals: List<F64> = [],
  // Each player's bounds. It's empty until something is proven, here or in a child.
  proven: List<Bounds> = [],
  choice: Choice<Move> = :unopened,
  // The moves that have been tried come first, and `children[i]` is where `moves()[i]` leads.
  children: List<Node<Move>> = [],
}
  claim @visits == @stopped + @children.sum(child => child.visits)
  claim @stopped >= 0 and @children.size <= @moves().size
  claim if @odds() is some(odds) { odds.places.size == @moves().size }
  // A move that has been tried is only there once, so all that's known about it is in its child.
  claim every tried in 0..@children.size {
    every later in tried + 1..@moves().size { @moves()[later] != @moves()[tried] }
  }

// A player's moves or chance's outcomes, if they're known yet.
fn Node.moves(self) -> [Move] {
  // A playout asks this at every level, and these tests are quicker than a match.
  if @choice is :player(_, moves) { return moves }
  if @choice is :chance(draw) { draw.outcomes } else { [] }
}

internal fn Node.has_move(self, move: Move) -> Bool { @moves().has(move) }

// Where the moves that have been tried lead.
internal fn Node.tried_children(self) -> [Node<Move>] { @children }

// Who makes this node's moves, if it's known to be a player's turn.
internal fn Node.mover(self) -> Size? {
  if @choice is :player(mover, _) { mover } else { none }
}

fn Node.odds(self) -> read Odds? {
  if @choice is :chance(draw) { draw.odds } else { none }
}

// Makes the top of a new tree.
internal fn Node.for_position(position: any Game of Move, player_count: Size) -> Node<Move>
    fails BadAnswer {
  claim if succeeds {
    result.stands_for(position) and result.has_moves_of(position) and result.visits == 0
  }

  claim fails == has_bad_turn(position, player_count)
  claim if succeeds { result.is_for_players(player_count) }
  claim every win_decides_all: Bool {
    if succeeds { result.is_sound(position, win_decides_all) }
  }

  var node = Node<Move> {}
  node.open(position, player_count)
  if node.choice is :game_over {
    node.proven = List.filled_by(player_count, player => Bounds.exactly(position.reward(player)))
  }

  node
}

// Asks the game for this node's moves, unless they're known already.
fn Node.open(edit self, position: any Game of Move, player_count: Size) fails BadAnswer {
  claim @keeps_all_of(old self)
  claim fails == ((old @choice) is :unopened and has_bad_turn(position, player_count))
  claim if fails { identical(self, old self) }
  claim if succeeds and (old self).stands_for(position) {
    @stands_for(position) and @has_moves_of(position)
  }

  claim every win_decides_all: Bool {
    if (old self).is_sound(position, win_decides_all) { @is_sound(position, win_decides_all) }
  }

  if @choice is not :unopened { return }
  var moves = List<Move>()
  position.add_legal_moves(edit moves)
  if moves.is_empty() {
    @choice = :game_over
  } else if position.is_chance_turn() {
    odds = Odds.new(position, moves)
    @choice = :chance(Box.of(Draw { outcomes: moves, odds }))
  } else {
    @choice = :player(checked_player_to_move(position, player_count), moves)
  }
}

// Replaces this node with the one that a move leads to, which stands for `next`.
internal fn Node.descend(edit self, move: Move, next: any Game of Move, player_count: Size)
    fails BadAnswer {
  claim if succeeds and ((old self).child(move)?.stands_for(next) else true) {
    @stands_for(next) and @has_moves_of(next)
  }

  claim if succeeds {
    if (old self).child(move) is some(child) { @keeps_all_of(child) } else { @visits == 0 }
  }

  claim if fails { has_bad_turn(next, player_count) }
  claim if (old self).is_for_players(player_count) { @is_for_players(player_count) }
  claim every win_decides_all: Bool {
    if succeeds and ((old self).child(move)?.is_sound(next, win_decides_all) else true) {
      @is_sound(next, win_decides_all)
    }
  }

  if @moves().find(move) is some(index) and index < @children.size {
    @children[index].open(next, player_count)
    child = @children.swap_remove(index)
    self = child
  } else {
    self = Node<Move>.for_position(next, player_count)
  }
}
