// The longer steps in the proofs about a tree.
//
// These aren't methods of Node, since they'd then be proved only for the games in this project, and
// not for the sample type that stands for any game.
part of node

// A legal line that leads to a node can go on by any of its moves.
pub proof fn line_goes_on<G: Game>(node: Node<G.Move>, start: G, line: List<G.Move>, move: G.Move) {
  claim if node.ends_line(start, line) and node.has_move(move) {
    is_legal_line(start, line + [move])
      and (node.child(move)?.ends_line(start, line + [move]) else true)
  }
}

// If the children's bounds are sound, so are any that allow all that they leave possible.
proof fn children_bound_best_play<G: Game>(
  node: Node<G.Move>,
  proven: [Bounds],
  position: G,
  win_decides_all: Bool,
) {
  require not node.moves().is_empty(),
    node.has_moves_of(position),
    node.is_sound(position, win_decides_all)
  require every payoff: List<Reward> {
    if node.could_pay(payoff, win_decides_all) { allows(proven, payoff) }
  }

  claim are_sound(proven, position, win_decides_all)

  children_share_a_horizon(node, node.children.size, position, win_decides_all)
  prove every horizon: Depth {
    if node.children_hold_beyond(horizon, node.children.size, position, win_decides_all) {
      hold_beyond(horizon.deeper(), proven, position, win_decides_all)
    }
  } by {
    prove every depth: Depth {
      every payoff: List<Reward> {
        if depth.moves > horizon.deeper().moves
            and can_pay_if_cut(depth.moves, position, payoff, win_decides_all) {
          allows(proven, payoff)
        }
      }
    } by {
      could_pay_what_best_play_does(
        node,
        Depth { moves: depth.moves - 1 },
        position,
        payoff,
        win_decides_all,
      )
    }
  }
}

// Each child's bounds hold beyond some horizon, so the first few all hold beyond the furthest.
proof fn children_share_a_horizon<G: Game>(
  node: Node<G.Move>,
  count: Int,
  position: G,
  win_decides_all: Bool,
) {
  require 0 <= count <= node.children.size, node.is_sound(position, win_decides_all)
  claim any horizon: Depth {
    node.children_hold_beyond(horizon, count, position, win_decides_all)
  }

  decreases count

  if count > 0 and after_move(position, node.moves()[count - 1]) is some(next) {
    children_share_a_horizon(node, count - 1, position, win_decides_all)
    proven = node.children[count - 1].proven
    prove are_sound(proven, next, win_decides_all)
  }
}

// Whether the bounds of the first few children hold beyond a horizon.
spec fn Node.children_hold_beyond(
  self,
  horizon: Depth,
  count: Int,
  position: any Game of Move,
  win_decides_all: Bool,
) -> Bool {
  every index, child in @children {
    if index < count {
      after_move(position, @moves()[index]) is some(next)
        and hold_beyond(horizon, child.proven, next, win_decides_all)
    }
  }
}

// Whether the children's bounds hold if the game is cut off at just this depth below them.
spec fn Node.children_hold_at(
  self,
  depth: Depth,
  position: any Game of Move,
  win_decides_all: Bool,
) -> Bool {
  every index, child in @children {
    after_move(position, @moves()[index]) is some(next) and every payoff: List<Reward> {
      if can_pay_if_cut(depth.moves, next, payoff, win_decides_all) { allows(child.proven, payoff) }
    }
  }
}

// Children whose bounds hold for one cut leave possible whatever best play then pays.
proof fn could_pay_what_best_play_does<G: Game>(
  node: Node<G.Move>,
  below: Depth,
  position: G,
  payoff: List<Reward>,
  win_decides_all: Bool,
) {
  require not node.moves().is_empty(), node.has_moves_of(position), below.moves >= 0
  require node.children_hold_at(below, position, win_decides_all)
  require can_pay_if_cut(below.moves + 1, position, payoff, win_decides_all)
  claim node.could_pay(payoff, win_decides_all)

  if node.odds() is some(odds) {
    // The payoff is an average of one for each outcome, and each of those is within its bounds.
    prove any payoffs: List<List<Reward>> {
      payoffs.size == odds.weights.size
        and is_average_payoff(payoff, payoffs, odds.weights)
        and every index, child in node.children {
          allows(child.proven, payoffs[odds.places[index]])
        }
    }
  } else if node.mover() is some(mover) {
    // The payoff is that of some move, and no move is sure of a better one.
    prove any move in node.moves() {
      after_move(position, move) is some(next)
        and can_pay_if_cut(below.moves, next, payoff, win_decides_all)
    }

    prove every child in node.children {
      any other: List<Reward> {
        allows(child.proven, other) and is_no_better(other, payoff, mover, win_decides_all)
      }
    }
  }
}
