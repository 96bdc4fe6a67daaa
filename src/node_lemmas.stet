// The longer steps in the proofs about a tree.
//
// These aren't methods of Node, since they'd then be proved only for the games in this project, and
// not for the sample type that stands for any game.
part of node

// A legal line that leads to a node can go on by any of its moves.
pub proof fn line_goes_on<G: Game>(node: Node<G.Move>, start: G, line: List<G.Move>, move: G.Move) {
  claim if node.ends_line(start, line) and node.has_move(move) {
    is_legal_line(start, line + [move])
      and (node.child(move)?.ends_line(start, line + [move]) else true)
  }
}

// If the children's bounds are sound, the mover could settle for whatever best play ends in.
proof fn children_bound_best_play<G: Game>(node: Node<G.Move>, position: G, win_decides_all: Bool) {
  claim if not node.moves.is_empty()
      and node.has_moves_of(position)
      and node.is_sound(position, win_decides_all) {
    every outcome: List<Reward> {
      if can_end_in(position, outcome, win_decides_all) {
        node.could_settle_for(outcome, win_decides_all)
      }
    }
  } by {
    prove every outcome: List<Reward> {
      if can_end_in(position, outcome, win_decides_all) {
        node.could_settle_for(outcome, win_decides_all)
      }
    } by {
      could_settle_for_best_play(node, position, outcome, win_decides_all)
    }
  }
}

// The same, for one outcome.
proof fn could_settle_for_best_play<G: Game>(
  node: Node<G.Move>,
  position: G,
  outcome: [Reward],
  win_decides_all: Bool,
) {
  require not node.moves.is_empty(),
    node.has_moves_of(position),
    node.is_sound(position, win_decides_all),
    can_end_in(position, outcome, win_decides_all)
  claim node.could_settle_for(outcome, win_decides_all)

  unfold_best_play(position, outcome, win_decides_all)
  prove every index, child in node.children {
    after_move(position, node.moves[index]) is some(next)
      and are_sound(child.proven, next, win_decides_all)
  }

  prove every child in node.children {
    any other: List<Reward> {
      allows(child.proven, other) and is_no_better(other, outcome, node.player, win_decides_all)
    }
  }
}
