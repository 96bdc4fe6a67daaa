// What best play gives in a game, for claims to go by. It's stated from the game's rules alone, and
// knows nothing of the tree.
import ./bounds { Bounds, allows }
import ./game { Game, Reward, after_move, final_reward, legal_moves }

// Whether some bounds hold for a position, however the players break ties.
pub spec fn are_sound(proven: [Bounds], position: any Game, win_decides_all: Bool) -> Bool {
  every outcome: List<Reward> {
    if can_end_in(position, outcome, win_decides_all) { allows(proven, outcome) }
  }
}

// Whether best play from a position can end with these rewards, under some way of breaking ties.
pub spec fn can_end_in<G: Game>(position: G, outcome: [Reward], win_decides_all: Bool) -> Bool {
  opaque

  any depth: Size { can_end_within(depth, position, outcome, win_decides_all) }
}

// The same, for a position from which no line is longer than `depth`. The mover can settle for an
// outcome of one move if each of its moves has an outcome that's no better.
spec fn can_end_within<G: Game>(
  depth: Int,
  position: G,
  outcome: [Reward],
  win_decides_all: Bool,
) -> Bool {
  decreases max(depth, 0)

  moves = legal_moves(position)
  if moves.is_empty() {
    return every player, reward in outcome { reward == final_reward(position, player) }
  }

  depth > 0
    and (any move in moves {
      after_move(position, move) is some(next)
        and can_end_within(depth - 1, next, outcome, win_decides_all)
    })
    and every move in moves {
      after_move(position, move) is some(next) and any other: List<Reward> {
        can_end_within(depth - 1, next, other, win_decides_all)
          and is_no_better(other, outcome, position.player_to_move(), win_decides_all)
      }
    }
}

// Whether `other` pays the mover no more than `outcome` does. If both are wins, this is where a
// game that says that a win decides all is taken at its word.
pub spec fn is_no_better(
  other: [Reward],
  outcome: [Reward],
  mover: Int,
  win_decides_all: Bool,
) -> Bool {
  0 <= mover < outcome.size
    and other.size == outcome.size
    and other[mover] <= outcome[mover]
    and if win_decides_all and other[mover] == 1.0 {
      every player, reward in outcome { other[player] == reward }
    }
}

// One level of that definition, without the depth.
pub proof fn unfold_best_play<G: Game>(position: G, outcome: [Reward], win_decides_all: Bool) {
  require can_end_in(position, outcome, win_decides_all)

  moves = legal_moves(position)
  claim if moves.is_empty() {
    every player, reward in outcome { reward == final_reward(position, player) }
  } else {
    any move in moves {
      after_move(position, move) is some(next) and can_end_in(next, outcome, win_decides_all)
    }
  }

  claim every move in moves {
    after_move(position, move) is some(next) and any other: List<Reward> {
      can_end_in(next, other, win_decides_all)
        and is_no_better(other, outcome, position.player_to_move(), win_decides_all)
    }
  }
}
