// What best play gives in a game, for claims to go by. It's stated from the game's rules alone, and
// knows nothing of the tree. A payoff is each player's expected reward.
//
// Dice may prolong a game for ever, so best play can't be worked out backward from the endings. So
// the game is cut off at some depth, where an unfinished position may pay anything. One choice is
// what it's really worth, so a true payoff is among those that every cut allows.
import ./average { is_average }
import ./bounds { Bounds, allows }
import ./game {
  Game, Reward, after_move, awaits_chance, final_reward, legal_moves, outcome_weights,
}

// A number of moves, which unlike an Int has no limit.
pub spec data Depth { moves: Int }

// Whether best play from a position can have this payoff, under some way of breaking ties.
pub spec fn can_pay<G: Game>(position: G, payoff: [Reward], win_decides_all: Bool) -> Bool {
  every depth: Depth {
    can_pay_if_cut(depth.moves, position, payoff, win_decides_all)
  }
}

// The same, for the game that's cut off after `depth` moves.
pub spec fn can_pay_if_cut<G: Game>(
  depth: Int,
  position: G,
  payoff: [Reward],
  win_decides_all: Bool,
) -> Bool {
  opaque

  decreases max(depth, 0)

  moves = legal_moves(position)
  if moves.is_empty() {
    return every player, reward in payoff { reward == final_reward(position, player) }
  }

  if depth <= 0 { return true }
  if awaits_chance(position) {
    return any payoffs: List<List<Reward>> {
      payoffs.size == moves.size
        and is_average_payoff(payoff, payoffs, outcome_weights(position))
        and every place, outcome in moves {
          after_move(position, outcome) is some(next)
            and can_pay_if_cut(depth - 1, next, payoffs[place], win_decides_all)
        }
    }
  }

  // The mover can settle for a payoff of one move if each of its moves has one that's no better.
  (any move in moves {
    after_move(position, move) is some(next)
      and can_pay_if_cut(depth - 1, next, payoff, win_decides_all)
  })
    and every move in moves {
      after_move(position, move) is some(next) and any other: List<Reward> {
        can_pay_if_cut(depth - 1, next, other, win_decides_all)
          and is_no_better(other, payoff, position.player_to_move(), win_decides_all)
      }
    }
}

// Whether each player gets the weighted average of what it gets in some payoffs.
pub spec fn is_average_payoff(payoff: [Reward], payoffs: [List<Reward>], weights: [Int]) -> Bool {
  every player, value in payoff {
    any rewards: List<Reward> {
      rewards.size == payoffs.size
        and is_average(value, rewards, weights)
        and every place, other in payoffs {
          other.size == payoff.size and rewards[place] == other[player]
        }
    }
  }
}

// Whether `other` pays the mover no more than `payoff` does. If both are wins, this is where a
// game that says that a win decides all is taken at its word.
pub spec fn is_no_better(
  other: [Reward],
  payoff: [Reward],
  mover: Int,
  win_decides_all: Bool,
) -> Bool {
  0 <= mover < payoff.size
    and other.size == payoff.size
    and other[mover] <= payoff[mover]
    and if win_decides_all and other[mover] == 1.0 {
      every player, reward in payoff { other[player] == reward }
    }
}

// Whether some bounds hold for a position, however the players break ties, and wherever the game is
// cut off, so long as that's deep enough.
pub spec fn are_sound(proven: [Bounds], position: any Game, win_decides_all: Bool) -> Bool {
  opaque

  any horizon: Depth { hold_beyond(horizon, proven, position, win_decides_all) }
}

// Whether some bounds hold for a position in each game that's cut off beyond a horizon.
pub spec fn hold_beyond(
  horizon: Depth,
  proven: [Bounds],
  position: any Game,
  win_decides_all: Bool,
) -> Bool {
  every depth: Depth {
    every payoff: List<Reward> {
      if depth.moves > horizon.moves
          and can_pay_if_cut(depth.moves, position, payoff, win_decides_all) {
        allows(proven, payoff)
      }
    }
  }
}

// Sound bounds allow whatever best play can pay.
pub proof fn sound_bounds_allow<G: Game>(
  proven: [Bounds],
  position: G,
  payoff: List<Reward>,
  win_decides_all: Bool,
) {
  claim if are_sound(proven, position, win_decides_all)
      and can_pay(position, payoff, win_decides_all) {
    allows(proven, payoff)
  }

  prove every horizon: Depth {
    if hold_beyond(horizon, proven, position, win_decides_all)
        and can_pay(position, payoff, win_decides_all) {
      allows(proven, payoff)
    }
  } by {
    prove can_pay_if_cut(horizon.deeper().moves, position, payoff, win_decides_all)
  }
}

// A depth that's greater than this one, and than 0.
pub spec fn Depth.deeper(self) -> Depth { Depth { moves: max(@moves, 0) + 1 } }

// It's sound to have proven nothing, and to give a finished game just its rewards.
pub proof fn leaves_are_sound<G: Game>(proven: [Bounds], position: G, win_decides_all: Bool) {
  about are_sound(proven, position, win_decides_all)
  claim if proven.is_empty()
      or (legal_moves(position).is_empty() and every player, bounds in proven {
        bounds.low == final_reward(position, player) and bounds.high == bounds.low
      }) {
    are_sound(proven, position, win_decides_all)
  } by {
    prove hold_beyond(Depth { moves: 0 }, proven, position, win_decides_all)
  }
}
