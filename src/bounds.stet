// What's certain about a player's reward, and how that follows from the moves of a position.
//
// Best play means that each player, on its turn, makes a move that pays it the most. Nothing is
// assumed about how it chooses among moves that pay it equally.
import ./game { Reward }

// With best play, a player gets at least `low` and at most `high`.
pub data Bounds { low: Reward, high: Reward } where low <= high

// The bounds where nothing has been proven.
pub const unproven = Bounds { low: 0.0, high: 1.0 }

pub fn Bounds.exactly(reward: Reward) -> Bounds { Bounds { low: reward, high: reward } }

pub fn Bounds.is_certain(self) -> Bool { @low == @high }

// The reward that a player can be sure of, given its bounds after each of its moves. A move whose
// `high` is below this is one that best play never makes.
pub fn sure_reward(moves: [Bounds]) -> Reward {
  require not moves.is_empty()
  claim (every move in moves { move.low <= result }) and any move in moves { move.low == result }

  var sure = moves[0].low
  for move in moves {
    if move.low > sure { sure = move.low }
  }

  sure
}

// The bounds of the player whose turn it is, given its bounds after each move. It picks the move,
// so it has the highest `low` and the highest `high` of any.
pub fn bounds_of_mover(moves: [Bounds]) -> Bounds {
  require not moves.is_empty()
  claim never panics
  claim result.low == sure_reward(moves) and every move in moves { move.high <= result.high }

  var high: Reward = 0.0
  for move in moves {
    if move.high > high { high = move.high }
  }

  Bounds { low: sure_reward(moves), high }
}

// The bounds of another player, who has to put up with any move that the mover might make. The two
// lists have each one's bounds after the same moves.
pub fn bounds_of_bystander(mover: [Bounds], bystander: [Bounds]) -> Bounds {
  require not mover.is_empty(), bystander.size == mover.size
  claim never panics
  claim every i in 0..mover.size {
    if mover[i].high >= sure_reward(mover) {
      result.low <= bystander[i].low and bystander[i].high <= result.high
    }
  }

  sure = sure_reward(mover)
  var low: Reward = 1.0, high: Reward = 0.0
  for index, bounds in bystander {
    invariant every i in 0..index {
      if mover[i].high >= sure { low <= bystander[i].low and bystander[i].high <= high }
    }

    if mover[index].high < sure { continue }
    if bounds.low < low { low = bounds.low }
    if bounds.high > high { high = bounds.high }
  }

  Bounds { low, high }
}

pub spec fn is_within(reward: Reward, bounds: Bounds) -> Bool {
  bounds.low <= reward <= bounds.high
}

// Whether a move can't pay more than another, and may pay less.
pub spec fn is_outclassed(move: Bounds, other: Bounds) -> Bool {
  move.high <= other.low and move.low < other.high
}

pub spec fn are_within(rewards: [Reward], bounds: [Bounds]) -> Bool {
  rewards.size == bounds.size and every i in 0..bounds.size { is_within(rewards[i], bounds[i]) }
}

// Whether each player's reward is within its bounds. A player who has none may get anything.
pub spec fn allows(proven: [Bounds], payoff: [Reward]) -> Bool {
  every player, reward in payoff { is_within(reward, proven.get(player) else unproven) }
}
