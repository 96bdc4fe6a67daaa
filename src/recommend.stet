// Which move to play, given what the search has learned about each.
import ./bounds { Bounds, assured_reward, is_outclassed, unproven }
import ./game { Reward }

// What's known about a move, from the side of the player who would make it. No player makes an
// outcome of chance, so that has no mean, and bounds of 0 to 1. Its node has each player's.
pub data MoveStats<Move: Owned + Copy + Equal> {
  move: Move,
  visits: Int,
  // This is none until the move has been tried.
  mean_reward: F64?,
  bounds: Bounds,
  // This is none unless it's chance's turn.
  probability: F64? = none,
}

// Whether these have no player's mean or bounds.
pub spec fn MoveStats.credits_nobody(self) -> Bool {
  @mean_reward is none and identical(@bounds, unproven)
}

// Returns the position of the move to play. It's the safest move, unless the most visited of those
// that could pay more has paid more on average. Of two moves that are equally safe, one that could
// pay more comes first.
pub fn recommend<Move: Owned + Copy + Equal>(
  moves: [MoveStats<Move>],
  losing_reward: Reward,
) -> Size? {
  claim if result is some(index) {
    index < moves.size and is_defensible(moves[index], moves, losing_reward)
  } else {
    moves.is_empty()
  }

  if moves.is_empty() { return none }
  assured = assured_reward(moves.map(stats => stats.bounds))
  has_hope = moves.any(stats => stats.bounds.high > losing_reward)
  has_free_chance = moves.any(stats => stats.bounds.low == assured and stats.bounds.high > assured)

  var safest: Size? = none, boldest: Size? = none
  for index, stats in moves {
    invariant if safest is some(at) {
      at < index and is_defensible(moves[at], moves, losing_reward)
    }

    invariant if boldest is some(at) {
      at < index and is_defensible(moves[at], moves, losing_reward)
    }

    invariant if safest is none and boldest is none {
      every i in 0..index {
        (has_hope and moves[i].bounds.high <= losing_reward)
          or (moves[i].bounds.high <= assured
            and (has_free_chance or moves[i].bounds.low < assured))
      }
    }

    if has_hope and stats.bounds.high <= losing_reward { continue }
    if has_free_chance and stats.bounds.high <= assured { continue }
    if stats.bounds.low == assured and outranks(stats, moves, safest) { safest = index }
    if stats.bounds.high > assured and outranks(stats, moves, boldest) { boldest = index }
  }

  bold = boldest else return safest
  if moves[bold].has_paid_more_than(assured) { bold } else { safest else bold }
}

// Whether the mean is above a reward by more than rounding could explain. It comes from a sum,
// which each visit may have put out by another last digit.
fn MoveStats.has_paid_more_than(self, reward: Reward) -> Bool {
  @mean_reward is some(mean) and mean > reward * (1.0 + F64(@visits) * F64.epsilon())
}

// Visits come first, since a high mean may be the luck of a few playouts.
fn outranks<Move: Owned + Copy + Equal>(
  stats: MoveStats<Move>,
  moves: [MoveStats<Move>],
  leader: Size?,
) -> Bool {
  other = moves[leader else return true]
  if stats.visits != other.visits { return stats.visits > other.visits }
  (stats.mean_reward else 0.0) > (other.mean_reward else 0.0)
}

// Nothing that's proven speaks against choosing this move.
pub spec fn is_defensible<Move: Owned + Copy + Equal>(
  chosen: MoveStats<Move>,
  moves: [MoveStats<Move>],
  losing_reward: Reward,
) -> Bool {
  every other in moves {
    // It's proven to lose only if every move is.
    (chosen.bounds.high > losing_reward or other.bounds.high <= losing_reward)
      and not is_outclassed(chosen.bounds, other.bounds)
  }
}
