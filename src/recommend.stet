// Which move to play, given what the search has learned about each.
import ./bounds { Bounds }

// What's known about a move, from the side of the player who would make it.
pub data MoveStats<Move: Owned + Copy + Equal> {
  move: Move,
  visits: Int,
  // This is none until the move has been tried.
  mean_reward: F64?,
  bounds: Bounds,
}

// Returns the position of the move to play. Visits decide, since a high mean may be the luck of a
// few playouts.
pub fn recommend<Move: Owned + Copy + Equal>(moves: [MoveStats<Move>]) -> Size? {
  claim if result is some(index) { index < moves.size } else { moves.is_empty() }

  moves.find_max_by(stats => (stats.visits, stats.mean_reward else 0.0))
}
