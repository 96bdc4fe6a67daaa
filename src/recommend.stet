// Which move to play, given what the search has learned about each.
import ./bounds { Bounds, assured_reward, is_outclassed, unproven }
import ./game { Reward }

// What's known about a move, from the side of the player who would make it. No player makes an
// outcome of chance, so that has no mean, and bounds of 0 to 1. Its node has each player's.
pub data MoveStats<Move: Owned + Copy + Equal> {
  move: Move,
  visits: Int,
  // This is none until the move has been tried.
  mean_reward: F64?,
  bounds: Bounds,
  // This is none unless it's chance's turn.
  probability: F64? = none,
}

// Whether these have no player's mean or bounds.
pub spec fn MoveStats.credits_nobody(self) -> Bool {
  @mean_reward is none and identical(@bounds, unproven)
}

// Returns the position of the move to play. It's the safest move, unless the favorite of those that
// could pay more has paid more on average. Of two moves that are equally safe, one that could pay
// more comes first. But the quicker does if they're wins, or if the player is out of patience and
// they aren't losses.
pub fn recommend<Move: Owned + Copy + Equal>(
  moves: [MoveStats<Move>],
  losing_reward: Reward,
  is_out_of_patience: Bool,
  moves_to_collect: fn(Move) -> Int,
) -> Size? {
  claim if result is some(index) {
    index < moves.size and is_defensible(moves[index], moves, losing_reward, is_out_of_patience)
  } else {
    moves.is_empty()
  }

  if moves.is_empty() { return none }
  assured = assured_reward(moves.map(stats => stats.bounds))
  has_hope = moves.any(stats => stats.bounds.high > losing_reward)
  hopeful = List<Size>
    .filled_by(moves.size, index => index)
    .filter(index => moves[index].bounds.high > losing_reward or not has_hope)

  boldest = favorite(moves, hopeful.filter(index => moves[index].bounds.high > assured))
  if boldest is some(bold) and moves[bold].has_paid_more_than(assured) { return bold }

  var safe = hopeful.filter(index => moves[index].bounds.low == assured)
  if assured == 1.0 or (is_out_of_patience and assured > losing_reward) {
    safe = quickest(safe, index => moves_to_collect(moves[index].move))
  }

  free_chances = safe.filter(index => moves[index].bounds.high > assured)
  favorite(moves, free_chances) else favorite(moves, safe) else boldest
}

// The candidates that take the fewest moves. Counting walks the tree, so a lone one isn't counted.
fn quickest(candidates: [Size], count_moves: fn(Size) -> Int) -> List<Size> {
  claim result.is_empty() == candidates.is_empty()
  claim every index in result { candidates.has(index) }

  if candidates.size <= 1 { return copy candidates }
  counted = candidates.map(index => (index, count_moves(index)))
  fewest = counted.map(pair => pair.1).min()
  counted.filter(pair => pair.1 == fewest).map(pair => pair.0)
}

// Picks one of some moves, which are given by their positions. Visits come first, since a high mean
// may be the luck of a few playouts. But a move whose mean is above its ceiling earned its visits
// on a false promise, so it gives way if the pick of the less visited ones beats that ceiling.
fn favorite<Move: Owned + Copy + Equal>(moves: [MoveStats<Move>], candidates: [Size]) -> Size? {
  claim if result is some(index) { candidates.has(index) } else { candidates.is_empty() }

  ranked =
    candidates.sorted_by(index => (-moves[index].visits, -(moves[index].mean_reward else 0.0)))
  var leader: Size? = none
  for index in reverse ranked {
    if leader is some(rival) and moves[index].gives_way_to(moves[rival]) { continue }
    leader = index
  }

  leader
}

fn MoveStats.gives_way_to(self, rival: MoveStats<Move>) -> Bool {
  ceiling = @bounds.high
  @has_paid_more_than(ceiling) and rival.bounds.high > ceiling and rival.has_paid_more_than(ceiling)
}

// Whether the mean is above a reward by more than rounding could explain. It comes from a sum,
// which each visit may have put out by another last digit.
fn MoveStats.has_paid_more_than(self, reward: Reward) -> Bool {
  @mean_reward is some(mean) and mean > reward * (1.0 + F64(@visits) * F64.epsilon())
}

// Nothing that's proven speaks against choosing this move.
pub spec fn is_defensible<Move: Owned + Copy + Equal>(
  chosen: MoveStats<Move>,
  moves: [MoveStats<Move>],
  losing_reward: Reward,
  is_out_of_patience: Bool,
) -> Bool {
  every other in moves {
    // It's proven to lose only if every move is.
    (chosen.bounds.high > losing_reward or other.bounds.high <= losing_reward)
      and may_pass_over(chosen.bounds, other.bounds, losing_reward, is_out_of_patience)
  }
}

// Whether one move may be chosen over another. It may not be plainly worse, except that a player
// who is out of patience may give up the chance of more, to collect the same sure reward.
pub spec fn may_pass_over(
  chosen: Bounds,
  other: Bounds,
  losing_reward: Reward,
  is_out_of_patience: Bool,
) -> Bool {
  not is_outclassed(chosen, other)
    or (is_out_of_patience and chosen.low == other.low and chosen.low > losing_reward)
}
