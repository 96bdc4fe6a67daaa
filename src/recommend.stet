// Which move to play, given what the search has learned about each. The mover's sure reward is the
// most that any one move is proven to pay it, and a move's ceiling is the most that it could pay.
import ./bounds { Bounds, is_outclassed, sure_reward, unproven }
import ./game { Reward }
import ./patience { Patience }

// What's known about a move, from the side of the player who would make it. No player makes an
// outcome of chance, so that has no mean, and bounds of 0 to 1. Its node has each player's.
pub data MoveStats<Move: Owned + Copy + Equal> {
  move: Move,
  visits: Int,
  // This is none until the move has been tried.
  mean_reward: F64?,
  bounds: Bounds,
  // This is none unless it's chance's turn.
  probability: F64? = none,
}

// Whether these have no player's mean or bounds.
pub spec fn MoveStats.credits_nobody(self) -> Bool {
  @mean_reward is none and identical(@bounds, unproven)
}

// Returns the position of the move to play. The body gives the order of preference.
pub fn recommend<Move: Owned + Copy + Equal>(
  moves: [MoveStats<Move>],
  losing_reward: Reward,
  patience: Patience,
  moves_to_collect: fn(Move) -> Int,
) -> Size? {
  claim if result is some(index) {
    index < moves.size and is_defensible(moves[index], moves, losing_reward, patience)
  } else {
    moves.is_empty()
  }

  if moves.is_empty() { return none }
  sure = sure_reward(moves.map(stats => stats.bounds))

  // 1. A move that's proven to lose is left out, unless they all are.
  has_hope = moves.any(stats => stats.bounds.high > losing_reward)
  candidates = List<Size>
    .filled_by(moves.size, index => index)
    .filter(index => moves[index].bounds.high > losing_reward or not has_hope)

  // 2. The favorite of those that could pay more than the sure reward is taken, if its mean is
  //    more.
  gamble = favorite(moves, candidates.filter(index => moves[index].bounds.high > sure))
  if gamble is some(index) and moves[index].has_paid_more_than(sure) { return index }

  // It's taken whatever its mean, if every move that's sure of that reward was left out as a loss.
  var sure_moves = candidates.filter(index => moves[index].bounds.low == sure)
  if sure_moves.is_empty() { return gamble }

  // 3. Otherwise the player keeps its sure reward. It goes the quickest way if that's a win, which
  // nothing can beat, or if it has no more patience to wait for better.
  if sure == 1.0 or patience.has_run_out(sure, losing_reward) {
    sure_moves = quickest(sure_moves, index => moves_to_collect(moves[index].move))
  }

  // 4. Of those, one that could still pay more comes first, since the chance costs nothing.
  free_chances = sure_moves.filter(index => moves[index].bounds.high > sure)
  favorite(moves, free_chances) else favorite(moves, sure_moves)
}

// The candidates that take the fewest moves. Counting walks the tree, so a lone one isn't counted.
fn quickest(candidates: [Size], count_moves: fn(Size) -> Int) -> List<Size> {
  claim result.is_empty() == candidates.is_empty()
  claim every index in result { candidates.has(index) }

  if candidates.size <= 1 { return copy candidates }
  counted = candidates.map(index => (index, count_moves(index)))
  fewest = counted.map(pair => pair.1).min()
  counted.filter(pair => pair.1 == fewest).map(pair => pair.0)
}

// Picks one of some moves, which are given by their positions. Visits come first, since a high mean
// may be the luck of a few playouts. But a move whose mean is above its ceiling earned its visits
// on a false promise, so it gives way if the pick of the less visited ones beats that ceiling.
fn favorite<Move: Owned + Copy + Equal>(moves: [MoveStats<Move>], candidates: [Size]) -> Size? {
  claim if result is some(index) { candidates.has(index) } else { candidates.is_empty() }

  ranked =
    candidates.sorted_by(index => (-moves[index].visits, -(moves[index].mean_reward else 0.0)))
  var leader: Size? = none
  for index in reverse ranked {
    if leader is some(rival) and moves[index].gives_way_to(moves[rival]) { continue }
    leader = index
  }

  leader
}

fn MoveStats.gives_way_to(self, rival: MoveStats<Move>) -> Bool {
  ceiling = @bounds.high
  @has_paid_more_than(ceiling) and rival.bounds.high > ceiling and rival.has_paid_more_than(ceiling)
}

// Whether the mean is above a reward by more than rounding could explain. It comes from a sum,
// which each visit may have put out by another last digit.
fn MoveStats.has_paid_more_than(self, reward: Reward) -> Bool {
  @mean_reward is some(mean) and mean > reward * (1.0 + F64(@visits) * F64.epsilon())
}

// Nothing that's proven speaks against choosing this move.
pub spec fn is_defensible<Move: Owned + Copy + Equal>(
  chosen: MoveStats<Move>,
  moves: [MoveStats<Move>],
  losing_reward: Reward,
  patience: Patience,
) -> Bool {
  every other in moves {
    // It's proven to lose only if every move is.
    (chosen.bounds.high > losing_reward or other.bounds.high <= losing_reward)
      and may_pass_over(chosen.bounds, other.bounds, losing_reward, patience)
  }
}

// Whether one move may be chosen over another. It may not be plainly worse, except that a player
// who is out of patience may give up the chance of more, to collect the same sure reward.
pub spec fn may_pass_over(
  chosen: Bounds,
  other: Bounds,
  losing_reward: Reward,
  patience: Patience,
) -> Bool {
  not is_outclassed(chosen, other)
    or (patience.has_run_out(chosen.low, losing_reward)
      and chosen.low == other.low
      and chosen.low > losing_reward)
}
