import ./bounds { unproven }

fn sampled(visits: Int, mean: F64) -> MoveStats<Int> {
  MoveStats { move: 0, visits, mean_reward: mean, bounds: unproven }
}

// Its playouts say the opposite of its proof, and there were this many.
fn proven(visits: Int, reward: Reward) -> MoveStats<Int> {
  MoveStats { move: 0, visits, mean_reward: 1.0 - reward, bounds: Bounds.exactly(reward) }
}

const untried = MoveStats { move: 0, visits: 0, mean_reward: none, bounds: unproven }

// Each move is the number of moves that it then takes to collect.
fn choose(
  moves: [MoveStats<Int>],
  losing_reward: Reward,
  patience: Patience = Patience {},
) -> Size? {
  recommend(moves, losing_reward, patience, move => move)
}

test "among unproven moves, visits decide, and then the mean" {
  expect choose([sampled(3, 0.9), sampled(90, 0.6), untried], 0.0) == 1
  expect choose([sampled(5, 0.2), sampled(5, 0.4)], 0.0) == 1
}

test "a proven win is taken, however well another move has done" {
  expect choose([sampled(900, 1.0), proven(1, 1.0)], 0.0) == 1
}

test "the quickest of several wins is taken, but a draw may be drawn out" {
  (reward, best) = each((Reward(1.0), 1), (Reward(0.5), 0))
  expect choose([MoveStats { ..proven(900, reward), move: 3 }, proven(1, reward)], 0.0) == best
}

test "a proven loss is passed over for any other move" {
  other = each(untried, sampled(1, 0.0), proven(1, 0.1))
  expect choose([proven(900, 0.0), other], 0.0) == 1
}

test "a proven draw is taken unless another move has done better" {
  expect choose([sampled(900, 0.5), proven(1, 0.5), untried], 0.0) == 1
  expect choose([untried, proven(1, 0.5)], 0.0) == 1
  expect choose([sampled(900, 0.51), proven(1, 0.5)], 0.0) == 0
}

test "a move that can't win may still be worth more than a draw" {
  capped = MoveStats { ..sampled(9, 0.6), bounds: Bounds { low: 0.0, high: 0.75 } }
  expect choose([proven(90, 0.5), capped], 0.0) == 1
}

test "a narrow loss is passed over only if it counts as a loss" {
  moves = [proven(9, 0.4), sampled(9, 0.1)]
  expect choose(moves, 0.0) == 0 and choose(moves, 0.4) == 1
}

test "when every move loses, it takes the one that loses least, or took longest to refute" {
  expect choose([proven(90, 0.1), proven(3, 0.3)], 0.4) == 1
  expect choose([proven(3, 0.0), proven(90, 0.0)], 0.0) == 1
}

// Its playouts nearly all won, before it was proven to pay no more than this.
fn refuted(visits: Int, ceiling: Reward) -> MoveStats<Int> {
  MoveStats { ..sampled(visits, 0.99), bounds: Bounds { low: 0.0, high: ceiling } }
}

test "a move whose mean is above its ceiling gives way just to one that beats that ceiling" {
  expect choose([refuted(900, 0.4), sampled(90, 0.5)], 0.0) == 1
  expect choose([refuted(900, 0.6), sampled(90, 0.5)], 0.0) == 0
  expect choose([refuted(900, 0.1), refuted(500, 0.6), sampled(90, 0.5)], 0.0) == 1
  expect choose([refuted(900, 0.6), refuted(500, 0.1)], 0.0) == 0
}

test "nor do a few lucky playouts, or a high ceiling, then make up for visits" {
  expect choose([refuted(900, 0.9), sampled(90, 0.2), sampled(1, 1.0)], 0.0) == 0
  expect choose([sampled(900, 0.5), refuted(90, 0.6)], 0.0) == 0
}

test "out of patience, it takes the quickest sure move, unless that loses or another has paid more" {
  (mean, losing_reward, best) = each((0.5, Reward(0.0), 1), (0.5, 0.5, 0), (0.6, 0.0, 0))
  wait = MoveStats {
    move: 1,
    visits: 900,
    mean_reward: mean,
    bounds: Bounds { low: 0.5, high: 1.0 },
  }

  expect choose([wait, proven(1, 0.5)], losing_reward, Patience { highest: 0.5, turns: 50 }) == best
}
