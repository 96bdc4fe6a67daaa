// Slow, plain ways to work out what best play gives in a maze. They share no code with the search.
import mcts { Game, Node }
import random
import ./mazes { Gamble, Spot }
import ./searching { bounds_of }

// Every list of rewards that any play can end in.
pub fn endings(spot: Spot) -> List<List<F64>> {
  if spot.moves().is_empty() {
    best_endings(spot)
  } else {
    spot.moves().flat_map(move => endings(spot.after(move)))
  }
}

// Every list of rewards that best play can end in, under some way of breaking ties. The mover can
// settle for an outcome of one move if each other move has an outcome that pays it no more.
pub fn best_endings(spot: Spot) -> List<List<F64>> {
  if spot.moves().is_empty() {
    return [List.filled_by(spot.maze.players, player => F64(spot.reward(player)))]
  }

  mover = spot.mover()
  by_move = spot.moves().map(move => best_endings(spot.after(move)))
  var possible = List<List<F64>>()
  for outcomes in by_move {
    for outcome in outcomes {
      if by_move.all(others => others.any(other => other[mover] <= outcome[mover])) {
        possible.push_unique(outcome)
      }
    }
  }

  possible
}

// The weighted average of a value for each outcome.
pub fn expectation(gamble: Gamble, value: fn(Int) -> F64) -> F64 {
  var sum = 0.0
  for outcome, weight in gamble.weights() { sum += value(outcome) * F64(weight) / 8.0 }
  sum
}

// Each player's expected reward under best play, with ties broken at random. It expects that to be
// within the node's bounds, and does the same for every node below.
pub fn best_play(gamble: Gamble, node: read Node<Int>?, edit ties: random.Rng) -> List<F64> {
  var after = List<List<F64>>()
  for move in gamble.moves() {
    after.push(best_play(gamble.after(move), node?.child(move), edit ties))
  }

  rewards = match gamble.turn() {
    :game_over => List.filled_by(gamble.players(), player => F64(gamble.reward(player)))
    :chance =>
      List.filled_by(gamble.players(), player => expectation(gamble, move => after[move][player]))
    :player(mover) => {
      best = after.filter(one => after.all(other => other[mover] <= one[mover]))
      ties.choice(best) else panic("some move is best")
    }
  }

  for player, reward in rewards {
    expect bounds_of(node, player).low <= reward <= bounds_of(node, player).high
  }

  rewards
}
