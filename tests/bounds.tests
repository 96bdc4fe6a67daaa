// What the search proves in games without chance, and that it's never wrong.
import mcts { Bounds, Game, Node, Reward, Search }
import random
import ./helpers/games { Nim }
import ./helpers/mazes { Maze, Spot }
import ./helpers/models { best_endings }
import ./helpers/scripts { delayed, ending, turn }
import ./helpers/searching { bounds_of, check_between_runs, play_through }

fn expect_bounds_hold(node: Node<Int>, spot: Spot) {
  for outcome in best_endings(spot) {
    for player, reward in outcome {
      expect node.bounds(player).low <= reward <= node.bounds(player).high
    }
  }

  for move in spot.moves() {
    expect_bounds_hold(node.child(move) else continue, spot.after(move))
  }
}

test "best play stays within every node's bounds, all through a game" (maze: Maze, seed: u8) {
  check_between_runs(maze.start(), seed, search => expect_bounds_hold(search.root, search.position))
}

// What a position's moves prove for a player. The mover gets the best of them, and another player
// gets what any move gives it that the mover might make.
fn bounds_by_moves(node: Node<Int>, spot: Spot, player: Int) -> Bounds {
  mover = spot.mover()
  in_hand = spot.moves().map(move => bounds_of(node.child(move), mover).low).max() else 0.0
  candidates = spot.moves().filter(move => {
    bounds = bounds_of(node.child(move), mover)
    if spot.win_decides_all() and in_hand == 1.0 {
      bounds.low == 1.0
    } else {
      bounds.high >= in_hand
    }
  })

  gets = candidates.map(move => bounds_of(node.child(move), player))
  low = if player == mover { in_hand } else { gets.map(bounds => bounds.low).min() else 0.0 }
  Bounds { low, high: gets.map(bounds => bounds.high).max() else 1.0 }
}

fn expect_bounds_are_tight(node: Node<Int>, spot: Spot) {
  bounds = List.filled_by(spot.maze.players, player => node.bounds(player))
  expect node.is_solved() == bounds.all(each => each.low == each.high)
  expect bounds == List.filled_by(spot.maze.players, player => {
    if spot.moves().is_empty() { return Bounds.exactly(spot.reward(player)) }
    bounds_by_moves(node, spot, player)
  })

  for move in spot.moves() {
    expect_bounds_are_tight(node.child(move) else continue, spot.after(move))
  }
}

// Bounds of 0 to 1 are never wrong, so the proofs wouldn't notice a search that learned nothing.
test "every node's bounds say all that its moves prove, after each playout" (maze: Maze, seed: u8) {
  play_through(Search.new(maze.start()), seed, (edit search, edit rng) => {
    for _ in 0..rng.below(60) {
      search.run(1, edit rng)
      expect_bounds_are_tight(search.root, search.position)
      if search.root.is_solved() { break }
    }
  })
}

test "a position isn't solved while any one player's reward is in doubt, however little" {
  doubted = each(1..9)
  endings = [0.5, 0.5000001].map(reward => {
    ending(List.filled_by(9, player => if player == doubted { Reward(reward) } else { 0.25 }))
  })

  var search = Search.new(turn(0, endings)), rng = random.new(1)
  search.run(10, edit rng)
  expect search.root.bounds(doubted) == Bounds { low: 0.5, high: 0.5000001 }
  expect search.root.mean_reward(doubted) is some(mean) and 0.5 < mean < 0.5000001
  expect not search.root.is_solved()
}

test "a small game is solved, and the search then stops" {
  stones = each(1..=12)
  var search = Search.new(Nim { stones }), rng = random.new(1)
  search.run(1_000_000_000_000, edit rng)
  expect search.root.is_solved()
  expect search.root.bounds(0) == Bounds.exactly(if stones % 4 == 0 { 0.0 } else { 1.0 })
}

test "a finished game is solved from the start" {
  search = Search.new(ending([0.25, 1.0]))
  expect search.root.is_solved() and search.root.bounds(0) == Bounds.exactly(0.25)
}

test "when a loser picks the winner, only its own loss is certain" {
  game = turn(2, [ending([1.0, 0.0, 0.0]), ending([0.0, 1.0, 0.0])])
  var search = Search.new(game), rng = random.new(1)
  search.run(100, edit rng)
  expect search.root.bounds(2) == Bounds.exactly(0.0)
  expect search.root.bounds(0) == Bounds { low: 0.0, high: 1.0 }
  expect search.root.mean_reward(0) == 0.5 and not search.root.is_solved()
}

fn count_positions(spot: Spot) -> Int {
  1 + spot.moves().sum(move => count_positions(spot.after(move)))
}

test "a two-player game is solved in no more playouts than it has positions" (
  maze: Maze,
  seed: u8,
) {
  start = Maze { ..maze, players: 2, payment: :one_winner }.start()
  var search = Search.new(start), rng = random.new(seed)
  search.run(count_positions(start), edit rng)
  expect search.root.is_solved()
  expect best_endings(start) == [[F64(search.root.bounds(0).low), F64(search.root.bounds(1).low)]]
}

test "with enough playouts, a reward that no tie can change is proven" (maze: Maze, seed: u8) {
  start = Maze { ..maze, depth: min(maze.depth, 2) }.start()
  var search = Search.new(start), rng = random.new(seed)
  search.run(500, edit rng)
  if start.moves().all(move => best_endings(start.after(move)).size == 1)
      and best_endings(start).size == 1 {
    expect search.root.is_solved()
  }
}

test "one winning move solves a position, however deep the others go" (seed: u8) {
  long_way = delayed(60, ending([0.0, 1.0]))
  game = turn(0, [long_way, ending([1.0, 0.0]), long_way])
  var search = Search.new(game), rng = random.new(seed)
  search.run(3, edit rng)
  expect search.root.is_solved() and search.best_move() == 1
}

test "a reward that's just short of a win decides nothing" (seed: u8) {
  game = turn(0, [ending([0.999, 0.0]), delayed(9, ending([1.0, 0.0]))])
  var search = Search.new(game), rng = random.new(seed)
  search.run(2, edit rng)
  expect search.root.bounds(0) == Bounds { low: 0.999, high: 1.0 }
  search.run(9, edit rng)
  expect search.root.bounds(0) == Bounds.exactly(1.0) and search.best_move() == 1
}
