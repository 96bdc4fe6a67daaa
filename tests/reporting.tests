// What a search and its nodes report about each move, and about whose turn it is.
import mcts { Bounds, MoveStats, Node, Search, Turn }
import random
import ./helpers/games { Nim, Throw }
import ./helpers/mazes { Gamble, Maze, Spot }
import ./helpers/scripts { coin_or_split }
import ./helpers/searching { bounds_of, check_between_runs, play_through }
import ./helpers/sources { Listed }

test "it lists each legal move once, most visited first" (seed: u8, playouts: u8) {
  var search = Search.new(Nim { stones: 40, players: 3 }), rng = random.new(seed)
  search.run(playouts, edit rng)
  moves = search.moves()
  expect moves.map(stats => stats.move).sorted() == [1, 2, 3]
  expect moves.map(stats => stats.visits).reversed().is_sorted()
  expect moves.sum(stats => stats.visits) == playouts
  expect moves.all(stats => (stats.mean_reward is none) == (stats.visits == 0))
}

test "a move's mean reward is that of the player who makes it" {
  var search = Search.new(Nim { stones: 1, players: 4, turn: each(0..4) }), rng = random.new(1)
  search.run(1, edit rng)
  expect search.moves()[0].mean_reward == 1.0
}

fn expect_moves_match_tree(listed: [MoveStats<Int>], node: Node<Int>, spot: Spot) {
  expect listed.map(stats => stats.move).sorted() == spot.moves()
  expect listed.map(stats => stats.visits).reversed().is_sorted()
  for stats in listed {
    child = node.child(stats.move)
    expect stats.visits == (child?.visits else 0)
    expect stats.mean_reward == child?.mean_reward(spot.mover())
    expect stats.bounds == bounds_of(child, spot.mover())
    if child is some(below) and below.visits > below.stopped {
      expect_moves_match_tree(below.move_stats(), below, spot.after(stats.move))
    }
  }
}

test "every node lists its legal moves with the mover's statistics, all through a game" (
  maze: Maze,
  seed: u8,
) {
  play_through(Search.new(maze.start()), seed, (edit search, edit rng) => {
    for _ in 0..3 {
      expect_moves_match_tree(search.moves(), search.root, search.position)
      search.run(rng.below(12), edit rng)
    }
  })
}

test "a finished game has no move" {
  var search = Search.new(Nim { stones: 0 }), rng = random.new(1)
  search.run(each(0, 10), edit rng)
  expect search.best_move() is none and search.moves().is_empty()
  expect search.expected_line().is_empty()
}

test "at chance's turn, outcomes are listed by their odds, and none is recommended" {
  var search = Search.new(Throw {}), rng = random.new(1)
  search.run(each(0, 1, 20, 2000), edit rng)
  expect search.root.turn() == Turn.chance and search.best_move() is none
  expect search.expected_line() == [7]
  expect search.moves().map(stats => stats.move).sorted() == List.filled_by(11, n => n + 2)
  for stats in search.moves() {
    expect stats.probability == F64([1, 2, 3, 4, 5, 6, 5, 4, 3, 2, 1][stats.move - 2]) / 36.0
    expect stats.visits == (search.root.child(stats.move)?.visits else 0)
    expect stats.mean_reward is none and stats.bounds == Bounds { low: 0.0, high: 1.0 }
  }
}

test "a node says whose turn it is, once its moves are known" {
  var search = Search.new(coin_or_split()), source = Listed { numbers: [0, 0, 0] }
  expect search.root.turn() == Turn.player(0)
  search.run(2, edit source)
  expect search.root.child(0)?.turn() == Turn.game_over
  expect search.root.child(1) is some(coin) and coin.turn() is none
  search.run(1, edit source)
  expect search.root.child(1)?.turn() == Turn.chance

  search.advance(1)
  expect search.root.turn() == Turn.chance
  search.advance(each(0, 1))
  expect search.root.turn() == Turn.game_over
}

fn expect_turns_and_odds(node: Node<Int>, gamble: Gamble) {
  expect node.turn() == gamble.turn() or (node.turn() is none and node.visits == 1)
  if node.turn() == Turn.chance {
    expect node.move_stats().map(stats => stats.move).sorted() == gamble.moves()
    for stats in node.move_stats() {
      expect stats.probability == F64(gamble.weights()[stats.move]) / 8.0
    }
  }

  for move in gamble.moves() {
    expect_turns_and_odds(node.child(move) else continue, gamble.after(move))
  }
}

test "every node has its own turn and odds" (maze: Maze, seed: u8) {
  check_between_runs(maze.gamble(), seed, search => {
    expect_turns_and_odds(search.root, search.position)
  })
}
