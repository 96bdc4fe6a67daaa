// The recommended move, the visit counts and the expected line.
import mcts { Game, MoveStats, Node, Search }
import random
import ./helpers/games { Nim }
import ./helpers/mazes { Maze, Spot }
import ./helpers/searching { bounds_of, play_through }

test "it lists each legal move once, most visited first" (seed: u8, playouts: u8) {
  var search = Search.new(Nim { stones: 40, players: 3 }), rng = random.new(seed)
  search.run(playouts, edit rng)
  moves = search.moves()
  expect moves.map(stats => stats.move).sorted() == [1, 2, 3]
  expect moves.map(stats => stats.visits).reversed().is_sorted()
  expect moves.sum(stats => stats.visits) == playouts
  expect moves.all(stats => (stats.mean_reward is none) == (stats.visits == 0))
}

test "a move's mean reward is that of the player who makes it" {
  var search = Search.new(Nim { stones: 1, players: 4, turn: each(0..4) }), rng = random.new(1)
  search.run(1, edit rng)
  expect search.moves()[0].mean_reward == 1.0
}

fn expect_moves_match_tree(listed: [MoveStats<Int>], node: Node<Int>, spot: Spot) {
  expect listed.map(stats => stats.move).sorted() == spot.moves()
  expect listed.map(stats => stats.visits).reversed().is_sorted()
  for stats in listed {
    child = node.child(stats.move)
    expect stats.visits == (child?.visits else 0)
    expect stats.mean_reward == child?.mean_reward(spot.mover())
    expect stats.bounds == bounds_of(child, spot.mover())
    if child is some(below) and below.visits > below.stopped {
      expect_moves_match_tree(below.move_stats(), below, spot.after(stats.move))
    }
  }
}

test "every node lists its legal moves with the mover's statistics, all through a game" (
  maze: Maze,
  seed: u8,
) {
  play_through(Search.new(maze.start()), seed, (edit search, edit rng) => {
    for _ in 0..3 {
      expect_moves_match_tree(search.moves(), search.root, search.position)
      search.run(rng.below(12), edit rng)
    }
  })
}

test "the expected line is legal, and starts with the best move" (seed: u8, playouts: u8) {
  var position = Nim { stones: each(1, 6, 30), players: each(1, 2, 3) }
  var search = Search.new(position), rng = random.new(seed)
  search.run(playouts, edit rng)
  line = search.expected_line()
  expect not line.is_empty() and line.first() == search.best_move()
  for move in line { position.play(move) }  // This panics on an illegal move.
}

test "the expected line has each player's best reply" (seed: u8) {
  var search = Search.new(Nim { stones: 6 }), rng = random.new(seed)
  search.run(500, edit rng)
  [first, reply, last] = search.expected_line() else panic("the line should have three moves")
  expect first == 2 and reply + last == 4
}

test "a finished game has no move" {
  var search = Search.new(Nim { stones: 0 }), rng = random.new(1)
  search.run(each(0, 10), edit rng)
  expect search.best_move() is none and search.moves().is_empty()
  expect search.expected_line().is_empty()
}
