// The recommended move, the visit counts and the expected line.
import random
import ../mcts { Search }
import ./games { Nim }

test "it finds the winning move in Nim" (seed: u8) {
  stones = each(5, 6, 7, 9, 10, 11)
  var search = Search.new(Nim { stones }), rng = random.new(seed)
  search.run(2000, edit rng)
  expect search.best_move() == stones % 4
}

test "it lists each legal move once, most visited first" (seed: u8, playouts: u8) {
  var search = Search.new(Nim { stones: 40, players: 3 }), rng = random.new(seed)
  search.run(playouts, edit rng)
  moves = search.moves()
  expect moves.map(stats => stats.move).sorted() == [1, 2, 3]
  expect moves.map(stats => stats.visits).reversed().is_sorted()
  expect moves.sum(stats => stats.visits) == playouts
  expect moves.all(stats => (stats.mean_reward is none) == (stats.visits == 0))
}

test "a move's mean reward is that of the player who makes it" {
  var search = Search.new(Nim { stones: 1, turn: each(0, 1) }), rng = random.new(1)
  search.run(1, edit rng)
  expect search.moves()[0].mean_reward == 1.0
}

test "the expected line is legal, and starts with the best move" (seed: u8, playouts: u8) {
  var position = Nim { stones: each(1, 6, 30), players: each(1, 2, 3) }
  var search = Search.new(position), rng = random.new(seed)
  search.run(playouts, edit rng)
  line = search.expected_line()
  expect not line.is_empty() and line.first() == search.best_move()
  for move in line { position.play(move) }  // This panics on an illegal move.
}

test "the expected line has each player's best reply" (seed: u8) {
  var search = Search.new(Nim { stones: 6 }), rng = random.new(seed)
  search.run(500, edit rng)
  [first, reply, last] = search.expected_line() else panic("the line should have three moves")
  expect first == 2 and reply + last == 4
}

test "a finished game has no move" {
  var search = Search.new(Nim { stones: 0 }), rng = random.new(1)
  search.run(each(0, 10), edit rng)
  expect search.best_move() is none and search.moves().is_empty()
  expect search.expected_line().is_empty()
}
