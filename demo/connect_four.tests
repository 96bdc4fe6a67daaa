import mcts { Search }
import random

fn board_after(players: Players, columns: [Int]) -> Board {
  var board = Board.new(players)
  for column in columns { board.play(column) }
  board
}

test "four in a row wins, in any direction" {
  expect board_after(2, [1, 2, 1, 2, 1, 2, 1]).winner == 0
  expect board_after(2, [1, 4, 1, 5, 1, 6, 2, 7]).winner == 1
  expect board_after(2, [1, 2, 2, 3, 3, 4, 3, 4, 4, 7, 4]).winner == 0
  expect board_after(2, [7, 6, 6, 5, 5, 4, 5, 4, 4, 1, 4]).winner == 0
}

test "the search blocks the next player's four" (seed: u8) {
  var search = Search.new(board_after(3, [1, 2, 7, 1, 2, 6, 5, 2, 7])), rng = random.new(seed)
  search.run(100, edit rng)
  expect search.best_move() == 2
}

test "the search proves that an open three wins" {
  var search = Search.new(board_after(2, [3, 3, 4, 4])), rng = random.new(1)
  search.run(2000, edit rng)
  expect search.root.is_solved() and search.root.bounds(0).low == 1.0
  expect search.best_move() == 2 or search.best_move() == 5
}

test "the search beats two players who move at random" {
  seat = each(0..3)
  var search = Search.new(Board.new(3)), rng = random.new(seat)
  while not search.moves().is_empty() {
    search.run(500, edit rng)
    is_ours = search.position.turn == seat
    search.advance(try if is_ours { search.best_move() } else { rng.choice(search.moves())?.move })
  }

  expect search.position.winner == seat
}
