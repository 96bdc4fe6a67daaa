// The play that the search expects, which is what its recommendations would go on to play.
import mcts { Game, Options, Reward, Search }
import random
import ./helpers/games { Nim }
import ./helpers/mazes { Maze }
import ./helpers/models { best_endings }
import ./helpers/scripts { delayed, draw, ending, turn }
import ./helpers/searching { check_between_runs }
import ./helpers/sources { Stuck }

test "the expected line is legal, and starts with the best move" (seed: u8, playouts: u8) {
  var position = Nim { stones: each(1, 6, 30), players: each(1, 2, 3) }
  var search = Search.new(position), rng = random.new(seed)
  search.run(playouts, edit rng)
  line = search.expected_line()
  expect not line.is_empty() and line.first() == search.best_move()
  for move in line { position.play(move) }  // This panics on an illegal move.
}

test "the expected line has each player's best reply" (seed: u8) {
  var search = Search.new(Nim { stones: 6 }), rng = random.new(seed)
  search.run(500, edit rng)
  [first, reply, last] = search.expected_line() else panic("the line should have three moves")
  expect first == 2 and reply + last == 4
}

test "the rest of the expected line still stands after its first move" (seed: u8) {
  var search = Search.new(Nim { stones: 12 }), rng = random.new(seed)
  search.run(300, edit rng)
  line = search.expected_line()
  search.advance(line[0])
  expect search.expected_line() == line[1..]
}

test "the expected line is what the search would go on to play" (maze: Maze, seed: u8) {
  options = Options { losing_reward: each(Reward(0.0), Reward(0.5)) }
  var search = Search.new(maze.start(), options), rng = random.new(seed)
  search.run(rng.below(40), edit rng)
  for move in search.expected_line() {
    expect search.best_move() == move
    search.advance(move)
  }

  // It only stops where no playout has gone further.
  expect search.root.visits == search.root.stopped
}

test "a solved game is played perfectly, to the end of its expected line" (maze: Maze, seed: u8) {
  var search = Search.new(maze.start()), rng = random.new(seed), spot = maze.start()
  search.run(400, edit rng)
  if not search.root.is_solved() { return }
  for move in search.expected_line() { spot = spot.after(move) }
  expect spot.moves().is_empty() and best_endings(spot) == best_endings(maze.start())
}

test "the expected line passes through chance by the likeliest outcome, however few visits it has" {
  reply = turn(0, [ending([0.25]), ending([0.75])])
  luck = draw([(1, ending([0.0])), (3, reply), (3, ending([0.5]))])
  var search = Search.new(delayed(1, luck)), third = Stuck { number: 6 }, rng = random.new(1)
  search.run(1, edit third)
  expect search.expected_line() == [0]
  search.run(9, edit third)
  expect search.expected_line() == [0, 1]
  search.run(1000, edit rng)
  expect search.expected_line() == [0, 1, 1]
}

test "the expected line takes each player's best move, and chance's likeliest outcome" (
  maze: Maze,
  seed: u8,
) {
  check_between_runs(maze.gamble(), seed, search => {
    var ahead = copy search
    for move in search.expected_line() {
      if ahead.position.turn() is :chance {
        weights = ahead.position.weights()
        expect ahead.best_move() is none and weights.find(weights.max() else 0) == move
      } else {
        expect ahead.best_move() == move
      }

      ahead.advance(move)
    }

    expect ahead.root.visits == ahead.root.stopped
  })
}
