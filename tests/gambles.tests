// Random games with chance in them, compared with a slow, plain account of the rules.
import mcts { Bounds, Node, Search, Turn }
import random
import ./helpers/mazes { Gamble, Maze }
import ./helpers/models { best_play, expectation }
import ./helpers/searching { bounds_of, check_between_runs }

test "whatever was drawn, best play's expected rewards are within every node's bounds" (
  maze: Maze,
  seed: u8,
) {
  var ties = random.new(seed)
  check_between_runs(maze.gamble(), seed, search => {
    for _ in 0..3 { _ = best_play(search.position, search.root, edit ties) }
  })
}

fn expect_tree_agrees(node: Node<Int>, gamble: Gamble) {
  expect node.turn() == gamble.turn() or (node.turn() is none and node.visits == 1)
  if node.turn() == Turn.chance {
    expect node.move_stats().map(stats => stats.move).sorted() == gamble.moves()
    for stats in node.move_stats() {
      expect stats.probability == F64(gamble.weights()[stats.move]) / 8.0
    }

    for player in 0..gamble.players() {
      Bounds { low, high } = node.bounds(player)
      expect low == expectation(gamble, move => bounds_of(node.child(move), player).low)
      expect high == expectation(gamble, move => bounds_of(node.child(move), player).high)
    }
  }

  for move in gamble.moves() {
    expect_tree_agrees(node.child(move) else continue, gamble.after(move))
  }
}

test "every node has its own turn and odds, and chance's bounds are its outcomes' average" (
  maze: Maze,
  seed: u8,
) {
  check_between_runs(
    maze.gamble(),
    seed,
    search => expect_tree_agrees(search.root, search.position),
  )
}

test "the expected line takes each player's best move, and chance's likeliest outcome" (
  maze: Maze,
  seed: u8,
) {
  check_between_runs(maze.gamble(), seed, search => {
    var ahead = copy search
    for move in search.expected_line() {
      if ahead.position.turn() is :chance {
        weights = ahead.position.weights()
        expect ahead.best_move() is none and weights.find(weights.max() else 0) == move
      } else {
        expect ahead.best_move() == move
      }

      ahead.advance(move)
    }

    expect ahead.root.visits == ahead.root.stopped
  })
}

test "a small game for two, with one winner, gets solved" (maze: Maze, seed: u8) {
  small = Maze { ..maze, players: 2, depth: min(maze.depth, 3), payment: :one_winner }
  var search = Search.new(small.gamble()), rng = random.new(seed)
  search.run(100_000, edit rng)
  expect search.root.is_solved()
  _ = best_play(search.position, search.root, edit rng)
}
