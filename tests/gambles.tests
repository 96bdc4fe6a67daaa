// Random games with chance in them, compared with a slow, plain account of the rules.
import mcts { Bounds, Node, Search, Turn }
import random
import ./helpers/mazes { Gamble, Maze }
import ./helpers/models { best_play, expectation }
import ./helpers/searching { bounds_of, check_between_runs }

test "whatever was drawn, best play's expected rewards are within every node's bounds" (
  maze: Maze,
  seed: u8,
) {
  var ties = random.new(seed)
  check_between_runs(maze.gamble(), seed, search => {
    for _ in 0..3 { _ = best_play(search.position, search.root, edit ties) }
  })
}

test "a small game for two, with one winner, gets solved" (maze: Maze, seed: u8) {
  small = Maze { ..maze, players: 2, depth: min(maze.depth, 3), payment: :one_winner }
  var search = Search.new(small.gamble()), rng = random.new(seed)
  search.run(100_000, edit rng)
  expect search.root.is_solved()
  _ = best_play(search.position, search.root, edit rng)
}

fn expect_averages(node: Node<Int>, gamble: Gamble) {
  if node.turn() == Turn.chance {
    for player in 0..gamble.players() {
      Bounds { low, high } = node.bounds(player)
      expect low == expectation(gamble, move => bounds_of(node.child(move), player).low)
      expect high == expectation(gamble, move => bounds_of(node.child(move), player).high)
    }
  }

  for move in gamble.moves() {
    expect_averages(node.child(move) else continue, gamble.after(move))
  }
}

test "chance's bounds are its outcomes' average, at every node" (maze: Maze, seed: u8) {
  check_between_runs(maze.gamble(), seed, search => expect_averages(search.root, search.position))
}
