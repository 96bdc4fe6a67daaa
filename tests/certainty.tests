// What's marked as certain, compared with a search of the whole game.
import random
import ../mcts { Bounds, Node, Search }
import ./games { Nim }
import ./model { Maze, Script, Spot }

fn expect_bounds_hold(node: Node<Int>, spot: Spot) {
  for outcome in spot.outcomes() {
    for player, reward in outcome {
      expect node.bounds(player).low <= reward <= node.bounds(player).high
    }
  }

  var below = 0
  for move in spot.moves() {
    child = node.child(move) else continue
    below += child.visits
    expect_bounds_hold(child, spot.after(move))
  }

  expect node.visits == node.stopped + below
}

test "best play stays within every node's bounds, all through a game" (maze: Maze, seed: u8) {
  var search = Search.new(maze.start()), rng = random.new(seed)
  loop {
    for _ in 0..4 {
      search.run(rng.below(25), edit rng)
      expect_bounds_hold(search.root, search.position)
    }

    search.advance(rng.choice(search.position.moves()) else break)
  }
}

test "a small game is solved, and the search then stops" {
  stones = each(1..=3)
  var search = Search.new(Nim { stones }), rng = random.new(1)
  search.run(1_000_000_000_000, edit rng)
  expect search.root.is_solved()
  expect search.root.bounds(0) == Bounds.exactly(if stones % 4 == 0 { 0.0 } else { 1.0 })
}

test "a finished game is solved from the start" {
  search = Search.new(Script.ending([0.25, 1.0]))
  expect search.root.is_solved() and search.root.bounds(0) == Bounds.exactly(0.25)
}

test "when a loser picks the winner, only its own loss is certain" {
  game = Script.turn(2, [:ending([1.0, 0.0, 0.0]), :ending([0.0, 1.0, 0.0])])
  var search = Search.new(game), rng = random.new(1)
  search.run(100, edit rng)
  expect search.root.bounds(2) == Bounds.exactly(0.0)
  expect search.root.bounds(0) == Bounds { low: 0.0, high: 1.0 }
  expect search.root.mean_reward(0) == 0.5 and not search.root.is_solved()
}
