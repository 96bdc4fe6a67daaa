// Keeping the tree from one turn to the next.
import random
import ../mcts { IllegalMove, Node, Search }
import ./games { Nim }

type Take = Int where 1 <= it <= 3

// All that a user can read about a tree for three players, as text.
fn describe(node: Node<Int>) -> Text {
  means = [0, 1, 2].map(player => node.mean_reward(player) else -1.0)
  below = [1, 2, 3].map(move => node.child(move).map(child => describe(child)) else "-")
  "({node.visits} {node.stopped} {means} {below.join(" ")})"
}

test "advancing keeps the child's statistics" (seed: u8, turns: List<(u8, Take)>) {
  var search = Search.new(Nim { stones: 30, players: 3 }), rng = random.new(seed)
  for (playouts, move) in turns {
    stones = search.position.stones
    if move > stones { return }
    search.run(playouts, edit rng)
    before = search.root.child(move).map(child => describe(child))
    search.advance(move)
    expect describe(search.root) == (before else "(0 0 [-1, -1, -1] - - -)")
    expect search.position.stones == stones - move
    expect search.moves().size == min(3, stones - move)
  }
}

test "the rest of the expected line still stands after its first move" (seed: u8) {
  var search = Search.new(Nim { stones: 12 }), rng = random.new(seed)
  search.run(300, edit rng)
  line = search.expected_line()
  search.advance(line[0])
  expect search.expected_line() == line[1..]
}

test "an illegal move is refused, and changes nothing" {
  var search = Search.new(Nim { stones: 2, players: 3 }), rng = random.new(1)
  search.run(each(0, 10), edit rng)
  before = describe(search.root)
  expect search.advance(each(0, 3)) fails IllegalMove {}
  expect describe(search.root) == before and search.position.stones == 2
}

test "there's no move to make after the last" {
  var search = Search.new(Nim { stones: 1 })
  search.advance(1)
  expect search.best_move() is none
  expect search.advance(1) fails IllegalMove {}
}
