// Keeping the tree from one turn to the next.
import mcts { Bounds, IllegalMove, Node, Options, Reward, Search }
import random
import ./helpers/games { Detour, Nim }
import ./helpers/scripts { Script, delayed, ending, turn }
import ./helpers/searching { searched }

type Take = Int where 1 <= it <= 3

// All that a user can read about a tree for three players, as text.
fn describe(node: Node<Int>) -> Text {
  means = [0, 1, 2].map(player => node.mean_reward(player) else -1.0)
  below = [1, 2, 3].map(move => node.child(move).map(child => describe(child)) else "-")
  "({node.visits} {node.stopped} {means} {below.join(" ")})"
}

test "advancing keeps the child's statistics" (seed: u8, turns: List<(u8, Take)>) {
  var search = Search.new(Nim { stones: 30, players: 3 }), rng = random.new(seed)
  for (playouts, move) in turns {
    stones = search.position.stones
    if move > stones { return }
    search.run(playouts, edit rng)
    before = search.root.child(move).map(child => describe(child))
    search.advance(move)
    expect describe(search.root) == (before else "(0 0 [-1, -1, -1] - - -)")
    expect search.position.stones == stones - move
    expect search.moves().size == min(3, stones - move)
  }
}

// Move 0 is soon proven to pay 0.4. Move 1 pays less, but that takes long to prove.
fn narrow_loss_or_rout() -> Script { turn(0, [ending([0.4]), delayed(60, ending([0.1]))]) }

test "what counts as a loss stays the same from turn to turn" {
  (losing_reward, best) = each((Reward(0.0), 0), (Reward(0.4), 1))
  turns = each(0..3)
  var search = Search.new(delayed(turns, narrow_loss_or_rout()), Options { losing_reward })
  var rng = random.new(1)
  search.run(each(0, 10), edit rng)
  for _ in 0..turns { search.advance(0) }
  search.run(10, edit rng)
  expect search.root.child(0)?.bounds(0) == Bounds.exactly(0.4)
  expect search.best_move() == best
}

test "what counts as a loss stays the same all along the expected line" {
  (losing_reward, best) = each((Reward(0.0), 0), (Reward(0.4), 1))
  turns = each(0..3)
  var search = Search.new(delayed(turns, narrow_loss_or_rout()), Options { losing_reward })
  var rng = random.new(1)
  search.run(10, edit rng)
  expect search.expected_line().get(turns) == best
}

test "a search that has advanced goes on as one that started there" (seed: u8, move: Take) {
  options = Options { exploration: each(0.0, 3.0) }
  var advanced = Search.new(Nim { stones: 30, players: 3 }, options), rng = random.new(seed)
  advanced.advance(move)
  advanced.run(100, edit rng)

  var fresh = Search.new(Nim { stones: 30 - move, players: 3, turn: 1 }, options)
  var same_rng = random.new(seed)
  fresh.run(100, edit same_rng)
  expect advanced.root == fresh.root
}

test "an illegal move is refused, and changes nothing" {
  var search = Search.new(Nim { stones: 2, players: 3 }), rng = random.new(1)
  search.run(each(0, 10), edit rng)
  before = describe(search.root)
  expect search.advance(each(0, 3)) fails IllegalMove {}
  expect describe(search.root) == before and search.position.stones == 2
}

test "there's no move to make after the last" {
  var search = Search.new(Nim { stones: 1 })
  search.advance(1)
  expect search.best_move() is none
  expect search.advance(1) fails IllegalMove {}
}

test "advancing by an outcome keeps its tree, and one that isn't listed is illegal" {
  var search = searched(Detour {}, 10_000, 1)
  before = search.root
  expect search.advance(2) fails IllegalMove {}
  expect search.root == before and search.position == Detour {}
  search.advance(1)
  expect before.child(1) == search.root and search.root.visits > 2000
}
