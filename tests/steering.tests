// Where each playout goes, and what it counts for on the way back.
import mcts { Bounds, Node, Options, Search }
import random
import ./helpers/mazes { Maze, Spot }
import ./helpers/models { endings }
import ./helpers/scripts { Script, delayed, ending, turn }
import ./helpers/searching { play_through }
import ./helpers/sources { Stuck }

// Player 2 gets the same from both of its best moves, which leaves player 1's reward open for good.
// Player 0 gets 0.25 from them, and 0.9 from the blunders, which come first.
fn unsolvable(blunders: Size) -> Script {
  best: List<Script> = [ending([0.25, 0.5, 0.5]), ending([0.25, 0.75, 0.5])]
  turn(2, List.filled(blunders, ending([0.9, 0.0, 0.0])) + best)
}

test "a move that's proven worse than another gets no more playouts" (seed: u8) {
  game = turn(0, [unsolvable(0), ending([0.5, 0.0, 0.0]), delayed(99, ending([0.1, 0.0, 0.0]))])
  var search = Search.new(game), rng = random.new(seed)
  search.run(60, edit rng)
  expect search.root.visits == 60

  // It took one playout to reach the move, and one for each reply.
  expect search.root.child(0)?.visits == 3
}

test "a move stops looking promising once it's proven to pay less than its mean" {
  game = turn(0, [unsolvable(8), delayed(99, ending([0.5, 0.0, 0.0]))])
  var search = Search.new(game, Options { exploration: 0.0 }), in_order = Stuck { number: 0 }
  search.run(60, edit in_order)
  expect search.root.child(0)?.mean_reward(0) is some(mean) and mean > 0.5
  expect search.root.child(0)?.visits == 11
}

// The rest of this file states the rules of one playout in terms of what a user can read, and
// checks them against the trees before and after it.

fn tried_children(node: Node<Int>, spot: Spot) -> List<Node<Int>> {
  spot.moves().filter_map(move => node.child(move).map(child => copy child))
}

// The most that the mover is proven to get from any one move.
fn in_hand(node: Node<Int>, spot: Spot) -> F64 {
  tried_children(node, spot).map(child => F64(child.bounds(spot.mover()).low)).max() else 0.0
}

// A mean that what's proven allows.
fn worth(node: Node<Int>, player: Int) -> F64 {
  mean = node.mean_reward(player) else panic("a node in the tree has been visited")
  Bounds { low, high } = node.bounds(player)
  if mean < low { low } else if mean > high { high } else { mean }
}

// Whether a move is solved, or pays the mover a certain reward while another could pay it more.
fn is_settled(child: Node<Int>, node: Node<Int>, spot: Spot) -> Bool {
  Bounds { low, high } = child.bounds(spot.mover())
  child.is_solved() or (low == high and node.move_stats().any(other => other.bounds.high > high))
}

fn expect_best_choice(chosen: Node<Int>, node: Node<Int>, spot: Spot, exploration: F64) {
  mover = spot.mover()
  children = tried_children(node, spot)
  expect children.size == spot.moves().size

  var candidates = children.filter(child => child.bounds(mover).high >= in_hand(node, spot))
  if candidates.any(child => not is_settled(child, node, spot)) {
    candidates.retain(child => not is_settled(child, node, spot))
  }

  expect candidates.has(chosen)
  for other in candidates {
    expect urgency(chosen, node, mover, exploration)
      >= urgency(other, node, mover, exploration) - 1e-9
  }
}

fn urgency(child: Node<Int>, parent: Node<Int>, mover: Int, exploration: F64) -> F64 {
  worth(child, mover) + exploration * (F64(parent.visits).ln() / F64(child.visits)).sqrt()
}

// The sum of a player's rewards.
fn total(node: read Node<Int>?, player: Int) -> F64 {
  (node?.mean_reward(player) else 0.0) * F64(node?.visits else 0)
}

// Whether two lists of rewards only differ by the rounding in `total`.
fn are_same(a: [F64], b: [F64]) -> Bool {
  a.size == b.size and List.filled_by(a.size, i => (a[i] - b[i]).abs()).all(gap => gap <= 1e-12)
}

fn certain_rewards(solved: Node<Int>, spot: Spot) -> List<F64> {
  List.filled_by(spot.maze.players, player => F64(solved.bounds(player).low))
}

fn worth_to_each(node: Node<Int>, spot: Spot) -> List<F64> {
  List.filled_by(spot.maze.players, player => worth(node, player))
}

// Follows one playout down from a node, and returns the rewards that it counted for there.
fn follow(before: read Node<Int>?, after: Node<Int>, spot: Spot, exploration: F64) -> List<F64> {
  expect after.visits == (before?.visits else 0) + 1
  counted =
    List.filled_by(spot.maze.players, player => total(after, player) - total(before, player))
  node = before else {
    expect after.stopped == 1 and endings(spot).any(ending => are_same(counted, ending))
    return counted
  }

  if node.is_solved() {
    expect after.stopped == node.stopped + 1 and are_same(counted, certain_rewards(node, spot))
    return counted
  }

  changed = spot.moves().filter(move => after.child(move) != node.child(move))
  expect changed.size == 1 and after.stopped == node.stopped
  move = changed[0]
  if node.child(move) is some(chosen) { expect_best_choice(chosen, node, spot, exploration) }

  child = after.child(move) else panic("the playout went this way")
  from_below = follow(node.child(move), child, spot.after(move), exploration)
  mover = spot.mover()
  better = tried_children(after, spot).filter(other => {
    low = other.bounds(mover).low
    is_settled(other, after, spot) and low == in_hand(after, spot) and low > worth(child, mover)
  })

  if better.is_empty() {
    expect are_same(counted, from_below)
  } else {
    expect better.any(settled => are_same(counted, worth_to_each(settled, spot)))
  }

  counted
}

test "every playout takes the most urgent moves, and counts for what the players would get" (
  maze: Maze,
  seed: u8,
) {
  exploration = each(0.0, 0.25, 1.0)
  play_through(Search.new(maze.start(), Options { exploration }), seed, (edit search, edit rng) => {
    for _ in 0..rng.below(80) {
      if search.root.is_solved() { break }
      before = search.root
      search.run(1, edit rng)
      _ = follow(before, search.root, search.position, exploration)
    }
  })
}
