// Where each playout goes, and what it counts for on the way back.
import mcts { Bounds, Node, Options, Search }
import random
import ./helpers/games { Levers, Nim }
import ./helpers/mazes { Gamble, Maze, Spot }
import ./helpers/models { endings }
import ./helpers/scripts { Script, delayed, draw, ending, lock, long_game, turn }
import ./helpers/searching { play_through, searched }
import ./helpers/sources { Listed, Stuck }

test "every move is tried before any is tried twice" (seed: u8) {
  var search = Search.new(Nim { stones: 40 }), rng = random.new(seed)
  search.run(3, edit rng)
  expect [1, 2, 3].all(move => search.root.child(move)?.visits == 1)
}

fn visits_to_worse_lever(options: Options) -> Int? {
  var search = Search.new(Levers {}, options), rng = random.new(1)
  search.run(1000, edit rng)
  expect search.root.child(0)?.mean_reward(0) == 0.25
  expect search.root.child(1)?.mean_reward(0) == 0.75
  search.root.child(0)?.visits
}

test "the promising move gets most visits, and the other isn't forgotten" {
  // UCB1 keeps the two scores level: 0.25 + sqrt(ln 1000 / n) = 0.75 + sqrt(ln 1000 / (1000 - n)).
  expect visits_to_worse_lever(Options {}) == 21
  expect visits_to_worse_lever(Options { exploration: 0.0 }) == 1
}

// Player 2 gets the same from both of its best moves, which leaves player 1's reward open for good.
// Player 0 gets 0.25 from them, and 0.9 from the blunders, which come first.
fn unsolvable(blunders: Size) -> Script {
  best: List<Script> = [ending([0.25, 0.5, 0.5]), ending([0.25, 0.75, 0.5])]
  turn(2, List.filled(blunders, ending([0.9, 0.0, 0.0])) + best)
}

test "a move that's proven worse than another gets no more playouts" (seed: u8) {
  game = turn(0, [unsolvable(0), ending([0.5, 0.0, 0.0]), delayed(99, ending([0.1, 0.0, 0.0]))])
  var search = Search.new(game), rng = random.new(seed)
  search.run(60, edit rng)
  expect search.root.visits == 60

  // It took one playout to reach the move, and one for each reply.
  expect search.root.child(0)?.visits == 3
}

test "a move stops looking promising once it's proven to pay less than its mean" {
  game = turn(0, [unsolvable(8), delayed(99, ending([0.5, 0.0, 0.0]))])
  var search = Search.new(game, Options { exploration: 0.0 }), in_order = Stuck { number: 0 }
  search.run(60, edit in_order)
  expect search.root.child(0)?.mean_reward(0) is some(mean) and mean > 0.5
  expect search.root.child(0)?.visits == 11
}

// Player 1 picks one of two endings, which only differ for player 2.
fn settlement() -> Script { turn(1, [ending([0.6, 0.3, 0.1]), ending([0.6, 0.3, 0.0])]) }

test "another player's tie doesn't hide a forced win" {
  forced_win = lock(0, 10, ending([1.0, 0.0, 0.0]), ending([0.0, 0.5, 0.5]))
  search = searched(turn(0, [settlement(), forced_win]), 1000, each(1..=10))
  expect search.best_move() == 1 and search.root.child(1)?.bounds(0) == Bounds.exactly(1.0)
}

// Follows one playout down the tree, by the visits that it added.
fn expect_no_waste(before: Node<Int>, after: Node<Int>) {
  moves = before.move_stats()
  taken =
    moves.first_where(stats => (after.child(stats.move)?.visits else 0) > stats.visits) else return
  if before.turn() is some(:player(_)) and taken.bounds.low == taken.bounds.high {
    expect moves.all(other => other.bounds.high <= taken.bounds.high)
  }

  expect_no_waste(before.child(taken.move) else return, after.child(taken.move) else return)
}

test "no playout goes to a move that's certain for the mover, while another could pay it more" (
  maze: Maze,
  seed: u8,
) {
  // Ties are commonest where each player's reward has nothing to do with the others'.
  spot = each(maze, Maze { ..maze, players: 3, depth: 4, payment: :independent }).start()
  var plain = Search.new(spot), lucky = Search.new(Gamble { spot }), rng = random.new(seed)
  for _ in 0..80 {
    (plain_before, lucky_before) = (plain.root, lucky.root)
    plain.run(1, edit rng)
    lucky.run(1, edit rng)
    expect_no_waste(plain_before, plain.root)
    expect_no_waste(lucky_before, lucky.root)
  }
}

test "a player is expected to settle, though the playouts go to a move that pays it less" {
  settle_or_play = turn(0, [settlement(), long_game([0.0, 0.9, 0.0])])
  quit_or_go_on = turn(1, [ending([0.0, 0.4, 0.0]), settle_or_play])
  expect searched(quit_or_go_on, 1000, each(1..=10)).best_move() == 0
}

test "an opponent with a draw in hand doesn't seem to lose" (seed: u8) {
  reply = turn(1, [ending([0.5, 0.5]), delayed(60, ending([1.0, 0.0]))])
  var search = Search.new(turn(0, [reply])), rng = random.new(seed)
  search.run(50, edit rng)
  expect search.root.child(0)?.child(0)?.visits == 1

  // Only the first playout, and the first try of the losing reply, can have counted as wins.
  expect search.moves()[0].mean_reward is some(mean) and [0.5, 0.51, 0.52].has(mean)
}

test "a playout counts for what was drawn, though a solved outcome pays more" {
  game = draw([(1, ending([0.5])), (1, delayed(9, ending([0.0]))), (2, ending([0.75]))])
  var search = Search.new(game), source = Listed { numbers: [0, 2, 1, 1] }

  // The player is then sure of 0.5 here, which is just what the first outcome pays.
  search.run(4, edit source)
  expect search.root.bounds(0).low == 0.5 and search.root.mean_reward(0) == 1.25 / 4.0
}

// The rest of this file states the rules of one playout in terms of what a user can read, and
// checks them against the trees before and after it.

fn tried_children(node: Node<Int>, spot: Spot) -> List<Node<Int>> {
  spot.moves().filter_map(move => node.child(move).map(child => copy child))
}

// The most that the mover is proven to get from any one move.
fn in_hand(node: Node<Int>, spot: Spot) -> F64 {
  tried_children(node, spot).map(child => F64(child.bounds(spot.mover()).low)).max() else 0.0
}

// A mean that what's proven allows.
fn worth(node: Node<Int>, player: Int) -> F64 {
  mean = node.mean_reward(player) else panic("a node in the tree has been visited")
  Bounds { low, high } = node.bounds(player)
  if mean < low { low } else if mean > high { high } else { mean }
}

// Whether a move is solved, or pays the mover a certain reward while another could pay it more.
fn is_settled(child: Node<Int>, node: Node<Int>, spot: Spot) -> Bool {
  Bounds { low, high } = child.bounds(spot.mover())
  child.is_solved() or (low == high and node.move_stats().any(other => other.bounds.high > high))
}

fn expect_best_choice(chosen: Node<Int>, node: Node<Int>, spot: Spot, exploration: F64) {
  mover = spot.mover()
  children = tried_children(node, spot)
  expect children.size == spot.moves().size

  var candidates = children.filter(child => child.bounds(mover).high >= in_hand(node, spot))
  if candidates.any(child => not is_settled(child, node, spot)) {
    candidates.retain(child => not is_settled(child, node, spot))
  }

  expect candidates.has(chosen)
  for other in candidates {
    expect urgency(chosen, node, mover, exploration)
      >= urgency(other, node, mover, exploration) - 1e-9
  }
}

fn urgency(child: Node<Int>, parent: Node<Int>, mover: Int, exploration: F64) -> F64 {
  worth(child, mover) + exploration * (F64(parent.visits).ln() / F64(child.visits)).sqrt()
}

// The sum of a player's rewards.
fn total(node: read Node<Int>?, player: Int) -> F64 {
  (node?.mean_reward(player) else 0.0) * F64(node?.visits else 0)
}

// Whether two lists of rewards only differ by the rounding in `total`.
fn are_same(a: [F64], b: [F64]) -> Bool {
  a.size == b.size and List.filled_by(a.size, i => (a[i] - b[i]).abs()).all(gap => gap <= 1e-12)
}

fn certain_rewards(solved: Node<Int>, spot: Spot) -> List<F64> {
  List.filled_by(spot.maze.players, player => F64(solved.bounds(player).low))
}

fn worth_to_each(node: Node<Int>, spot: Spot) -> List<F64> {
  List.filled_by(spot.maze.players, player => worth(node, player))
}

// Follows one playout down from a node, and returns the rewards that it counted for there.
fn follow(before: read Node<Int>?, after: Node<Int>, spot: Spot, exploration: F64) -> List<F64> {
  expect after.visits == (before?.visits else 0) + 1
  counted =
    List.filled_by(spot.maze.players, player => total(after, player) - total(before, player))
  node = before else {
    expect after.stopped == 1 and endings(spot).any(ending => are_same(counted, ending))
    return counted
  }

  if node.is_solved() {
    expect after.stopped == node.stopped + 1 and are_same(counted, certain_rewards(node, spot))
    return counted
  }

  changed = spot.moves().filter(move => after.child(move) != node.child(move))
  expect changed.size == 1 and after.stopped == node.stopped
  move = changed[0]
  if node.child(move) is some(chosen) { expect_best_choice(chosen, node, spot, exploration) }

  child = after.child(move) else panic("the playout went this way")
  from_below = follow(node.child(move), child, spot.after(move), exploration)
  mover = spot.mover()
  better = tried_children(after, spot).filter(other => {
    low = other.bounds(mover).low
    is_settled(other, after, spot) and low == in_hand(after, spot) and low > worth(child, mover)
  })

  if better.is_empty() {
    expect are_same(counted, from_below)
  } else {
    expect better.any(settled => are_same(counted, worth_to_each(settled, spot)))
  }

  counted
}

test "every playout takes the most urgent moves, and counts for what the players would get" (
  maze: Maze,
  seed: u8,
) {
  exploration = each(0.0, 0.25, 1.0)
  play_through(Search.new(maze.start(), Options { exploration }), seed, (edit search, edit rng) => {
    for _ in 0..rng.below(80) {
      if search.root.is_solved() { break }
      before = search.root
      search.run(1, edit rng)
      _ = follow(before, search.root, search.position, exploration)
    }
  })
}
