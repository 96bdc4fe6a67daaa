// Random games with chance in them, compared with a slow, plain account of the rules.
import mcts { Bounds, Game, Node, Reward, Search, Turn }
import random
import ./model { Maze, Spot }

// A maze in which half the turns are chance's, so it may come first, last or several times running.
pub data Gamble { spot: Spot }

pub fn Gamble.moves(self) -> List<Int> { @spot.moves() }
pub fn Gamble.after(self, move: Int) -> Gamble { Gamble { spot: @spot.after(move) } }
pub fn Gamble.players(self) -> Int { @spot.maze.players }

fn Gamble.turn(self) -> Turn {
  if @moves().is_empty() { return :game_over }
  if @spot.id % 2 == 0 { :chance } else { :player(@spot.mover()) }
}

// These total 8, so that no average is rounded, and the tests can be exact.
fn Gamble.weights(self) -> List<Int> {
  if @turn() is not :chance { panic("the search asked for a weight on a player's turn") }
  var weights = List.filled(@moves().size, 1), rng = random.stream(@spot.id, 50)
  while weights.sum() < 8 { weights[rng.below(weights.size)] += 1 }
  weights
}

pub Gamble is Game {
  Move = Int

  fn player_count(self) -> Int { @players() }
  fn is_chance_turn(self) -> Bool { @turn() is :chance }
  fn outcome_weight(self, outcome: Int) -> Int { @weights()[outcome] }
  fn add_legal_moves(self, edit moves: List<Int>) { moves.append(@moves()) }
  fn play(edit self, move: Int) { self = @after(move) }
  fn reward(self, player: Int) -> Reward { @spot.reward(player) }
  fn win_decides_all(self) -> Bool { @spot.win_decides_all() }

  fn player_to_move(self) -> Int {
    :player(player) = @turn() else panic("the search asked for a player on chance's turn")
    player
  }
}

// The weighted average of a value for each outcome.
fn Gamble.expectation(self, value: fn(Int) -> F64) -> F64 {
  var sum = 0.0
  for outcome, weight in @weights() { sum += value(outcome) * F64(weight) / 8.0 }
  sum
}

// Each player's expected reward under best play, with ties broken at random. It expects that to be
// within the node's bounds, and does the same for every node below.
pub fn best_play(gamble: Gamble, node: read Node<Int>?, edit ties: random.Rng) -> List<F64> {
  var after = List<List<F64>>()
  for move in gamble.moves() {
    after.push(best_play(gamble.after(move), node?.child(move), edit ties))
  }

  rewards = match gamble.turn() {
    :game_over => List.filled_by(gamble.players(), player => F64(gamble.reward(player)))
    :chance =>
      List.filled_by(gamble.players(), player => gamble.expectation(move => after[move][player]))
    :player(mover) => {
      best = after.filter(one => after.all(other => other[mover] <= one[mover]))
      ties.choice(best) else panic("some move is best")
    }
  }

  for player, reward in rewards {
    expect bounds_of(node, player).low <= reward <= bounds_of(node, player).high
  }

  rewards
}

fn bounds_of(node: read Node<Int>?, player: Int) -> Bounds {
  node?.bounds(player) else Bounds { low: 0.0, high: 1.0 }
}

// Plays a game with random moves and searches of random lengths, and checks it all along.
fn play_through(maze: Maze, seed: u8, check: fn(Search<Gamble>)) {
  var search = Search.new(Gamble { spot: maze.start() }), rng = random.new(seed)
  loop {
    for _ in 0..4 {
      check(search)
      search.run(rng.below(25), edit rng)
    }

    search.advance(rng.choice(search.position.moves()) else break)
  }
}

test "whatever was drawn, best play's expected rewards are within every node's bounds" (
  maze: Maze,
  seed: u8,
) {
  var ties = random.new(seed)
  play_through(maze, seed, search => {
    for _ in 0..3 { _ = best_play(search.position, search.root, edit ties) }
  })
}

fn expect_tree_agrees(node: Node<Int>, gamble: Gamble) {
  expect node.visits == node.stopped + gamble.moves().sum(move => node.child(move)?.visits else 0)
  expect node.turn() == gamble.turn() or (node.turn() is none and node.visits == 1)
  if node.turn() == Turn.chance {
    expect node.move_stats().map(stats => stats.move).sorted() == gamble.moves()
    for stats in node.move_stats() {
      expect stats.probability == F64(gamble.weights()[stats.move]) / 8.0
    }

    for player in 0..gamble.players() {
      Bounds { low, high } = node.bounds(player)
      expect low == gamble.expectation(move => bounds_of(node.child(move), player).low)
      expect high == gamble.expectation(move => bounds_of(node.child(move), player).high)
    }
  }

  for move in gamble.moves() {
    expect_tree_agrees(node.child(move) else continue, gamble.after(move))
  }
}

test "every node has its own turn and odds, and chance's bounds are its outcomes' average" (
  maze: Maze,
  seed: u8,
) {
  play_through(maze, seed, search => expect_tree_agrees(search.root, search.position))
}

test "the expected line takes each player's best move, and chance's likeliest outcome" (
  maze: Maze,
  seed: u8,
) {
  play_through(maze, seed, search => {
    var ahead = copy search
    for move in search.expected_line() {
      if ahead.position.turn() is :chance {
        weights = ahead.position.weights()
        expect ahead.best_move() is none and weights.find(weights.max() else 0) == move
      } else {
        expect ahead.best_move() == move
      }

      ahead.advance(move)
    }

    expect ahead.root.visits == ahead.root.stopped
  })
}

test "a small game for two, with one winner, gets solved" (maze: Maze, seed: u8) {
  small = Maze { ..maze, players: 2, depth: min(maze.depth, 3), payment: :one_winner }
  var search = Search.new(Gamble { spot: small.start() }), rng = random.new(seed)
  search.run(100_000, edit rng)
  expect search.root.is_solved()
  _ = best_play(search.position, search.root, edit rng)
}
