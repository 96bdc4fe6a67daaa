// Games that are called off at the move limit.
import mcts { Bounds, Game, MoveLimit, Node, Options, Reward, Search }
import random
import ./helpers/mazes { Depth, Gamble, Maze }
import ./helpers/models { best_play }
import ./helpers/scripts { Script, delayed, draw, ending }
import ./helpers/searching { play_through }
import ./helpers/sources { Noting }

fn expect_mean(node: read Node<Int>?, player: Int, expected: F64) {
  expect node?.mean_reward(player) is some(mean) and (mean - expected).abs() <= 1e-12
}

// Two players take turns for ever, with two moves each. If there's an exit, the first move may take
// it instead, which ends the game and pays those rewards. A coin may make that move.
data Endless {
  exit: List<Reward>? = none,
  is_tossed: Bool = false,
  played: Int = 0,
  is_over: Bool = false,
}

const leave = 0
const stay = 1

Endless is Game {
  Move = Int

  fn player_count(self) -> Int { 2 }
  fn player_to_move(self) -> Int { @played % 2 }
  fn is_chance_turn(self) -> Bool { @is_tossed and @played == 0 }
  fn win_decides_all(self) -> Bool { true }

  fn add_legal_moves(self, edit moves: List<Int>) {
    if not @is_over { moves.extend([leave, stay]) }
  }

  fn play(edit self, move: Int) {
    if @played == 200 { panic("the search made a 201st move") }
    @is_over = @exit is not none and @played == 0 and move == leave
    @played += 1
  }

  fn reward(self, player: Int) -> Reward {
    if @is_over and @exit is some(rewards) { rewards[player] } else { panic("the game isn't over") }
  }
}

test "a game that never ends is called off, and pays the unfinished reward" (seed: u8) {
  (options, mean) = each(
    (Options { move_limit: 200 }, 0.5),
    (Options { move_limit: 200, unfinished_reward: 0.0 }, 0.0),
  )

  var search = Search.new(Endless {}, options), rng = random.new(seed)
  search.run(100, edit rng)
  expect search.root.visits == 100 and search.best_move() is some(0 | 1)
  for player in 0..2 { expect_mean(search.root, player, mean) }
}

fn ten_forced_moves(move_limit: MoveLimit) -> Search<Script> {
  Search.new(delayed(10, ending([0.9])), Options { move_limit })
}

test "a game that ends on the last move allowed pays its own rewards" {
  (limit, mean) = each((10, 0.9), (9, 0.5), (1, 0.5), (Int.max_value(), 0.9))
  var search = ten_forced_moves(limit), rng = random.new(1)
  search.run(1, edit rng)
  expect_mean(search.root, 0, mean)
}

test "an ending on the last move allowed can be proven" {
  var search = ten_forced_moves(10), rng = random.new(1)
  search.run(10, edit rng)
  expect search.root.is_solved() and search.root.bounds(0) == Bounds.exactly(0.9)
}

test "after an advance, the limit counts from the new position" {
  var search = ten_forced_moves(9), rng = random.new(1)
  search.run(3, edit rng)
  search.advance(0)
  expect search.root.visits == 3
  expect_mean(search.root, 0, 0.5)
  search.run(1, edit rng)
  expect search.root.visits == 4
  expect_mean(search.root, 0, 0.6)
}

test "a tree that has grown to the limit proves nothing there, and grows on after an advance" {
  var search = ten_forced_moves(9), rng = random.new(1)
  search.run(50, edit rng)
  expect search.root.visits == 50 and search.expected_line().size == 9
  expect search.root.bounds(0) == Bounds { low: 0.0, high: 1.0 }
  expect_mean(search.root, 0, 0.5)
  search.advance(0)
  search.run(50, edit rng)
  expect search.root.visits == 51 and search.root.bounds(0) == Bounds.exactly(0.9)
}

fn tosses(count: Int) -> Script {
  if count == 0 { ending([1.0]) } else { draw(List.filled(2, (1, tosses(count - 1)))) }
}

test "chance's outcomes count as moves, and no random number is taken past the limit" {
  (move_limit, mean) = each((6, 0.5), (10, 1.0))
  var search = Search.new(tosses(10), Options { move_limit })
  var source = Noting { number: each(0, 1) }
  search.run(1, edit source)
  expect source.counts == List.filled(move_limit, 2)
  expect_mean(search.root, 0, mean)
}

test "a game that never ends is chosen over a loss" (seed: u8) {
  var search = Search.new(Endless { exit: [0.0, 1.0] }, Options { move_limit: 100 })
  var rng = random.new(seed)
  search.run(50, edit rng)
  expect search.best_move() == stay and search.root.child(stay)?.visits == 49
  expect_mean(search.root.child(stay), 0, 0.5)
}

test "a win is chosen over a game that never ends, even one that pays as much" (seed: u8) {
  options = each(Options { move_limit: 100 }, Options { move_limit: 100, unfinished_reward: 1.0 })
  var search = Search.new(Endless { exit: [1.0, 0.0] }, options), rng = random.new(seed)
  search.run(2, edit rng)
  expect search.root.is_solved() and search.best_move() == leave
}

test "an unfinished reward of 1 isn't compared with the game's wins" (seed: u8) {
  options = Options { move_limit: 150, unfinished_reward: 1.0 }
  var search = Search.new(Endless { exit: [1.0, 0.0], is_tossed: true }, options)
  var rng = random.new(seed)
  search.run(100, edit rng)
  tails = search.root.child(stay)?.visits else 0
  expect search.root.visits == 100 and 0 < tails < 100
  expect_mean(search.root, 0, 1.0)
  expect_mean(search.root, 1, F64(tails) / 100.0)
}

test "a move limit is from 1 up" {
  expect MoveLimit.of(1) == 1 and MoveLimit.of(each(0, -1)) is none
}

// The rest of this file watches random games, one playout at a time.

// Is told of each move that a game makes.
port Arbiter {
  record(move: Int)
}

shared type Scoresheet { moves: List<Int> = [] }

Scoresheet is Arbiter {
  fn record(edit self, move: Int) { @moves.push(move) }
}

with Arbiter = Scoresheet {}

data Watched { gamble: Gamble }

Watched is Game {
  Move = Int

  fn player_count(self) -> Int { @gamble.player_count() }
  fn player_to_move(self) -> Int { @gamble.player_to_move() }
  fn is_chance_turn(self) -> Bool { @gamble.is_chance_turn() }
  fn outcome_weight(self, outcome: Int) -> Int { @gamble.outcome_weight(outcome) }
  fn add_legal_moves(self, edit moves: List<Int>) { @gamble.add_legal_moves(edit moves) }
  fn reward(self, player: Int) -> Reward { @gamble.reward(player) }
  fn win_decides_all(self) -> Bool { @gamble.win_decides_all() }

  fn play(edit self, move: Int) {
    Arbiter.record(move)
    @gamble.play(move)
  }
}

fn start(maze: Maze) -> Watched { Watched { gamble: maze.gamble() } }

// Runs one playout, and returns the moves that it made.
fn watch_playout(edit search: Search<Watched>, edit rng: random.Rng) -> List<Int> {
  Arbiter.moves.clear()
  search.run(1, edit rng)
  Arbiter.moves
}

// The last node of a tree that a line goes through.
fn last_node(node: Node<Int>, line: [Int]) -> Node<Int> {
  move = line.first() else return node
  last_node(node.child(move) else return node, line[1..])
}

test "a playout goes on to an ending, a solved position or the limit, and is paid for that" (
  maze: Maze,
  move_limit: Depth,
  seed: u8,
) {
  unfinished_reward = each(Reward(0.0), Reward(0.3), Reward(1.0))
  options = Options { move_limit, unfinished_reward }
  play_through(Search.new(start(maze), options), seed, (edit search, edit rng) => {
    for _ in 0..rng.below(40) {
      if search.root.is_solved() { break }
      before = search.root
      line = watch_playout(edit search, edit rng)
      expect line.size <= move_limit and search.root.visits == before.visits + 1

      var reached = search.position.gamble
      for move in line { reached = reached.after(move) }
      if last_node(before, line).is_solved() { continue }
      is_over = reached.moves().is_empty()
      expect is_over or line.size == move_limit

      // It left the tree at a new node, or at one that only games called off have reached.
      stop = last_node(search.root, line)
      expect stop.visits == stop.stopped
      for player in 0..maze.players {
        paid = if is_over { reached.reward(player) } else { unfinished_reward }
        expect stop.mean_reward(player) is some(mean) and (mean - paid).abs() <= 1e-12
      }
    }
  })
}

test "whatever was called off, the whole game's best play is within every node's bounds" (
  maze: Maze,
  move_limit: Depth,
  seed: u8,
) {
  options = Options { move_limit, unfinished_reward: each(Reward(0.0), Reward(1.0)) }
  play_through(Search.new(maze.gamble(), options), seed, (edit search, edit rng) => {
    search.run(rng.below(100), edit rng)
    _ = best_play(search.position, search.root, edit rng)
  })
}

test "a limit that the longest playout just reaches grows the same tree as none" (
  maze: Maze,
  playouts: u8,
  seed: u8,
) {
  var free = Search.new(start(maze)), rng = random.new(seed), longest = 1
  for _ in 0..playouts {
    longest = max(longest, watch_playout(edit free, edit rng).size)
  }

  var limited = Search.new(start(maze), Options { move_limit: longest, unfinished_reward: 0.3 })
  var same_rng = random.new(seed)
  limited.run(playouts, edit same_rng)
  expect limited.root == free.root and same_rng.next() == rng.next()
}
