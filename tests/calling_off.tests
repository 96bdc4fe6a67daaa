// Small games that run into the move limit, whose answers are known.
import mcts { Bounds, Game, MoveLimit, Node, Options, Reward, Search }
import random
import ./helpers/scripts { Script, delayed, draw, ending }
import ./helpers/sources { Noting }

fn expect_mean(node: read Node<Int>?, player: Int, expected: F64) {
  expect node?.mean_reward(player) is some(mean) and (mean - expected).abs() <= 1e-12
}

// Two players take turns for ever, with two moves each. If there's an exit, the first move may take
// it instead, which ends the game and pays those rewards. A coin may make that move.
data Endless {
  exit: List<Reward>? = none,
  is_tossed: Bool = false,
  played: Int = 0,
  is_over: Bool = false,
}

const leave = 0
const stay = 1

Endless is Game {
  Move = Int

  fn player_count(self) -> Int { 2 }
  fn player_to_move(self) -> Int { @played % 2 }
  fn is_chance_turn(self) -> Bool { @is_tossed and @played == 0 }
  fn win_decides_all(self) -> Bool { true }

  fn add_legal_moves(self, edit moves: List<Int>) {
    if not @is_over { moves.extend([leave, stay]) }
  }

  fn play(edit self, move: Int) {
    if @played == 200 { panic("the search made a 201st move") }
    @is_over = @exit is not none and @played == 0 and move == leave
    @played += 1
  }

  fn reward(self, player: Int) -> Reward {
    if @is_over and @exit is some(rewards) { rewards[player] } else { panic("the game isn't over") }
  }
}

test "a game that never ends is called off, and pays the unfinished reward" (seed: u8) {
  (options, mean) = each(
    (Options { move_limit: 200 }, 0.5),
    (Options { move_limit: 200, unfinished_reward: 0.0 }, 0.0),
  )

  var search = Search.new(Endless {}, options), rng = random.new(seed)
  search.run(100, edit rng)
  expect search.root.visits == 100 and search.best_move() is some(0 | 1)
  for player in 0..2 { expect_mean(search.root, player, mean) }
}

fn ten_forced_moves(move_limit: MoveLimit) -> Search<Script> {
  Search.new(delayed(10, ending([0.9])), Options { move_limit })
}

test "a game that ends on the last move allowed pays its own rewards" {
  (limit, mean) = each((10, 0.9), (9, 0.5), (1, 0.5), (Int.max_value(), 0.9))
  var search = ten_forced_moves(limit), rng = random.new(1)
  search.run(1, edit rng)
  expect_mean(search.root, 0, mean)
}

test "an ending on the last move allowed can be proven" {
  var search = ten_forced_moves(10), rng = random.new(1)
  search.run(10, edit rng)
  expect search.root.is_solved() and search.root.bounds(0) == Bounds.exactly(0.9)
}

test "after an advance, the limit counts from the new position" {
  var search = ten_forced_moves(9), rng = random.new(1)
  search.run(3, edit rng)
  search.advance(0)
  expect search.root.visits == 3
  expect_mean(search.root, 0, 0.5)
  search.run(1, edit rng)
  expect search.root.visits == 4
  expect_mean(search.root, 0, 0.6)
}

test "a tree that has grown to the limit proves nothing there, and grows on after an advance" {
  var search = ten_forced_moves(9), rng = random.new(1)
  search.run(50, edit rng)
  expect search.root.visits == 50 and search.expected_line().size == 9
  expect search.root.bounds(0) == Bounds { low: 0.0, high: 1.0 }
  expect_mean(search.root, 0, 0.5)
  search.advance(0)
  search.run(50, edit rng)
  expect search.root.visits == 51 and search.root.bounds(0) == Bounds.exactly(0.9)
}

fn tosses(count: Int) -> Script {
  if count == 0 { ending([1.0]) } else { draw(List.filled(2, (1, tosses(count - 1)))) }
}

test "chance's outcomes count as moves, and no random number is taken past the limit" {
  (move_limit, mean) = each((6, 0.5), (10, 1.0))
  var search = Search.new(tosses(10), Options { move_limit })
  var source = Noting { number: each(0, 1) }
  search.run(1, edit source)
  expect source.counts == List.filled(move_limit, 2)
  expect_mean(search.root, 0, mean)
}

test "a game that never ends is chosen over a loss" (seed: u8) {
  var search = Search.new(Endless { exit: [0.0, 1.0] }, Options { move_limit: 100 })
  var rng = random.new(seed)
  search.run(50, edit rng)
  expect search.best_move() == stay and search.root.child(stay)?.visits == 49
  expect_mean(search.root.child(stay), 0, 0.5)
}

test "a win is chosen over a game that never ends, even one that pays as much" (seed: u8) {
  options = each(Options { move_limit: 100 }, Options { move_limit: 100, unfinished_reward: 1.0 })
  var search = Search.new(Endless { exit: [1.0, 0.0] }, options), rng = random.new(seed)
  search.run(2, edit rng)
  expect search.root.is_solved() and search.best_move() == leave
}

test "an unfinished reward of 1 isn't compared with the game's wins" (seed: u8) {
  options = Options { move_limit: 150, unfinished_reward: 1.0 }
  var search = Search.new(Endless { exit: [1.0, 0.0], is_tossed: true }, options)
  var rng = random.new(seed)
  search.run(100, edit rng)
  tails = search.root.child(stay)?.visits else 0
  expect search.root.visits == 100 and 0 < tails < 100
  expect_mean(search.root, 0, 1.0)
  expect_mean(search.root, 1, F64(tails) / 100.0)
}

test "a move limit is from 1 up" {
  expect MoveLimit.of(1) == 1 and MoveLimit.of(each(0, -1)) is none
}
