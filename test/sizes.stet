// Grows trees that are much larger, deeper and wider than those of the other tests.
import mcts { Game, Options, Reward, Search }
import random
import ../demo/connect_four { Board }

// One player makes `length` choices among `width` moves. Only the last matters, and higher is
// better. Chance may make the choices instead, with weights that total as much as they may.
data Corridor { length: Int, width: Int, is_drawn: Bool = false, last: Int = 0 }

Corridor is Game {
  Move = Int

  fn player_count(self) -> Int { 1 }
  fn player_to_move(self) -> Int { 0 }
  fn is_chance_turn(self) -> Bool { @is_drawn }
  fn outcome_weight(self, _outcome: Int) -> Int { 1_000_000_000 / @width }
  fn win_decides_all(self) -> Bool { true }
  fn reward(self, _player: Int) -> Reward { Reward(F64(@last) / F64(@width)) }

  fn add_legal_moves(self, edit moves: List<Int>) {
    if @length == 0 { return }
    for move in 0..@width { moves.push(move) }
  }

  fn play(edit self, move: Int) {
    @length -= 1
    @last = move
  }
}

// One player may stop for a reward by any of the moves below `exits`, or wait and choose again.
data Lobby { reward: Reward, exits: Int = 1, is_over: Bool = false }

Lobby is Game {
  Move = Int

  fn player_count(self) -> Int { 2 }
  fn player_to_move(self) -> Int { 0 }
  fn win_decides_all(self) -> Bool { false }
  fn reward(self, _player: Int) -> Reward { @reward }
  fn play(edit self, move: Int) { @is_over = move < @exits }

  fn add_legal_moves(self, edit moves: List<Int>) {
    if @is_over { return }
    for move in 0..=@exits { moves.push(move) }
  }
}

fn check(holds: Bool, what: Str, start: MonotonicTime) {
  if not holds { panic("failed: {what}") }
  Console.print("{what}: {Clock.monotonic() - start}")
}

fn main() {
  var rng = random.new(1), start = Clock.monotonic()
  var large = Search.new(Board.new(2))
  large.run(1_000_000, edit rng)
  check(large.moves().sum(stats => stats.visits) == 1_000_000, "a million playouts", start)

  start = Clock.monotonic()
  var deep = Search.new(Corridor { length: 10_000, width: 1 })
  deep.run(10_000, edit rng)
  check(deep.root.is_solved() and deep.expected_line().size == 10_000, "10,000 moves deep", start)

  start = Clock.monotonic()
  var wide = Search.new(Corridor { length: 1, width: 10_000 })
  wide.run(10_000, edit rng)
  check(wide.root.is_solved() and wide.best_move() == 9_999, "10,000 moves wide", start)

  start = Clock.monotonic()
  deep = Search.new(Corridor { length: 10_000, width: 1, is_drawn: true })
  deep.run(10_000, edit rng)
  check(deep.root.is_solved() and deep.expected_line().size == 10_000, "10,000 draws deep", start)

  start = Clock.monotonic()
  wide = Search.new(Corridor { length: 1, width: 10_000, is_drawn: true })
  wide.run(1_000_000, edit rng)
  error = (wide.root.bounds(0).low - 0.49995).abs()
  check(wide.root.is_solved() and error <= 1e-12, "10,000 outcomes wide", start)

  start = Clock.monotonic()
  deep = Search.new(Corridor { length: Int.max_value(), width: 1 }, Options { move_limit: 10_000 })
  deep.run(11_000, edit rng)
  is_at_limit = deep.root.visits == 11_000 and deep.expected_line().size == 10_000
  check(is_at_limit, "a tree that reaches a limit of 10,000", start)

  start = Clock.monotonic()
  var long =
    Search.new(Corridor { length: Int.max_value(), width: 2 }, Options { move_limit: 100_000_000 })
  long.run(1, edit rng)
  check(long.root.mean_reward(0) == 0.5, "a playout of 100,000,000 moves", start)

  start = Clock.monotonic()
  var lobby = Search.new(Lobby { reward: 1.0 })
  lobby.run(20_000, edit rng)
  check(lobby.expected_line() == [0], "the quickest win, of ways up to 10,000 moves long", start)

  start = Clock.monotonic()
  lobby = Search.new(Lobby { reward: 0.9 })
  lobby.run(20_000, edit rng)
  check(lobby.expected_line().size == 51, "patience, in a tree that's 10,000 moves deep", start)

  start = Clock.monotonic()
  lobby = Search.new(Lobby { reward: 1.0, exits: 10_000 })
  lobby.run(10_100, edit rng)
  check(lobby.best_move() is some(0..10_000), "the quickest of 10,000 wins", start)
}
