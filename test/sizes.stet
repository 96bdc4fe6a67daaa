// Grows trees that are much larger, deeper and wider than those of the other tests.
import mcts { BadAnswer, Game, Options, Reward, Search }
import random
import ../demo/connect_four { Board }

// One player makes `length` choices among `width` moves. Only the last matters, and higher is
// better. Chance may make the choices instead, with weights that total as much as they may.
data Corridor { length: Int, width: Int, is_drawn: Bool = false, last: Int = 0 }

Corridor is Game {
  Move = Int

  fn player_count(self) -> Int { 1 }
  fn player_to_move(self) -> Int { 0 }
  fn is_chance_turn(self) -> Bool { @is_drawn }
  fn outcome_weight(self, _outcome: Int) -> Int { 1_000_000_000 / @width }
  fn win_decides_all(self) -> Bool { true }
  fn reward(self, _player: Int) -> Reward { Reward(F64(@last) / F64(@width)) }

  fn add_legal_moves(self, edit moves: List<Int>) {
    if @length == 0 { return }
    for move in 0..@width { moves.push(move) }
  }

  fn play(edit self, move: Int) {
    @length -= 1
    @last = move
  }
}

// Player 0 may stop by any of the moves below `exits`, or wait and choose again. Player 1 never has
// a turn, and gets the same reward.
data Lobby { reward: Reward, exits: Int = 1, is_over: Bool = false }

Lobby is Game {
  Move = Int

  fn player_count(self) -> Int { 2 }
  fn player_to_move(self) -> Int { 0 }
  fn win_decides_all(self) -> Bool { false }
  fn reward(self, _player: Int) -> Reward { @reward }
  fn play(edit self, move: Int) { @is_over = move < @exits }

  fn add_legal_moves(self, edit moves: List<Int>) {
    if @is_over { return }
    for move in 0..=@exits { moves.push(move) }
  }
}

fn searched<G: Game>(position: G, playouts: Size, options: Options = Options {}) -> Search<G> {
  var search = Search.new(position, options), rng = random.new(1)
  search.run(playouts, edit rng)
  search
}

fn counts_a_million_playouts() -> Bool {
  searched(Board.new(2), 1_000_000).moves().sum(stats => stats.visits) == 1_000_000
}

fn solves_a_deep_game(is_drawn: Bool) -> Bool {
  search = searched(Corridor { length: 10_000, width: 1, is_drawn }, 10_000)
  search.root.is_solved() and search.expected_line().size == 10_000
}

fn solves_a_wide_turn() -> Bool {
  search = searched(Corridor { length: 1, width: 10_000 }, 10_000)
  search.root.is_solved() and search.best_move() == 9_999
}

fn solves_a_wide_draw() -> Bool {
  search = searched(Corridor { length: 1, width: 10_000, is_drawn: true }, 1_000_000)
  search.root.is_solved() and (search.root.bounds(0).low - 0.49995).abs() <= 1e-12
}

fn grows_to_the_move_limit() -> Bool {
  endless = Corridor { length: Int.max_value(), width: 1 }
  search = searched(endless, 11_000, Options { move_limit: 10_000 })
  search.root.visits == 11_000 and search.expected_line().size == 10_000
}

fn calls_off_a_long_playout() -> Bool {
  endless = Corridor { length: Int.max_value(), width: 2 }
  searched(endless, 1, Options { move_limit: 100_000_000 }).root.mean_reward(0) == 0.5
}

fn takes_the_quickest_of_long_wins() -> Bool {
  searched(Lobby { reward: 1.0 }, 20_000).expected_line() == [0]
}

fn takes_the_quickest_of_many_wins() -> Bool {
  searched(Lobby { reward: 1.0, exits: 10_000 }, 10_100).best_move() is some(0..10_000)
}

fn loses_patience_in_a_deep_tree() -> Bool {
  searched(Lobby { reward: 0.9 }, 20_000).expected_line().size == 51
}

// Runs a check, and prints how long it took.
fn check(what: Str, holds: fn() -> Bool fails BadAnswer) {
  start = Clock.monotonic()
  if not holds() { panic("failed: {what}") }
  Console.print("{what}: {Clock.monotonic() - start}")
}

fn main() {
  check("a million playouts", counts_a_million_playouts)
  check("10,000 moves deep", () => solves_a_deep_game(is_drawn: false))
  check("10,000 draws deep", () => solves_a_deep_game(is_drawn: true))
  check("10,000 moves wide", solves_a_wide_turn)
  check("10,000 outcomes wide", solves_a_wide_draw)
  check("a tree that reaches a limit of 10,000", grows_to_the_move_limit)
  check("a playout of 100,000,000 moves", calls_off_a_long_playout)
  check("the quickest win, of ways up to 10,000 moves long", takes_the_quickest_of_long_wins)
  check("the quickest of 10,000 wins", takes_the_quickest_of_many_wins)
  check("patience, in a tree that's 10,000 moves deep", loses_patience_in_a_deep_tree)
}
