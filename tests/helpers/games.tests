// Small games with rules of their own, for several files of tests to share.
import mcts { Game, Reward }

// Players take turns to remove one to three stones, and whoever takes the last one wins. With two
// players, the one who faces a multiple of four loses.
pub data Nim { stones: Int, players: Int = 2, turn: Int = 0 }

pub Nim is Game {
  Move = Int

  fn player_count(self) -> Int { @players }
  fn player_to_move(self) -> Int { @turn % @players }
  fn win_decides_all(self) -> Bool { true }

  fn add_legal_moves(self, edit moves: List<Int>) {
    for count in 1..=min(3, @stones) { moves.push(count) }
  }

  fn play(edit self, count: Int) {
    require_legal(1 <= count <= min(3, @stones))
    @stones -= count
    @turn += 1
  }

  fn reward(self, player: Int) -> Reward {
    if (@turn - 1).floor_mod(@players) == player { 1.0 } else { 0.0 }
  }
}

fn require_legal(is_legal: Bool) {
  if not is_legal { panic("the search played an illegal move") }
}

// The first move, 0 or 1, decides what the game pays. The 60 after it change nothing, and keep the
// search from reaching the end.
pub data Levers { pulled: Int? = none, turn: Int = 0, players: Int = 1, player: Int = 0 }

pub Levers is Game {
  Move = Int

  fn player_count(self) -> Int { @players }
  fn win_decides_all(self) -> Bool { false }

  fn player_to_move(self) -> Int {
    if @turn == 0 { 0 } else { @player }
  }

  fn add_legal_moves(self, edit moves: List<Int>) {
    if @turn <= 60 { moves.extend([0, 1]) }
  }

  fn play(edit self, move: Int) {
    @pulled = @pulled else move
    @turn += 1
  }

  fn reward(self, _player: Int) -> Reward {
    if @pulled == 1 { 0.75 } else { 0.25 }
  }
}

// One throw of two dice. Player 0 wins on 7 or 11, and player 1 otherwise.
pub data Throw { total: Int? = none }

pub Throw is Game {
  Move = Int

  fn player_count(self) -> Int { 2 }
  fn player_to_move(self) -> Int { panic("no player has a turn") }
  fn is_chance_turn(self) -> Bool { true }
  fn outcome_weight(self, total: Int) -> Int { 6 - (total - 7).abs() }
  fn play(edit self, total: Int) { @total = total }
  fn win_decides_all(self) -> Bool { true }

  fn add_legal_moves(self, edit moves: List<Int>) {
    if @total is not none { return }
    for total in 2..=12 { moves.push(total) }
  }

  fn reward(self, player: Int) -> Reward {
    if (@total == 7 or @total == 11) == (player == 0) { 1.0 } else { 0.0 }
  }
}

// Outcome 0 has weight 3, and ends the game with nothing. Outcome 1 has weight 1, and pays 0.8
// after forty choices between two moves.
pub data Detour { drawn: Int? = none, choices: Int = 0 }

pub Detour is Game {
  Move = Int

  fn player_count(self) -> Int { 1 }
  fn player_to_move(self) -> Int { 0 }
  fn is_chance_turn(self) -> Bool { @drawn is none }
  fn outcome_weight(self, outcome: Int) -> Int { [3, 1][outcome] }

  fn reward(self, _player: Int) -> Reward {
    if @drawn == 0 { 0.0 } else { 0.8 }
  }

  fn win_decides_all(self) -> Bool { true }

  fn add_legal_moves(self, edit moves: List<Int>) {
    if @drawn != 0 and @choices < 40 { moves.extend([0, 1]) }
  }

  fn play(edit self, move: Int) {
    if @drawn is none { @drawn = move } else { @choices += 1 }
  }
}
