// Small games and random sources for the tests to share.
import mcts { Game, RandomSource, Reward }

// Players take turns to remove one to three stones, and whoever takes the last one wins. With two
// players, the one who faces a multiple of four loses.
pub data Nim { stones: Int, players: Int = 2, turn: Int = 0 }

pub Nim is Game {
  Move = Int

  fn player_count(self) -> Int { @players }
  fn player_to_move(self) -> Int { @turn % @players }
  fn win_decides_all(self) -> Bool { true }

  fn add_legal_moves(self, edit moves: List<Int>) {
    for count in 1..=min(3, @stones) { moves.push(count) }
  }

  fn play(edit self, count: Int) {
    require_legal(1 <= count <= min(3, @stones))
    @stones -= count
    @turn += 1
  }

  fn reward(self, player: Int) -> Reward {
    if (@turn - 1).floor_mod(@players) == player { 1.0 } else { 0.0 }
  }
}

fn require_legal(is_legal: Bool) {
  if not is_legal { panic("the search played an illegal move") }
}

// Gives the same number every time, whether or not it's in range.
pub data Stuck { number: Int }

pub Stuck is RandomSource {
  fn number_below(edit self, _count: Size) -> Int { @number }
}

// Always gives the same number, and notes how many it was asked to choose among.
pub data Noting { number: Int, counts: List<Int> = [] }

pub Noting is RandomSource {
  fn number_below(edit self, count: Size) -> Int {
    @counts.push(count)
    @number
  }
}

// The first move, 0 or 1, decides what the game pays. The 60 after it change nothing, and keep the
// search from reaching the end.
pub data Levers { pulled: Int? = none, turn: Int = 0, players: Int = 1, player: Int = 0 }

pub Levers is Game {
  Move = Int

  fn player_count(self) -> Int { @players }
  fn win_decides_all(self) -> Bool { false }

  fn player_to_move(self) -> Int {
    if @turn == 0 { 0 } else { @player }
  }

  fn add_legal_moves(self, edit moves: List<Int>) {
    if @turn <= 60 { moves.extend([0, 1]) }
  }

  fn play(edit self, move: Int) {
    @pulled = @pulled else move
    @turn += 1
  }

  fn reward(self, _player: Int) -> Reward {
    if @pulled == 1 { 0.75 } else { 0.25 }
  }
}
