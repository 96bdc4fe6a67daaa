// A game in which nothing is ever proven, so a playout weighs two moves at every level. With no
// exploration its tree is one long line, and otherwise it's broad and shallow.
import mcts { Game, Reward }
import ./runs { search_and_report }

// One player chooses between two moves that change nothing. It needs a move limit.
data Endless {}

Endless is Game {
  Move = Int

  fn player_count(self) -> Int { 1 }
  fn player_to_move(self) -> Int { 0 }
  fn win_decides_all(self) -> Bool { false }
  fn reward(self, _player: Int) -> Reward { panic("the game never ends") }
  fn add_legal_moves(self, edit moves: List<Int>) { moves.extend([0, 1]) }
  fn play(edit self, _move: Int) {}
}

fn main() { search_and_report(Endless {}) }
