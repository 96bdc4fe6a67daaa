// A game with no choices, so its tree is one long line, and nothing is proven until its end.
import mcts { Game, Reward }
import ./runs { search_and_report }

// One player makes this many forced moves, and is then paid 0.5.
pub data Forced { moves_left: Int }

pub Forced is Game {
  Move = Int

  fn player_count(self) -> Int { 1 }
  fn player_to_move(self) -> Int { 0 }
  fn win_decides_all(self) -> Bool { false }
  fn reward(self, _player: Int) -> Reward { 0.5 }
  fn play(edit self, _move: Int) { @moves_left -= 1 }

  fn add_legal_moves(self, edit moves: List<Int>) {
    if @moves_left > 0 { moves.push(0) }
  }
}

fn main() { search_and_report(Forced { moves_left: 10_000 }) }
