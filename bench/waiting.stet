// A game that can be put off for ever, so its tree is one long line with a proof at every level.
import mcts { Game, Reward }
import ./runs { option, search_and_report }

pub const wait = 0
const stop = 1

// The players take turns to wait or to stop, which pays everybody 0.5.
pub data Waiting { players: Int, turn: Int = 0, is_over: Bool = false }

pub Waiting is Game {
  Move = Int

  fn player_count(self) -> Int { @players }
  fn player_to_move(self) -> Int { @turn }
  fn win_decides_all(self) -> Bool { false }
  fn reward(self, _player: Int) -> Reward { 0.5 }

  fn add_legal_moves(self, edit moves: List<Int>) {
    if not @is_over { moves.extend([wait, stop]) }
  }

  fn play(edit self, move: Int) {
    @is_over = move == stop
    @turn = if @turn + 1 == @players { 0 } else { @turn + 1 }
  }
}

fn main() {
  search_and_report(Waiting { players: option("--players") else 1 })
}
