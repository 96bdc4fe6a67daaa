// A game in which only chance moves, so its tree is one long line of draws.
import mcts { Game, Reward }
import ./runs { search_and_report }

// Chance draws its only outcome this many times, and the player is then paid 0.5.
data Drawn { draws_left: Int }

Drawn is Game {
  Move = Int

  fn player_count(self) -> Int { 1 }
  fn player_to_move(self) -> Int { 0 }
  fn is_chance_turn(self) -> Bool { true }
  fn win_decides_all(self) -> Bool { false }
  fn reward(self, _player: Int) -> Reward { 0.5 }
  fn play(edit self, _outcome: Int) { @draws_left -= 1 }

  fn add_legal_moves(self, edit moves: List<Int>) {
    if @draws_left > 0 { moves.push(0) }
  }
}

fn main() { search_and_report(Drawn { draws_left: 10_000 }) }
