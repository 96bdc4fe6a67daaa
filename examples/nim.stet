import mcts { Game, Reward, Search }
import random

// Two players take turns to remove one to three stones, and whoever takes the last one wins.
data Nim { stones: Int, turn: Int = 0 }

Nim is Game {
  Move = Int

  fn player_count(self) -> Int { 2 }
  fn player_to_move(self) -> Int { @turn }
  fn win_decides_all(self) -> Bool { true }

  fn reward(self, player: Int) -> Reward {
    if player == @turn { 0.0 } else { 1.0 }
  }

  fn add_legal_moves(self, edit moves: List<Int>) {
    for count in 1..=min(3, @stones) { moves.push(count) }
  }

  fn play(edit self, count: Int) {
    @stones -= count
    @turn = 1 - @turn
  }
}

fn main() {
  var search = Search.new(Nim { stones: 10 }), rng = random.new(1)
  search.run(1000, edit rng)
  for stats in search.moves() {
    Console.print(
      "take {stats.move}: {stats.visits} visits, pays {stats.bounds.low} to {stats.bounds.high}"
    )
  }

  Console.print("expected line: {search.expected_line()}")

  // Advance for every player's moves. What's known about the new position is kept.
  search.advance(search.best_move() else return)
  Console.print("{search.position.stones} stones left, {search.root.visits} visits kept")
}
