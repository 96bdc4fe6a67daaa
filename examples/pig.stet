import mcts { Game, Reward, Search }
import random

// Two players race to a target. Each roll adds to the turn's total, and holding banks it, but a one
// loses it and ends the turn.
data Pig {
  target: Int,
  scores: [Int; 2] = [0, 0],
  turn: Int = 0,
  total: Int = 0,
  is_rolling: Bool = false,
}

type Action = roll | hold | face(Int)

Pig is Game {
  Move = Action

  fn player_count(self) -> Int { 2 }
  fn player_to_move(self) -> Int { @turn }
  fn is_chance_turn(self) -> Bool { @is_rolling }
  fn outcome_weight(self, _outcome: Action) -> Int { 1 }
  fn win_decides_all(self) -> Bool { true }

  fn reward(self, player: Int) -> Reward {
    if player == @turn { 1.0 } else { 0.0 }
  }

  fn add_legal_moves(self, edit moves: List<Action>) {
    if @is_rolling {
      for pips in 1..=6 { moves.push(:face(pips)) }
    } else if @scores[@turn] + @total < @target {
      moves.push(:roll)
      if @total > 0 { moves.push(:hold) }
    }
  }

  fn play(edit self, action: Action) {
    @is_rolling = action is :roll
    match action {
      :roll => {}
      :hold => @end_turn(@total)
      :face(1) => @end_turn(0)
      :face(pips) => @total += pips
    }
  }
}

fn Pig.end_turn(edit self, banked: Int) {
  @scores[@turn] += banked
  @total = 0
  @turn = 1 - @turn
}

fn main() {
  var search = Search.new(Pig { target: 10 }), rng = random.new(1)
  loop {
    // With real dice, advance by the face that came up instead.
    if search.draw_outcome(edit rng) is some(outcome) {
      Console.print("the die shows {outcome}")
      search.advance(outcome)
      continue
    }

    search.run(10_000, edit rng)
    move = search.best_move() else break
    player = search.position.turn
    bounds = search.root.bounds(player)
    Console.print("player {player} is sure of {bounds.low.to_fixed(2)}, and chooses to {move}")
    search.advance(move)
  }

  Console.print("player {search.position.turn} has won")
}
