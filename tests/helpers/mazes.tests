// Random game trees, with and without chance.
import mcts { Game, Reward, Turn }
import random

pub type Players = Int where 1 <= it <= 4
pub type Depth = Int where 1 <= it <= 4

// One player wins or nobody does; the odd players play the even ones; or each gets 0, 0.5 or 1,
// whatever the others get; or each gets a score of its own, in eighths.
pub type Payment = one_winner | teams | independent | scores

// Each position's moves, turn and rewards are drawn from its id, so ties, early endings and
// several turns in a row are all common.
pub data Maze { id: u32, players: Players, depth: Depth, payment: Payment }

pub data Spot { maze: Maze, id: u64, depth: Int = 0 }

pub fn Maze.start(self) -> Spot { Spot { maze: self, id: @id } }

fn Spot.draw(self, purpose: Int, count: Int) -> Int {
  var rng = random.stream(@id, purpose)
  rng.below(count)
}

pub fn Spot.moves(self) -> List<Int> {
  if @depth == @maze.depth { return [] }
  List.filled_by([0, 1, 2, 2, 3, 3, 3, 4][@draw(0, 8)], move => move)
}

pub fn Spot.mover(self) -> Int { @draw(1, @maze.players) }

pub fn Spot.after(self, move: Int) -> Spot {
  if not @moves().has(move) { panic("the search played an illegal move") }
  var rng = random.stream(@id, 100 + move)
  Spot { maze: @maze, id: rng.next(), depth: @depth + 1 }
}

fn Spot.pay(self, player: Int) -> Reward {
  if not @moves().is_empty() { panic("the search asked for a reward too soon") }
  match @maze.payment {
    :independent => Reward(F64(@draw(3 + player, 3)) / 2.0)
    :scores => Reward(F64(@draw(3 + player, 9)) / 8.0)
    :teams => if @draw(2, 2) == player % 2 { 1.0 } else { 0.0 }
    :one_winner => {
      winner = @draw(2, @maze.players + 1)
      if winner == player { 1.0 } else if winner == @maze.players { 0.5 } else { 0.0 }
    }
  }
}

pub Spot is Game {
  Move = Int

  fn player_count(self) -> Int { @maze.players }
  fn player_to_move(self) -> Int { @mover() }
  fn add_legal_moves(self, edit moves: List<Int>) { moves.append(@moves()) }
  fn play(edit self, move: Int) { self = @after(move) }
  fn reward(self, player: Int) -> Reward { @pay(player) }
  fn win_decides_all(self) -> Bool { @maze.payment is :one_winner | :teams }
}

// A maze in which half the turns are chance's, so it may come first, last or several times running.
pub data Gamble { spot: Spot }

pub fn Gamble.moves(self) -> List<Int> { @spot.moves() }
pub fn Gamble.after(self, move: Int) -> Gamble { Gamble { spot: @spot.after(move) } }
pub fn Gamble.players(self) -> Int { @spot.maze.players }

pub fn Gamble.turn(self) -> Turn {
  if @moves().is_empty() { return :game_over }
  if @spot.id % 2 == 0 { :chance } else { :player(@spot.mover()) }
}

// These total 8, so that no average is rounded, and the tests can be exact.
pub fn Gamble.weights(self) -> List<Int> {
  if @turn() is not :chance { panic("the search asked for a weight on a player's turn") }
  var weights = List.filled(@moves().size, 1), rng = random.stream(@spot.id, 50)
  while weights.sum() < 8 { weights[rng.below(weights.size)] += 1 }
  weights
}

pub Gamble is Game {
  Move = Int

  fn player_count(self) -> Int { @players() }
  fn is_chance_turn(self) -> Bool { @turn() is :chance }
  fn outcome_weight(self, outcome: Int) -> Int { @weights()[outcome] }
  fn add_legal_moves(self, edit moves: List<Int>) { moves.append(@moves()) }
  fn play(edit self, move: Int) { self = @after(move) }
  fn reward(self, player: Int) -> Reward { @spot.reward(player) }
  fn win_decides_all(self) -> Bool { @spot.win_decides_all() }

  fn player_to_move(self) -> Int {
    :player(player) = @turn() else panic("the search asked for a player on chance's turn")
    player
  }
}

// The same maze, with chance in it.
pub fn Maze.gamble(self) -> Gamble { Gamble { spot: @start() } }
