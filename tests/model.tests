// Random game trees, and a slow, plain way to work out what best play gives in them.
import mcts { Game, Reward }
import random

pub type Players = Int where 1 <= it <= 4
pub type Depth = Int where 1 <= it <= 4

// One player wins or nobody does; the odd players play the even ones; or each gets 0, 0.5 or 1,
// whatever the others get; or each gets a score of its own, in eighths.
pub type Payment = one_winner | teams | independent | scores

// Each position's moves, turn and rewards are drawn from its id, so ties, early endings and
// several turns in a row are all common.
pub data Maze { id: u32, players: Players, depth: Depth, payment: Payment }

pub data Spot { maze: Maze, id: u64, depth: Int = 0 }

pub fn Maze.start(self) -> Spot { Spot { maze: self, id: @id } }

fn Spot.draw(self, purpose: Int, count: Int) -> Int {
  var rng = random.stream(@id, purpose)
  rng.below(count)
}

pub fn Spot.moves(self) -> List<Int> {
  if @depth == @maze.depth { return [] }
  List.filled_by([0, 1, 2, 2, 3, 3, 3, 4][@draw(0, 8)], move => move)
}

pub fn Spot.mover(self) -> Int { @draw(1, @maze.players) }

pub fn Spot.after(self, move: Int) -> Spot {
  if not @moves().has(move) { panic("the search played an illegal move") }
  var rng = random.stream(@id, 100 + move)
  Spot { maze: @maze, id: rng.next(), depth: @depth + 1 }
}

fn Spot.pay(self, player: Int) -> Reward {
  if not @moves().is_empty() { panic("the search asked for a reward too soon") }
  match @maze.payment {
    :independent => Reward(F64(@draw(3 + player, 3)) / 2.0)
    :scores => Reward(F64(@draw(3 + player, 9)) / 8.0)
    :teams => if @draw(2, 2) == player % 2 { 1.0 } else { 0.0 }
    :one_winner => {
      winner = @draw(2, @maze.players + 1)
      if winner == player { 1.0 } else if winner == @maze.players { 0.5 } else { 0.0 }
    }
  }
}

pub Spot is Game {
  Move = Int

  fn player_count(self) -> Int { @maze.players }
  fn player_to_move(self) -> Int { @mover() }
  fn add_legal_moves(self, edit moves: List<Int>) { moves.append(@moves()) }
  fn play(edit self, move: Int) { self = @after(move) }
  fn reward(self, player: Int) -> Reward { @pay(player) }
  fn win_decides_all(self) -> Bool { @maze.payment is :one_winner | :teams }
}

// Every list of rewards that any play can end in.
pub fn Spot.endings(self) -> List<List<F64>> {
  if @moves().is_empty() { @outcomes() } else { @moves().flat_map(move => @after(move).endings()) }
}

// Every list of rewards that best play can end in, under some way of breaking ties. The mover can
// settle for an outcome of one move if each other move has an outcome that pays it no more.
pub fn Spot.outcomes(self) -> List<List<F64>> {
  if @moves().is_empty() {
    return [List.filled_by(@maze.players, player => F64(@pay(player)))]
  }

  mover = @mover()
  by_move = @moves().map(move => @after(move).outcomes())
  var possible = List<List<F64>>()
  for outcomes in by_move {
    for outcome in outcomes {
      if by_move.all(others => others.any(other => other[mover] <= outcome[mover])) {
        possible.push_unique(outcome)
      }
    }
  }

  possible
}
