// Games that are drawn as numbered places with moves between them, so that lines of play can meet
// again, or go round in circles.
import random
import ../mcts { Game, Options, Reward, Search }
import ./model { Players }

// A move is a position in a turn's list of places, or in a draw's list of weights and places.
pub type Place = ending(List<Reward>) | turn(Int, List<Int>) | draw(List<(Int, Int)>)

pub data Chart { players: Int, win_decides_all: Bool = true, places: List<Place> = [] }

// Adds a place, and returns its number.
pub fn Chart.add(edit self, take place: Place) -> Int {
  @places.push(place)
  @places.size - 1
}

// Adds 30 turns of player 0's, with two moves at each, which is too many for a search to prove
// anything about. Returns the first.
pub fn Chart.add_long_game(edit self, rewards: List<Reward>) -> Int {
  var next = @add(:ending(rewards))
  for _ in 0..30 { next = @add(:turn(0, [next, next])) }
  next
}

pub data Token { chart: Frozen<Chart>, at: Int }

pub fn Chart.search_from(self, start: Int, options: Options = Options {}) -> Search<Token> {
  Search.new(Token { chart: Frozen.of(self), at: start }, options)
}

pub Token is Game {
  Move = Int

  fn player_count(self) -> Int { @chart.players }
  fn win_decides_all(self) -> Bool { @chart.win_decides_all }
  fn is_chance_turn(self) -> Bool { @chart.places[@at] is :draw(_) }

  fn player_to_move(self) -> Int {
    :turn(player, _) = @chart.places[@at] else panic("it's no player's turn")
    player
  }

  fn outcome_weight(self, outcome: Int) -> Int {
    :draw(outcomes) = @chart.places[@at] else panic("it isn't chance's turn")
    outcomes[outcome].0
  }

  fn add_legal_moves(self, edit moves: List<Int>) {
    count = match @chart.places[@at] {
      :ending(_) => 0
      :turn(_, next) => next.size
      :draw(outcomes) => outcomes.size
    }

    for move in 0..count { moves.push(move) }
  }

  fn play(edit self, move: Int) {
    @at = match @chart.places[@at] {
      :ending(_) => panic("the game is over")
      :turn(_, next) => next[move]
      :draw(outcomes) => outcomes[move].1
    }
  }

  fn reward(self, player: Int) -> Reward {
    :ending(rewards) = @chart.places[@at] else panic("the game isn't over")
    rewards[player]
  }
}

// A new search, after one run.
pub fn Chart.searched(self, start: Int, playouts: Size, seed: Int) -> Search<Token> {
  var search = @search_from(start), rng = random.new(seed)
  search.run(playouts, edit rng)
  search
}

// Adds ten turns of a player's, and returns the first. It gets through by picking the first move
// every time, and any other pick fails at once.
pub fn Chart.add_lock(edit self, player: Int, moves: Size, opened: Int, failed: Int) -> Int {
  var next = opened
  for _ in 0..10 {
    next = @add(:turn(player, List.filled(1, next) + List.filled(moves - 1, failed)))
  }

  next
}

// A chart of a few places, which starts at 0. Any move may lead to any place, so most have circles.
pub data Tangle { id: u32, players: Players, has_chance: Bool }

// Its endings pay each player `top`, or now and then half of that or nothing.
pub fn Tangle.chart(self, top: Reward) -> Chart {
  var chart = Chart { players: @players, win_decides_all: false }, rng = random.new(@id)
  turns = 2 + rng.below(5)
  size = turns + 1 + rng.below(3)
  for _ in 0..turns {
    next = List.filled_by(1 + rng.below(3), _ => rng.below(size))
    _ = chart.add(
      if @has_chance and rng.below(4) == 0 {
        :draw(next.map(place => (1 + rng.below(3), place)))
      } else {
        :turn(rng.below(@players), next)
      }
    )
  }

  for _ in turns..size {
    shares = List.filled_by(@players, _ => [1.0, 1.0, 1.0, 0.5, 0.0][rng.below(5)])
    _ = chart.add(:ending(shares.map(share => Reward(share * top))))
  }

  chart
}
