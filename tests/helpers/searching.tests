// Ways to run a search, and to read its tree, that several rules' tests share.
import mcts { Bounds, Game, Node, Options, Search }
import random
import ./scripts { Script }

// A new search, after one run.
pub fn searched<G: Game>(position: G, playouts: Size, seed: Int) -> Search<G> {
  var search = Search.new(position), rng = random.new(seed)
  search.run(playouts, edit rng)
  search
}

// Plays a game to its end by random moves, and calls `at_each_turn` first in every position.
pub fn play_through<G: Game>(
  take search: Search<G>,
  seed: Int,
  at_each_turn: fn(edit Search<G>, edit random.Rng),
  most_turns: Int = Int.max_value(),
) {
  var rng = random.new(seed)
  for _ in 0..most_turns {
    at_each_turn(edit search, edit rng)
    search.advance(rng.choice(moves_of(search.position)) else break)
  }
}

// Plays a game through, with four short runs at each turn, and checks it before and after each.
pub fn check_between_runs<G: Game>(position: G, seed: Int, check: fn(Search<G>)) {
  play_through(Search.new(position), seed, (edit search, edit rng) => {
    check(search)
    for _ in 0..4 {
      search.run(rng.below(25), edit rng)
      check(search)
    }
  })
}

// The legal moves, by the game's own account.
pub fn moves_of<G: Game>(position: G) -> List<G.Move> {
  var moves = List<G.Move>()
  position.add_legal_moves(edit moves)
  moves
}

// A player's bounds at a node, which are 0 to 1 if the search hasn't reached it.
pub fn bounds_of(node: read Node<Int>?, player: Int) -> Bounds {
  node?.bounds(player) else Bounds { low: 0.0, high: 1.0 }
}

// Runs, takes the recommended move and advances, at every turn. Returns how many moves the game
// took, or none if it was still going after `most`.
pub fn moves_to_finish(take search: Search<Script>, playouts: Size, seed: Int, most: Int) -> Int? {
  var rng = random.new(seed)
  for played in 0..=most {
    search.run(playouts, edit rng)
    search.advance(search.best_move() else return played)
  }

  none
}

// A game that isn't over soon pays nothing.
pub const puzzle = Options { move_limit: 20, unfinished_reward: 0.0 }
