// Ways to run a search, and to read its tree, that several rules' tests share.
import mcts { Game, Search }
import random

// A new search, after one run.
pub fn searched<G: Game>(position: G, playouts: Size, seed: Int) -> Search<G> {
  var search = Search.new(position), rng = random.new(seed)
  search.run(playouts, edit rng)
  search
}
