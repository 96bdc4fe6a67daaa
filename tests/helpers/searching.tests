// Ways to run a search, and to read its tree, that several rules' tests share.
import mcts { Bounds, Game, Node, Search }
import random

// A new search, after one run.
pub fn searched<G: Game>(position: G, playouts: Size, seed: Int) -> Search<G> {
  var search = Search.new(position), rng = random.new(seed)
  search.run(playouts, edit rng)
  search
}

// A player's bounds at a node, which are 0 to 1 if the search hasn't reached it.
pub fn bounds_of(node: read Node<Int>?, player: Int) -> Bounds {
  node?.bounds(player) else Bounds { low: 0.0, high: 1.0 }
}
