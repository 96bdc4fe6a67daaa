// Games in which a player can wait, or undo a move, played by the recommendations.
import random
import ../mcts { Options, Search }
import ./charts { Chart, Token }

// Runs, takes the recommended move and advances, at every turn. Returns how many moves the game
// took, or none if it was still going after `most`.
fn moves_to_finish(take search: Search<Token>, playouts: Size, seed: Int, most: Int) -> Int? {
  var rng = random.new(seed)
  for played in 0..=most {
    search.run(playouts, edit rng)
    search.advance(search.best_move() else return played)
  }

  none
}

test "a player who can win in one move does, though waiting is a proven win too" {
  chart = Chart {
    players: 2,
    win_decides_all: false,
    places: [:turn(0, [2, 1]), :turn(1, [0]), :ending([1.0, 0.0])],
  }

  (options, playouts) = each((Options { move_limit: 200 }, 100), (Options {}, 10))
  expect moves_to_finish(chart.search_from(0, options), playouts, each(1..=10), 200) == 1
}
