// Games in which a player can wait, or undo a move, played by the recommendations.
import random
import ../mcts { Node, Options, Search }
import ./charts { Chart, Tangle, Token }

// Runs, takes the recommended move and advances, at every turn. Returns how many moves the game
// took, or none if it was still going after `most`.
fn moves_to_finish(take search: Search<Token>, playouts: Size, seed: Int, most: Int) -> Int? {
  var rng = random.new(seed)
  for played in 0..=most {
    search.run(playouts, edit rng)
    search.advance(search.best_move() else return played)
  }

  none
}

test "a player who can win in one move does, though waiting is a proven win too" {
  chart = Chart {
    players: 2,
    win_decides_all: false,
    places: [:turn(0, [2, 1]), :turn(1, [0]), :ending([1.0, 0.0])],
  }

  (options, playouts) = each((Options { move_limit: 200 }, 100), (Options {}, 10))
  expect moves_to_finish(chart.search_from(0, options), playouts, each(1..=10), 200) == 1
}

// Whether a tree shows a player how to win in so many moves, whatever chance draws, and whichever
// move another player makes that isn't proven worse for it.
fn wins_within(node: read Node<Int>?, player: Int, moves: Int) -> Bool {
  here = node else return false
  if here.bounds(player).low < 1.0 or moves < 0 { return false }
  quick = here.move_stats().filter(stats => wins_within(here.child(stats.move), player, moves - 1))
  match here.turn() {
    some(:player(mover)) if mover == player => not quick.is_empty()
    some(:player(mover)) =>
      here.move_stats().all(stats => quick.has(stats) or stats.bounds.high < here.bounds(mover).low)
    else => quick.size == here.move_stats().size
  }
}

test "no move is proven to win in fewer moves than the recommended one" (tangle: Tangle, seed: u8) {
  var search = tangle.chart(1.0).search_from(0, Options { move_limit: 8 }), rng = random.new(seed)
  for _ in 0..10 {
    search.run(rng.below(60), edit rng)
    if search.root.turn() is some(:player(mover)) {
      best = search.best_move() else panic("it's a player's turn")
      for moves in 0..8 {
        if search.moves().any(stats => wins_within(search.root.child(stats.move), mover, moves)) {
          expect wins_within(search.root.child(best), mover, moves)
        }
      }
    }

    search.advance(rng.choice(search.moves())?.move else break)
  }
}
