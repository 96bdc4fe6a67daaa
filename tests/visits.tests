// A node's visits equal its children's visits plus the playouts that stopped there.
import mcts { BadAnswer, Game, Node, Search }
import random
import ./helpers/games { Nim }
import ./helpers/mazes { Maze }
import ./helpers/searching { check_between_runs, moves_of }
import ./helpers/sources { Stuck }

// Checks a node's counts and those below it. The moves are the game's, so that the tree can't hide
// one.
fn expect_visits_add_up<G: Game>(node: Node<G.Move>, position: G) {
  var below = 0
  for move in moves_of(position) {
    child = node.child(move) else continue
    expect child.visits >= 1
    below += child.visits
    var next = copy position
    next.play(move)
    expect_visits_add_up(child, next)
  }

  expect node.visits == node.stopped + below
}

fn expect_counts_agree<G: Game>(search: Search<G>) {
  expect_visits_add_up(search.root, search.position)
}

test "each node's visits are its children's plus those that stopped there" (
  seed: u8,
  playouts: u8,
) {
  var search = Search.new(Nim { stones: 40, players: each(1, 2, 5) }), rng = random.new(seed)
  search.run(playouts, edit rng)
  expect search.root.visits == playouts
  expect_counts_agree(search)
}

test "visits add up all through a game, with or without chance" (maze: Maze, seed: u8) {
  check_between_runs(maze.start(), seed, search => expect_counts_agree(search))
  check_between_runs(maze.gamble(), seed, search => expect_counts_agree(search))
}

test "a playout that fails isn't counted, and the search can go on" {
  var search = Search.new(Nim { stones: 40 }), rng = random.new(1), broken = Stuck { number: 7 }
  search.run(50, edit rng)
  expect search.run(1, edit broken) fails BadAnswer.random_number(7)
  search.run(50, edit rng)
  expect search.root.visits == 100
  expect_counts_agree(search)
}
