// Moves whose reward is certain for the mover, though another player's tie keeps them unsolved.
import mcts { Bounds, Node, Search }
import random
import ./helpers/mazes { Gamble, Maze }
import ./helpers/scripts { Script, ending, lock, long_game, turn }
import ./helpers/searching { searched }

// Player 1 picks one of two endings, which only differ for player 2.
fn settlement() -> Script { turn(1, [ending([0.6, 0.3, 0.1]), ending([0.6, 0.3, 0.0])]) }

test "another player's tie doesn't hide a forced win" {
  forced_win = lock(0, 10, ending([1.0, 0.0, 0.0]), ending([0.0, 0.5, 0.5]))
  search = searched(turn(0, [settlement(), forced_win]), 1000, each(1..=10))
  expect search.best_move() == 1 and search.root.child(1)?.bounds(0) == Bounds.exactly(1.0)
}

test "a player is expected to settle, though the playouts go to a move that pays it less" {
  settle_or_play = turn(0, [settlement(), long_game([0.0, 0.9, 0.0])])
  quit_or_go_on = turn(1, [ending([0.0, 0.4, 0.0]), settle_or_play])
  expect searched(quit_or_go_on, 1000, each(1..=10)).best_move() == 0
}

// Follows one playout down the tree, by the visits that it added.
fn expect_no_waste(before: Node<Int>, after: Node<Int>) {
  moves = before.move_stats()
  taken =
    moves.first_where(stats => (after.child(stats.move)?.visits else 0) > stats.visits) else return
  if before.turn() is some(:player(_)) and taken.bounds.low == taken.bounds.high {
    expect moves.all(other => other.bounds.high <= taken.bounds.high)
  }

  expect_no_waste(before.child(taken.move) else return, after.child(taken.move) else return)
}

test "no playout goes to a move that's certain for the mover, while another could pay it more" (
  maze: Maze,
  seed: u8,
) {
  // Ties are commonest where each player's reward has nothing to do with the others'.
  spot = each(maze, Maze { ..maze, players: 3, depth: 4, payment: :independent }).start()
  var plain = Search.new(spot), lucky = Search.new(Gamble { spot }), rng = random.new(seed)
  for _ in 0..80 {
    (plain_before, lucky_before) = (plain.root, lucky.root)
    plain.run(1, edit rng)
    lucky.run(1, edit rng)
    expect_no_waste(plain_before, plain.root)
    expect_no_waste(lucky_before, lucky.root)
  }
}
