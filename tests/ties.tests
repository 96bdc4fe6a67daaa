// Moves whose reward is certain for the mover, though another player's tie keeps them unsolved.
import ../mcts { Bounds }
import ./charts { Chart }

// Player 1 picks one of two endings, which only differ for player 2.
fn Chart.add_settlement(edit self) -> Int {
  endings: List<Int> = [@add(:ending([0.6, 0.3, 0.1])), @add(:ending([0.6, 0.3, 0.0]))]
  @add(:turn(1, endings))
}

test "another player's tie doesn't hide a forced win" {
  var chart = Chart { players: 3 }
  won = chart.add(:ending([1.0, 0.0, 0.0]))
  lost = chart.add(:ending([0.0, 0.5, 0.5]))
  settle_or_try: List<Int> = [chart.add_settlement(), chart.add_lock(0, 10, won, lost)]
  start = chart.add(:turn(0, settle_or_try))
  search = chart.searched(start, 1000, each(1..=10))
  expect search.best_move() == 1 and search.root.child(1)?.bounds(0) == Bounds.exactly(1.0)
}

test "a player is expected to settle, though the playouts go to a move that pays it less" {
  var chart = Chart { players: 3 }
  settle_or_play: List<Int> = [chart.add_settlement(), chart.add_long_game([0.0, 0.9, 0.0])]
  quit_or_go_on: List<Int> = [
    chart.add(:ending([0.0, 0.4, 0.0])),
    chart.add(:turn(0, settle_or_play)),
  ]
  start = chart.add(:turn(1, quit_or_go_on))
  expect chart.searched(start, 1000, each(1..=10)).best_move() == 0
}
