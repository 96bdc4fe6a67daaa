import mcts { Options }
import system { FakeLog, FakeStdout }

test "the example prints what README.md shows" {
  var stdout = FakeStdout.new()
  code = with Console = edit stdout, Log = FakeLog.new() { main() }
  expect code == 0
  expect stdout.out.utf8_lossy().lines() == [
    "take 1: 72 visits, pays 0 to 1",
    "take 2: 47 visits, pays 1 to 1",
    "take 3: 32 visits, pays 0 to 1",
    "expected line: [2, 2, 2, 2, 2]",
    "8 stones left, 47 visits kept",
  ]
}

test "a limit of ten moves changes nothing that the example prints" {
  var search = Search.new(Nim { stones: 10 }, Options { move_limit: 10 }), rng = random.new(1)
  search.run(1000, edit rng)
  expect search.moves()
      .map(stats => (stats.move, stats.visits, stats.bounds.low, stats.bounds.high))
    == [(1, 72, 0.0, 1.0), (2, 47, 1.0, 1.0), (3, 32, 0.0, 1.0)]
  expect search.expected_line() == [2, 2, 2, 2, 2]
  search.advance(search.best_move() else panic("the game isn't over"))
  expect search.position.stones == 8 and search.root.visits == 47
}
