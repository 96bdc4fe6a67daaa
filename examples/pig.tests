import mcts { Node }
import system { FakeLog, FakeStdout }

test "the example plays one whole game" {
  var stdout = FakeStdout.new()
  code = with Console = edit stdout, Log = FakeLog.new() { main() }
  expect code == 0
  expect stdout.out.utf8_lossy().lines() == [
    "player 0 is sure of 0.59, and chooses to roll",
    "the die shows face(1)",
    "player 1 is sure of 0.60, and chooses to roll",
    "the die shows face(4)",
    "player 1 is sure of 0.72, and chooses to roll",
    "the die shows face(3)",
    "player 1 is sure of 0.81, and chooses to roll",
    "the die shows face(5)",
    "player 1 has won",
  ]
}

// A position at a player's turn: its own score, its opponent's, and its turn total.
type Standing = (Int, Int, Int)

// Each standing's chance of a win under best play, by value iteration. This goes by the rules of
// Pig, and uses neither the search nor the example's moves.
data Chances { target: Int, of: Map<Standing, F64> }

fn Chances.new(target: Int) -> Chances {
  var chances = Chances { target, of: Map() }
  for _ in 0..200 {
    for own in 0..target {
      for other in 0..target {
        for total in 0..target - own {
          by_holding = if total == 0 { 0.0 } else { 1.0 - chances.at(other, own + total, 0) }
          chances.of[(own, other, total)] = max(chances.by_rolling(own, other, total), by_holding)
        }
      }
    }
  }

  chances
}

fn Chances.at(self, own: Int, other: Int, total: Int) -> F64 {
  if own + total >= @target { 1.0 } else { @of.get((own, other, total)) else 0.5 }
}

fn Chances.by_rolling(self, own: Int, other: Int, total: Int) -> F64 {
  var sum = 1.0 - @at(other, own, 0)
  for pips in 2..=6 { sum += @at(own, other, total + pips) }
  sum / 6.0
}

fn expect_tree_encloses(chances: Chances, node: Node<Action>, pig: Pig) {
  own = pig.scores[pig.turn]
  other = pig.scores[1 - pig.turn]
  chance = if pig.is_rolling {
    chances.by_rolling(own, other, pig.total)
  } else {
    chances.at(own, other, pig.total)
  }

  for (player, expected) in [(pig.turn, chance), (1 - pig.turn, 1.0 - chance)] {
    expect node.bounds(player).low - 1e-12 <= expected <= node.bounds(player).high + 1e-12
  }

  for stats in node.move_stats() {
    child = node.child(stats.move) else continue
    var next = pig
    next.play(stats.move)
    expect_tree_encloses(chances, child, next)
  }
}

test "the bounds enclose best play after every playout, and the mean comes near it" {
  set_time_limit(120s)
  chances = Chances.new(10)
  best = chances.at(0, 0, 0)
  expect best.to_fixed(6) == "0.709424"

  var search = Search.new(Pig { target: 10 }), rng = random.new(each(1..=3))
  for _ in 0..100_000 {
    search.run(1, edit rng)
    expect search.root.bounds(0).low <= best <= search.root.bounds(0).high
  }

  expect search.root.mean_reward(0) is some(mean) and (mean - best).abs() <= 0.03
  expect_tree_encloses(chances, search.root, search.position)
}

test "it rolls with little at stake, and holds with a lot" {
  set_time_limit(120s)
  (total, best) = each((4, Action.roll), (40, Action.hold))
  var search = Search.new(Pig { target: 50, total }), rng = random.new(each(1..=3))
  search.run(20_000, edit rng)
  expect search.best_move() == best
}
