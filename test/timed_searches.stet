// Checks the answers of searches that bench/compare.py times. Nothing here goes by the clock.
import mcts { Options, Search }
import random
import ../bench/forced { Forced }
import ../bench/waiting { Waiting, wait }
import ../demo/connect_four { Board }

fn goes_on_waiting(players: Int, playouts: Size, options: Options) -> Bool {
  var search = Search.new(Waiting { players }, options), rng = random.new(1)
  search.run(playouts, edit rng)
  search.root.visits == playouts and search.best_move() == wait
}

fn stops_once_forced_moves_are_solved() -> Bool {
  var search = Search.new(Forced { moves_left: 10_000 }), rng = random.new(1)
  search.run(15_000, edit rng)
  search.root.visits == 10_000 and search.root.is_solved() and search.expected_line().size == 10_000
}

// This is the game that `demo 2 200000 1` plays, which depends on where every playout goes.
fn plays_the_same_connect_four() -> Bool {
  var search = Search.new(Board.new(2)), rng = random.new(1), columns = ""
  loop {
    search.run(200_000, edit rng)
    column = search.best_move() else break
    columns.add_int(column)
    search.advance(column)
  }

  columns == "4444767772222424111766665535267111355533"
}

fn check(what: Str, holds: Bool) {
  if not holds { panic("failed: {what}") }
}

fn main() {
  check("one player who can wait", goes_on_waiting(1, 200_000, Options { move_limit: 200 }))
  check("two players who can wait", goes_on_waiting(2, 200_000, Options { move_limit: 200 }))
  check("waiting with no move limit", goes_on_waiting(1, 10_000, Options {}))
  check("10,000 forced moves", stops_once_forced_moves_are_solved())
  check("a whole game of Connect Four", plays_the_same_connect_four())
}
