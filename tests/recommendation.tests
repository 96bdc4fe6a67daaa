// Which move is recommended, in the order of preference that src/recommend.stet gives. The
// fifty-turn rule is in patience.tests.
import mcts { Bounds, Node, Options, Reward, Search }
import random
import ./helpers/games { Nim }
import ./helpers/mazes { Maze }
import ./helpers/scripts {
  Script, circling, delayed, draw, ending, go_to, lock, long_game, room, turn,
}
import ./helpers/searching { bounds_of, moves_to_finish, play_through, puzzle, searched }
import ./helpers/tangles { Tangle }

test "it finds the winning move in Nim" (seed: u8) {
  stones = each(5, 6, 7, 9, 10, 11)
  var search = Search.new(Nim { stones }), rng = random.new(seed)
  search.run(2000, edit rng)
  expect search.best_move() == stones % 4
}

test "before any playout, the best move is the first that the game lists" {
  expect Search.new(Nim { stones: 10 }).best_move() == 1
}

// A move that's proven to lose comes last.

test "a move that's proven to lose is only recommended if all are" (maze: Maze, seed: u8) {
  losing_reward = each(Reward(0.0), Reward(0.5))
  var search = Search.new(maze.start(), Options { losing_reward }), rng = random.new(seed)
  for _ in 0..60 {
    best = search.best_move() else return
    mover = search.position.mover()
    hopeful = search.position.moves().filter(move => {
      bounds_of(search.root.child(move), mover).high > losing_reward
    })

    expect hopeful.is_empty() or hopeful.has(best)
    search.run(1, edit rng)
  }
}

test "a move that lets an opponent win is proven to lose, though most playouts win" (seed: u8) {
  blunder = delayed(60, ending([1.0, 0.0]))
  trap = turn(1, List.filled(9, blunder) + [ending([0.0, 1.0])])
  var search = Search.new(turn(0, [trap, delayed(60, ending([0.1, 0.9]))]))
  var rng = random.new(seed)
  search.run(30, edit rng)
  expect search.root.child(0)?.bounds(0) == Bounds.exactly(0.0)
  expect search.best_move() == 1
}

test "unless the options say otherwise, only a reward of 0 is a loss" {
  (reward, best) = each((Reward(0.0), 1), (Reward(1e-9), 0))
  var search = Search.new(turn(0, [ending([reward]), delayed(60, ending([0.0]))]))
  var rng = random.new(1)
  search.run(10, edit rng)
  expect search.best_move() == best
}

// A gamble comes first if it has really paid more than the sure reward.

const take_it = 0
const play_on = 1

fn now_or_later(sure: Reward, later: Reward) -> Script {
  turn(0, [ending([sure]), long_game([later])])
}

test "0.3 is taken at once over a long game that pays 0.3, but not over one that pays 0.301" {
  (playouts, seed) = (each(10, 100, 1000), each(1..=10))
  expect searched(now_or_later(0.3, 0.3), playouts, seed).best_move() == take_it
  expect searched(now_or_later(0.3, 0.301), playouts, seed).best_move() == play_on
}

type Thousandths = Int where 1 <= it <= 999

// The long game ends or is called off, and pays the same either way.
test "a sure reward is given up just for a game that really pays more, however little" (
  thousandths: Thousandths,
  seed: u8,
) {
  sure = Reward(F64(thousandths) / 1000.0 * each(1.0, 1e-30))
  (later, best) = each((sure, take_it), (Reward(sure * (1.0 + 1e-12)), play_on))
  options = each(Options {}, Options { move_limit: 20, unfinished_reward: later })
  var search = Search.new(now_or_later(sure, later), options), rng = random.new(seed)
  for _ in 0..20 {
    search.run(2 + rng.below(20), edit rng)
    expect search.best_move() == best
  }
}

// Of several proven wins, the quickest is taken.

test "a player who can win in one move does, though waiting is a proven win too" {
  game = circling([turn(0, [ending([1.0, 0.0]), turn(1, [go_to(0)])])]).without_deciding_wins()
  (options, playouts) = each((Options { move_limit: 200 }, 100), (Options {}, 10))
  expect moves_to_finish(Search.new(game, options), playouts, each(1..=10), 200) == 1
}

test "it goes straight to an exit that pays 1" {
  (side, options, moves) = each((2, puzzle, 2), (3, puzzle, 4), (3, Options {}, 4))
  expect moves_to_finish(Search.new(room(side, 1.0), options), 1000, each(1..=10), 200) == moves
}

test "in the way to a win, chance is taken to give its slowest outcome" {
  (forced_moves, best) = each((2, 1), (5, 0))
  win = ending([1.0, 0.0])
  game = turn(0, [draw([(3, win), (1, delayed(3, win))]), delayed(forced_moves, win)])
  expect searched(game.without_deciding_wins(), 1000, each(1..=10)).best_move() == best
}

// Whether a tree shows a player how to win in so many moves, whatever chance draws, and whichever
// move another player makes that isn't proven worse for it.
fn wins_within(node: read Node<Int>?, player: Int, moves: Int) -> Bool {
  here = node else return false
  if here.bounds(player).low < 1.0 or moves < 0 { return false }
  quick = here.move_stats().filter(stats => wins_within(here.child(stats.move), player, moves - 1))
  match here.turn() {
    some(:player(mover)) if mover == player => not quick.is_empty()
    some(:player(mover)) =>
      here.move_stats().all(stats => quick.has(stats) or stats.bounds.high < here.bounds(mover).low)
    else => quick.size == here.move_stats().size
  }
}

fn expect_no_quicker_win(search: Search<Script>) {
  some(:player(mover)) = search.root.turn() else return
  best = search.best_move() else panic("it's a player's turn")
  for moves in 0..8 {
    if search.moves().any(stats => wins_within(search.root.child(stats.move), mover, moves)) {
      expect wins_within(search.root.child(best), mover, moves)
    }
  }
}

test "no move is proven to win in fewer moves than the recommended one" (tangle: Tangle, seed: u8) {
  start = Search.new(tangle.start(1.0), Options { move_limit: 8 })
  play_through(start, seed, (edit search, edit rng) => {
    search.run(rng.below(60), edit rng)
    expect_no_quicker_win(search)
  }, most_turns: 10)
}

// Of the moves that are sure of the reward, one that could pay more comes first.

test "it doesn't settle for a reward that another move is sure of, and may beat" (seed: u8) {
  tie = ending([0.5, 0.5])
  loss = ending([0.0, 1.0])
  hidden_win = delayed(60, turn(0, List.filled(40, loss) + [ending([1.0, 0.0])]))
  var search = Search.new(turn(0, [delayed(9, tie), turn(0, [tie, loss, hidden_win])]))
  var rng = random.new(seed)
  while search.root.child(0)?.is_solved() != true { search.run(1, edit rng) }
  while search.root.child(1)?.bounds(0).low != 0.5 { search.run(1, edit rng) }
  expect search.root.child(0)?.bounds(0) == Bounds.exactly(0.5)
  expect search.root.child(1)?.bounds(0) == Bounds { low: 0.5, high: 1.0 }
  expect search.best_move() == 1
}

// Otherwise visits and means decide, unless the search has proven that a mean can't be lived up to.

test "with equal visits, each player is recommended the move that has paid it most" {
  mover = each(0..4)
  favors = List.filled_by(4, favorite => {
    delayed(9, ending(List.filled_by(4, player => if player == favorite { 0.75 } else { 0.25 })))
  })

  var search = Search.new(turn(mover, favors)), rng = random.new(1)
  search.run(4, edit rng)
  expect search.best_move() == mover
}

// Player 0 wins if 30 coin tosses give an odd number of heads.
fn even_game() -> Script {
  var if_odd = ending([1.0, 0.0]), if_even = ending([0.0, 1.0])
  for _ in 0..30 {
    before_odd = draw([(1, if_even), (1, if_odd)])
    if_even = draw([(1, if_odd), (1, if_even)])
    if_odd = before_odd
  }

  if_even
}

// Player 1 wins by force, though nearly all of its moves lose.
fn hidden_loss() -> Script { lock(1, 20, ending([0.0, 1.0]), ending([1.0, 0.0])) }

test "a trap that's proven to pay at most 0.01 isn't chosen over even games" {
  trap = draw([(1, even_game()), (99, hidden_loss())])
  game = turn(0, List.filled(1, trap) + List.filled(20, even_game()))
  search = searched(game, each(1000, 2000), each(1..=10))
  expect search.best_move() is some(1..=20)

  // Its playouts are still reported as they were counted.
  stats = search.moves().first_where(stats => stats.move == 0) else panic("the trap is legal")
  expect stats.bounds.high == 0.01 and stats.visits == search.root.child(0)?.visits
  expect stats.mean_reward is some(mean) and mean > 0.9
}

type Tenths = Int where 1 <= it <= 9

test "a move isn't recommended on a mean that it can't live up to, over one that pays more" (
  escapes: (Tenths, Tenths),
  tenths: Tenths,
  seed: u8,
) {
  // Each trap wins if it escapes the hidden loss. The other moves are long, but always pay the
  // same.
  steady = Reward(F64(tenths) / 10.0 - 0.05)
  var moves = List.filled(each(1, 4), long_game([steady, 0.0]))
  for escape in [escapes.0, escapes.1].first_items(each(1, 2)) {
    moves.push(draw([(escape, long_game([1.0, 0.0])), (10 - escape, hidden_loss())]))
  }

  var search = Search.new(turn(0, moves)), rng = random.new(seed)
  for _ in 0..100 {
    search.run(10, edit rng)
    best = search.moves().first_where(stats => stats.move == search.best_move())
      else panic("the game isn't over")
    if best.mean_reward is some(mean) and mean > best.bounds.high {
      expect best.bounds.high > steady
    }
  }
}
