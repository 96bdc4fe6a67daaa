// Moves that do well in random play, until the search proves that they can't pay that much.
import mcts { Reward, Search }
import random
import ./helpers/scripts { Script, draw, ending, lock, long_game, turn }
import ./helpers/searching { searched }

// Player 0 wins if 30 coin tosses give an odd number of heads.
fn even_game() -> Script {
  var if_odd = ending([1.0, 0.0]), if_even = ending([0.0, 1.0])
  for _ in 0..30 {
    before_odd = draw([(1, if_even), (1, if_odd)])
    if_even = draw([(1, if_odd), (1, if_even)])
    if_odd = before_odd
  }

  if_even
}

// Player 1 wins by force, though nearly all of its moves lose.
fn hidden_loss() -> Script { lock(1, 20, ending([0.0, 1.0]), ending([1.0, 0.0])) }

test "a trap that's proven to pay at most 0.01 isn't chosen over even games" {
  trap = draw([(1, even_game()), (99, hidden_loss())])
  game = turn(0, List.filled(1, trap) + List.filled(20, even_game()))
  search = searched(game, each(1000, 2000), each(1..=10))
  expect search.best_move() is some(1..=20)

  // Its playouts are still reported as they were counted.
  stats = search.moves().first_where(stats => stats.move == 0) else panic("the trap is legal")
  expect stats.bounds.high == 0.01 and stats.visits == search.root.child(0)?.visits
  expect stats.mean_reward is some(mean) and mean > 0.9
}

type Tenths = Int where 1 <= it <= 9

test "a move isn't recommended on a mean that it can't live up to, over one that pays more" (
  escapes: (Tenths, Tenths),
  tenths: Tenths,
  seed: u8,
) {
  // Each trap wins if it escapes the hidden loss. The other moves are long, but always pay the
  // same.
  steady = Reward(F64(tenths) / 10.0 - 0.05)
  var moves = List.filled(each(1, 4), long_game([steady, 0.0]))
  for escape in [escapes.0, escapes.1].first_items(each(1, 2)) {
    moves.push(draw([(escape, long_game([1.0, 0.0])), (10 - escape, hidden_loss())]))
  }

  var search = Search.new(turn(0, moves)), rng = random.new(seed)
  for _ in 0..100 {
    search.run(10, edit rng)
    best = search.moves().first_where(stats => stats.move == search.best_move())
      else panic("the game isn't over")
    if best.mean_reward is some(mean) and mean > best.bounds.high {
      expect best.bounds.high > steady
    }
  }
}
