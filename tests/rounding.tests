// A sure reward, against a mean that has only been rounded up past it.
import mcts { Options, Reward, Search }
import random
import ./helpers/scripts { Script, ending, long_game, turn }
import ./helpers/searching { searched }

const take_it = 0
const play_on = 1

fn now_or_later(sure: Reward, later: Reward) -> Script {
  turn(0, [ending([sure]), long_game([later])])
}

test "0.3 is taken at once over a long game that pays 0.3, but not over one that pays 0.301" {
  (playouts, seed) = (each(10, 100, 1000), each(1..=10))
  expect searched(now_or_later(0.3, 0.3), playouts, seed).best_move() == take_it
  expect searched(now_or_later(0.3, 0.301), playouts, seed).best_move() == play_on
}

type Thousandths = Int where 1 <= it <= 999

// The long game ends or is called off, and pays the same either way.
test "a sure reward is given up just for a game that really pays more, however little" (
  thousandths: Thousandths,
  seed: u8,
) {
  sure = Reward(F64(thousandths) / 1000.0 * each(1.0, 1e-30))
  (later, best) = each((sure, take_it), (Reward(sure * (1.0 + 1e-12)), play_on))
  options = each(Options {}, Options { move_limit: 20, unfinished_reward: later })
  var search = Search.new(now_or_later(sure, later), options), rng = random.new(seed)
  for _ in 0..20 {
    search.run(2 + rng.below(20), edit rng)
    expect search.best_move() == best
  }
}
