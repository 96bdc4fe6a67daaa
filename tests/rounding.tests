// A sure reward, against a mean that has only been rounded up past it.
import ../mcts { Reward }
import ./charts { Chart }

const take_it = 0
const play_on = 1

fn choice_after(playouts: Size, sure: Reward, later: Reward, seed: Int) -> Int? {
  var chart = Chart { players: 1 }
  moves: List<Int> = [chart.add(:ending([sure])), chart.add_long_game([later])]
  start = chart.add(:turn(0, moves))
  chart.searched(start, playouts, seed).best_move()
}

test "0.3 is taken at once over a long game that pays 0.3, but not over one that pays 0.301" {
  (playouts, seed) = (each(10, 100, 1000), each(1..=10))
  expect choice_after(playouts, 0.3, 0.3, seed) == take_it
  expect choice_after(playouts, 0.3, 0.301, seed) == play_on
}
