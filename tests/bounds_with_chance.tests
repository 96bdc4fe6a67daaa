// What the search proves in games with chance, and that neither luck nor rounding passes for proof.
import mcts { Bounds, Node, Reward, Search, Turn }
import random
import ./helpers/games { Throw }
import ./helpers/mazes { Gamble, Maze }
import ./helpers/models { best_play, expectation }
import ./helpers/scripts { Script, coin_or_split, draw, ending, turn }
import ./helpers/searching { bounds_of, check_between_runs }
import ./helpers/sources { Listed, Stuck }

test "whatever was drawn, best play's expected rewards are within every node's bounds" (
  maze: Maze,
  seed: u8,
) {
  var ties = random.new(seed)
  check_between_runs(maze.gamble(), seed, search => {
    for _ in 0..3 { _ = best_play(search.position, search.root, edit ties) }
  })
}

fn expect_averages(node: Node<Int>, gamble: Gamble) {
  if node.turn() == Turn.chance {
    for player in 0..gamble.players() {
      Bounds { low, high } = node.bounds(player)
      expect low == expectation(gamble, move => bounds_of(node.child(move), player).low)
      expect high == expectation(gamble, move => bounds_of(node.child(move), player).high)
    }
  }

  for move in gamble.moves() {
    expect_averages(node.child(move) else continue, gamble.after(move))
  }
}

test "chance's bounds are its outcomes' average, at every node" (maze: Maze, seed: u8) {
  check_between_runs(maze.gamble(), seed, search => expect_averages(search.root, search.position))
}

test "a small game for two, with one winner, gets solved" (maze: Maze, seed: u8) {
  small = Maze { ..maze, players: 2, depth: min(maze.depth, 3), payment: :one_winner }
  var search = Search.new(small.gamble()), rng = random.new(seed)
  search.run(100_000, edit rng)
  expect search.root.is_solved()
  _ = best_play(search.position, search.root, edit rng)
}

fn expect_bounds_near(node: Node<Int>, player: Int, low: F64, high: F64) {
  bounds = node.bounds(player)
  expect (bounds.low - low).abs() <= 1e-12 and (bounds.high - high).abs() <= 1e-12
}

fn die(faces: [Reward]) -> Script { draw(faces.map(reward => (1, ending([reward])))) }

test "a die is weighed against a sure reward" (seed: u8) {
  (sure, value, best) = each((Reward(0.6), 0.6, 0), (Reward(0.3), 1.0 / 3.0, 1))
  game = turn(0, [ending([sure]), die([0.0, 0.0, 0.0, 0.0, 1.0, 1.0])])
  var search = Search.new(game), rng = random.new(seed)
  search.run(1000, edit rng)
  expect search.root.is_solved() and search.best_move() == best
  expect_bounds_near(search.root, 0, value, value)
}

test "one throw proves only its own share" {
  var search = Search.new(Throw {}), seven = Stuck { number: 15 }
  search.run(1, edit seven)
  expect search.root.child(7)?.visits == 1
  expect_bounds_near(search.root, 0, 1.0 / 6.0, 1.0)
  expect_bounds_near(search.root, 1, 0.0, 5.0 / 6.0)
}

test "a throw is solved once all its outcomes are" (seed: u8) {
  var search = Search.new(Throw {}), rng = random.new(seed)
  search.run(2000, edit rng)
  expect search.root.is_solved()
  expect_bounds_near(search.root, 0, 2.0 / 9.0, 2.0 / 9.0)
  expect_bounds_near(search.root, 1, 7.0 / 9.0, 7.0 / 9.0)
}

fn almost_sure_win(otherwise: Script) -> Script {
  draw([(1, otherwise), (999_999_999, ending([1.0]))])
}

test "a thousand wins don't prove a win" {
  var search = Search.new(almost_sure_win(ending([0.0]))), rng = random.new(1)
  search.run(1000, edit rng)
  expect search.root.visits == 1000 and search.root.mean_reward(0) == 1.0
  expect_bounds_near(search.root, 0, 0.999999999, 1.0)
  expect not search.root.is_solved()
}

test "a loss that's too unlikely for a float still keeps the value below 1" {
  var search = Search.new(almost_sure_win(almost_sure_win(ending([0.0]))))
  var source = Listed { numbers: [1, 0, 1, 0, 1, 0, 0] }
  search.run(3, edit source)
  expect search.root.bounds(0).low < 1.0 and not search.root.is_solved()
  search.run(1, edit source)
  expect search.root.is_solved() and search.root.bounds(0).high < 1.0
  expect_bounds_near(search.root, 0, 1.0, 1.0)
}

test "a die whose faces all pay the same is worth exactly that" (seed: u8) {
  var search = Search.new(die(List.filled(6, Reward(0.1)))), rng = random.new(seed)
  search.run(1000, edit rng)
  expect search.root.bounds(0) == Bounds.exactly(0.1)
}

test "a solved value is the same to the last digit, whatever was drawn" (seed: u8) {
  game = die([0.1, 0.7, 0.2, 0.9, 0.3, 0.6])
  var search = Search.new(game), rng = random.new(seed)
  var other = Search.new(game), other_rng = random.new(1000)
  search.run(1000, edit rng)
  other.run(1000, edit other_rng)
  expect search.root.is_solved() and search.root.bounds(0) == other.root.bounds(0)
}

// Player 0 gets one of these rewards at random, and player 1 gets the same whichever it is.
fn die_with_side_payment(faces: [Reward], side_payment: Reward) -> Script {
  draw(faces.map(reward => (1, ending([reward, side_payment]))))
}

test "rounding can break a tie, and the other players' bounds follow the move that it favors" (
  seed: u8,
) {
  // Added up in these two orders, the same faces differ in the last digit.
  rising = die_with_side_payment([0.1, 0.2, 0.3], 0.0)
  falling = die_with_side_payment([0.3, 0.2, 0.1], 0.5)
  var search = Search.new(turn(0, [falling, rising])), rng = random.new(seed)
  search.run(1000, edit rng)
  expect search.best_move() == 1 and search.root.bounds(1) == Bounds.exactly(0.0)
  expect_bounds_near(search.root, 0, 0.2, 0.2)
}

test "an untried outcome that's too unlikely to show in a float doesn't keep a position unsolved" {
  half = ending([0.5])
  game = draw([(1, draw([(1, ending([0.0])), (999_999_999, half)])), (999_999_999, half)])
  var search = Search.new(game), source = Listed { numbers: [1, 0, 1, 0, 1] }
  search.run(3, edit source)
  expect search.root.is_solved() and search.root.bounds(0) == Bounds.exactly(0.5)
  expect search.root.child(0) is some(rare) and not rare.is_solved()
}

test "a tie between a coin and a sure reward leaves the other players in doubt" (seed: u8) {
  var search = Search.new(coin_or_split()), rng = random.new(seed)
  search.run(1000, edit rng)
  expect search.root.bounds(0) == Bounds.exactly(0.5) and not search.root.is_solved()
  expect [1, 2].all(player => search.root.bounds(player) == Bounds { low: 0.0, high: 0.5 })

  search.advance(1)
  expect search.root.is_solved()
  expect [0, 1, 2].map(player => F64(search.root.bounds(player).low)) == [0.5, 0.0, 0.5]
  expect search.expected_line() == [0]
}
