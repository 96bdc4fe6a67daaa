// How playouts are counted, and where they go.
import mcts { BadAnswer, Game, Node, Options, RandomSource, Reward, Search }
import random
import ./helpers/games { Levers, Nim, Noting, Stuck }
import ./helpers/mazes { Maze }
import ./helpers/scripts { Script, delayed, ending, turn }
import ./helpers/searching { check_between_runs, moves_of }

// Checks a node's counts and those below it. The moves are the game's, so that the tree can't hide
// one.
fn expect_visits_add_up<G: Game>(node: Node<G.Move>, position: G) {
  var below = 0
  for move in moves_of(position) {
    child = node.child(move) else continue
    expect child.visits >= 1
    below += child.visits
    var next = copy position
    next.play(move)
    expect_visits_add_up(child, next)
  }

  expect node.visits == node.stopped + below
}

fn expect_counts_agree<G: Game>(search: Search<G>) {
  expect_visits_add_up(search.root, search.position)
}

test "each node's visits are its children's plus those that stopped there" (
  seed: u8,
  playouts: u8,
) {
  var search = Search.new(Nim { stones: 40, players: each(1, 2, 5) }), rng = random.new(seed)
  search.run(playouts, edit rng)
  expect search.root.visits == playouts
  expect_counts_agree(search)
}

test "visits add up all through a game, with or without chance" (maze: Maze, seed: u8) {
  check_between_runs(maze.start(), seed, search => expect_counts_agree(search))
  check_between_runs(maze.gamble(), seed, search => expect_counts_agree(search))
}

test "every move is tried before any is tried twice" (seed: u8) {
  var search = Search.new(Nim { stones: 40 }), rng = random.new(seed)
  search.run(3, edit rng)
  expect [1, 2, 3].all(move => search.root.child(move)?.visits == 1)
}

// Move n ends the game and pays n / 8.
fn five_endings() -> Script {
  turn(0, List.filled_by(5, n => ending([Reward(F64(n) / 8.0)])))
}

test "each untried move is as likely as the others to be tried next" {
  tried = List.filled_by(5, number => {
    var search = Search.new(five_endings()), source = Noting { number }
    search.run(1, edit source)
    expect source.counts == [5]
    search.moves()[0].move
  })

  expect tried.sorted() == [0, 1, 2, 3, 4]
}

test "each legal move is as likely as the others in a trial game" {
  eighths = List.filled_by(5, number => {
    var search = Search.new(delayed(3, five_endings())), source = Noting { number }
    search.run(1, edit source)
    expect source.counts == [5]
    (search.root.mean_reward(0) else panic("there was a playout")) * 8.0
  })

  expect eighths.sorted() == [0.0, 1.0, 2.0, 3.0, 4.0]
}

test "a random number is only asked for when there's a choice" {
  var search = Search.new(five_endings()), source = Noting { number: 0 }
  search.run(5, edit source)
  expect source.counts == [5, 4, 3, 2]
}

fn visits_to_worse_lever(options: Options) -> Int? {
  var search = Search.new(Levers {}, options), rng = random.new(1)
  search.run(1000, edit rng)
  expect search.root.child(0)?.mean_reward(0) == 0.25
  expect search.root.child(1)?.mean_reward(0) == 0.75
  search.root.child(0)?.visits
}

test "the promising move gets most visits, and the other isn't forgotten" {
  // UCB1 keeps the two scores level: 0.25 + sqrt(ln 1000 / n) = 0.75 + sqrt(ln 1000 / (1000 - n)).
  expect visits_to_worse_lever(Options {}) == 21
  expect visits_to_worse_lever(Options { exploration: 0.0 }) == 1
}

test "two short runs grow the same tree as one long one" (seed: u8, first: u8, second: u8) {
  var whole = Search.new(Nim { stones: 30 }), split = Search.new(Nim { stones: 30 })
  var rng = random.new(seed), same_rng = random.new(seed)
  whole.run(Int(first) + second, edit rng)
  split.run(first, edit same_rng)
  split.run(second, edit same_rng)
  expect whole.root == split.root
}

// A user's own source, which passes on a generator's numbers.
data Relay { rng: random.Rng }

Relay is RandomSource {
  fn number_below(edit self, count: Size) -> Int { @rng.below(count) }
}

test "the same random numbers play the same game, however many moves there are" (seed: u8) {
  width = each(2, 9, 40)
  replies = turn(1, List.filled_by(width, n => ending([Reward(F64(n % 5) / 8.0), 0.5])))
  game = turn(0, List.filled(width, replies))
  var direct = Search.new(game), relayed = Search.new(game)
  var rng = random.new(seed), relay = Relay { rng: random.new(seed) }
  loop {
    direct.run(30, edit rng)
    relayed.run(30, edit relay)
    expect direct.root == relayed.root and direct.expected_line() == relayed.expected_line()
    direct.advance(direct.best_move() else break)
    relayed.advance(relayed.best_move() else break)
  }

  expect direct.position == relayed.position
}

test "a playout that fails isn't counted, and the search can go on" {
  var search = Search.new(Nim { stones: 40 }), rng = random.new(1), broken = Stuck { number: 7 }
  search.run(50, edit rng)
  expect search.run(1, edit broken) fails BadAnswer.random_number(7)
  search.run(50, edit rng)
  expect search.root.visits == 100
  expect_counts_agree(search)
}
