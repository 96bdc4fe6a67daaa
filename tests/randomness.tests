// How random numbers are used: moves are drawn evenly, the dice are never loaded, and the same
// numbers give the same answers.
import mcts { RandomSource, Reward, Search }
import random
import ./helpers/games { Detour, Nim, Throw }
import ./helpers/scripts { Script, delayed, draw, ending, lottery, turn }
import ./helpers/searching { searched }
import ./helpers/sources { Noting, Stuck }

// Move n ends the game and pays n / 8.
fn five_endings() -> Script {
  turn(0, List.filled_by(5, n => ending([Reward(F64(n) / 8.0)])))
}

test "each untried move is as likely as the others to be tried next" {
  tried = List.filled_by(5, number => {
    var search = Search.new(five_endings()), source = Noting { number }
    search.run(1, edit source)
    expect source.counts == [5]
    search.moves()[0].move
  })

  expect tried.sorted() == [0, 1, 2, 3, 4]
}

test "each legal move is as likely as the others in a trial game" {
  eighths = List.filled_by(5, number => {
    var search = Search.new(delayed(3, five_endings())), source = Noting { number }
    search.run(1, edit source)
    expect source.counts == [5]
    (search.root.mean_reward(0) else panic("there was a playout")) * 8.0
  })

  expect eighths.sorted() == [0.0, 1.0, 2.0, 3.0, 4.0]
}

test "a random number is only asked for when there's a choice" {
  var search = Search.new(five_endings()), source = Noting { number: 0 }
  search.run(5, edit source)
  expect source.counts == [5, 4, 3, 2]
}

type SmallWeight = Int where 1 <= it <= 5

// From two to six weights.
fn several(first: (SmallWeight, SmallWeight), more: [SmallWeight]) -> List<Int> {
  ([first.0, first.1].list() + more.first_items(4)).map(weight => Int(weight))
}

// Each outcome, as many times as its weight.
fn shares(weights: [Int]) -> List<Int> {
  List
    .filled_by(weights.size, outcome => List.filled(weights[outcome], outcome))
    .flat_map(all => all)
}

test "in a trial game, each outcome gets as many random numbers as its weight" (
  first: (SmallWeight, SmallWeight),
  more: List<SmallWeight>,
) {
  weights = several(first, more)
  for number, outcome in shares(weights) {
    var search = Search.new(delayed(3, lottery(weights))), source = Noting { number }
    search.run(1, edit source)
    expect source.counts == [weights.sum()]
    expect search.root.mean_reward(0) == F64(outcome) / 8.0
  }
}

test "in the tree, a random number draws the same outcome, whether it's untried, solved or neither" (
  first: (SmallWeight, SmallWeight),
  more: List<SmallWeight>,
  seed: u8,
) {
  weights = several(first, more)
  outcomes = List.filled_by(weights.size, n => {
    (weights[n], delayed(if n % 2 == 0 { 0 } else { 30 }, ending([Reward(F64(n) / 8.0)])))
  })

  var search = Search.new(draw(outcomes)), rng = random.new(seed)
  for _ in 0..12 {
    for number, outcome in shares(weights) {
      var next = copy search, source = Noting { number }, for_self_play = Stuck { number }
      expect search.draw_outcome(edit for_self_play) == outcome
      next.run(1, edit source)
      expect source.counts == [weights.sum()]
      expect next.root.child(outcome)?.visits == (search.root.child(outcome)?.visits else 0) + 1
    }

    search.run(1, edit rng)
  }
}

test "nothing is drawn for self-play unless it's chance's turn" {
  search = Search.new(each(delayed(1, lottery([1, 1])), ending([0.5])))
  var source = Noting { number: 0 }
  expect search.draw_outcome(edit source) is none and source.counts.is_empty()
  expect search.moves().all(stats => stats.probability is none)
}

test "a lone outcome takes no random number" {
  var search = Search.new(delayed(each(0, 3), lottery([7]))), source = Noting { number: 0 }
  search.run(1, edit source)
  expect source.counts.is_empty()
}

test "outcomes are drawn fairly for self-play, which leaves the search as it was" {
  search = Search.new(Throw {})
  var rng = random.new(1), sevens = 0
  for _ in 0..36_000 {
    if search.draw_outcome(edit rng) == 7 { sevens += 1 }
  }

  expect 5700 <= sevens <= 6300 and search.root.visits == 0
}

test "a solved outcome goes on getting its share of the playouts" {
  root = searched(Detour {}, 10_000, 1).root
  expect root.child(0) is some(ending) and ending.is_solved() and 7300 <= ending.visits <= 7700
  expect root.mean_reward(0) is some(mean) and 0.18 <= mean <= 0.22
}

test "two short runs grow the same tree as one long one" (seed: u8, first: u8, second: u8) {
  var whole = Search.new(Nim { stones: 30 }), split = Search.new(Nim { stones: 30 })
  var rng = random.new(seed), same_rng = random.new(seed)
  whole.run(Int(first) + second, edit rng)
  split.run(first, edit same_rng)
  split.run(second, edit same_rng)
  expect whole.root == split.root
}

// A user's own source, which passes on a generator's numbers.
data Relay { rng: random.Rng }

Relay is RandomSource {
  fn number_below(edit self, count: Size) -> Int { @rng.below(count) }
}

test "the same random numbers play the same game, however many moves there are" (seed: u8) {
  width = each(2, 9, 40)
  replies = turn(1, List.filled_by(width, n => ending([Reward(F64(n % 5) / 8.0), 0.5])))
  game = turn(0, List.filled(width, replies))
  var direct = Search.new(game), relayed = Search.new(game)
  var rng = random.new(seed), relay = Relay { rng: random.new(seed) }
  loop {
    direct.run(30, edit rng)
    relayed.run(30, edit relay)
    expect direct.root == relayed.root and direct.expected_line() == relayed.expected_line()
    direct.advance(direct.best_move() else break)
    relayed.advance(relayed.best_move() else break)
  }

  expect direct.position == relayed.position
}
