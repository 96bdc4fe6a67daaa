// How chance's outcomes are drawn, and which weights are refused.
import mcts { Reward, Search }
import random
import ./helpers/games { Noting, Stuck }
import ./helpers/scripts { delayed, draw, ending, lottery }

type SmallWeight = Int where 1 <= it <= 5

// From two to six weights.
fn several(first: (SmallWeight, SmallWeight), more: [SmallWeight]) -> List<Int> {
  ([first.0, first.1].list() + more.first_items(4)).map(weight => Int(weight))
}

// Each outcome, as many times as its weight.
fn shares(weights: [Int]) -> List<Int> {
  List
    .filled_by(weights.size, outcome => List.filled(weights[outcome], outcome))
    .flat_map(all => all)
}

test "in a trial game, each outcome gets as many random numbers as its weight" (
  first: (SmallWeight, SmallWeight),
  more: List<SmallWeight>,
) {
  weights = several(first, more)
  for number, outcome in shares(weights) {
    var search = Search.new(delayed(3, lottery(weights))), source = Noting { number }
    search.run(1, edit source)
    expect source.counts == [weights.sum()]
    expect search.root.mean_reward(0) == F64(outcome) / 8.0
  }
}

test "in the tree, a random number draws the same outcome, whether it's untried, solved or neither" (
  first: (SmallWeight, SmallWeight),
  more: List<SmallWeight>,
  seed: u8,
) {
  weights = several(first, more)
  outcomes = List.filled_by(weights.size, n => {
    (weights[n], delayed(if n % 2 == 0 { 0 } else { 30 }, ending([Reward(F64(n) / 8.0)])))
  })

  var search = Search.new(draw(outcomes)), rng = random.new(seed)
  for _ in 0..12 {
    for number, outcome in shares(weights) {
      var next = copy search, source = Noting { number }, for_self_play = Stuck { number }
      expect search.draw_outcome(edit for_self_play) == outcome
      next.run(1, edit source)
      expect source.counts == [weights.sum()]
      expect next.root.child(outcome)?.visits == (search.root.child(outcome)?.visits else 0) + 1
    }

    search.run(1, edit rng)
  }
}

test "nothing is drawn for self-play unless it's chance's turn" {
  search = Search.new(each(delayed(1, lottery([1, 1])), ending([0.5])))
  var source = Noting { number: 0 }
  expect search.draw_outcome(edit source) is none and source.counts.is_empty()
  expect search.moves().all(stats => stats.probability is none)
}

test "a lone outcome takes no random number" {
  var search = Search.new(delayed(each(0, 3), lottery([7]))), source = Noting { number: 0 }
  search.run(1, edit source)
  expect source.counts.is_empty()
}
