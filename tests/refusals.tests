// The answers from a game or a random source that are refused, and what a refusal leaves behind.
import mcts { BadAnswer, Game, Options, Reward, Search }
import random
import ./helpers/games { Levers }
import ./helpers/scripts { delayed, draw, ending, lottery, turn }
import ./helpers/sources { Stuck }

test "a game needs a player" {
  players = each(0, -1)
  expect Search.new(Levers { players }) fails BadAnswer.player_count(players)
}

test "a turn can't go to a player who isn't in the game" {
  player = each(-1, 1)
  var search = Search.new(Levers { player }), rng = random.new(1)
  expect search.run(10, edit rng) fails BadAnswer.player_to_move(player)
  expect search.root.visits == 2
}

test "advancing to such a turn is refused, and changes nothing" {
  var search = Search.new(Levers { player: 1 }), rng = random.new(1)
  search.run(each(0, 2), edit rng)
  before = search.root
  expect search.advance(0) fails BadAnswer.player_to_move(1)
  expect search.root == before and search.position.turn == 0
}

test "a draw's random number has to be below the total weight" {
  number = each(-1, 5)
  var search = Search.new(delayed(each(0, 3), lottery([2, 3]))), source = Stuck { number }
  expect Search.new(lottery([2, 3])).draw_outcome(edit source) fails BadAnswer.random_number(number)
  expect search.run(1, edit source) fails BadAnswer.random_number(number)
}

const bad_weights: List<(List<Int>, BadAnswer)> = [
  ([1, 0], :outcome_weight(0)),
  ([2, -1], :outcome_weight(-1)),
  ([0], :outcome_weight(0)),
  ([1, Int.min_value()], :outcome_weight(Int.min_value())),
  ([1_000_000_000, 1], :total_weight),
  ([1_000_000_001], :total_weight),
  ([Int.max_value(), Int.max_value()], :total_weight),
  ([1, Int.max_value()], :total_weight),
]

test "bad weights are refused in a trial game, which isn't counted" {
  (weights, refusal) = bad_weights[each(0..bad_weights.size)]
  var search = Search.new(delayed(10, lottery(weights))), rng = random.new(1)
  before = search.root
  expect search.run(1, edit rng) fails refusal
  expect search.root == before and search.root.visits == 0
}

test "bad weights are refused at the start, and by an advance, which changes nothing" {
  (weights, refusal) = bad_weights[each(0..bad_weights.size)]
  expect Search.new(lottery(weights)) fails refusal

  var search = Search.new(delayed(1, lottery(weights)))
  before = search
  expect search.advance(0) fails BadAnswer(answer) and answer == refusal
  expect search.root == before.root and search.position == before.position
}

test "weights may total just 1,000,000,000" {
  (number, reward) = each((999_999_998, 0.0), (999_999_999, 0.125))
  var search = Search.new(delayed(each(0, 10), lottery([999_999_999, 1])))
  var source = Stuck { number }
  search.run(1, edit source)
  expect search.root.mean_reward(0) == reward
}

test "a bad turn where the game is called off isn't refused until it's needed" {
  (bad_turn, refusal) = each(
    (turn(7, [ending([1.0])]), BadAnswer.player_to_move(7)),
    (draw([(0, ending([1.0]))]), BadAnswer.outcome_weight(0)),
  )

  var search = Search.new(delayed(2, bad_turn), Options { move_limit: 2 }), rng = random.new(1)
  search.run(10, edit rng)
  search.advance(0)
  expect search.run(1, edit rng) fails refusal
}

test "a game that wrongly says that a win decides all is refused" (seed: u8) {
  game = turn(0, [delayed(9, ending([1.0, 0.5, 0.0])), delayed(9, ending([1.0, 0.0, 0.5]))])
  var search = Search.new(game), rng = random.new(seed)
  search.run(1, edit rng)
  expect search.run(1, edit rng) fails BadAnswer.wins_differ(0)
}

type Halves = Int where 0 <= it <= 2

// Teams win together, so any of a game's winners may be the one whose wins differ.
test "two endings are refused just when they share a winner and pay differently" (
  halves: List<(Halves, Halves)>,
) {
  if halves.is_empty() { return }
  first = halves.map(pair => Reward(F64(pair.0) / 2.0))
  second = halves.map(pair => Reward(F64(pair.1) / 2.0))
  game = turn(0, [delayed(9, ending(first)), delayed(9, ending(second))])
  var search = Search.new(game), rng = random.new(1)
  search.run(1, edit rng)
  if first != second and halves.find((2, 2)) is some(winner) {
    expect search.run(1, edit rng) fails BadAnswer.wins_differ(winner)
    expect search.root.visits == 1
  } else {
    expect search.run(1, edit rng) succeeds
  }
}

test "a win is compared with those from earlier turns" (seed: u8) {
  winner = each(0..3)
  wins = [1, 2].map(offset => {
    rewards: List<Reward> = List.filled_by(3, player => {
      if player == winner {
        Reward(1.0)
      } else if player == (winner + offset) % 3 {
        0.5
      } else {
        0.0
      }
    })

    delayed(9, ending(rewards))
  })

  var search = Search.new(turn(0, wins.list())), rng = random.new(seed)
  search.run(1, edit rng)
  search.advance(if search.root.child(0) is none { 0 } else { 1 })
  expect search.run(1, edit rng) fails BadAnswer.wins_differ(winner)
}

// After some forced passes, the only player plays one card. A 0 loses, and any other draws. The
// card may be drawn by chance instead.
data Hand { cards: List<Int>, passes: Int = 0, is_drawn: Bool = false, played: Int? = none }

Hand is Game {
  Move = Int

  fn player_count(self) -> Int { 1 }
  fn player_to_move(self) -> Int { 0 }
  fn is_chance_turn(self) -> Bool { @is_drawn and @passes == 0 }
  fn win_decides_all(self) -> Bool { true }

  fn reward(self, _player: Int) -> Reward {
    if @played == 0 { 0.0 } else { 0.5 }
  }

  fn add_legal_moves(self, edit moves: List<Int>) {
    if @passes > 0 { moves.push(0) } else if @played is none { moves.extend(@cards) }
  }

  fn play(edit self, card: Int) {
    if @passes > 0 { @passes -= 1 } else { @played = card }
  }
}

test "a move that's proven to lose isn't recommended for being listed twice" (seed: u8) {
  var search = Search.new(Hand { cards: [0, 0, 1] }), rng = random.new(seed)
  search.run(1, edit rng) catch _ {}  // It may refuse the game, but the rule still has to hold.
  best = search.best_move() else panic("the game isn't over")
  expect search.root.child(best)?.bounds(0).high != 0.0
}

type Card = Int where 0 <= it <= 9

test "a game is refused just when it repeats a move, and that move is never tried" (
  dealt: List<Card>,
  seed: u8,
) {
  cards = dealt.first_items(6).map(card => Int(card))
  passes = each(0..3)
  var search = Search.new(Hand { cards, passes }), rng = random.new(seed)
  repeated = cards.filter(card => cards.count(other => other == card) > 1)
  if repeated.is_empty() {
    expect search.run(20, edit rng) succeeds
  } else {
    expect search.run(20, edit rng) fails BadAnswer.repeated_move
  }

  for _ in 0..passes { search.advance(0) }
  expect repeated.all(card => search.root.child(card) is none)
}

test "an outcome that's listed twice is refused in the same way" (seed: u8) {
  passes = each(0..3)
  var search = Search.new(Hand { cards: [1, 0, 2, 0], passes, is_drawn: true })
  var rng = random.new(seed)
  expect search.run(200, edit rng) fails BadAnswer.repeated_move
  for _ in 0..passes { search.advance(0) }
  expect search.root.child(0) is none
}
