// A game that breaks its promise to list each move once.
import mcts { BadAnswer, Game, Reward, Search }
import random

// After some forced passes, the only player plays one card. A 0 loses, and any other draws. The
// card may be drawn by chance instead.
data Hand { cards: List<Int>, passes: Int = 0, is_drawn: Bool = false, played: Int? = none }

Hand is Game {
  Move = Int

  fn player_count(self) -> Int { 1 }
  fn player_to_move(self) -> Int { 0 }
  fn is_chance_turn(self) -> Bool { @is_drawn and @passes == 0 }
  fn win_decides_all(self) -> Bool { true }

  fn reward(self, _player: Int) -> Reward {
    if @played == 0 { 0.0 } else { 0.5 }
  }

  fn add_legal_moves(self, edit moves: List<Int>) {
    if @passes > 0 { moves.push(0) } else if @played is none { moves.extend(@cards) }
  }

  fn play(edit self, card: Int) {
    if @passes > 0 { @passes -= 1 } else { @played = card }
  }
}

test "a move that's proven to lose isn't recommended for being listed twice" (seed: u8) {
  var search = Search.new(Hand { cards: [0, 0, 1] }), rng = random.new(seed)
  search.run(1, edit rng) catch _ {}  // It may refuse the game, but the rule still has to hold.
  best = search.best_move() else panic("the game isn't over")
  expect search.root.child(best)?.bounds(0).high != 0.0
}

type Card = Int where 0 <= it <= 9

test "a game is refused just when it repeats a move, and that move is never tried" (
  dealt: List<Card>,
  seed: u8,
) {
  cards = dealt.first_items(6).map(card => Int(card))
  passes = each(0..3)
  var search = Search.new(Hand { cards, passes }), rng = random.new(seed)
  repeated = cards.filter(card => cards.count(other => other == card) > 1)
  if repeated.is_empty() {
    expect search.run(20, edit rng) succeeds
  } else {
    expect search.run(20, edit rng) fails BadAnswer.repeated_move
  }

  for _ in 0..passes { search.advance(0) }
  expect repeated.all(card => search.root.child(card) is none)
}

test "an outcome that's listed twice is refused in the same way" (seed: u8) {
  passes = each(0..3)
  var search = Search.new(Hand { cards: [1, 0, 2, 0], passes, is_drawn: true })
  var rng = random.new(seed)
  expect search.run(200, edit rng) fails BadAnswer.repeated_move
  for _ in 0..passes { search.advance(0) }
  expect search.root.child(0) is none
}
