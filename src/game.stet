// What the user supplies, and the checks on its answers.
part game_claims

import random

// What a player gets when the game is over. A win is 1, and the worst result is 0.
pub type Reward = F64 where 0.0 <= it <= 1.0

// The most that the weights of one position's outcomes may add up to.
pub const max_total_weight = 1_000_000_000

// An outcome's probability is its weight over the total of its position's weights.
pub type Weight = Int where 1 <= it <= max_total_weight

// A position in a game, which has nothing hidden. Random play has to end, sooner or later, unless
// the search has a move limit.
pub trait Game: Owned + Copy {
  type Move: Owned + Copy + Equal

  // How many players there are, which is asked once. They're numbered from 0.
  player_count(self) -> Int

  // Whose turn it is. Turns may go in any order. This isn't asked at chance's turn, or once the
  // game is over.
  player_to_move(self) -> Int

  // Whether it's chance's turn, and no player's. The legal moves are then the outcomes that may be
  // drawn. This isn't asked once the game is over.
  is_chance_turn(self) -> Bool { false }

  // An outcome's probability is its weight over the total of the position's weights. Each has to be
  // at least 1, and the total at most 1,000,000,000. This is only asked at chance's turn.
  outcome_weight(self, _outcome: Self.Move) -> Int { 1 }

  // Adds each legal move, once, to an empty list. Adding none says that the game is over.
  add_legal_moves(self, edit moves: List<Self.Move>)

  // Makes one of the legal moves.
  play(edit self, move: Self.Move)

  // What a player gets. This is only asked once the game is over.
  reward(self, player: Int) -> Reward

  // Whether knowing that one player gets 1 tells you what everybody gets. That's so if the winner
  // or the winning team takes all, and one winning move then solves a position. It isn't so if
  // second place is worth something, and the other moves then have to be searched too.
  win_decides_all(self) -> Bool
}

// Where the search gets its random numbers. A `random.Rng` is one.
pub trait RandomSource {
  // Returns a number from 0 to `count - 1`, each equally likely. The count is at least 2.
  number_below(edit self, count: Size) -> Int
}

pub random.Rng is RandomSource {
  fn number_below(edit self, count: Size) -> Int { @below(count) }
}

// An answer from the user's Game or RandomSource that can't be right.
pub type BadAnswer =
  | player_count(Int)
  | player_to_move(Int)
  | random_number(Int)
  | wins_differ(Int)
  | repeated_move
  | outcome_weight(Int)
  | total_weight

BadAnswer is Shown {
  fn text(self) -> Text {
    match self {
      :player_count(count) => "a game can't have {count} players"
      :player_to_move(player) =>
        "the game says that it's player {player}'s turn, but has no such player"
      :random_number(number) => "the random number {number} is outside the range that was asked for"
      :wins_differ(player) =>
        "the game says that a win decides all, but two of player {player}'s wins pay differently"
      :repeated_move => "the game lists one of a position's moves more than once"
      :outcome_weight(weight) => "an outcome can't have a weight of {weight}, which is below 1"
      :total_weight => "a position's weights total more than {max_total_weight.with_commas()}"
    }
  }
}

pub fn checked_player_count(position: any Game) -> Size fails BadAnswer {
  count = position.player_count()
  if count >= 1 and Size.of(count) is some(size) { size } else { fail :player_count(count) }
}

pub fn checked_player_to_move(position: any Game, player_count: Size) -> Size fails BadAnswer {
  player = position.player_to_move()
  if not 0 <= player < player_count { fail :player_to_move(player) }
  player
}

// Picks a position in a list of `count` items. It's inlined because it runs for every random move.
pub inline fn pick_index(edit source: any RandomSource, count: Size) -> Size fails BadAnswer {
  require count >= 1
  claim if succeeds { result < count }

  if count == 1 { return 0 }
  number = source.number_below(count)
  if not 0 <= number < count { fail :random_number(number) }
  number
}
