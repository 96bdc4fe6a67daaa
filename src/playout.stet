// Plays trial games to their end, or to the move limit.
import ./chance { draw, weigh }
import ./game { BadAnswer, Game, RandomSource, Reward, Weight, legal_moves, pick_index }

// The most moves that one playout may make.
pub type MoveLimit = Int where it >= 1

// How a trial game came to a stop. One that was already over needed no random move, so its rewards
// are certain.
pub type Finish = already_over | played_out | called_off

// The trial game that's under way. One of these serves all of a search's trials.
pub type Playout<G: Game> {
  pub readonly position: G,
  // How many moves it has made, in the tree and beyond it.
  pub readonly played: Int = 0,
  pub readonly move_limit: MoveLimit?,
  pub readonly unfinished_reward: Reward,
  // What each player got from the trial, once it has finished.
  pub readonly rewards: List<Reward>,
  moves: List<G.Move>,
  weights: List<Weight>,
  pub readonly win_decides_all: Bool,
  // If a win decides all, this has the rewards from the first win that was seen for each player.
  first_wins: List<List<Reward>?>,
}
  claim every method { @keeps_rules_of(old self) }

// Whether this has all of another's that stays the same throughout a search.
pub spec fn Playout.keeps_rules_of(self, other: Playout<G>) -> Bool {
  @win_decides_all == other.win_decides_all
    and @rewards.size == other.rewards.size
    and @move_limit == other.move_limit
    and identical(@unfinished_reward, other.unfinished_reward)
}

pub fn Playout.new(
  take position: G,
  player_count: Size,
  move_limit: MoveLimit?,
  unfinished_reward: Reward,
) -> Playout<G> {
  Playout {
    win_decides_all: position.win_decides_all(),
    position,
    move_limit,
    unfinished_reward,
    rewards: List.filled(player_count, Reward(0.0)),
    moves: [],
    weights: [],
    first_wins: List.filled(player_count, none),
  }
}

// Begins the next trial.
pub fn Playout.restart(edit self, position: G) {
  @position = position
  @played = 0
}

pub fn Playout.is_at_limit(self) -> Bool { @played == @move_limit }

// This isn't a claim on the type, or a `proved require`, which an importer would have to prove.
pub spec fn Playout.is_within_limit(self) -> Bool {
  if @move_limit is some(limit) { @played <= limit }
}

// Makes a move that the tree has chosen.
pub fn Playout.play(edit self, move: G.Move) {
  @position.play(move)
  @played += 1
}

// Plays random moves until the game is over or reaches the move limit, and sets the rewards.
pub fn Playout.finish(edit self, edit source: any RandomSource) -> Finish fails BadAnswer {
  spec start = old @position

  claim if succeeds { (result is :already_over) == legal_moves(start).is_empty() }
  claim if succeeds and result is :already_over {
    every player, reward in @rewards { reward == start.reward(player) }
  }

  claim if (old self).is_within_limit() { @is_within_limit() }

  // A game that's over pays its own rewards, and one that isn't is called off just at the limit.
  claim if succeeds {
    if legal_moves(@position).is_empty() {
      @played >= old @played
        and result == (if @played == old @played { Finish.already_over } else { Finish.played_out })
        and every player, reward in @rewards { reward == @position.reward(player) }
    } else {
      result is :called_off
        and @played == @move_limit
        and every reward in @rewards { reward == @unfinished_reward }
    }
  }

  // What's paid for a game that's called off is never refused, or remembered as a win.
  claim if not legal_moves(@position).is_empty() {
    not (fails :wins_differ(_)) and identical(@first_wins, old @first_wins)
  }

  played_before = @played
  loop {
    invariant @played >= played_before
      and if @played == played_before {
        identical(@position, start)
      } else {
        not legal_moves(start).is_empty()
      }

    @moves.clear()
    @position.add_legal_moves(edit @moves)
    if @moves.is_empty() { break }
    if @is_at_limit() {
      // These aren't the game's own rewards, so they aren't checked as its wins are.
      for edit reward in @rewards { reward = @unfinished_reward }
      return :called_off
    }

    index = if @position.is_chance_turn() {
      weigh(@position, @moves, edit @weights)
      draw(edit source, @weights)
    } else {
      pick_index(edit source, @moves.size)
    }

    // Calling `play` on self would copy the move.
    @position.play(@moves[index])
    @played += 1
  }

  for player in 0..@rewards.size { @rewards[player] = @position.reward(player) }
  if @win_decides_all { @check_wins() }
  if @played == played_before { :already_over } else { :played_out }
}

// A game that's wrong about its wins would get false proofs, with nothing to show for it.
fn Playout.check_wins(edit self) fails BadAnswer {
  for player, reward in @rewards {
    if reward < 1.0 { continue }
    if @first_wins[player] is some(first) {
      if first != @rewards { fail :wins_differ(player) }
    } else {
      @first_wins[player] = @rewards
    }
  }
}

// Sets each player's reward to one that the tree knows, with no need to play.
pub fn Playout.pay(edit self, reward_of: fn(Size) -> Reward) {
  for player in 0..@rewards.size { @rewards[player] = reward_of(player) }
}
