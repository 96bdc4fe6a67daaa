// How long a player goes on hoping for more than it's sure of.
//
// No search can tell waiting from a long way to something better. So each player has a number of
// turns on which it may put off a sure reward, and gets them again when it's sure of a higher one.
import ./game { Reward }
import ./node { Node }

const patient_turns = 50

// One player's patience.
pub data Patience {
  // The most that the player has been sure of.
  highest: Reward = 0.0,
  // The turns that it has used up since it was first sure of that.
  turns: Int = 0,
}

// Whether the player may no longer put off a sure reward. It always may if that's a loss, or more
// than it has been sure of before.
pub fn Patience.has_run_out(self, sure: Reward, losing_reward: Reward) -> Bool {
  is_worth_collecting(sure, losing_reward) and sure <= @highest and @turns >= patient_turns
}

// Each player's patience, once a move has been made from a node. A turn is only used up if several
// moves were sure of the reward, since a lone one is the quickest way to it.
pub fn patience_after<Move: Owned + Copy + Equal>(
  take players: List<Patience>,
  node: Node<Move>,
  losing_reward: Reward,
) -> List<Patience> {
  mover = node.mover() else return players
  sure = node.bounds(mover).low
  if not is_worth_collecting(sure, losing_reward) { return players }

  edit patience = players[mover]
  if sure > patience.highest { patience = Patience { highest: sure } }
  if node.tried_children().count(child => child.bounds(mover).low == sure) > 1 {
    patience.turns += 1
  }

  players
}

// Nobody is in a hurry to lose, so patience is neither used up nor runs out for a loss.
fn is_worth_collecting(sure: Reward, losing_reward: Reward) -> Bool { sure > losing_reward }
