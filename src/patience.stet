// How long a player goes on hoping for more than it's sure of.
//
// No search can tell waiting from a long way to something better. So each player has a number of
// turns on which it may put off a sure reward, and gets them again when it's sure of a higher one.
import ./game { Reward }
import ./node { Node }

const patient_turns = 50

// The most that a player has been sure of, and the turns that it has used up since.
data Wait { reward: Reward = 0.0, turns: Int = 0 }

pub type Patience { waits: List<Wait> }

pub fn Patience.new(player_count: Size) -> Patience {
  Patience { waits: List.filled(player_count, Wait {}) }
}

// Whether it's the turn of a player who may no longer put off what it's sure of.
pub fn Patience.has_run_out<Move: Owned + Copy + Equal>(self, node: Node<Move>) -> Bool {
  some(:player(mover)) = node.turn() else return false
  wait = @waits[mover]
  wait.turns >= patient_turns and node.bounds(mover).low <= wait.reward
}

// What's left once a move has been made from a node. A turn is only used up if several moves were
// sure of the reward, since a lone one is the quickest way to it.
pub fn Patience.after_turn<Move: Owned + Copy + Equal>(
  take self,
  node: Node<Move>,
  losing_reward: Reward,
) -> Patience {
  some(:player(mover)) = node.turn() else return self
  assured = node.bounds(mover).low
  if assured <= losing_reward { return self }

  edit wait = @waits[mover]
  if assured > wait.reward { wait = Wait { reward: assured } }
  if node.move_stats().count(stats => stats.bounds.low == assured) > 1 { wait.turns += 1 }
  self
}
