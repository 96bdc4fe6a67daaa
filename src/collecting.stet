// How soon a sure reward can be collected, which decides among moves that are sure of the same one.
// It's worked out from the tree when it's asked for, so that it costs a playout nothing.
import ./node { Node }

// The most moves that a player needs to collect what it's sure of at a node. It takes the quickest
// way, but chance and the other players may take the slowest that they haven't been proven to
// avoid.
pub fn moves_to_collect<Move: Owned + Copy + Equal>(node: Node<Move>, player: Size) -> Int {
  sure = node.bounds(player).low
  if sure == 0.0 { return 0 }
  counts = node.tried_children().filter_map(child => {
    if is_on_the_way(child, node, player) { 1 + moves_to_collect(child, player) } else { none }
  })

  // A finished game has no children.
  (if node.mover() == player { counts.min() } else { counts.max() }) else 0
}

// Whether play may go from a node to its child while a player collects. Chance may give any
// outcome, but a move has to keep the player's sure reward, and not be proven worse for whoever
// makes it.
fn is_on_the_way<Move: Owned + Copy + Equal>(
  child: Node<Move>,
  node: Node<Move>,
  player: Size,
) -> Bool {
  mover = node.mover() else return true
  child.bounds(player).low >= node.bounds(player).low
    and child.bounds(mover).high >= node.bounds(mover).low
}
