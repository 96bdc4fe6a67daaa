// A game's current position, and the tree that has grown from it.
import ./game { BadAnswer, Game, RandomSource, checked_player_count }
import ./node { Node }
import ./playout { Playout }

type Weight = F64 where it >= 0.0 and it.is_finite()

pub data Options {
  // How strongly neglected moves are favored over promising ones. This is UCB1's constant.
  exploration: Weight = 1.0,
}

pub type Search<G: Game> {
  pub readonly position: G,
  // The tree, whose top stands for `position`.
  pub readonly root: Node<G.Move>,
  player_count: Size,
  options: Options,
}

// Starts a search from a position, with an empty tree.
pub fn Search.new(take position: G, options: Options = Options {}) -> Search<G> fails BadAnswer {
  player_count = checked_player_count(position)
  root = Node<G.Move>.opened(position, player_count)
  Search { position, root, player_count, options }
}

// Grows the tree by this many playouts. Call it again to search further.
pub fn Search.run(edit self, playouts: Size, edit source: any RandomSource) fails BadAnswer {
  var playout = Playout.new(copy @position, @player_count)
  for _ in 0..playouts {
    playout.position = @position
    @root.visit(edit playout, edit source, @options.exploration)
  }
}
