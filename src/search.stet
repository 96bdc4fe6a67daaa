// A game's current position, and the tree that has grown from it.
import ./best_play { can_pay, sound_bounds_allow }
import ./bounds { Bounds, is_within, unproven }
import ./chance { is_likeliest_outcome, is_probability_of }
import ./collecting { moves_to_collect }
import ./game {
  BadAnswer, Game, RandomSource, Reward, after_move, awaits_chance, checked_player_count,
  has_bad_turn, is_legal_line, legal_moves,
}
import ./node { Node, line_goes_on }
import ./patience { Patience, patience_after }
import ./playout { MoveLimit, Playout }
import ./recommend { MoveStats, is_defensible, may_pass_over, recommend }

type Exploration = F64 where it >= 0.0 and it.is_finite()

pub data Options {
  // How strongly neglected moves are favored over promising ones. This is UCB1's constant.
  exploration: Exploration = 1.0,
  // The highest reward that counts as a loss. A move that's proven to pay no more than this is only
  // recommended if every move is. Raise it for a game in which a narrow loss pays more than a rout.
  losing_reward: Reward = 0.0,
  // The most moves that a playout makes from the current position, chance's outcomes included. A
  // game that's still going after that many is called off.
  move_limit: MoveLimit? = none,
  // What a game that's called off pays every player. It counts in means, but proves nothing.
  unfinished_reward: Reward = 0.5,
}

pub type Search<G: Game> {
  pub readonly position: G,
  // The tree, whose top stands for `position`.
  pub readonly root: Node<G.Move>,
  player_count: Size,
  options: Options,
  playout: Playout<G>,
  // Each player has its own.
  patience: List<Patience>,
}
  claim every method {
    if (old self).is_valid() { @is_valid() }
  }
  claim every method {
    identical(@options, old @options)
      and @player_count == old @player_count
      and @playout.win_decides_all == old @playout.win_decides_all
  }

pub data IllegalMove {}

IllegalMove is Shown {
  fn text(self) -> Text { "that move isn't legal in this position" }
}

// Starts a search from a position, with an empty tree.
pub fn Search.new(take position: G, options: Options = Options {}) -> Search<G> fails BadAnswer {
  spec count = (old position).player_count()

  claim fails == (count < 1 or Size.of(count) is none or has_bad_turn(position, count))
  claim if succeeds { result.is_valid() }
  claim if succeeds { result.player_count == count }
  claim if succeeds { result.playout.win_decides_all == position.win_decides_all() }
  claim if succeeds {
    identical(result.position, position) and identical(result.options, options)
  }

  player_count = checked_player_count(position)
  root = Node<G.Move>.for_position(position, player_count)
  playout = Playout.new(position, player_count, options.move_limit, options.unfinished_reward)
  patience = List.filled(player_count, Patience {})
  Search { position, root, player_count, options, playout, patience }
}

// Grows the tree by this many playouts, or until the position is solved. Call it again to search
// further.
pub fn Search.run(edit self, playouts: Size, edit source: any RandomSource) fails BadAnswer {
  claim if succeeds {
    @root.visits == old @root.visits + playouts or @root.is_solved()
  }

  claim identical(@position, old @position) and identical(@patience, old @patience)

  // This is about the last playout, whether or not it failed. Any playout may be a run's last.
  claim if (old self).is_valid() and @options.move_limit is some(limit) { @playout.played <= limit }

  for _ in 0..playouts {
    if @root.is_solved() { return }
    @playout.restart(@position)
    _ = @root.visit(edit @playout, edit source, @options.exploration)
  }
}

// Makes a move, for whichever player's turn it is, or the outcome that chance really gave. What was
// learned about the position that it leads to is kept, and the rest of the tree is freed.
pub fn Search.advance(edit self, move: G.Move) fails IllegalMove | BadAnswer {
  claim if succeeds and (old @root).child(move) is some(child) { @root.keeps_all_of(child) }
  claim if succeeds and (old @root).child(move) is none { @root.visits == 0 }
  claim if succeeds {
    after_move(old @position, move) is some(next) and identical(@position, next)
  }

  claim (fails IllegalMove) == not (old @root).has_move(move)
  claim if (old self).is_valid() {
    (fails IllegalMove) == not legal_moves(old @position).has(move)
  }

  claim if fails BadAnswer(_) {
    after_move(old @position, move) is some(next) and has_bad_turn(next, @player_count)
  }

  claim if fails { identical(self, old self) }
  claim identical(@playout, old @playout)  // That has the wins that have been seen.

  if not @root.has_move(move) { fail IllegalMove {} }
  var next = copy @position
  next.play(move)
  patience = patience_after(@patience, @root, @options.losing_reward)
  @root.descend(move, next, @player_count)
  @position = next
  @patience = patience
}

// Draws one of chance's outcomes by its probability, for self-play, or returns none if it isn't
// chance's turn. The search is unchanged until you advance by the outcome.
pub fn Search.draw_outcome(self, edit source: any RandomSource) -> G.Move? fails BadAnswer {
  claim if @is_valid() {
    if awaits_chance(@position) {
      if succeeds {
        result is some(outcome) and legal_moves(@position).has(outcome)
      }
    } else {
      succeeds and result is none
    }
  }

  @root.draw_outcome(edit source)
}

// Every legal move, with what's known about it, most visited first. The first needn't be the best,
// since a move may get no more visits once its reward is certain.
pub fn Search.moves(self) -> List<MoveStats<G.Move>> {
  claim @root.is_listed_by(result)
  claim every i in 1..result.size { result[i - 1].visits >= result[i].visits }
  claim if @is_valid() {
    is_permutation(result.map(stats => stats.move), legal_moves(@position))
  }

  claim if @is_valid() and not awaits_chance(@position) {
    every stats in result { @root.has_stats_for(@position.player_to_move(), stats) }
  }

  claim if @is_valid() and awaits_chance(@position) {
    every stats in result {
      stats.visits == (@root.child(stats.move)?.visits else 0)
        and is_probability_of(@position, stats.move, stats.probability)
        and stats.credits_nobody()
    }
  }

  @root.move_stats()
}

// The move to play, or none if it's chance's turn or the game is over. A player who has put off a
// sure reward for 50 turns goes and collects it, unless another move has paid more on average.
pub fn Search.best_move(self) -> G.Move? {
  spec moves = @moves()

  claim if result is some(move) {
    @root.mover() is some(mover) and any stats in moves {
      stats.move == move and is_defensible(stats, moves, @options.losing_reward, @patience[mover])
    }
  } else {
    moves.is_empty() or @root.is_chance()
  }

  // The same rule, by the game's own moves and the tree's own bounds.
  spec legal = legal_moves(@position)
  spec loss = @options.losing_reward

  claim if @is_valid() {
    if result is some(move) {
      legal.has(move) and not awaits_chance(@position)
    } else {
      legal.is_empty() or awaits_chance(@position)
    }
  }

  claim if @is_valid() and result is some(move) {
    @root.mover() is some(mover) and every other in legal {
      may_pass_over(@bounds_after(move), @bounds_after(other), loss, @patience[mover])
        and (@bounds_after(move).high > loss or @bounds_after(other).high <= loss)
    }
  }

  // A proven win is never passed up for a move that only might win.
  claim if @is_valid() and result is some(move) {
    every other in legal {
      if @bounds_after(other).low == 1.0 { @bounds_after(move).low == 1.0 }
    }
  }

  @best_move_at(@root, @patience)
}

// The play that the search expects: the best move, the best reply to it, and so on as far as the
// tree goes. Chance is expected to give its most probable outcome. The later moves rest on fewer
// playouts.
pub fn Search.expected_line(self) -> List<G.Move> {
  claim if not @root.is_chance() { identical(result.first(), @best_move()) }
  claim if @is_valid() and awaits_chance(@position) {
    result.first() is some(outcome) and is_likeliest_outcome(@position, outcome)
  }

  claim if @is_valid() { is_legal_line(@position, result) }

  var line = List<G.Move>(), node: read Node<G.Move> = @root, patience = @patience
  while (node.likeliest_outcome() else @best_move_at(node, patience)) is some(move) {
    invariant if line.is_empty() {
      identical(node, @root) and identical(patience, @patience)
    } else if @root.is_chance() {
      @root.has_as_likeliest(line[0])
    } else {
      identical(line.first(), @best_move())
    }

    invariant if @is_valid() { node.ends_line(@position, line) }

    proof line_goes_on(node, @position, line, move)
    line.push(move)
    patience = patience_after(patience, node, @options.losing_reward)
    node = node.child(move) else break
  }

  line
}

fn Search.best_move_at(self, node: Node<G.Move>, patience: [Patience]) -> G.Move? {
  claim if result is some(move) { node.has_move(move) and not node.is_chance() }
  claim if result is some(move) {
    node.mover() is some(mover) and any stats in node.move_stats() {
      identical(stats.move, move)
        and is_defensible(stats, node.move_stats(), @options.losing_reward, patience[mover])
    }
  } else {
    node.move_stats().is_empty() or node.is_chance()
  }

  mover = try node.mover()
  moves = node.move_stats()
  index = try recommend(
    moves,
    @options.losing_reward,
    patience[mover],
    move => node.child(move).map(child => moves_to_collect(child, mover)) else 0,
  )
  moves[index].move
}

// Whether the tree agrees with the game. Every search does, since a new one does and each method
// keeps it so. It isn't a claim on the type, which an importer would have to prove before relying
// on any other claim, and couldn't if its game logs or has floats in its moves.
pub spec fn Search.is_valid(self) -> Bool {
  @root.stands_for(@position)
    and @root.has_moves_of(@position)
    and @root.is_sound(@position, @playout.win_decides_all)
    and @root.is_for_players(@player_count)
    and @playout.rewards.size == @player_count
    and @playout.move_limit == @options.move_limit
    and @playout.unfinished_reward == @options.unfinished_reward
    and @playout.is_within_limit()
}

// While the game goes on, the root says whose turn it is, just as the game does.
pub proof fn Search.turn_is_known(self) {
  claim if @is_valid() and not legal_moves(@position).is_empty() {
    if awaits_chance(@position) {
      @root.turn() is some(:chance)
    } else {
      @root.turn() is some(:player(player)) and player == @position.player_to_move()
    }
  }
}

// Each player's expected reward under best play is within the bounds that a user reads at the root.
pub proof fn Search.bounds_hold(self, payoff: List<Reward>) {
  claim if @is_valid() and can_pay(@position, payoff, @playout.win_decides_all) {
    every player, reward in payoff { is_within(reward, @root.bounds(player)) }
  }

  sound_bounds_allow(@root.all_bounds(), @position, payoff, @playout.win_decides_all)
}

// Once the root is solved, best play gives every player just the reward that a user reads there.
pub proof fn Search.solution_is_exact(self, payoff: List<Reward>) {
  require payoff.size == @player_count
  claim if @is_valid()
      and @root.is_solved()
      and can_pay(@position, payoff, @playout.win_decides_all) {
    every player, reward in payoff {
      @root.bounds(player).low == reward and @root.bounds(player).high == reward
    }
  }

  @bounds_hold(payoff)
}

// What the tree has proven about a move, for the player whose turn the game says it is.
pub spec fn Search.bounds_after(self, move: G.Move) -> Bounds {
  @root.child(move)?.bounds(@position.player_to_move()) else unproven
}
