// The terms that the claims about a tree are stated in.
part of node

// Whether this node has another's counts, rewards and bounds, and the same tree below it. If the
// other knows its moves, then this has the same ones, tried or not, and the same mover or odds.
pub spec fn Node.keeps_all_of(self, other: Node<Move>) -> Bool {
  @visits == other.visits
    and @stopped == other.stopped
    and identical(@totals, other.totals)
    and identical(@proven, other.proven)
    and identical(@children, other.children)
    and (other.choice is :unopened or identical(@choice, other.choice))
}

// Whether a list has each of this node's moves once, with that move's own statistics.
pub spec fn Node.is_listed_by(self, list: [MoveStats<Move>]) -> Bool {
  is_permutation(list.map(stats => stats.move), @moves())
    and (every index in 0..@moves().size {
      any stats in list { @has_stats_at(index, stats) }
    })
    and (every stats in list {
      any index in 0..@moves().size { @has_stats_at(index, stats) }
    })
}

// Whether these are the statistics of the move at an index, for whoever would make it.
spec fn Node.has_stats_at(self, index: Int, stats: MoveStats<Move>) -> Bool {
  require 0 <= index < @moves().size

  child = @children.get(index)
  identical(stats.move, @moves()[index])
    and stats.visits == (child?.visits else 0)
    and if @odds() is some(odds) {
      stats.credits_nobody() and is_share(stats.probability, odds.places[index], odds.weights)
    } else {
      @mover() is some(mover)
        and identical(stats.mean_reward, child?.mean_reward(mover))
        and identical(stats.bounds, child?.bounds(mover) else unproven)
        and stats.probability is none
    }
}

// Whether these are a player's statistics at the node that `child` finds for their move.
pub spec fn Node.has_stats_for(self, player: Int, stats: MoveStats<Move>) -> Bool {
  child = @child(stats.move)
  stats.visits == (child?.visits else 0)
    and identical(stats.mean_reward, child?.mean_reward(player))
    and identical(stats.bounds, child?.bounds(player) else unproven)
    and stats.probability is none
}

// Whether this node knows that it's chance's turn.
pub spec fn Node.is_chance(self) -> Bool { @odds() is not none }

// Whether an outcome is the most probable by this node's odds, and of equals the first listed.
pub spec fn Node.has_as_likeliest(self, outcome: Move) -> Bool {
  @odds() is some(odds) and any index, move in @moves() {
    identical(move, outcome) and is_likeliest(odds.places[index], odds.weights)
  }
}

// Whether this node has just the position's legal moves, in any order, and knows whose they are.
pub spec fn Node.has_moves_of(self, position: any Game of Move) -> Bool {
  is_permutation(@moves(), legal_moves(position))
    and if @odds() is some(odds) {
      awaits_chance(position) and odds.are_for(position, @moves())
    } else {
      not awaits_chance(position) and (@moves().is_empty() or @mover() == position.player_to_move())
    }
}

// Whether this node is about a position, and each node below is about the one that its move leads
// to.
pub spec fn Node.stands_for(self, position: any Game of Move) -> Bool {
  (@choice is :unopened or @has_moves_of(position)) and every index, child in @children {
    after_move(position, @moves()[index]) is some(next) and child.stands_for(next)
  }
}

// Whether a line is legal, and leads to the position that this node is about.
pub spec fn Node.ends_line(self, start: any Game of Move, line: [Move]) -> Bool {
  is_legal_line(start, line) and after_line(start, line) is some(reached) and @stands_for(reached)
}

// Each player's bounds, or none if nothing is proven.
pub spec fn Node.all_bounds(self) -> [Bounds] { @proven }

// Whether best play stays within the bounds of this node, and of each node below.
pub spec fn Node.is_sound(self, position: any Game of Move, win_decides_all: Bool) -> Bool {
  are_sound(@proven, position, win_decides_all) and every index, child in @children {
    after_move(position, @moves()[index]) is some(next) and child.is_sound(next, win_decides_all)
  }
}

// Whether this node and each node below has bounds for just this many players, or for none yet.
pub spec fn Node.is_for_players(self, player_count: Int) -> Bool {
  (@proven.is_empty() or @proven.size == player_count)
    and every child in @children { child.is_for_players(player_count) }
}

// All that `visit` claims, as one term for its steps to claim, since a whole visit is too much to
// prove in one piece. `visit` itself lists the parts, because the proof of `Search.run` needs them
// apart for a game whose calls aren't known to return.
spec fn Node.is_after_visit<Move: Owned + Copy + Equal, G: Game of Move>(
  self,
  before: Node<Move>,
  playout: Playout<G>,
  start: Playout<G>,
  is_counted: Bool,
) -> Bool {
  position = start.position
  win_decides_all = start.win_decides_all
  player_count = start.rewards.size

  @visits == before.visits + (if is_counted { 1 } else { 0 })
    and playout.keeps_rules_of(start)
    and (if start.is_within_limit() { playout.is_within_limit() })
    and (if before.is_for_players(player_count) { @is_for_players(player_count) })
    and (if before.has_moves_of(position) { @has_moves_of(position) })
    and (if before.stands_for(position) { @stands_for(position) })
    and if before.stands_for(position) and before.is_sound(position, win_decides_all) {
      @is_sound(position, win_decides_all)
    }
}

// Whether best play could have a payoff, as far as the children's bounds tell.
spec fn Node.could_pay(self, payoff: [Reward], win_decides_all: Bool) -> Bool {
  odds = @odds() else return @could_settle_for(payoff, win_decides_all)
  every player, value in payoff {
    any rewards: List<Reward> {
      is_average(value, rewards, odds.weights) and every index, child in @children {
        is_within(rewards[odds.places[index]], child.proven.get(player) else unproven)
      }
    }
  }
}

// Whether the mover could settle for a payoff, as far as the children's bounds tell. One of its
// moves allows it, none is sure to pay more, and a win that decides all allows it too.
spec fn Node.could_settle_for(self, payoff: [Reward], win_decides_all: Bool) -> Bool {
  mover = @mover() else return false
  mover < payoff.size
    and (@children.size < @moves().size or any child in @children { allows(child.proven, payoff) })
    and every child in @children {
      child.bounds(mover).low <= payoff[mover]
        and if win_decides_all and child.bounds(mover).low == 1.0 { allows(child.proven, payoff) }
    }
}
