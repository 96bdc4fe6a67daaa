// One playout's way down the tree, and what it's counted for on the way back.
//
// A processor only predicts its latest few dozen returns, so in a deep tree each call of `visit`
// costs more than its instructions suggest. The steps that run at every level are inlined into it,
// and the compiler then inlines it into itself, so that one call covers two levels. It may not if
// `most_urgent_child` is inlined too, or if `visit_child` is called from only one place, and a deep
// search can then take 40% longer. So time any change here with bench/compare.py.
part of node

// Sends one playout down from this node, whose position it starts in, and returns whether this
// node's bounds changed. Nothing is counted until the playout has finished, so one that fails
// leaves the statistics as they were.
internal fn Node.visit(
  edit self,
  edit playout: Playout<any Game of Move>,
  edit source: any RandomSource,
  exploration: F64,
) -> Bool fails BadAnswer {
  spec position = old playout.position
  spec win_decides_all = old playout.win_decides_all
  spec player_count = old playout.rewards.size

  claim @visits == old @visits + if succeeds { 1 } else { 0 }
  claim playout.keeps_rules_of(old playout)
  claim if (old playout).is_within_limit() { playout.is_within_limit() }
  claim if (old self).is_for_players(player_count) { @is_for_players(player_count) }
  claim if (old self).has_moves_of(position) { @has_moves_of(position) }
  claim if (old self).stands_for(position) { @stands_for(position) }
  claim if (old self).stands_for(position) and (old self).is_sound(position, win_decides_all) {
    @is_sound(position, win_decides_all)
  }

  // Most of a playout's way is through nodes with children, whose moves are known already.
  var stops_here = @is_solved() or playout.is_at_limit()
  if not stops_here and @children.is_empty() {
    if @visits > 0 { @open(playout.position, playout.rewards.size) }
    stops_here = @moves().is_empty()
  }

  is_news = if stops_here {
    @stop_playout(edit playout, edit source)
  } else {
    @pass_playout_down(edit playout, edit source, exploration)
  }

  @add_rewards(playout.rewards)
  is_news
}

// A visit that leaves the tree here.
fn Node.stop_playout(
  edit self,
  edit playout: Playout<any Game of Move>,
  edit source: any RandomSource,
) -> Bool fails BadAnswer {
  claim @is_after_visit(old self, playout, old playout, succeeds)

  // A game that's called off here has no ending to prove, since an advance lets it go on.
  var is_ending = false
  if @is_solved() {
    playout.pay(player => @proven[player].low)
  } else {
    is_ending = playout.finish(edit source) is :already_over
  }

  if is_ending {
    if @choice is :unopened { @choice = :game_over }
    @proven = playout.rewards.map(reward => Bounds.exactly(reward))
  }

  @stopped += 1
  @visits += 1
  is_ending
}

// A visit that goes on to a child, which the mover chooses or chance draws.
inline fn Node.pass_playout_down(
  edit self,
  edit playout: Playout<any Game of Move>,
  edit source: any RandomSource,
  exploration: F64,
) -> Bool fails BadAnswer {
  claim if not (old playout).is_at_limit() {
    @is_after_visit(old self, playout, old playout, succeeds)
  }

  mover = @mover() else {
    drawn = @draw_child(edit source)
    return @visit_child(drawn, edit playout, edit source, exploration)
  }

  chosen = @choose_child(mover, edit source, exploration)
  is_news = @visit_child(chosen, edit playout, edit source, exploration)
  @pay_for_better_move(mover, chosen, edit playout)
  is_news
}

// Sends the playout on by the move at an index, and then brings the bounds here up to date.
inline fn Node.visit_child(
  edit self,
  index: Size,
  edit playout: Playout<any Game of Move>,
  edit source: any RandomSource,
  exploration: F64,
) -> Bool fails BadAnswer {
  spec position = old playout.position
  spec win_decides_all = old playout.win_decides_all

  claim if not (old playout).is_at_limit() {
    @is_after_visit(old self, playout, old playout, succeeds)
  }

  var is_news = if index == @children.size {
    @add_child(edit playout, edit source)
  } else {
    @revisit_child(index, edit playout, edit source, exploration)
  }

  if not is_news { return false }

  // The children's bounds are sound, so those that follow from them are too.
  spec counted = self
  is_news = @update_bounds(playout.rewards.size, playout.win_decides_all)
  prove if not (old playout).is_at_limit()
      and (old self).stands_for(position)
      and (old self).is_sound(position, win_decides_all) {
    are_sound(@proven, position, win_decides_all)
  } by {
    children_bound_best_play(counted, @proven, position, win_decides_all)
  }

  is_news
}

// A visit that goes on through a child that's in the tree. Returns whether that child's bounds
// changed.
inline fn Node.revisit_child(
  edit self,
  index: Size,
  edit playout: Playout<any Game of Move>,
  edit source: any RandomSource,
  exploration: F64,
) -> Bool fails BadAnswer {
  claim if not (old playout).is_at_limit() {
    @is_after_visit(old self, playout, old playout, succeeds)
  }

  playout.play(@moves()[index])
  is_news = @children[index].visit(edit playout, edit source, exploration)
  @visits += 1
  is_news
}

// A visit that tries the first of the untried moves, and stops at a new child. Returns whether that
// child's bounds are known, as they are if the move ends the game.
fn Node.add_child(
  edit self,
  edit playout: Playout<any Game of Move>,
  edit source: any RandomSource,
) -> Bool fails BadAnswer {
  claim if not (old playout).is_at_limit() {
    @is_after_visit(old self, playout, old playout, succeeds)
  }

  // Otherwise a move could be proven to lose, and its twin be recommended.
  index = @children.size
  if @moves()[index + 1..].has(@moves()[index]) { fail :repeated_move }

  playout.play(@moves()[index])
  var child = Node<Move> {}
  is_ending = child.stop_playout(edit playout, edit source)
  child.add_rewards(playout.rewards)
  @children.push(child)
  @visits += 1
  is_ending
}

// Playouts go where there's something to learn, but a player wouldn't pass up a settled move for
// one that looks worse. So the playout then counts for the settled move's rewards, here and above.
// Otherwise an opponent with a draw in hand would seem to lose.
inline fn Node.pay_for_better_move(
  self,
  mover: Size,
  explored: Size,
  edit playout: Playout<any Game of Move>,
) {
  // A move that's sure of as much as any other can't look worse.
  if @proven.is_empty() or @children[explored].bounds(mover).low >= @proven[mover].low { return }
  settled = @best_settled_child(mover) else return
  if settled.bounds(mover).low > @children[explored].estimate(mover) {
    playout.pay(player => settled.estimate(player))
  }
}

inline fn Node.add_rewards(edit self, rewards: [Reward]) {
  @totals.grow_to(rewards.size, 0.0)
  for player, reward in rewards { @totals[player] += reward }
}
