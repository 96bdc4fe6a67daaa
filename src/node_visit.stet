// One playout's way down the tree, and what it's counted for on the way back.
part of node

// Sends one playout down from this node, whose position it starts in, and returns whether this
// node's bounds changed. Nothing is counted until the playout has finished, so one that fails
// leaves the statistics as they were.
internal fn Node.visit(
  edit self,
  edit playout: Playout<any Game of Move>,
  edit source: any RandomSource,
  exploration: F64,
) -> Bool fails BadAnswer {
  spec position = old playout.position
  spec win_decides_all = old playout.win_decides_all
  spec player_count = old playout.rewards.size

  claim @visits == old @visits + if succeeds { 1 } else { 0 }
  claim playout.keeps_rules_of(old playout)
  claim if (old playout).is_within_limit() { playout.is_within_limit() }
  claim if (old self).is_for_players(player_count) { @is_for_players(player_count) }
  claim if (old self).has_moves_of(position) { @has_moves_of(position) }
  claim if (old self).stands_for(position) { @stands_for(position) }
  claim if (old self).stands_for(position) and (old self).is_sound(position, win_decides_all) {
    @is_sound(position, win_decides_all)
  }

  // Most of a playout's way is through nodes with children, whose moves are known already.
  var stops_here = @is_solved() or playout.is_at_limit()
  if not stops_here and @children.is_empty() {
    if @visits > 0 { @open(playout.position, playout.rewards.size) }
    stops_here = @moves().is_empty()
  }

  is_news = if stops_here {
    @stop_playout(edit playout, edit source)
  } else {
    @pass_playout_down(edit playout, edit source, exploration)
  }

  @totals.grow_to(playout.rewards.size, 0.0)
  for player, reward in playout.rewards { @totals[player] += reward }
  is_news
}

// A visit that leaves the tree here.
fn Node.stop_playout(
  edit self,
  edit playout: Playout<any Game of Move>,
  edit source: any RandomSource,
) -> Bool fails BadAnswer {
  spec position = old playout.position
  spec win_decides_all = old playout.win_decides_all
  spec player_count = old playout.rewards.size

  claim @visits == old @visits + if succeeds { 1 } else { 0 }
  claim playout.keeps_rules_of(old playout)
  claim if (old playout).is_within_limit() { playout.is_within_limit() }
  claim if (old self).is_for_players(player_count) { @is_for_players(player_count) }
  claim if (old self).has_moves_of(position) { @has_moves_of(position) }
  claim if (old self).stands_for(position) { @stands_for(position) }
  claim if (old self).stands_for(position) and (old self).is_sound(position, win_decides_all) {
    @is_sound(position, win_decides_all)
  }

  // A game that's called off here has no ending to prove, since an advance lets it go on.
  var is_ending = false
  if @is_solved() {
    playout.pay(player => @proven[player].low)
  } else {
    is_ending = playout.finish(edit source) is :already_over
  }

  if is_ending {
    if @choice is :unopened { @choice = :game_over }
    @proven = playout.rewards.map(reward => Bounds.exactly(reward))
  }

  @stopped += 1
  @visits += 1
  is_ending
}

// A visit that goes on to a child. Chance draws it, and a player tries each move once first. It's
// inlined so that each level of the tree takes one call, which pays for counting a playout's moves.
inline fn Node.pass_playout_down(
  edit self,
  edit playout: Playout<any Game of Move>,
  edit source: any RandomSource,
  exploration: F64,
) -> Bool fails BadAnswer {
  spec position = old playout.position
  spec win_decides_all = old playout.win_decides_all
  spec player_count = old playout.rewards.size

  claim if (old playout).is_within_limit() and not (old playout).is_at_limit() {
    playout.is_within_limit()
  }

  claim @visits == old @visits + if succeeds { 1 } else { 0 }
  claim playout.keeps_rules_of(old playout)
  claim if (old self).is_for_players(player_count) { @is_for_players(player_count) }
  claim if (old self).has_moves_of(position) { @has_moves_of(position) }
  claim if (old self).stands_for(position) { @stands_for(position) }
  claim if (old self).stands_for(position) and (old self).is_sound(position, win_decides_all) {
    @is_sound(position, win_decides_all)
  }

  mover = @mover()
  index = match mover {
    none => @draw_child(edit source)
    some(_) if @children.size < @moves().size => @children.size
    some(player) => @most_urgent_child(player, exploration)
  }

  var is_news = false
  if index == @children.size {
    if edit @choice is :player(_, moves) {
      moves.swap(index, index + pick_index(edit source, moves.size - index))
    }

    // Otherwise a move could be proven to lose, and its twin be recommended.
    if @moves()[index + 1..].has(@moves()[index]) { fail :repeated_move }
    playout.play(@moves()[index])
    var child = Node<Move> {}

    // allow(may-not-terminate): each call is a level further down, and a new node has none below.
    is_news = child.visit(edit playout, edit source, exploration)
    @children.push(child)
  } else {
    playout.play(@moves()[index])
    is_news = @children[index].visit(edit playout, edit source, exploration)
  }

  @visits += 1
  if is_news {
    proven = @bounds_from_children(playout.rewards.size, playout.win_decides_all)
    prove if (old self).stands_for(position) and (old self).is_sound(position, win_decides_all) {
      are_sound(proven, position, win_decides_all)
    } by {
      children_bound_best_play(self, proven, position, win_decides_all)
    }

    is_news = proven != @proven
    @proven = proven
  }

  // Playouts go where there's something to learn, but a player wouldn't pass up a settled move for
  // one that looks worse. If that counted, an opponent with a draw in hand would seem to lose.
  if mover is some(chooser)
      and @best_settled_child(chooser) is some(settled)
      and settled.bounds(chooser).low > @children[index].estimate(chooser) {
    playout.pay(player => settled.estimate(player))
  }

  is_news
}
