// Which child a playout goes to, and which need no more playouts. Read the top of
// src/node_visit.stet before you change what's inlined here.
part of node

// Picks the mover's move, and returns where its child is. Each is tried once first, in random
// order, and is then put next after those that have been tried, where its child will go.
inline fn Node.choose_child(
  edit self,
  mover: Size,
  edit source: any RandomSource,
  exploration: F64,
) -> Size fails BadAnswer {
  tried = @children.size
  if edit @choice is :player(_, moves) and tried < moves.size {
    moves.swap(tried, tried + pick_index(edit source, moves.size - tried))
    return tried
  }

  @most_urgent_child(mover, exploration)
}

// Draws an outcome, and returns where its child is. An untried one is put next after those that
// have been tried, where its child will go.
inline fn Node.draw_child(edit self, edit source: any RandomSource) -> Size fails BadAnswer {
  :chance(draw) = edit @choice else panic("a node at chance's turn has odds")
  index = draw.odds.draw_move(edit source)
  if index < @children.size { return index }
  draw.odds.swap(@children.size, index)
  draw.outcomes.swap(@children.size, index)
  @children.size
}

// Moves that are proven worse than another are left out, and so are settled ones, unless only those
// remain. There are none of either until something is proven.
fn Node.most_urgent_child(self, mover: Size, exploration: F64) -> Size {
  log_visits = F64(@visits).ln()
  index = if @proven.is_empty() {
    @children.find_max_by(child => child.urgency(mover, exploration, log_visits))
  } else {
    here = @proven[mover]
    @children.find_max_by(child => {
      is_worse = child.bounds(mover).high < here.low
      is_settled = child.is_settled_for(mover, here)
      (not is_worse, not is_settled, child.urgency(mover, exploration, log_visits))
    })
  }

  index else panic("a node whose moves have all been tried has a child")
}

// The UCB1 rule: a move's estimate, plus a bonus that grows while the move is neglected.
inline fn Node.urgency(self, mover: Size, exploration: F64, log_parent_visits: F64) -> F64 {
  @estimate(mover) + exploration * (log_parent_visits / F64(@visits)).sqrt()
}

// Whether the move to this node needs no more playouts, given the mover's bounds before it. While
// the mover could get more, only its own reward counts, since another player's tie may leave the
// rest in doubt for ever.
fn Node.is_settled_for(self, mover: Size, before: Bounds) -> Bool {
  if before.is_certain() { @is_solved() } else { @bounds(mover).is_certain() }
}

// A settled child that pays the mover all that it can be sure of here.
inline fn Node.best_settled_child(self, mover: Size) -> read Node<Move>? {
  here = @bounds(mover)
  @children.first_where(child => {
    child.is_settled_for(mover, here) and child.bounds(mover).low == here.low
  })
}

// A player's mean reward at a node that has been visited, corrected by what's proven.
fn Node.estimate(self, player: Size) -> Reward {
  bounds = @bounds(player)
  (@totals[player] / F64(@visits)).clamp(bounds.low, bounds.high)
}
