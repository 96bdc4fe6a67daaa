// What users read from a node.
part of node

// A player's mean reward from the playouts that reached this position, if any have.
pub fn Node.mean_reward(self, player: Int) -> F64? { (try @totals.get(player)) / F64(@visits) }

// What a player is proven to get from this position, with best play.
pub fn Node.bounds(self, player: Int) -> Bounds { @proven.get(player) else unproven }

// Whether every player's reward is certain, which leaves nothing to search for.
pub fn Node.is_solved(self) -> Bool {
  not @proven.is_empty() and @proven.all(bounds => bounds.is_certain())
}

// Whose turn it is, or none if this node's moves aren't known yet. The root's always are.
pub fn Node.turn(self) -> Turn? {
  match @choice {
    :unopened => none
    :game_over => :game_over
    :player(mover, _) => :player(mover)
    :chance(_) => :chance
  }
}

// Where a move leads, if it has been tried.
pub fn Node.child(self, move: Move) -> read Node<Move>? {
  from self

  @children.get(try @moves().find(move))
}

// The legal moves here, most visited first. Below the root, there are none until a playout has
// gone past this node.
pub fn Node.move_stats(self) -> List<MoveStats<Move>> {
  claim @is_listed_by(result)
  claim every i in 1..result.size { result[i - 1].visits >= result[i].visits }

  var all = List.filled_by(@moves().size, index => @stats_of(index))

  // Sorting keeps the same moves, so it's enough to have them all here.
  prove identical(all.map(stats => stats.move), @moves())
  all.sort_by(stats => -stats.visits)
  all
}

fn Node.stats_of(self, index: Size) -> MoveStats<Move> {
  require index < @moves().size
  claim @has_stats_at(index, result)

  move = @moves()[index]
  if @odds() is some(odds) {
    visits = @children.get(index)?.visits else 0
    probability = odds.probability(index)
    return MoveStats { move, visits, mean_reward: none, bounds: unproven, probability }
  }

  if @mover() is some(mover) and @children.get(index) is some(child) {
    mean_reward = child.mean_reward(mover)
    return MoveStats { move, visits: child.visits, mean_reward, bounds: child.bounds(mover) }
  }

  MoveStats { move, visits: 0, mean_reward: none, bounds: unproven }
}

// The most probable outcome, and of equals the first that the game lists, if it's chance's turn.
internal fn Node.likeliest_outcome(self) -> Move? {
  claim if result is some(outcome) {
    @has_move(outcome) and @has_as_likeliest(outcome)
  } else {
    not @is_chance()
  }

  @moves()[(try @odds()).likeliest_move()]
}

// Draws an outcome, if it's chance's turn.
internal fn Node.draw_outcome(self, edit source: any RandomSource) -> Move? fails BadAnswer {
  claim if @is_chance() {
    if succeeds { result is some(outcome) and @has_move(outcome) }
  } else {
    succeeds and result is none
  }

  @moves()[(try @odds()).draw_move(edit source)]
}
