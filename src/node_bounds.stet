// How a node's bounds follow from its children's.
part of node

// Brings the bounds here up to date with the children's, and returns whether they changed.
fn Node.update_bounds(edit self, player_count: Size, win_decides_all: Bool) -> Bool {
  proven = @bounds_from_children(player_count, win_decides_all)
  is_news = proven != @proven
  @proven = proven
  is_news
}

// Works out each player's bounds here. A node with no moves has no children to prove anything.
fn Node.bounds_from_children(self, player_count: Size, win_decides_all: Bool) -> List<Bounds> {
  claim if @is_for_players(player_count) { result.size == player_count }
  claim every payoff: List<Reward> {
    if @could_pay(payoff, win_decides_all) { allows(result, payoff) }
  }

  match @choice {
    :unopened | :game_over => List.filled(player_count, unproven)
    :chance(draw) => List.filled_by(
      player_count,
      player => draw.odds.average_bounds(@bounds_after_each_move(player)),
    )
    :player(mover, _) => {
      // Another move could only match a win, and it would then pay everybody the same.
      if win_decides_all
          and @children.first_where(child => child.bounds(mover).low == 1.0) is some(win) {
        return win.proven
      }

      for_mover = @bounds_after_each_move(mover)
      List.filled_by(player_count, player => {
        if player == mover { return bounds_of_mover(for_mover) }
        bounds_of_bystander(for_mover, @bounds_after_each_move(player))
      })
    }
  }
}

fn Node.bounds_after_each_move(self, player: Size) -> List<Bounds> {
  List.filled_by(@moves().size, index => @children.get(index)?.bounds(player) else unproven)
}
