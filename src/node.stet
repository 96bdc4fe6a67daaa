// The search tree, and how one playout grows it.
part node_claims, node_lemmas

import ./average { is_average }
import ./best_play {
  Depth, are_sound, can_pay_if_cut, hold_beyond, is_average_payoff, is_no_better,
}
import ./bounds { Bounds, allows, bounds_of_bystander, bounds_of_mover, is_within, unproven }
import ./chance { Odds, is_likeliest, is_share }
import ./game {
  BadAnswer, Game, RandomSource, Reward, after_line, after_move, awaits_chance,
  checked_player_to_move, has_bad_turn, is_legal_line, legal_moves, pick_index,
}
import ./playout { Playout }
import ./recommend { MoveStats }

// Who moves next in a position.
pub type Turn = player(Size) | chance | game_over

// A position's legal moves, and whose they are. Most nodes are visited only once, so a node stays
// unopened until its second visit, unless the first finds that the game is over.
//
// Chance's moves are boxed, so that this takes no more room than a player's alone. Eight more bytes
// in each node would slow a large search by 3%.
type Choice<Move: Owned + Copy + Equal> =
  | unopened
  | game_over
  | player(Size, List<Move>)
  | chance(Box<Draw<Move>>)

data Draw<Move: Owned + Copy + Equal> { outcomes: List<Move>, odds: Odds }

// A position that the search has reached, with what it has learned there.
pub type Node<Move: Owned + Copy + Equal> {
  // How many playouts have reached this position.
  pub readonly visits: Int = 0,
  // How many of those went no deeper into the tree.
  pub readonly stopped: Int = 0,
  // The sum of each player's rewards from those visits. It's empty until the first.
  totals: List<F64> = [],
  // Each player's bounds. It's empty until something is proven, here or in a child.
  proven: List<Bounds> = [],
  choice: Choice<Move> = :unopened,
  // The moves that have been tried come first, and `children[i]` is where `moves()[i]` leads.
  children: List<Node<Move>> = [],
}
  claim @visits == @stopped + @children.sum(child => child.visits)
  claim @stopped >= 0 and @children.size <= @moves().size
  claim if @odds() is some(odds) { odds.places.size == @moves().size }
  // A move that has been tried is only there once, so all that's known about it is in its child.
  claim every tried in 0..@children.size {
    every later in tried + 1..@moves().size { @moves()[later] != @moves()[tried] }
  }

// A player's moves or chance's outcomes, if they're known yet.
fn Node.moves(self) -> [Move] {
  match @choice {
    :unopened | :game_over => []
    :player(_, moves) => moves
    :chance(draw) => draw.outcomes
  }
}

// Where the moves that have been tried lead.
internal fn Node.tried_children(self) -> [Node<Move>] { @children }

// Who makes this node's moves, if it's known to be a player's turn.
internal fn Node.mover(self) -> Size? {
  if @choice is :player(mover, _) { mover } else { none }
}

fn Node.odds(self) -> read Odds? {
  if @choice is :chance(draw) { draw.odds } else { none }
}

// A player's mean reward from the playouts that reached this position, if any have.
pub fn Node.mean_reward(self, player: Int) -> F64? { (try @totals.get(player)) / F64(@visits) }

// What a player is proven to get from this position, with best play.
pub fn Node.bounds(self, player: Int) -> Bounds { @proven.get(player) else unproven }

// Whether every player's reward is certain, which leaves nothing to search for.
pub fn Node.is_solved(self) -> Bool {
  not @proven.is_empty() and @proven.all(bounds => bounds.is_certain())
}

// Whose turn it is, or none if this node's moves aren't known yet. The root's always are.
pub fn Node.turn(self) -> Turn? {
  match @choice {
    :unopened => none
    :game_over => :game_over
    :player(mover, _) => :player(mover)
    :chance(_) => :chance
  }
}

// Where a move leads, if it has been tried.
pub fn Node.child(self, move: Move) -> read Node<Move>? {
  from self

  @children.get(try @moves().find(move))
}

// The legal moves here, most visited first. Below the root, there are none until a playout has
// gone past this node.
pub fn Node.move_stats(self) -> List<MoveStats<Move>> {
  claim @is_listed_by(result)
  claim every i in 1..result.size { result[i - 1].visits >= result[i].visits }

  var all = List.filled_by(@moves().size, index => @stats_of(index))

  // Sorting keeps the same moves, so it's enough to have them all here.
  prove identical(all.map(stats => stats.move), @moves())
  all.sort_by(stats => -stats.visits)
  all
}

fn Node.stats_of(self, index: Size) -> MoveStats<Move> {
  require index < @moves().size
  claim @has_stats_at(index, result)

  move = @moves()[index]
  if @odds() is some(odds) {
    visits = @children.get(index)?.visits else 0
    probability = odds.probability(index)
    return MoveStats { move, visits, mean_reward: none, bounds: unproven, probability }
  }

  if @mover() is some(mover) and @children.get(index) is some(child) {
    mean_reward = child.mean_reward(mover)
    return MoveStats { move, visits: child.visits, mean_reward, bounds: child.bounds(mover) }
  }

  MoveStats { move, visits: 0, mean_reward: none, bounds: unproven }
}

// The most probable outcome, and of equals the first that the game lists, if it's chance's turn.
internal fn Node.likeliest_outcome(self) -> Move? {
  claim if result is some(outcome) {
    @has_move(outcome) and @has_as_likeliest(outcome)
  } else {
    not @is_chance()
  }

  @moves()[(try @odds()).likeliest_move()]
}

// Draws an outcome, if it's chance's turn.
internal fn Node.draw_outcome(self, edit source: any RandomSource) -> Move? fails BadAnswer {
  claim if @is_chance() {
    if succeeds { result is some(outcome) and @has_move(outcome) }
  } else {
    succeeds and result is none
  }

  @moves()[(try @odds()).draw_move(edit source)]
}

// Makes the top of a new tree.
internal fn Node.for_position(position: any Game of Move, player_count: Size) -> Node<Move>
    fails BadAnswer {
  claim if succeeds {
    result.stands_for(position) and result.has_moves_of(position) and result.visits == 0
  }

  claim fails == has_bad_turn(position, player_count)
  claim if succeeds { result.is_for_players(player_count) }
  claim every win_decides_all: Bool {
    if succeeds { result.is_sound(position, win_decides_all) }
  }

  var node = Node<Move> {}
  node.open(position, player_count)
  if node.choice is :game_over {
    node.proven = List.filled_by(player_count, player => Bounds.exactly(position.reward(player)))
  }

  node
}

// Asks the game for this node's moves, unless they're known already.
fn Node.open(edit self, position: any Game of Move, player_count: Size) fails BadAnswer {
  claim @keeps_all_of(old self)
  claim fails == ((old @choice) is :unopened and has_bad_turn(position, player_count))
  claim if fails { identical(self, old self) }
  claim if succeeds and (old self).stands_for(position) {
    @stands_for(position) and @has_moves_of(position)
  }

  claim every win_decides_all: Bool {
    if (old self).is_sound(position, win_decides_all) { @is_sound(position, win_decides_all) }
  }

  if @choice is not :unopened { return }
  var moves = List<Move>()
  position.add_legal_moves(edit moves)
  if moves.is_empty() {
    @choice = :game_over
  } else if position.is_chance_turn() {
    odds = Odds.new(position, moves)
    @choice = :chance(Box.of(Draw { outcomes: moves, odds }))
  } else {
    @choice = :player(checked_player_to_move(position, player_count), moves)
  }
}

internal fn Node.has_move(self, move: Move) -> Bool { @moves().has(move) }

// Replaces this node with the one that a move leads to, which stands for `next`.
internal fn Node.descend(edit self, move: Move, next: any Game of Move, player_count: Size)
    fails BadAnswer {
  claim if succeeds and ((old self).child(move)?.stands_for(next) else true) {
    @stands_for(next) and @has_moves_of(next)
  }

  claim if succeeds {
    if (old self).child(move) is some(child) { @keeps_all_of(child) } else { @visits == 0 }
  }

  claim if fails { has_bad_turn(next, player_count) }
  claim if (old self).is_for_players(player_count) { @is_for_players(player_count) }
  claim every win_decides_all: Bool {
    if succeeds and ((old self).child(move)?.is_sound(next, win_decides_all) else true) {
      @is_sound(next, win_decides_all)
    }
  }

  if @moves().find(move) is some(index) and index < @children.size {
    @children[index].open(next, player_count)
    child = @children.swap_remove(index)
    self = child
  } else {
    self = Node<Move>.for_position(next, player_count)
  }
}

// Sends one playout down from this node, whose position it starts in, and returns whether this
// node's bounds changed. Nothing is counted until the playout has finished, so one that fails
// leaves the statistics as they were.
internal fn Node.visit(
  edit self,
  edit playout: Playout<any Game of Move>,
  edit source: any RandomSource,
  exploration: F64,
) -> Bool fails BadAnswer {
  spec position = old playout.position
  spec win_decides_all = old playout.win_decides_all
  spec player_count = old playout.rewards.size

  claim @visits == old @visits + if succeeds { 1 } else { 0 }
  claim playout.keeps_rules_of(old playout)
  claim if (old playout).is_within_limit() { playout.is_within_limit() }
  claim if (old self).is_for_players(player_count) { @is_for_players(player_count) }
  claim if (old self).has_moves_of(position) { @has_moves_of(position) }
  claim if (old self).stands_for(position) { @stands_for(position) }
  claim if (old self).stands_for(position) and (old self).is_sound(position, win_decides_all) {
    @is_sound(position, win_decides_all)
  }

  // Most of a playout's way is through nodes with children, whose moves are known already.
  var stops_here = @is_solved() or playout.is_at_limit()
  if not stops_here and @children.is_empty() {
    if @visits > 0 { @open(playout.position, playout.rewards.size) }
    stops_here = @moves().is_empty()
  }

  is_news = if stops_here {
    @stop_playout(edit playout, edit source)
  } else {
    @pass_playout_down(edit playout, edit source, exploration)
  }

  @totals.grow_to(playout.rewards.size, 0.0)
  for player, reward in playout.rewards { @totals[player] += reward }
  is_news
}

// A visit that leaves the tree here.
fn Node.stop_playout(
  edit self,
  edit playout: Playout<any Game of Move>,
  edit source: any RandomSource,
) -> Bool fails BadAnswer {
  spec position = old playout.position
  spec win_decides_all = old playout.win_decides_all
  spec player_count = old playout.rewards.size

  claim @visits == old @visits + if succeeds { 1 } else { 0 }
  claim playout.keeps_rules_of(old playout)
  claim if (old playout).is_within_limit() { playout.is_within_limit() }
  claim if (old self).is_for_players(player_count) { @is_for_players(player_count) }
  claim if (old self).has_moves_of(position) { @has_moves_of(position) }
  claim if (old self).stands_for(position) { @stands_for(position) }
  claim if (old self).stands_for(position) and (old self).is_sound(position, win_decides_all) {
    @is_sound(position, win_decides_all)
  }

  // A game that's called off here has no ending to prove, since an advance lets it go on.
  var is_ending = false
  if @is_solved() {
    playout.pay(player => @proven[player].low)
  } else {
    is_ending = playout.finish(edit source) is :already_over
  }

  if is_ending {
    if @choice is :unopened { @choice = :game_over }
    @proven = playout.rewards.map(reward => Bounds.exactly(reward))
  }

  @stopped += 1
  @visits += 1
  is_ending
}

// A visit that goes on to a child. Chance draws it, and a player tries each move once first. It's
// inlined so that each level of the tree takes one call, which pays for counting a playout's moves.
inline fn Node.pass_playout_down(
  edit self,
  edit playout: Playout<any Game of Move>,
  edit source: any RandomSource,
  exploration: F64,
) -> Bool fails BadAnswer {
  spec position = old playout.position
  spec win_decides_all = old playout.win_decides_all
  spec player_count = old playout.rewards.size

  claim if (old playout).is_within_limit() and not (old playout).is_at_limit() {
    playout.is_within_limit()
  }

  claim @visits == old @visits + if succeeds { 1 } else { 0 }
  claim playout.keeps_rules_of(old playout)
  claim if (old self).is_for_players(player_count) { @is_for_players(player_count) }
  claim if (old self).has_moves_of(position) { @has_moves_of(position) }
  claim if (old self).stands_for(position) { @stands_for(position) }
  claim if (old self).stands_for(position) and (old self).is_sound(position, win_decides_all) {
    @is_sound(position, win_decides_all)
  }

  mover = @mover()
  index = match mover {
    none => @draw_child(edit source)
    some(_) if @children.size < @moves().size => @children.size
    some(player) => @most_urgent_child(player, exploration)
  }

  var is_news = false
  if index == @children.size {
    if edit @choice is :player(_, moves) {
      moves.swap(index, index + pick_index(edit source, moves.size - index))
    }

    // Otherwise a move could be proven to lose, and its twin be recommended.
    if @moves()[index + 1..].has(@moves()[index]) { fail :repeated_move }
    playout.play(@moves()[index])
    var child = Node<Move> {}

    // allow(may-not-terminate): each call is a level further down, and a new node has none below.
    is_news = child.visit(edit playout, edit source, exploration)
    @children.push(child)
  } else {
    playout.play(@moves()[index])
    is_news = @children[index].visit(edit playout, edit source, exploration)
  }

  @visits += 1
  if is_news {
    proven = @bounds_from_children(playout.rewards.size, playout.win_decides_all)
    prove if (old self).stands_for(position) and (old self).is_sound(position, win_decides_all) {
      are_sound(proven, position, win_decides_all)
    } by {
      children_bound_best_play(self, proven, position, win_decides_all)
    }

    is_news = proven != @proven
    @proven = proven
  }

  // Playouts go where there's something to learn, but a player wouldn't pass up a settled move for
  // one that looks worse. If that counted, an opponent with a draw in hand would seem to lose.
  if mover is some(chooser)
      and @best_settled_child(chooser) is some(settled)
      and settled.bounds(chooser).low > @children[index].estimate(chooser) {
    playout.pay(player => settled.estimate(player))
  }

  is_news
}

// Draws an outcome, and returns where its child is. An untried one is put next after those that
// have been tried, where its child will go.
fn Node.draw_child(edit self, edit source: any RandomSource) -> Size fails BadAnswer {
  :chance(draw) = edit @choice else panic("a node at chance's turn has odds")
  index = draw.odds.draw_move(edit source)
  if index < @children.size { return index }
  draw.odds.swap(@children.size, index)
  draw.outcomes.swap(@children.size, index)
  @children.size
}

// Works out each player's bounds here.
fn Node.bounds_from_children(self, player_count: Size, win_decides_all: Bool) -> List<Bounds> {
  claim if @is_for_players(player_count) { result.size == player_count }
  claim every payoff: List<Reward> {
    if @could_pay(payoff, win_decides_all) { allows(result, payoff) }
  }

  match @choice {
    :unopened | :game_over => List.filled(player_count, unproven)
    :chance(draw) => List.filled_by(
      player_count,
      player => draw.odds.average_bounds(@bounds_after_each_move(player)),
    )
    :player(mover, _) => {
      // Another move could only match a win, and it would then pay everybody the same.
      if win_decides_all
          and @children.first_where(child => child.bounds(mover).low == 1.0) is some(win) {
        return win.proven
      }

      for_mover = @bounds_after_each_move(mover)
      List.filled_by(player_count, player => {
        if player == mover { return bounds_of_mover(for_mover) }
        bounds_of_bystander(for_mover, @bounds_after_each_move(player))
      })
    }
  }
}

fn Node.bounds_after_each_move(self, player: Size) -> List<Bounds> {
  List.filled_by(@moves().size, index => @children.get(index)?.bounds(player) else unproven)
}

// The UCB1 rule: a move's estimate, plus a bonus that grows while the move is neglected. Moves that
// are proven worse than another are left out, and so are settled ones, unless only those remain.
fn Node.most_urgent_child(self, mover: Size, exploration: F64) -> Size {
  here = @bounds(mover)
  log_visits = F64(@visits).ln()
  @children.find_max_by(child => {
    bonus = exploration * (log_visits / F64(child.visits)).sqrt()
    is_worse = child.bounds(mover).high < here.low
    (not is_worse, not child.is_settled_for(mover, here), child.estimate(mover) + bonus)
  }) else panic("a node whose moves have all been tried has a child")
}

// Whether the move to this node needs no more playouts, given the mover's bounds before it. While
// the mover could get more, only its own reward counts, since another player's tie may leave the
// rest in doubt for ever.
fn Node.is_settled_for(self, mover: Size, before: Bounds) -> Bool {
  if before.is_certain() { @is_solved() } else { @bounds(mover).is_certain() }
}

// A settled child that pays the mover all that it can be sure of here.
fn Node.best_settled_child(self, mover: Size) -> read Node<Move>? {
  if @proven.is_empty() { return none }
  here = @proven[mover]
  @children.first_where(child => {
    child.is_settled_for(mover, here) and child.bounds(mover).low == here.low
  })
}

// A player's mean reward at a node that has been visited, corrected by what's proven.
fn Node.estimate(self, player: Size) -> Reward {
  bounds = @bounds(player)
  (@totals[player] / F64(@visits)).clamp(bounds.low, bounds.high)
}
