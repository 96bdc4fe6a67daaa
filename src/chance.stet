// How likely chance's outcomes are, how one is drawn, and what they pay on average.
import ./bounds { Bounds, unproven }
import ./game { BadAnswer, Game, RandomSource, Reward, max_total_weight, pick_index }

// An outcome's probability is its weight over the total of its position's weights.
pub type Weight = Int where 1 <= it <= max_total_weight

// What a node keeps about chance's turn. The node reorders its moves as it tries them, but this
// keeps the game's order, so that no draw or average depends on what was drawn before.
pub type Odds {
  pub readonly weights: List<Weight>,
  total: Int,
  // Where each of the node's moves is in the game's list.
  pub readonly places: List<Size>,
}

pub fn Odds.new<G: Game>(position: G, outcomes: [G.Move]) -> Odds fails BadAnswer {
  var weights = List<Weight>()
  weigh(position, outcomes, edit weights)
  Odds { total: weights.sum(), weights, places: List.filled_by(outcomes.size, place => place) }
}

// Follows a swap of two of the node's moves.
pub fn Odds.swap(edit self, a: Size, b: Size) { @places.swap(a, b) }

// Draws an outcome, and returns its position among the node's moves.
pub fn Odds.draw_move(self, edit source: any RandomSource) -> Size fails BadAnswer {
  @move_at(draw(edit source, @weights))
}

// The position among the node's moves of the most probable outcome, and of equals the first listed.
pub fn Odds.likeliest_move(self) -> Size {
  @move_at(@weights.find_max_by(weight => weight) else panic("chance has an outcome to draw"))
}

// The probability of one of the node's moves.
pub fn Odds.probability(self, index: Size) -> F64 { F64(@weights[@places[index]]) / F64(@total) }

fn Odds.move_at(self, place: Size) -> Size {
  @places.find(place) else panic("each outcome is one of the node's moves")
}

// A player's bounds at chance's turn, given its bounds after each of the node's moves.
pub fn Odds.average_bounds(self, moves: [Bounds]) -> Bounds {
  var listed = List.filled(@weights.size, unproven)
  for index, bounds in moves { listed[@places[index]] = bounds }
  Bounds {
    low: average(listed.map(bounds => bounds.low), @weights),
    high: average(listed.map(bounds => bounds.high), @weights),
  }
}

// Replaces a list's contents with the weights of a position's outcomes.
pub fn weigh<G: Game>(position: G, outcomes: [G.Move], edit weights: List<Weight>) fails BadAnswer {
  weights.clear()
  var total = 0
  for outcome in outcomes {
    weight = position.outcome_weight(outcome)
    if weight < 1 { fail :outcome_weight(weight) }
    if weight > max_total_weight - total { fail :total_weight }
    total += weight
    weights.push(weight)
  }
}

// Draws an outcome, and returns its position in the list. Every draw is made here, and knows
// nothing but the weights.
pub fn draw(edit source: any RandomSource, weights: [Weight]) -> Size fails BadAnswer {
  require not weights.is_empty()

  if weights.size == 1 { return 0 }
  outcome_for(pick_index(edit source, weights.sum()), weights)
}

// The outcomes share out the numbers below their total weight, in order, and each gets as many as
// its weight.
fn outcome_for(number: Size, weights: [Weight]) -> Size {
  var end = 0
  for index, weight in weights {
    end += weight
    if number < end { return index }
  }

  panic("the number is below the total weight")
}

// The rewards that are next to 0 and to 1.
const just_above_zero = 5e-324
const just_below_one = 0.9999999999999999

// The weighted average of some rewards. Equal rewards give just that reward, so that ties stay
// ties. Unequal ones never give 0 or 1, which would pass for a sure loss or a sure win.
pub fn average(rewards: [Reward], weights: [Weight]) -> Reward {
  require not rewards.is_empty(), weights.size == rewards.size

  var sum = 0.0, least = rewards[0], most = rewards[0]
  for index, reward in rewards {
    sum += F64(weights[index]) * reward
    if reward < least { least = reward }
    if reward > most { most = reward }
  }

  if least == most { return least }
  (sum / F64(weights.sum())).clamp(max(least, just_above_zero), min(most, just_below_one))
}
