// How likely chance's outcomes are, how one is drawn, and what they pay on average.
import ./average { average, average_keeps_order, is_average }
import ./bounds { Bounds, are_within, is_within, unproven }
import ./game {
  BadAnswer, Game, RandomSource, Reward, Weight, are_legal_weights, legal_moves, max_total_weight,
  outcome_weights, pick_index, weights_of,
}

// What a node keeps about chance's turn. The node reorders its moves as it tries them, but this
// keeps the game's order, so that no draw or average depends on what was drawn before.
pub type Odds {
  pub readonly weights: List<Weight>,
  total: Int,
  // Where each of the node's moves is in the game's list.
  pub readonly places: List<Size>,
}
  claim not @weights.is_empty() and are_legal_weights(@weights) and @total == @weights.sum()
  claim @places.size == @weights.size and every place in @places { place < @weights.size }

pub fn Odds.new<G: Game>(position: G, outcomes: [G.Move]) -> Odds fails BadAnswer {
  require not outcomes.is_empty()
  claim succeeds == are_legal_weights(weights_of(position, outcomes))
  claim if succeeds {
    result.weights == weights_of(position, outcomes)
      and every index, place in result.places { place == index }
  }

  var weights = List<Weight>()
  weigh(position, outcomes, edit weights)
  Odds { total: weights.sum(), weights, places: List.filled_by(outcomes.size, place => place) }
}

// Whether these are a position's odds, for a node that has its outcomes in this order.
pub spec fn Odds.are_for<G: Game>(self, position: G, moves: [G.Move]) -> Bool {
  listed = legal_moves(position)
  @weights == outcome_weights(position)
    and moves.size == @places.size
    and every index, place in @places { identical(moves[index], listed[place]) }
}

// Follows a swap of two of the node's moves.
pub fn Odds.swap(edit self, a: Size, b: Size) { @places.swap(a, b) }

// Draws an outcome, and returns its position among the node's moves.
pub fn Odds.draw_move(self, edit source: any RandomSource) -> Size fails BadAnswer {
  @move_at(draw(edit source, @weights))
}

// The position among the node's moves of the most probable outcome, and of equals the first listed.
pub fn Odds.likeliest_move(self) -> Size {
  claim result < @places.size and is_likeliest(@places[result], @weights)

  @move_at(@weights.find_max_by(weight => weight) else panic("chance has an outcome to draw"))
}

// Whether an outcome is a position's most probable, and of equals the first that the game lists.
pub spec fn is_likeliest_outcome<G: Game>(position: G, outcome: G.Move) -> Bool {
  any place, listed in legal_moves(position) {
    identical(listed, outcome) and is_likeliest(place, outcome_weights(position))
  }
}

// Whether no outcome outweighs this one, and none that's listed earlier equals it.
pub spec fn is_likeliest(place: Int, weights: [Int]) -> Bool {
  0 <= place < weights.size and every other, weight in weights {
    weight < weights[place] or (weight == weights[place] and other >= place)
  }
}

// The probability of one of the node's moves.
pub fn Odds.probability(self, index: Size) -> F64 {
  require index < @places.size
  claim is_share(result, @places[index], @weights)

  F64(@weights[@places[index]]) / F64(@total)
}

// Whether a probability is an outcome's weight over the total of its position's weights.
pub spec fn is_probability_of<G: Game>(position: G, outcome: G.Move, probability: F64?) -> Bool {
  any place, listed in legal_moves(position) {
    identical(listed, outcome) and is_share(probability, place, outcome_weights(position))
  }
}

// Whether a probability is one of some weights over their total.
pub spec fn is_share(probability: F64?, place: Int, weights: [Int]) -> Bool {
  weights.get(place) is some(weight)
    and 1 <= weight <= weights.sum() <= max_total_weight
    and probability is some(share)
    and identical(share, F64(weight) / F64(weights.sum()))
}

fn Odds.move_at(self, place: Size) -> Size {
  @places.find(place) else panic("each outcome is one of the node's moves")
}

// A player's bounds at chance's turn, given its bounds after each of the node's moves.
pub fn Odds.average_bounds(self, moves: [Bounds]) -> Bounds {
  require moves.size == @places.size
  claim every value: Reward {
    if @could_average(value, moves) { is_within(value, result) }
  }

  var listed = List.filled(@weights.size, unproven)
  for index, bounds in moves {
    invariant every rewards: List<Reward> {
      if @allows(rewards, moves) { are_within(rewards, listed) }
    }

    listed[@places[index]] = bounds
  }

  lows = listed.map(bounds => bounds.low)
  highs = listed.map(bounds => bounds.high)
  low = average(lows, @weights)
  high = average(highs, @weights)
  prove every value: Reward {
    every rewards: List<Reward> {
      if is_average(value, rewards, @weights) and are_within(rewards, listed) {
        low <= value <= high
      }
    }
  } by {
    average_keeps_order(low, lows, value, rewards, @weights)
    average_keeps_order(value, rewards, high, highs, @weights)
  }

  Bounds { low, high }
}

// Whether a value is the average of rewards that the bounds after each of the node's moves allow.
pub spec fn Odds.could_average(self, value: Reward, moves: [Bounds]) -> Bool {
  any rewards: List<Reward> {
    is_average(value, rewards, @weights) and @allows(rewards, moves)
  }
}

// Whether each outcome's reward, in the game's order, is within its bounds, in the node's order.
pub spec fn Odds.allows(self, rewards: [Reward], moves: [Bounds]) -> Bool {
  rewards.size == @weights.size
    and moves.size == @places.size
    and every index, place in @places { is_within(rewards[place], moves[index]) }
}

// Replaces a list's contents with the weights of a position's outcomes.
pub fn weigh<G: Game>(position: G, outcomes: [G.Move], edit weights: List<Weight>) fails BadAnswer {
  spec all = weights_of(position, outcomes)

  claim succeeds == are_legal_weights(all)
  claim if succeeds { weights == all }

  weights.clear()
  var total = 0
  for outcome in outcomes {
    weight = position.outcome_weight(outcome)
    if weight < 1 { fail :outcome_weight(weight) }
    if weight > max_total_weight - total { fail :total_weight }
    total += weight
    weights.push(weight)
  }
}

// Draws an outcome, and returns its position in the list. Every draw is made here, and knows
// nothing but the weights.
pub fn draw(edit source: any RandomSource, weights: [Weight]) -> Size fails BadAnswer {
  require not weights.is_empty()
  claim if succeeds { result < weights.size }

  if weights.size == 1 { return 0 }
  outcome_for(pick_index(edit source, weights.sum()), weights)
}

// The outcomes share out the numbers below their total weight, in order, and each gets as many as
// its weight.
fn outcome_for(number: Size, weights: [Weight]) -> Size {
  require number < weights.sum()
  claim never panics
  claim result < weights.size
  claim every place, weight in weights {
    (result == place) == (0 <= number - weights[..place].sum() < weight)
  }

  var end = 0
  for index, weight in weights {
    invariant end == weights[..index].sum() and end <= number

    end += weight
    if number < end { return index }
  }

  panic("the number is below the total weight")
}
