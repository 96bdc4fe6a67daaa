// The weighted average of some rewards, and what rounding may do to it.
import ./game { Reward, Weight, are_legal_weights, max_total_weight }

// The rewards that are next to 0 and to 1.
const just_above_zero = 5e-324
const just_below_one = 0.9999999999999999

// The weighted average of some rewards. Equal rewards give just that reward, so that ties stay
// ties. Unequal ones never give 0 or 1, which would pass for a sure loss or a sure win.
pub fn average(rewards: [Reward], weights: [Weight]) -> Reward {
  require not rewards.is_empty(), weights.size == rewards.size
  claim if are_legal_weights(weights) { is_average(result, rewards, weights) }

  var sum = 0.0, least = rewards[0], most = rewards[0]
  for index, reward in rewards {
    invariant identical(sum, weighted_sum(rewards, weights, index))
    invariant every i in 0..index { least <= rewards[i] <= most }
    invariant rewards.has(least) and rewards.has(most)

    sum += F64(weights[index]) * reward
    if reward < least { least = reward }
    if reward > most { most = reward }
  }

  if least == most { return least }
  (sum / F64(weights.sum())).clamp(max(least, just_above_zero), min(most, just_below_one))
}

// Whether a value is the weighted average of some rewards, as near as rounding allows.
pub spec fn is_average(value: Reward, rewards: [Reward], weights: [Int]) -> Bool {
  if weights.size != rewards.size or not are_legal_weights(weights) or weights.sum() < 1 {
    return false
  }

  quotient = weighted_sum(rewards, weights, rewards.size) / F64(weights.sum())

  // It's among the rewards, so the average of equal ones is just that reward.
  (any reward in rewards { reward <= value })
    and (any reward in rewards { reward >= value })
    // It's only a sure loss or a sure win if they all are.
    and (0.0 < value < 1.0 or every reward in rewards { reward == value })
    // It's no further from the quotient than those rules need it to be.
    and (value >= quotient
      or value == just_below_one
      or every reward in rewards { reward <= value })
    and (value <= quotient
      or value == just_above_zero
      or every reward in rewards { reward >= value })
}

// The sum of the first few rewards, each times its weight.
spec fn weighted_sum(rewards: [Reward], weights: [Int], count: Int) -> F64 {
  require 0 <= count <= rewards.size, weights.size == rewards.size
  require every weight in weights { 1 <= weight <= max_total_weight }
  decreases count

  if count == 0 { return 0.0 }
  weighted_sum(rewards, weights, count - 1) + F64(weights[count - 1]) * rewards[count - 1]
}

// Higher rewards never have a lower average, however it's rounded.
pub proof fn average_keeps_order(
  low: Reward,
  lower: [Reward],
  high: Reward,
  higher: [Reward],
  weights: [Int],
) {
  require is_average(low, lower, weights), is_average(high, higher, weights)
  require every i in 0..weights.size { lower[i] <= higher[i] }
  claim low <= high

  sum_keeps_order(lower, higher, weights, weights.size)
  prove weighted_sum(lower, weights, lower.size) / F64(weights.sum())
    <= weighted_sum(higher, weights, higher.size) / F64(weights.sum())
  prove if every reward in lower { reward >= low } { low <= high }
  prove if every reward in higher { reward <= high } { low <= high }
  prove if low == just_above_zero { low <= high }
  prove if high == just_below_one { low <= high }
}

proof fn sum_keeps_order(lower: [Reward], higher: [Reward], weights: [Int], count: Int) {
  require 0 <= count <= weights.size, lower.size == weights.size, higher.size == weights.size
  require every weight in weights { 1 <= weight <= max_total_weight }
  require every i in 0..weights.size { lower[i] <= higher[i] }
  claim 0.0 <= weighted_sum(lower, weights, count) <= weighted_sum(higher, weights, count)
  decreases count

  if count > 0 {
    last = count - 1
    sum_keeps_order(lower, higher, weights, last)
    term_keeps_order(
      weighted_sum(lower, weights, last),
      lower[last],
      weighted_sum(higher, weights, last),
      higher[last],
      weights[last],
    )
  }
}

proof fn term_keeps_order(low_sum: F64, low: Reward, high_sum: F64, high: Reward, weight: Weight) {
  require 0.0 <= low_sum <= high_sum, low <= high
  claim 0.0 <= low_sum + F64(weight) * low <= high_sum + F64(weight) * high

  prove 0.0 <= F64(weight) * low <= F64(weight) * high <= 2e9
  prove low_sum + F64(weight) * low <= high_sum + F64(weight) * low
  prove high_sum + F64(weight) * low <= high_sum + F64(weight) * high
}
